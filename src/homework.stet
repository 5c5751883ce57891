// Working through an assignment, one step after another on the student's own tree.
import ./assignment { Assignment, is_left }
import ./attempt { Attempt, Refusal, only_walked }
import ./commands { Command, Ignored }
import ./problems { Change, Problem, changed_by, rebalanced }
import ./tree { Tree, in_order, is_avl, is_search_tree, rotation }

// How the student's last tree compares with the one that the textbook reaches by itself.
pub type Ending = same | different(first_step: Int)

// The tree that the textbook reaches by doing these steps itself.
spec fn by_the_book(start: Tree, steps: [Change]) -> Tree {
  last = steps.last() else return start
  rebalanced(changed_by(last, by_the_book(start, steps[..steps.size - 1])))
}

// The first step after which the student's tree wasn't the textbook's, given the trees in turn.
spec fn first_to_differ(trees: [Tree], start: Tree, steps: [Change]) -> Int? {
  last = trees.last() else return none
  if first_to_differ(trees[..trees.size - 1], start, steps) is some(step) { return step }
  if last == by_the_book(start, steps[..min(trees.size, steps.size)]) { none } else { trees.size }
}

pub type Homework {
  pub readonly assignment: Assignment,
  // The step that's under way, counting from 1.
  pub readonly step: Int,
  pub readonly attempt: Attempt,
  // Where the textbook is after this step, having done all the earlier ones itself.
  textbook_tree: Tree,
  // The first of the earlier steps after which the student's tree wasn't that one.
  first_difference: Int? = none,
  // The tree that the student went on from, at each of the earlier steps.
  earlier_trees: ProofOnly<List<Tree>> = proof_only([]),
}
  claim 1 <= @step <= @assignment.steps.size and @earlier_trees.size == @step - 1
  // Each step's change is made to the student's own tree.
  claim @attempt.problem.change == @assignment.steps[@step - 1]
  claim @attempt.problem.before == (@earlier_trees.last() else @assignment.start)
  claim @textbook_tree == by_the_book(@assignment.start, @assignment.steps[..@step])
  claim @first_difference == first_to_differ(@earlier_trees, @assignment.start, @assignment.steps)
  claim is_search_tree(@textbook_tree) and is_avl(@textbook_tree)
  // The student's tree holds just the values that the list leaves. Attempt keeps them in order.
  claim every value: Int {
    in_order(@attempt.position.tree).has(value)
      == is_left(value, @assignment.start, @assignment.steps[..@step])
  }

pub fn Homework.new(take assignment: Assignment) -> Homework {
  claim result.assignment == assignment and result.step == 1

  problem = Problem.new(assignment.start, assignment.steps[0])
  Homework { assignment, step: 1, textbook_tree: problem.answer, attempt: Attempt.new(problem) }
}

pub fn Homework.is_done(self) -> Bool {
  claim result == (@step == @assignment.steps.size and is_avl(@attempt.position.tree))

  @step == @assignment.steps.size and @attempt.is_solved()
}

pub fn Homework.ending(self) -> Ending? {
  spec own = @attempt.position.tree
  spec start = @assignment.start
  spec steps = @assignment.steps
  claim (result is none) == not @is_done()
  claim (result == :same) == (@is_done() and own == by_the_book(start, steps))
  claim if result is some(:different(step)) {
    first_to_differ(@earlier_trees + [own], start, steps) == step
  }

  if not @is_done() { return none }
  if @attempt.position.tree == @textbook_tree { return :same }
  :different(@first_difference else @step)
}

pub fn Homework.run(edit self, command: Command) fails Refusal | Ignored {
  spec before = old @attempt
  spec is_balanced = is_avl(before.position.tree)
  claim @assignment == old @assignment
  claim if fails { @attempt == before }

  // Enter goes on from any balanced tree but the last, and leaves nothing to undo.
  claim if command is :next and is_balanced and old @step < @assignment.steps.size {
    @step == old @step + 1
      and @earlier_trees == old @earlier_trees + [before.position.tree]
      and @attempt == Attempt.new(@attempt.problem)
  } else {
    @step == old @step
      and @earlier_trees == old @earlier_trees
      and @attempt.problem == before.problem
  }

  claim if command is :next and @step == old @step { @attempt == before }
  claim if command is :skip { @attempt.position.tree == rebalanced(before.problem.changed) }

  // The other commands work as in a lesson.
  claim if command is :act(:walk_up | :walk_down(_) | :walk_to_taller_child) {
    only_walked(@attempt, before)
  }

  claim if command is :act(:rotate(direction))
      and not is_balanced
      and rotation(before.position.tree, before.position.cursor, direction) is some(after) {
    @attempt.position.tree == after
  }

  claim if command is :act(:undo) and before.history.last() is some(earlier) {
    @attempt.position == earlier.value
  }

  claim if command is :act(:hint) {
    @attempt.position == before.position and (@attempt.shows_hint or is_balanced)
  }

  match command {
    :act(action) => @attempt.act(action)
    :skip => if @attempt.problem.par() > 0 { @attempt = Attempt.by_the_textbook(@attempt.problem) }
    :next if not @attempt.is_solved() => fail Refusal.not_balanced
    :next if @is_done() => fail Ignored {}
    :next => @start_next_step()
  }
}

fn Homework.start_next_step(edit self) {
  proved require is_avl(@attempt.position.tree) and @step < @assignment.steps.size

  if @first_difference is none and @attempt.position.tree != @textbook_tree {
    @first_difference = @step
  }

  @earlier_trees = proof_only(@earlier_trees + [@attempt.position.tree])
  change = @assignment.steps[@step]
  @attempt = Attempt.new(Problem.new(@attempt.position.tree, change))
  @textbook_tree = Problem.new(@textbook_tree, change).answer
  @step += 1
}
