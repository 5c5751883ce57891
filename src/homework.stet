// Working through an assignment, one step after another on the student's own tree.
import ./app { Command }
import ./assignment { Assignment, is_left }
import ./attempt { Attempt, Refusal }
import ./problems { Problem }
import ./tree { Tree, in_order, is_avl, is_search_tree }

// How the student's last tree compares with the one that the textbook reaches by itself.
pub type Ending = same | different(first_step: Int)

pub type Homework {
  pub readonly assignment: Assignment,
  // The step that's under way, counting from 1.
  pub readonly step: Int,
  pub readonly attempt: Attempt,
  // Where the textbook is after this step, having done all the earlier ones itself.
  textbook_tree: Tree,
  // The first of the earlier steps after which the student's tree wasn't that one.
  first_difference: Int? = none,
}
  claim 1 <= @step <= @assignment.steps.size
  claim is_search_tree(@textbook_tree) and is_avl(@textbook_tree)
  // The student's tree holds just the values that the list leaves. Attempt keeps them in order.
  claim every value: Int {
    in_order(@attempt.position.tree).has(value)
      == is_left(value, @assignment.start, @assignment.steps[..@step])
  }

pub fn Homework.new(take assignment: Assignment) -> Homework {
  problem = Problem.new(assignment.start, assignment.steps[0])
  Homework { assignment, step: 1, textbook_tree: problem.answer, attempt: Attempt.new(problem) }
}

pub fn Homework.is_done(self) -> Bool {
  claim result == (@step == @assignment.steps.size and is_avl(@attempt.position.tree))

  @step == @assignment.steps.size and @attempt.is_solved()
}

pub fn Homework.ending(self) -> Ending? {
  if not @is_done() { return none }
  if @attempt.position.tree == @textbook_tree { return :same }
  :different(@first_difference else @step)
}

pub fn Homework.run(edit self, command: Command) fails Refusal {
  match command {
    :walk_up => @attempt.walk_up()
    :walk_down(side) => @attempt.walk_down(side)
    :walk_to_taller_child => @attempt.walk_to_taller_child()
    :rotate(direction) => @attempt.rotate(direction)
    :undo => @attempt.undo()
    :hint => @attempt.ask_for_hint()
    :skip => if @attempt.problem.par() > 0 { @attempt = Attempt.by_the_textbook(@attempt.problem) }
    :next if not @attempt.is_solved() => fail Refusal.not_balanced
    :next => if not @is_done() { @start_next_step() }
  }
}

fn Homework.start_next_step(edit self) {
  proved require is_avl(@attempt.position.tree) and @step < @assignment.steps.size

  if @first_difference is none and @attempt.position.tree != @textbook_tree {
    @first_difference = @step
  }

  change = @assignment.steps[@step]
  @attempt = Attempt.new(Problem.new(@attempt.position.tree, change))
  @textbook_tree = Problem.new(@textbook_tree, change).answer
  @step += 1
}
