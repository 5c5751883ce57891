// A student's work on one problem: walking, rotating, undoing and asking for hints.
import ./commands { Action }
import ./hints { Hint, followed, hint_for }
import ./problems { Problem, rebalanced }
import ./tree {
  Side, Tree, in_order, is_avl, is_search_tree, levels, lifts_a_child, on_the_way, one_step_down,
  rotation, subtree,
}

// A tree, and the route to the node that the student is on.
pub data Position { tree: Tree, cursor: List<Side> }

// Why a key did nothing.
pub type Refusal =
  | at_root
  | at_leaf
  | no_child(Side)
  | nothing_to_lift(direction: Side)
  | nothing_to_undo
  | already_balanced
  | not_balanced
  // The textbook's tree would give the answer away.
  | balance_first

// How an exercise ended.
pub type Outcome =
  // Solved with no hint, in no more rotations than the textbook takes.
  | clean
  // Solved with no hint, in more rotations.
  | roundabout
  | hinted
  | skipped

pub type Attempt {
  pub readonly problem: Problem,
  pub readonly position: Position,
  // The position before each rotation that hasn't been undone. They're frozen because the screen's
  // state is copied for every key and frame.
  pub readonly history: List<Frozen<Position>> = [],
  // This includes the rotations that were undone.
  pub readonly rotations: Size = 0,
  pub readonly has_had_hint: Bool = false,
  pub readonly shows_hint: Bool = false,
}
  // Whatever the student does, the tree has the problem's values, in the same order.
  claim in_order(@position.tree) == in_order(@problem.changed)
  claim every earlier in @history { in_order(earlier.tree) == in_order(@problem.changed) }
  claim is_search_tree(@position.tree)
  // The cursor is on a node, and so is every cursor that an undo could bring back.
  claim is_on_a_node(@position) and every earlier in @history { is_on_a_node(earlier.value) }
  // If the change turned nothing red, nothing can be rotated.
  claim if is_avl(@problem.changed) { @position.tree == @problem.changed and @history.is_empty() }
  // Nothing takes back a hint or a rotation, so a fumble can't be hidden.
  claim every method {
    @problem == old @problem
      and @rotations >= old @rotations
      and (@has_had_hint or not old @has_had_hint)
  }
  claim if @shows_hint { @has_had_hint }

// If the tree has no nodes, the cursor waits where the root would be.
pub spec fn is_on_a_node(position: Position) -> Bool {
  if position.tree is :empty { return position.cursor.size == 0 }
  subtree(position.tree, position.cursor) is not :empty
}

// The tree has its shape, a hint stays, and nothing is added to what counts against the student.
pub spec fn only_walked(after: Attempt, before: Attempt) -> Bool {
  after.position.tree == before.position.tree
    and after.history == before.history
    and after.problem == before.problem
    and after.rotations == before.rotations
    and after.has_had_hint == before.has_had_hint
    and after.shows_hint == before.shows_hint
}

pub fn Attempt.new(take problem: Problem) -> Attempt {
  claim result.problem == problem and result.position.tree == problem.changed
  claim result.history.is_empty() and result.rotations == 0 and not result.has_had_hint

  Attempt { position: Position { tree: problem.changed, cursor: [] }, problem }
}

// The attempt of a student who makes just the textbook's rotations.
pub fn Attempt.by_the_textbook(take problem: Problem) -> Attempt {
  claim result.problem == problem and result.position.tree == problem.answer
  claim result.rotations == problem.par() and result.history.size == problem.par()
  claim every done, earlier in result.history {
    followed(problem.changed, problem.repair[..done]) == earlier.tree
  }

  var position = Position { tree: problem.changed, cursor: [] }, history = List<Frozen<Position>>()
  for done, hint in problem.repair {
    invariant followed(problem.changed, problem.repair[..done]) == position.tree
    invariant in_order(position.tree) == in_order(problem.changed) and is_on_a_node(position)

    proof lifts_a_child(position.tree, hint.move.route, hint.move.direction)
    position.cursor = hint.move.route
    history.push(Frozen.of(position))
    position.tree = position.tree.rotated(hint.move.route, hint.move.direction)
      else panic("a hint can always be followed")
  }

  Attempt { problem, position, history, rotations: problem.par() }
}

// The subtree under the cursor.
pub fn Position.selected(self) -> Tree { @tree.at(@cursor) }

pub fn Attempt.is_solved(self) -> Bool {
  // Only the tree counts, and not how it was reached.
  claim result == is_avl(@position.tree)

  @position.tree.is_balanced()
}

pub fn Attempt.has_textbook_tree(self) -> Bool {
  // The counts of rotations don't come into it.
  claim result == (@position.tree == rebalanced(@problem.changed))

  @position.tree == @problem.answer
}

pub fn Attempt.act(edit self, action: Action) fails Refusal {
  match action {
    :walk_up => @walk_up()
    :walk_down(side) => @walk_down(side)
    :walk_to_taller_child => @walk_to_taller_child()
    :rotate(direction) => @rotate(direction)
    :undo => @undo()
    :hint => @ask_for_hint()
  }
}

pub fn Attempt.walk_up(edit self) {
  spec route = old @position.cursor
  claim only_walked(self, old self)
  claim succeeds == (route.size > 0)
  claim @position.cursor == if succeeds { route[..route.size - 1] } else { route }

  proof on_the_way(@position.tree, route, max(route.size - 1, 0))
  _ = @position.cursor.pop() else fail Refusal.at_root
}

pub fn Attempt.walk_to_root(edit self) {
  claim only_walked(self, old self) and @position.cursor.is_empty()

  @position.cursor.clear()
}

pub fn Attempt.walk_down(edit self, side: Side) {
  spec route = old @position.cursor
  claim only_walked(self, old self)
  claim succeeds == (subtree(@position.tree, route + [side]) is not :empty)
  claim @position.cursor == if succeeds { route + [side] } else { route }

  proof one_step_down(@position.tree, route, side)
  if @position.selected().child(side) is :empty { fail Refusal.no_child(side) }
  @position.cursor.push(side)
}

// Goes to the left child if they're equally tall.
pub fn Attempt.walk_to_taller_child(edit self) {
  spec route = old @position.cursor
  spec left = levels(subtree(old @position.tree, route + [:left]))
  spec right = levels(subtree(old @position.tree, route + [:right]))
  claim only_walked(self, old self)
  claim succeeds == (left + right > 0)
  claim if fails { @position.cursor == route }
  claim if succeeds {
    @position.cursor == route + [if left >= right { :left } else { :right }]
  }

  // The two routes in the claims lead to the selected node's children.
  proof one_step_down(@position.tree, route, :left)
  proof one_step_down(@position.tree, route, :right)
  selected = @position.selected()
  if selected.height() <= 1 { fail Refusal.at_leaf }
  @walk_down(if selected.lean(:left) >= 0 { :left } else { :right })
}

// The cursor stays in its place, on the node that was lifted, so that the parent is one step up.
pub fn Attempt.rotate(edit self, direction: Side) {
  // Until the tree is balanced, every legal rotation is allowed, and is the one that was asked for.
  spec asked_for = rotation(old @position.tree, old @position.cursor, direction)
  claim succeeds == (not is_avl(old @position.tree) and asked_for is not none)
  claim if succeeds {
    @position.tree == asked_for and @history == old @history + [Frozen.of(old @position)]
  }

  claim if succeeds { @rotations == old @rotations + 1 }
  claim @position.cursor == old @position.cursor and @has_had_hint == old @has_had_hint
  claim if fails { self == old self }

  proof lifts_a_child(@position.tree, @position.cursor, direction)
  if @is_solved() { fail Refusal.already_balanced }
  after = (copy @position.tree).rotated(@position.cursor, direction)
    else fail Refusal.nothing_to_lift(direction)
  @history.push(Frozen.of(@position))
  @position.tree = after
  @rotations += 1
  @shows_hint = false
}

pub fn Attempt.undo(edit self) {
  claim succeeds == (old @history.size > 0)
  claim if succeeds { old @history == @history + [Frozen.of(@position)] }
  claim @rotations == old @rotations and @has_had_hint == old @has_had_hint
  claim if fails { self == old self }

  earlier = @history.pop() else fail Refusal.nothing_to_undo
  @position = earlier.value
  @shows_hint = false
}

pub fn Attempt.ask_for_hint(edit self) {
  claim succeeds == not is_avl(old @position.tree)
  claim @position == old @position and @history == old @history and @rotations == old @rotations
  claim if succeeds { @shows_hint } else { self == old self }

  if @is_solved() { fail Refusal.already_balanced }
  @has_had_hint = true
  @shows_hint = true
}

// The hint that was asked for. It stays while the student walks, until the tree changes.
pub fn Attempt.hint(self) -> Hint? {
  claim (result is not none) == (@shows_hint and not is_avl(@position.tree))

  // It's the one that the proof in hints is about, for the tree as it stands.
  claim if @shows_hint { result == hint_for(@position.tree) }
  claim if result is some(hint) {
    rotation(@position.tree, hint.move.route, hint.move.direction) is not none
  }

  if @shows_hint { hint_for(@position.tree) } else { none }
}

// How the exercise would count if it ended now.
pub fn Attempt.outcome(self) -> Outcome {
  spec is_unaided = is_avl(@position.tree) and not @has_had_hint
  claim (result is :skipped) == not is_avl(@position.tree)
  claim (result is :clean) == (is_unaided and @rotations <= @problem.par())
  claim (result is :roundabout) == (is_unaided and @rotations > @problem.par())

  if not @is_solved() { return :skipped }
  if @has_had_hint { return :hinted }
  if @rotations > @problem.par() { :roundabout } else { :clean }
}
