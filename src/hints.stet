// Finds the next rotation from the tree alone, with no memory of how it got that way.
//
// Hints start with the lopsided nodes, from the top. Then they follow the textbook.
part proofs/hints

import ./tree { Move, Side, Tree, is_avl, levels, rotation, subtree, through, tilt }

// A node is lopsided if one side is at least this much taller.
const lopsided_lean = 3

// A lopsided node is passed over if its taller child leans the other way by at least this much.
const swing_back_lean = 2

// The shape at the red node that a hint works on.
pub type Reason =
  // Its taller child leans the same way as it does.
  | straight
  // Its taller child doesn't lean.
  | level
  // Its taller child leans the other way, so the hint rotates that child.
  | zigzag
  // Its taller child is red too, as it can be halfway through a zigzag.
  | halfway
  // It's lopsided, so it comes before any red node below it.
  | lopsided

pub data Hint { move: Move, reason: Reason }

// The route to the red node that this hint works on.
pub fn Hint.red_route(self) -> [Side] {
  if @reason is :zigzag { @move.route[..@move.route.size - 1] } else { @move.route }
}

// The taller side of that red node.
pub fn Hint.heavy_side(self) -> Side {
  if @reason is :zigzag { @move.direction } else { @move.direction.opposite() }
}

// The root is lopsided, and its taller child doesn't lean the other way by two or more.
spec fn is_worth_lowering(tree: Tree) -> Bool {
  :node(left, _, right) = tree else return false
  (tilt(tree) >= 3 and tilt(left) > -2) or (tilt(tree) <= -3 and tilt(right) < 2)
}

spec fn lowers_lopsided(hint: Hint, tree: Tree) -> Bool {
  node = subtree(tree, hint.move.route)
  hint.reason is :lopsided
    and is_worth_lowering(node)
    and (hint.move.direction is :right) == (tilt(node) > 0)
}

// Whether a route ends nearer the root than the other, or as near and no further right.
spec fn is_no_later(route: [Side], other: [Side]) -> Bool {
  if route.size != other.size or route.size == 0 { return route.size <= other.size }
  if route[0] == other[0] { is_no_later(route[1..], other[1..]) } else { route[0] is :left }
}

// The rotation that a student is shown.
pub fn hint_for(tree: Tree) -> Hint? {
  claim (result is none) == is_avl(tree)
  claim if lopsidedness(tree) == 0 { result == textbook_hint(tree) }

  // Any other hint lowers a lopsided node, and no node that's worth lowering comes before that one.
  claim result == textbook_hint(tree) or (result is some(hint) and lowers_lopsided(hint, tree))
  claim every route: [Side] {
    if is_worth_lowering(subtree(tree, route)) {
      result is some(hint) and lowers_lopsided(hint, tree) and is_no_later(hint.move.route, route)
    }
  }

  lopsided_hint(tree) else textbook_hint(tree)
}

// Lowers the lopsided node that's nearest the root, or the leftmost of several, passing over any
// that would swing back.
fn lopsided_hint(tree: Tree) -> Hint? {
  claim if result is some(hint) { lowers_lopsided(hint, tree) }
  claim every route: [Side] {
    if is_worth_lowering(subtree(tree, route)) {
      result is some(hint) and is_no_later(hint.move.route, route)
    }
  }

  // Its rotation can be made, and brings the end closer.
  claim if result is some(hint) {
    lopsidedness(tree) > 0
      and rotation(tree, hint.move.route, hint.move.direction) is some(after)
      and is_lower_or_less_lopsided(after, tree)
  }

  :node(left, _, right) = tree else return none
  heavy = taller_side(tree)
  if tree.lean(heavy) >= lopsided_lean and not would_swing_back(tree, heavy) {
    return Hint { move: Move { route: [], direction: heavy.opposite() }, reason: :lopsided }
  }

  match (lopsided_hint(left), lopsided_hint(right)) {
    (some(far), some(near)) if near.move.route.size < far.move.route.size => near.below(:right)
    (some(hint), _) => hint.below(:left)
    (none, hint) => hint?.below(:right)
  }
}

// Whether lifting the taller child would leave it lopsided the other way, in the same place. The
// next hint would then undo this one, forever.
fn would_swing_back(tree: Tree, heavy: Side) -> Bool {
  tree.child(heavy).lean(heavy.opposite()) >= swing_back_lean
}

// The textbook's rule is to repair a red node that has no red below it. It needs one exception. The
// first half of a zigzag can turn the child red, and repairing that child would undo the first
// half, forever. So a tree that's halfway through a zigzag has that finished first.
pub fn textbook_hint(tree: Tree) -> Hint? {
  // There's a hint for as long as any node is red.
  claim (result is none) == is_avl(tree)
  claim result?.reason == next_reason(tree)

  // Its rotation can be made, and brings the end closer.
  claim if result is some(hint) {
    rotation(tree, hint.move.route, hint.move.direction) is some(after) and is_closer(after, tree)
  }

  claim if result is some(hint) {
    rotation(tree, hint.move.route, hint.move.direction) == after_textbook_hint(tree)
  }

  :node(left, _, right) = tree else return none
  heavy = taller_side(tree)
  lower_root = Move { route: [], direction: heavy.opposite() }
  if is_halfway_on(tree, heavy) { return Hint { move: lower_root, reason: :halfway } }
  if textbook_hint(left) is some(hint) { return hint.below(:left) }
  if textbook_hint(right) is some(hint) { return hint.below(:right) }
  if not tree.is_red() { return none }

  lean = tree.child(heavy).lean(heavy)
  if lean < 0 {
    return Hint { move: Move { route: [heavy], direction: heavy }, reason: :zigzag }
  }

  Hint { move: lower_root, reason: if lean == 0 { :level } else { :straight } }
}

fn taller_side(tree: Tree) -> Side {
  if tree.lean(:left) > 0 { :left } else { :right }
}

// Whether the root looks halfway through a zigzag on this side, with that child red too.
// A fresh insertion can also leave two reds in a line, but never above a level grandchild.
fn is_halfway_on(tree: Tree, heavy: Side) -> Bool {
  child = tree.child(heavy)
  tree.lean(heavy) >= 2 and child.lean(heavy) == 2 and child.child(heavy).lean(heavy) == 0
}

fn Hint.below(self, side: Side) -> Hint {
  Hint { ..self, move: Move { route: through(side, @move.route), direction: @move.direction } }
}

// The tree after making each hint's rotation in turn.
pub spec fn followed(tree: Tree, hints: [Hint]) -> Tree? {
  last = hints.last() else return tree
  rotation(try followed(tree, hints[..hints.size - 1]), last.move.route, last.move.direction)
}

// A student's hints can change without changing the textbook's answers.
pub type Guide = textbook | hints

pub fn Guide.next(self, tree: Tree) -> Hint? {
  if self is :textbook { textbook_hint(tree) } else { hint_for(tree) }
}

pub fn textbook_repair(tree: Tree) -> List<Hint> { Guide.textbook.repair(tree) }

// Asks for a hint and follows it, until there are no more.
pub fn Guide.repair(self, tree: Tree) -> List<Hint> {
  // Following the hints always finishes the repair, from any tree at all.
  claim terminates
  claim followed(tree, result) is some(end) and is_avl(end)
  claim every at, hint in result {
    followed(tree, result[..at]) is some(reached) and not is_avl(reached) and @next(reached) == hint
  }

  var current = tree, hints = List<Hint>()
  while @next(current) is some(hint) {
    invariant followed(tree, hints) == current
    decreases (total_height(current), lopsidedness(current), wait(current))

    current = current.rotated(hint.move.route, hint.move.direction)
      else panic("a hint can always be followed")
    hints.push(hint)
  }

  hints
}
