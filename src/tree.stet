// Binary search trees, and rotating them. Heights aren't stored, so they can't be out of date.
part proofs/tree

pub type Tree = empty | node(left: Tree, value: Int, right: Tree)

// Names a child, or the direction of a rotation. A list of sides is a route down from the root.
pub type Side = left | right

pub table Side.opposite(self) -> Side {
  :left  => :right
  :right => :left
}

// Rotating left lowers the node to the left, and lifts its right child into its place.
pub data Move { route: List<Side>, direction: Side }

// The values from left to right.
pub spec fn in_order(tree: Tree) -> [Int] {
  :node(left, value, right) = tree else return []
  in_order(left) + [value] + in_order(right)
}

// Each value is less than all those after it, so none is repeated.
pub spec fn is_ascending(values: [Int]) -> Bool {
  every later in 0..values.size {
    every earlier in 0..later { values[earlier] < values[later] }
  }
}

pub spec fn is_search_tree(tree: Tree) -> Bool { is_ascending(in_order(tree)) }

// The number of nodes on the longest way down.
pub spec fn levels(tree: Tree) -> Int {
  claim result >= 0

  :node(left, _, right) = tree else return 0
  1 + max(levels(left), levels(right))
}

// Positive if the left side is taller.
pub spec fn tilt(tree: Tree) -> Int {
  :node(left, _, right) = tree else return 0
  levels(left) - levels(right)
}

// No node has two sides that differ in height by more than one.
pub spec fn is_avl(tree: Tree) -> Bool {
  :node(left, _, right) = tree else return true
  -1 <= levels(left) - levels(right) <= 1 and is_avl(left) and is_avl(right)
}

// What's at the end of the route, which is empty if the route leaves the tree.
pub spec fn subtree(tree: Tree, route: [Side]) -> Tree {
  if route.size == 0 { return tree }
  :node(left, _, right) = tree else return :empty
  subtree(if route[0] is :left { left } else { right }, route[1..])
}

// The tree after a rotation at the end of the route, or none if no child is there to lift.
pub spec fn rotation(tree: Tree, route: [Side], direction: Side) -> Tree? {
  :node(left, value, right) = tree else return none
  if route.size > 0 {
    return match route[0] {
      :left => :node(try rotation(left, route[1..], direction), value, right)
      :right => :node(left, value, try rotation(right, route[1..], direction))
    }
  }

  match (direction, left, right) {
    (:left, a, :node(b, lifted, c)) => :node(:node(a, value, b), lifted, c)
    (:right, :node(a, lifted, b), c) => :node(a, lifted, :node(b, value, c))
    else => none
  }
}

pub spec fn insertion(tree: Tree, new: Int) -> Tree {
  :node(left, value, right) = tree else return :node(:empty, new, :empty)
  if new < value { return :node(insertion(left, new), value, right) }
  if new > value { :node(left, value, insertion(right, new)) } else { tree }
}

pub spec fn deletion(tree: Tree, target: Int) -> Tree {
  :node(left, value, right) = tree else return :empty
  if target < value { return :node(deletion(left, target), value, right) }
  if target > value { return :node(left, value, deletion(right, target)) }
  if left is :empty { return right }
  successor = in_order(right).first() else return left
  :node(left, successor, deletion(right, successor))
}

pub fn Tree.value(self) -> Int? {
  if self is :node(_, value, _) { value } else { none }
}

// The children of an empty tree are empty too.
pub fn Tree.child(self, side: Side) -> Tree {
  :node(left, _, right) = self else return :empty
  if side is :left { left } else { right }
}

pub fn Tree.at(self, route: [Side]) -> Tree {
  claim result == subtree(self, route)

  [side, ..] = route else return self
  @child(side).at(route[1..])
}

pub fn Tree.values(self) -> List<Int> {
  claim result == in_order(self)

  :node(left, value, right) = self else return []
  left.values() + [value] + right.values()
}

pub fn Tree.height(self) -> Int {
  claim result == levels(self)

  :node(left, _, right) = self else return 0
  1 + max(left.height(), right.height())
}

// How much taller this side is than the other one.
pub fn Tree.lean(self, side: Side) -> Int {
  :node(left, _, right) = self else return 0
  if side is :left { left.height() - right.height() } else { right.height() - left.height() }
}

// Whether the root's two sides differ in height by more than one.
pub fn Tree.is_red(self) -> Bool {
  claim result == (self is :node(left, _, right) and (levels(left) - levels(right)).abs() > 1)

  @lean(:left).abs() > 1
}

pub fn Tree.red_count(self) -> Int {
  claim result >= 0 and (result == 0) == is_avl(self)

  :node(left, _, right) = self else return 0
  left.red_count() + right.red_count() + if @is_red() { 1 } else { 0 }
}

pub fn Tree.is_balanced(self) -> Bool {
  claim result == is_avl(self)

  @red_count() == 0
}

// Returns none if the route leads to no node, or to one that has no child to lift.
pub fn Tree.rotated(take self, route: [Side], direction: Side) -> Tree? {
  claim result == rotation(old self, route, direction)

  // No value is lost, added or moved out of order.
  claim if result is some(after) { in_order(after) == in_order(old self) }

  :node(left, value, right) = take self else return none
  match (route.first(), direction) {
    (some(:left), _) => :node(try left.rotated(route[1..], direction), value, right)
    (some(:right), _) => :node(left, value, try right.rotated(route[1..], direction))
    (none, :left) => {
      :node(inner, lifted, outer) = take right else return none
      :node(:node(left, value, inner), lifted, outer)
    }
    (none, :right) => {
      :node(outer, lifted, inner) = take left else return none
      :node(outer, lifted, :node(inner, value, right))
    }
  }
}

// The route to each node, from left to right.
pub fn Tree.routes(self) -> List<List<Side>> {
  :node(left, _, right) = self else return []
  var routes = left.routes().map(route => through(:left, route))
  routes.push([])
  routes + right.routes().map(route => through(:right, route))
}

// Extends a route that starts at a child, so that it starts at the parent.
pub fn through(side: Side, route: [Side]) -> List<Side> {
  var longer: List<Side> = [side]
  longer.extend(route)
  longer
}

// Every rotation that can be made.
pub fn Tree.moves(self) -> List<Move> {
  @routes().flat_map(route => {
    Side.all
      .filter(direction => @at(route).child(direction.opposite()) is not :empty)
      .map(direction => Move { route, direction })
  })
}

// Adds a leaf, without rebalancing. A value that's already there changes nothing.
pub fn Tree.inserted(take self, new: Int) -> Tree {
  claim result == insertion(old self, new)
  claim if is_search_tree(old self) { is_search_tree(result) }
  claim every value: Int {
    in_order(result).has(value) == (in_order(old self).has(value) or value == new)
  }

  :node(left, value, right) = take self else return :node(:empty, new, :empty)
  if new < value { return :node(left.inserted(new), value, right) }
  if new > value { return :node(left, value, right.inserted(new)) }
  :node(left, value, right)
}

// Removes a value, without rebalancing. A node with two children is replaced by its successor.
pub fn Tree.deleted(self, target: Int) -> Tree {
  claim result == deletion(self, target)
  claim if is_search_tree(self) { is_search_tree(result) }
  claim if is_search_tree(self) {
    every value: Int {
      in_order(result).has(value) == (in_order(self).has(value) and value != target)
    }
  }

  :node(left, value, right) = self else return :empty
  if target < value { return :node(left.deleted(target), value, right) }
  if target > value { return :node(left, value, right.deleted(target)) }
  if left is :empty { return right }
  successor = right.smallest() else return left
  :node(left, successor, right.deleted(successor))
}

fn Tree.smallest(self) -> Int? {
  claim result == in_order(self).first()

  :node(left, value, _) = self else return none
  left.smallest() else value
}
