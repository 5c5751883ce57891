// Decides where each node goes on the screen.
//
// A node's column comes from its place in the sorted order, and its row from its depth. So nodes
// never overlap, a rotation only moves them up or down, and a lopsided tree is no wider than a
// balanced one. A tree that doesn't fit scrolls with the cursor.
import ./attempt { Position }
import ./tree { Tree, in_order, levels, subtree }

// A node's label is its value in brackets, with its last digit in the node's column. All the nodes
// of a tree are spaced alike, for "(42)" or for "(365)".
const narrow_label = 4
const wide_label = 5
const least_wide_value = 100

// The last digit and the closing bracket. The rest of a label is left of the node's column.
const label_tail = 2

// The columns before a label's middle, in either width. Scrolling follows that middle.
const before_middle = 2

const max_column_step = 6
const min_row_step = 2
const max_row_step = 4

// The hint's arrow goes above a node's label, and its height goes below.
const arrow_rows = 1
const label_and_height_rows = 2
const margin_rows = arrow_rows + label_and_height_rows

// A node before it's placed. Its rank is its place in the sorted order, counting from 0.
data Node { value: Int, parent: Int?, height: Int, is_red: Bool, rank: Int, depth: Int }

// A node, and the cell of the room that has its last digit.
pub data Spot { value: Int, parent: Int?, height: Int, is_red: Bool, column: Int, row: Int }

// The room that there is for the tree. Rows are spaced for a tree of at least `usual_height`, so
// that the spacing doesn't change as the student repairs it.
pub data Room { columns: Int, rows: Int, usual_height: Int }

// Each node's value, its height and whether it's red, from left to right.
pub spec fn labels(tree: Tree) -> [(Int, Int, Bool)] {
  :node(left, value, right) = tree else return []
  labels(left) + [(value, levels(tree), (levels(left) - levels(right)).abs() > 1)] + labels(right)
}

pub spec fn labels_on(spots: [Spot]) -> [(Int, Int, Bool)] {
  spots.map(spot => (spot.value, spot.height, spot.is_red))
}

spec fn labels_of(nodes: [Node]) -> [(Int, Int, Bool)] {
  nodes.map(node => (node.value, node.height, node.is_red))
}

// All of the node's label is in the room, for a value of up to three digits. The opening bracket is
// `digits` columns left of the last digit, and the closing one needs the column after it.
pub spec fn is_in_view(spot: Spot, room: Room) -> Bool {
  digits = if spot.value < 100 { 2 } else { 3 }
  digits <= spot.column <= room.columns - 2 and 0 <= spot.row < room.rows
}

// Returns a spot for each node, in sorted order. Some may be outside the room.
pub fn arrange(position: Position, room: Room) -> List<Spot> {
  claim labels_on(result) == labels(position.tree)

  // The selected node is in view, however lopsided the tree is, in any room that can hold a node.
  // That takes a column for each digit and each bracket.
  spec widest = if in_order(position.tree).all(value => value < 100) { 4 } else { 5 }
  claim if room.columns >= widest and room.rows >= 1 and position.tree is not :empty {
    any spot in result {
      spot.value == subtree(position.tree, position.cursor).value() and is_in_view(spot, room)
    }
  }

  if position.tree is :empty { return [] }
  var nodes = List<Node>()
  add_nodes(edit nodes, position.tree, none, 0)
  selected = position.selected().value()
  focus = copy nodes.first_where(node => node.value == selected) else panic("the cursor is lost")

  is_narrow = position.tree.values().all(value => value < least_wide_value)
  label_width = if is_narrow { narrow_label } else { wide_label }

  // Two nodes on one row always have a third between them in the order, so half a label is enough.
  min_column_step = label_width.ceil_div(2)
  column_gaps = nodes.size - 1
  row_gaps = max(position.tree.height(), room.usual_height) - 1
  column_step = step(room.columns - label_width, column_gaps, min_column_step, max_column_step)
  row_step = step(room.rows - margin_rows, row_gaps, min_row_step, max_row_step)

  // Where the whole drawing's top left corner goes.
  width = column_gaps * column_step + label_width
  rows = row_gaps * row_step + margin_rows
  left = offset(focus.rank * column_step + before_middle, width, room.columns)
  top = offset(focus.depth * row_step + arrow_rows, rows, room.rows)

  nodes.map(node => {
    Spot {
      value: node.value,
      parent: node.parent,
      height: node.height,
      is_red: node.is_red,
      column: left + node.rank * column_step + label_width - label_tail,
      row: top + node.depth * row_step + arrow_rows,
    }
  })
}

// Adds the tree's nodes from left to right.
fn add_nodes(edit nodes: List<Node>, tree: Tree, parent: Int?, depth: Int) {
  claim labels_of(nodes) == labels_of(old nodes) + labels(tree)
  claim (old nodes).is_prefix_of(nodes)
  claim every at in (old nodes).size..nodes.size {
    in_order(tree).has(nodes[at].value)
      and nodes[at].rank == at
      and depth <= nodes[at].depth < depth + levels(tree)
  }

  :node(left, value, right) = tree else return
  add_nodes(edit nodes, left, value, depth + 1)
  (height, is_red) = (tree.height(), tree.is_red())
  nodes.push(Node { value, parent, height, is_red, rank: nodes.size, depth })
  add_nodes(edit nodes, right, value, depth + 1)
}

fn step(space: Int, gaps: Int, least: Int, most: Int) -> Int {
  if gaps == 0 { most } else { (space / gaps).clamp(least, most) }
}

// Whether these columns hold all of a label of this width, whose middle is at `middle`.
spec fn holds_label(columns: Int, middle: Int, width: Int) -> Bool {
  start = middle - before_middle
  0 <= start and start + width <= columns
}

// Where a drawing of this extent starts. It's centered if it fits, and follows `focus` if not.
fn offset(focus: Int, extent: Int, space: Int) -> Int {
  claim if 0 <= focus < extent and space > 0 { 0 <= result + focus < space }
  claim if extent <= space { 0 <= result and result + extent <= space }

  // A label whose middle is the focus is whole, if there's space for it.
  claim every width in [narrow_label, wide_label] {
    if holds_label(extent, focus, width) and space >= width {
      holds_label(space, result + focus, width)
    }
  }

  if extent <= space { (space - extent) / 2 } else { (space / 2 - focus).clamp(space - extent, 0) }
}
