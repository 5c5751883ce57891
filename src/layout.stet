// Decides where each node goes on the screen.
//
// A node's column comes from its place in the sorted order, and its row from its depth. So nodes
// never overlap, a rotation only moves them up or down, and a lopsided tree is no wider than a
// balanced one. A tree that doesn't fit scrolls with the cursor.
import ./attempt { Position }
import ./tree { Tree, in_order, levels, subtree }

// A node is drawn as "(42)", with its last digit in its column. Its height goes on the row below.
// All the nodes of a tree are spaced alike, for two digits or for three.
const narrow_label = 4
const wide_label = 5

const max_column_step = 6
const min_row_step = 2
const max_row_step = 4

// One row above the root for the hint's arrow, and two for the lowest node and its height.
const margin_rows = 3

pub data Spot { value: Int, parent: Int?, height: Int, is_red: Bool, column: Int, row: Int }

// The room that there is for the tree. Rows are spaced for a tree of at least `usual_height`, so
// that the spacing doesn't change as the student repairs it.
pub data Room { columns: Int, rows: Int, usual_height: Int }

// Each node's value, its height and whether it's red, from left to right.
pub spec fn labels(tree: Tree) -> [(Int, Int, Bool)] {
  :node(left, value, right) = tree else return []
  labels(left) + [(value, levels(tree), (levels(left) - levels(right)).abs() > 1)] + labels(right)
}

pub spec fn labels_on(spots: [Spot]) -> [(Int, Int, Bool)] {
  spots.map(spot => (spot.value, spot.height, spot.is_red))
}

// All of the node's label is in the room, for a value of up to three digits.
pub spec fn is_in_view(spot: Spot, room: Room) -> Bool {
  digits = if spot.value < 100 { 2 } else { 3 }
  digits <= spot.column <= room.columns - 2 and 0 <= spot.row < room.rows
}

// Returns a spot for each node, in sorted order. Some may be outside the room.
pub fn arrange(position: Position, room: Room) -> List<Spot> {
  claim labels_on(result) == labels(position.tree)

  // The selected node is in view, however lopsided the tree is, in any room that can hold a node.
  spec widest = if in_order(position.tree).all(value => value < 100) { 4 } else { 5 }
  claim if room.columns >= widest and room.rows >= 1 and position.tree is not :empty {
    any spot in result {
      spot.value == subtree(position.tree, position.cursor).value() and is_in_view(spot, room)
    }
  }

  if position.tree is :empty { return [] }
  var spots = List<Spot>()
  add_on_grid(edit spots, position.tree, none, 0)
  selected = position.selected().value()
  focus = copy spots.first_where(spot => spot.value == selected) else panic("the cursor is lost")

  label_width = if position.tree.values().all(value => value < 100) {
    narrow_label
  } else {
    wide_label
  }

  // Two nodes on one row always have a third between them in the order, so half a label is enough.
  min_column_step = label_width.ceil_div(2)
  column_gaps = spots.size - 1
  row_gaps = max(position.tree.height(), room.usual_height) - 1
  column_step = step(room.columns - label_width, column_gaps, min_column_step, max_column_step)
  row_step = step(room.rows - margin_rows, row_gaps, min_row_step, max_row_step)

  width = column_gaps * column_step + label_width
  depth = row_gaps * row_step + margin_rows
  left = label_width - 2 + offset(2 + focus.column * column_step, width, room.columns)
  top = 1 + offset(1 + focus.row * row_step, depth, room.rows)
  spots.map(spot => {
    Spot { ..spot, column: left + spot.column * column_step, row: top + spot.row * row_step }
  })
}

// Gives each node its rank as its column, and its depth as its row.
fn add_on_grid(edit spots: List<Spot>, tree: Tree, parent: Int?, depth: Int) {
  claim labels_on(spots) == labels_on(old spots) + labels(tree)
  claim (old spots).is_prefix_of(spots)
  claim every at in (old spots).size..spots.size {
    in_order(tree).has(spots[at].value)
      and spots[at].column == at
      and depth <= spots[at].row < depth + levels(tree)
  }

  :node(left, value, right) = tree else return
  add_on_grid(edit spots, left, value, depth + 1)
  (height, is_red) = (tree.height(), tree.is_red())
  spots.push(Spot { value, parent, height, is_red, column: spots.size, row: depth })
  add_on_grid(edit spots, right, value, depth + 1)
}

fn step(space: Int, gaps: Int, least: Int, most: Int) -> Int {
  if gaps == 0 { most } else { (space / gaps).clamp(least, most) }
}

// Where a drawing of this extent starts. It's centered if it fits, and follows `focus` if not.
fn offset(focus: Int, extent: Int, space: Int) -> Int {
  claim if 0 <= focus < extent and space > 0 { 0 <= result + focus < space }
  claim if 2 <= focus <= extent - 2 and space >= 4 { 2 <= result + focus <= space - 2 }
  claim if 2 <= focus <= extent - 3 and space >= 5 { result + focus <= space - 3 }
  claim if extent <= space { 0 <= result and result + extent <= space }

  if extent <= space { (space - extent) / 2 } else { (space / 2 - focus).clamp(space - extent, 0) }
}
