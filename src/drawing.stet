// Paints a tree whose nodes have been placed.
import extra/tui { Frame, Style }
import ./layout { Spot }

// The values that stand out, apart from the red ones.
pub data Marks { selected: Int? = none, hinted: Int? = none, leaving: Int? = none }

table Edge | arrow: Str {
  top      | "↑"
  bottom   | "↓"
  left     | "←"
  right    | "→"
}

const branch_style = Style { dim: true }
const height_style = Style { color: :cyan }
const red_style = Style { color: :numbered(231), background: :red, bold: true }
pub const alarm_style = Style { color: :red, bold: true }
pub const hint_style = Style { color: :yellow, bold: true }
pub const success_style = Style { color: :green, bold: true }

const empty_notice = "The tree is empty."

// Each mark has a shape as well as a color, so that it shows on a terminal with no colors.
pub fn draw_tree(edit frame: Frame, spots: [Spot], marks: Marks) {
  if spots.is_empty() {
    frame.put((frame.columns - empty_notice.size) / 2, frame.rows / 2, empty_notice, Style {})
  }

  for spot in spots {
    parent = spots.first_where(other => other.value == spot.parent) else continue
    draw_branch(edit frame, parent, spot)
  }

  in_view = spots.filter(spot => edge_passed(spot, marks, frame.columns, frame.rows) is none)
  for spot in in_view { draw_height(edit frame, spot) }
  for spot in in_view { draw_node(edit frame, spot, marks) }
}

fn draw_branch(edit frame: Frame, parent: Spot, child: Spot) {
  // Partway through a slide, a child may not be below its parent yet.
  fork = parent.row + 1
  if child.row <= fork { return }

  for column in min(parent.column, child.column)..max(parent.column, child.column) {
    frame.put(column, fork, "─", branch_style)
  }

  frame.put(child.column, fork, if child.column < parent.column { "╭" } else { "╮" }, branch_style)
  for row in fork + 1..child.row { frame.put(child.column, row, "│", branch_style) }
}

fn draw_height(edit frame: Frame, spot: Spot) {
  style = if spot.is_red { alarm_style } else { height_style }
  frame.put(height_column(spot), spot.row + 1, "{spot.height}", style)
  if spot.is_red { frame.put(last_column(spot), spot.row + 1, "!", style) }
}

fn draw_node(edit frame: Frame, spot: Spot, marks: Marks) {
  is_selected = spot.value == marks.selected
  label = if is_selected { "[{spot.value}]" } else { "({spot.value})" }
  var style = if spot.is_red { red_style } else { Style { bold: is_selected } }
  if spot.value == marks.leaving { style = Style { color: :magenta, bold: true, strike: true } }
  frame.put(label_column(spot), spot.row, label, Style { ..style, reverse: is_selected })
  if spot.value == marks.hinted { frame.put(spot.column, spot.row - 1, "▼", hint_style) }
}

// Where the bracket that opens a node's label goes.
fn label_column(spot: Spot) -> Int { spot.column - "{spot.value}".size }

// Where the first digit of its height goes, which can be further left.
fn height_column(spot: Spot) -> Int { last_column(spot) - "{spot.height}".size }

// Where the closing bracket goes, with any ! below it.
fn last_column(spot: Spot) -> Int { spot.column + 1 }

// Says how many nodes are off each edge of a frame of this size, as in "↓ 5 more (2 red)". If
// that's too long for the frame, the edges share one count, and then the word "more" goes.
pub fn describe_hidden(spots: [Spot], marks: Marks, columns: Int, rows: Int) -> Text {
  var parts = List<Text>(), arrows = "", all_hidden = List<Spot>()
  for edge in Edge.all {
    hidden = spots.filter(spot => edge_passed(spot, marks, columns, rows) == edge)
    if hidden.is_empty() { continue }
    parts.push("{edge.arrow} {hidden.size} more{describe_reds(hidden)}")
    arrows.add(edge.arrow)
    all_hidden.extend(hidden)
  }

  line = parts.join("   ")
  if tui.display_width(line) <= columns { return line }
  shared = "{arrows}{all_hidden.size} more{describe_reds(all_hidden)}"
  if tui.display_width(shared) <= columns { return shared }
  "{arrows}{all_hidden.size}{describe_reds(all_hidden)}"
}

fn describe_reds(hidden: [Spot]) -> Text {
  reds = hidden.count(spot => spot.is_red)
  if reds > 0 { " ({reds} red)" } else { "" }
}

// A node is out of view unless all of it fits, since its height and its ! say whether it's red.
// The selected one is shown even if there's no row for those.
fn edge_passed(spot: Spot, marks: Marks, columns: Int, rows: Int) -> Edge? {
  last_row = if spot.value == marks.selected { spot.row } else { spot.row + 1 }
  if spot.row < 0 { return :top }
  if last_row >= rows { return :bottom }
  if min(label_column(spot), height_column(spot)) < 0 { return :left }
  if last_column(spot) >= columns { :right } else { none }
}
