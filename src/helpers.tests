// Trees and students for the tests of every module.
import extra/tui { Frame }
import ./app { App }
import ./attempt { Position }
import ./hints { textbook_hint }
import ./progress { Progress }
import ./syllabus { Case }
import ./tree { Tree }

// Inserts the values in this order, without rebalancing.
pub fn tree_of(values: [Int]) -> Tree {
  var tree = Tree.empty
  for value in values { tree = tree.inserted(value) }
  tree
}

// Writes each node before its two children, as in "2(1,3(-,4))", where - is a missing child.
pub fn written(tree: Tree) -> Text {
  match tree {
    :empty => "-"
    :node(:empty, value, :empty) => "{value}"
    :node(left, value, right) => "{value}({written(left)},{written(right)})"
  }
}

// Every search tree whose values are `low` up to, but not including, `high`.
pub fn every_tree(low: Int, high: Int) -> List<Tree> {
  if low == high { return [:empty] }
  var trees = List<Tree>()
  for root in low..high {
    rights = every_tree(root + 1, high)
    for left in every_tree(low, root) {
      for right in rights { trees.push(:node(left, root, right)) }
    }
  }

  trees
}

// The same shape with each value made odd, which leaves room for a new value in every gap.
pub fn spread(tree: Tree) -> Tree {
  :node(left, value, right) = tree else return :empty
  :node(spread(left), 2 * value + 1, spread(right))
}

// Makes the textbook's repair, without asking for a hint.
pub fn solve(edit app: App) {
  while textbook_hint(app.attempt.position.tree) is some(hint) {
    while not app.attempt.position.cursor.is_empty() { app.run(:act(:walk_up)) }
    for side in hint.move.route { app.run(:act(:walk_down(side))) }
    app.run(:act(:rotate(hint.move.direction)))
  }
}

// The progress of a student who has learned these cases, and tried no others.
pub fn learned(cases: [Case]) -> Progress {
  var progress = Progress {}
  for case in cases {
    for _ in 0..2 { progress.record(case, :clean) }
  }

  progress
}

// A node as the student sees it, such as "[20]" above "3!".
pub data Shown { label: Text, below: Text, is_painted_red: Bool, has_arrow: Bool }

// Reads the nodes off a screen, from left to right.
pub fn read_nodes(frame: Frame) -> List<Shown> {
  grid = frame.text().lines().map(line => line.pad_end(frame.columns).char_list())
  var red_text = ""
  for row in frame.runs() {
    for run in row {
      if run.style.background == :red { red_text.add(run.text) }
    }
  }

  var nodes = List<Shown>()
  for column in 0..frame.columns {
    for row in 0..grid.size - 1 {
      end = label_end(grid[row], column) else continue
      label = text_of(grid[row][column..end])
      nodes.push(Shown {
        label,
        below: text_of(grid[row + 1][column..end].filter(cell => cell is '0'..='9' | '!')),
        is_painted_red: red_text.contains(label),
        has_arrow: row > 0 and grid[row - 1][end - 2] == '▼',
      })
    }
  }

  nodes
}

// Where the label that starts here ends, if a whole one does.
fn label_end(cells: [Char], start: Int) -> Int? {
  if cells[start] is not '(' | '[' { return none }
  digits = try cells[start + 1..].find_where(cell => not cell.is_digit())
  if digits > 0 and cells[start + digits + 1] is ')' | ']' { start + digits + 2 } else { none }
}

fn text_of(cells: [Char]) -> Text { cells.map(cell => "{cell}").join("") }

// What the screen should show, worked out without asking the tree for a height or a red node.
pub fn nodes_of(position: Position, hinted: Int?) -> List<Shown> {
  position.tree.routes().map(route => {
    :node(left, value, right) = position.tree.at(route) else panic("no node")
    is_red = (deepest(left) - deepest(right)).abs() > 1
    Shown {
      label: if route == position.cursor { "[{value}]" } else { "({value})" },
      below: "{1 + max(deepest(left), deepest(right))}{if is_red { "!" } else { "" }}",
      is_painted_red: is_red,
      has_arrow: value == hinted,
    }
  })
}

fn deepest(tree: Tree) -> Int { tree.routes().map(route => route.size + 1).max() else 0 }
