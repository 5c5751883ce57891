// What stays in view or is counted, when the window is small or the tree outgrows it.
import ../helpers { learned, nodes_of, read_nodes }
import ../hints { hint_for }
import ../progress { Progress }
import ../syllabus { Case }
import ../tree { Side }
import ./player { Keystroke, Player, list_of, unwrapped }

// A student whose last step has the values from 0 to `last` in one chain, which runs down this
// side. They're on its root.
fn Player.with_chain(last: Int, side: Side, size: (Int, Int)) -> Player {
  var player = Player.with_homework(list_of(List.filled_by(last + 1, at => at)), size: size)
  edit screen = player.screen
  for _ in 0..last {
    screen.run(:skip, 0s)
    screen.run(:next, 0s)
  }

  for _ in 0..=last {
    while screen.desk.shown().position.selected().child(side.opposite()) is not :empty {
      screen.run(:act(:rotate(side)), 0s)
      expect screen.desk.refusal is none
    }

    screen.run(:act(:walk_down(side)), 0s)
  }

  for _ in 0..last { screen.run(:act(:walk_up), 0s) }
  player
}

// The numbers before this word, on the line that says what's out of view.
fn out_of_view(screen: Str, word: Str) -> Int {
  line = screen.lines().first_where(line => line.contains(" more") and not line.contains("."))
    else return 0
  words = line.replace("(", "").replace(")", "").words().list()
  var total = 0
  for at in 1..words.size {
    if words[at] != word { continue }
    digits = words[at - 1].char_list().filter(char => char.is_digit()).map(char => "{char}")
    total += digits.join("").to_int() else panic("there's no number")
  }

  total
}

fn numbers_in(line: Str) -> List<Int> {
  line.replace("…", "").words().filter_map(word => word.trim_chars(ascii_set(":,")).to_int())
}

test "every new exercise fits on 80 by 24" (seed: u64) {
  var player = Player.new(learned(Case.all), seed)
  screen = player.press("")
  for value in player.attempt().position.tree.values() {
    expect screen.contains("({value})") or screen.contains("[{value}]")
  }
}

test "a screen of any size can be drawn" (seed: u64, columns: u8, rows: u8) {
  var player = Player.new(learned(Case.all), seed, (Int(columns) % 100, Int(rows) % 30))
  for keys in ["↓rh", "?", "?p"] { expect player.press(keys).lines().size <= Int(rows) % 30 }
}

test "the cursor stays in view on a small screen" (
  seed: u64,
  keystrokes: List<Keystroke>,
  has_save_failed: Bool,
) {
  var player = Player.new(learned(Case.all), seed, (20, 8))
  player.screen.save_error = if has_save_failed { "the disk is full" } else { none }
  for stroke in keystrokes.first_items(30) {
    screen = player.press(stroke.key)
    value = player.attempt().position.selected().value() else panic("no node")
    expect screen.contains("[{value}]")
  }
}

test "after any keys in homework, the cursor is in view and the tree is drawn as it stands" (
  choices: List<u8>,
  columns: u8,
  rows: u8,
) {
  set_time_limit(120s)
  size = (20 + Int(columns) % 70, 8 + Int(rows) % 20)
  var player = Player.with_homework("5 d5 100 999 500 7 60 d500 61 d999 d100", size: size)
  keys = ["↑", "↓", "←", "→", "l", "r", "u", "h", "s", "tt", "t↓t", "\r", "s\r", "s\r\r"]
  for choice in choices.first_items(40) {
    screen = player.press(keys[choice % keys.size])
    position = copy player.attempt().position
    value = position.selected().value()
    expect screen.contains(if value is some(selected) { "[{selected}]" } else { "is empty" })

    nodes = nodes_of(position, none).map(node => (node.label, node.is_painted_red))
    expect read_nodes(player.frame()).all(node => nodes.has((node.label, node.is_painted_red)))
  }
}

test "each red node of a long chain has its !, or is counted as out of view" {
  var player = Player.with_largest((80, 24))
  player.tangle(List.filled(32, Side.right))
  screen = player.press("")
  expect screen.contains("30 nodes are red.") and screen.count("!") == 7
  expect screen.contains("↓ 25 more (23 red)")
}

test "a narrow window has room to count all that's out of view" {
  var player = Player.with_largest((20, 24))
  player.tangle(List.filled(32, Side.right))
  screen = player.press("→".repeat(15))
  expect screen.count("!") == 6 and screen.contains("↑↓26 more (24 red)")
}

test "in any window, each node is either drawn with its height and its !, or counted" (
  sides: List<Side>,
  steps_down: u8,
  columns: u8,
  rows: u8,
) {
  set_time_limit(120s)
  var player = Player.with_largest((20 + Int(columns) % 70, 10 + Int(rows) % 20))
  player.tangle(sides.first_items(32))
  screen = player.press("↓".repeat(Int(steps_down) % 32))
  (nodes, shown) = (nodes_of(player.attempt().position, none), read_nodes(player.frame()))
  expect shown.all(node => nodes.has(node))

  hidden = nodes.filter(node => not shown.has(node))
  expect out_of_view(screen, "more") == hidden.size
  expect out_of_view(screen, "red") == hidden.count(node => node.is_painted_red)
}

test "in 8 rows, the nodes out of view are counted while saves are failing" {
  var player = Player.new(Progress {}, 1, (each(80, 20), 8))
  _ = player.press("")
  player.screen.save_error = "no such file or folder"
  (skipped, hinted) = (player.press("s"), player.press("h"))
  for screen in [skipped, hinted] {
    expect screen.contains("Progress isn't save") and screen.contains("[20]")
    expect screen.contains("↓ 5 more")
  }

  expect unwrapped(hinted).contains("Hint: rotate left at 20. Press l")
}

test "in a short window, whatever else is showing, each node is drawn or counted" {
  set_time_limit(120s)
  has_save_failed = each(false, true)
  var player = Player.new(Progress {}, 3, (each(20, 45, 80), each(8..=16)))
  player.screen.save_error = if has_save_failed { "the disk is full" } else { none }

  // These bring up a tip, a refusal, a hint, a finished repair and the textbook's tree.
  for keys in ["", "↑", "h", "→→", "l", "t"] {
    screen = player.press(keys)
    shown = read_nodes(player.frame()).map(node => node.label)
    hidden = nodes_of(player.attempt().position, none).filter(node => not shown.has(node.label))
    expect out_of_view(screen, "more") == hidden.size
    expect out_of_view(screen, "red") == hidden.count(node => node.is_painted_red)
    expect shown.any(label => label.starts_with("["))
    expect screen.contains("Progress isn't save") == has_save_failed
  }
}

test "a node whose height doesn't fit at the left edge is counted as out of view" {
  set_time_limit(120s)
  var player = Player.with_chain(120, :right, (120, 30))
  screen = player.press("→" + "l".repeat(19))
  expect screen.contains("On 20:") and player.attempt().position.tree.height() == 102
  expect not screen.contains("02!") and not screen.contains("(0)")
  expect screen.contains("101!") and screen.contains("← 1 more (1 red)")
}

test "the line about the cursor isn't cut inside a height" {
  var player = Player.with_chain(14, :left, (21, 24))
  expect player.press("").lines().has("On 14: left height…")
}

test "in any width, the numbers on the line about the cursor are the true ones" {
  side = each(Side.all)
  var player = Player.with_chain(14, side, (80, 8))
  numbers = if side is :left { [14, 14, 0] } else { [0, 0, 14] }
  for columns in 20..=40 {
    player.session.resize((columns, 8))
    screen = player.press("")
    line = screen.lines().first_where(line => line.starts_with("On ")) else panic("no line")
    shown = numbers_in(line)
    expect shown == numbers[..shown.size] and (shown.size == 3 or line.ends_with("…"))
  }
}

test "a hint's rotation and keys come before its reason on a small screen" {
  var player = Player.new(Progress {}, 3, (20, 8))
  screen = unwrapped(player.press("h"))
  expect screen.contains("Hint: rotate left at 62. Press → → l")
}

test "in any window, pressing the next key that a hint shows leads to its rotation" (
  sides: List<Side>,
  columns: u8,
  rows: u8,
  has_save_failed: Bool,
) {
  set_time_limit(120s)
  var player = Player.with_largest((20 + Int(columns) % 70, 8 + Int(rows) % 20))
  player.screen.save_error = if has_save_failed { "the disk is full" } else { none }
  player.tangle(sides.first_items(32))
  tangled = player.attempt().position.tree
  move = hint_for(tangled)?.move else return
  target = tangled.at(move.route).value() else panic("no node")

  var screen = player.press("h")
  for _ in 0..=move.route.size {
    instruction = "Hint: rotate {move.direction.name} at {target}. Press "
    keys = unwrapped(screen).cut_text(instruction).1
    expect keys is not none
    screen = player.tap("{keys?.char_list().first() else panic("there are no keys")}")
  }

  expect tangled.rotated(move.route, move.direction) == player.attempt().position.tree
}
