// Why a key did nothing, how long that stays on the screen, and the line of keys.
import ../progress { Progress }
import ./player { Player }

fn last_line(screen: Str) -> Text { screen.lines().last()?.trim_end() else panic("it's blank") }

test "a key that can't act says why" {
  var player = Player.new(Progress {}, 3)
  expect player.press("↑").contains("48 is the root.")
  expect player.press("→→r").contains("Rotating right lifts the left child, and 62 has none.")
  expect player.press("\r").contains("It isn't balanced yet.")
  expect player.press("lr").contains("It's balanced already.")
  expect player.press("u").contains("3 nodes are red.")
}

test "a refusal outlasts the pages and a key that means nothing, until the next command" {
  var player = Player.new(Progress {}, 1)
  for keys in ["←←", "??", "pp", "x"] {
    expect player.press(keys).contains("64 has no left child.")
  }

  expect player.press("↑").contains("On 67: left height 1, right height 3")
}

test "a refusal goes when the textbook's tree opens, and one there outlasts the keys it ignores" {
  var player = Player.new(Progress {}, 1)
  expect player.press("lr").contains("It's balanced already. Press Enter, or u to try another way.")
  expect player.press("t").contains("On 67: left height 1, right height 2")
  for key in ["↑", "l", "r", "u", "h", "s", "\r"] {
    expect player.press(key).contains("67 is the root.")
  }

  expect player.press("t").contains("On 83: left height 2, right height 2")
}

test "the line of keys is shortened only when all of it doesn't fit" {
  var player = Player.new(Progress {}, 1, (76, 24))
  expect last_line(player.press(""))
    == "←→↓↑ walk  l/r rotate  u undo  h hint  s skip  p progress  ? help  q quit"
  expect last_line(player.press("l")) == "? help  q quit"
  expect last_line(player.press("t")) == "←→↓↑ walk  t or Esc back to your tree  q quit"

  var narrow = Player.new(Progress {}, 1, (40, 24))
  expect last_line(narrow.press("lt")) == "t back  q quit"
}
