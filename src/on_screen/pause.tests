// The pause before a change, and the slide after it or a rotation.
import ../progress { Progress }
import ./player { Player }

test "a new exercise shows the balanced tree first, and a key doesn't wait for it" {
  var player = Player.new(Progress {}, 3)
  first = player.tap("")
  expect first.contains("Inserting 88…") and not first.contains("(88)") and not first.contains("!")
  expect player.tap("→").contains("On 55")
  expect player.press("").contains("(88)")

  next = player.tap("s")
  expect next.contains("Inserting") and not next.contains("!")
}

test "the pages and a key that means nothing don't end the pause, but t does" {
  var player = Player.new(Progress {}, 1)
  expect player.tap("??ppx").contains("Inserting 86…")
  screen = player.tap("t")
  expect screen.contains("Inserted 86.") and screen.contains("Balance the tree first.")
}

test "a repeated s skips one exercise, and neither ends nor restarts the next one's pause" {
  var player = Player.new(Progress {}, 1)
  expect player.press("").contains("Inserted 86.")
  for _ in 0..5 {
    _ = player.tap("s")
    expect player.wait(100ms).contains("Inserting 75…")
  }

  expect player.wait(475ms).contains("Inserting 75…")
  expect player.wait(25ms).contains("Inserted 75.")
  expect player.counted() == [(:right_right, :skipped)]

  report = player.press("p")
  expect report.contains("left-left insertion       ○○        33%")
    and report.count("needs practice") == 1
  expect report.contains("right-right insertion     ○○        67%  needs practice")
}

test "s skips as soon as another key has ended the pause" {
  var player = Player.new(Progress {}, 1)
  expect player.tap("").contains("Inserting 86…")
  expect player.tap("↑s").contains("Inserting 75…")
  expect player.counted() == [(:right_right, :skipped)]
}

test "in homework, s doesn't wait for the pause" {
  var player = Player.with_homework("30 10 20")
  expect player.tap("\r\rs").contains("All steps done.") and player.tree() == "20(10,30)"
}

test "a rotation and its undo each pass through places in between, and then the timer stops" {
  var player = Player.new(Progress {}, 3)
  var start = player.press("→→")
  for key in ["l", "u"] {
    first = player.tap(key)
    middle = player.wait(200ms)
    last = player.wait(200ms)
    expect first != middle and middle != last and last != start
    expect player.session.next_timeout() is none
    start = last
  }
}
