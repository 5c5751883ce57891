// The help and the progress page: what they say, and how they scroll and close.
import ../progress { Progress }
import ./player { Player, unwrapped }

const close_line = "Esc closes this."

const page_down = "\x1b[6~"
const page_up = "\x1b[5~"

type OpenPage = lesson_help | homework_help | progress

// Returns a student who's away from the root, where any arrow would move them, and the page's key.
fn Player.before_page(page: OpenPage, size: (Int, Int)) -> (Player, Str) {
  var player = if page is :homework_help {
    Player.with_homework("25", from: "50 20 60 10 30", size: size)
  } else {
    Player.new(Progress {}, 3, size)
  }

  _ = player.press("←")
  (player, if page is :progress { "p" } else { "?" })
}

// The lines that show inside the border of the page that's open, without any scroll bar.
fn page_lines(screen: Str) -> List<Text> {
  rows = screen.lines()
  top = rows.find_where(row => row.contains("╭ ")) else panic("no page is open")
  (before, title) = rows[top].cut_text("╭ ")
  left = before.char_count() + 2
  right = left + (title?.cut_text("╮").0.char_count() else panic("no page is open"))
  bottom = rows.find_where(row => row.contains("╰")) else panic("the page has no end")
  rows[top + 1..bottom].map(row => {
    cells = row.char_list()[left..right].filter(cell => cell != '┃')
    cells.map(cell => "{cell}").join("").trim_end()
  })
}

test "the help fits, and takes the keys until it's closed" {
  var player = Player.new(Progress {}, 3)
  before = player.press("")
  help = player.press("?→→l")
  expect help.contains("show your progress") and help.contains("Esc closes this.")
  expect help.contains("show the textbook's tree") and help.contains("--steps")
  expect player.press("\x1b") == before
}

test "homework's help fits, and neither it nor the screen offers p" {
  var player = Player.with_homework("1")
  expect not player.press("").contains("progress")
  help = player.press("?")
  expect help.contains("solve this step") and help.contains("show the textbook's tree")
  expect help.contains("Esc closes this.") and not help.contains("progress")
  expect player.press("p") == help
}

test "the progress page shows that a skipped case is now likelier" {
  var player = Player.new(Progress {}, 3)
  expect player.press("p").contains("right-right insertion     ○○        50%")
  report = player.press("psp")
  expect report.contains("right-right insertion     ○○        67%  needs practice")
  expect report.contains("left-right zigzag         ○○       not open yet")
}

test "the arrows scroll the help in a short window, and it opens at its top again" {
  var player = Player.new(Progress {}, 1, (80, 16))
  tree = player.press("")
  top = player.press("?")
  expect top.contains("The number under a node") and not top.contains(close_line)
  expect not player.press("↓").contains("The number under a node")
  expect player.press("↓".repeat(30)).contains(close_line)
  expect not player.press("↑").contains(close_line)
  expect player.press("\x1b") == tree and tree.contains("[67]")
  expect player.press("?") == top
}

test "the arrows scroll the progress page in a short window" {
  var player = Player.new(Progress {}, 1, (80, 12))
  expect not player.press("p").contains(close_line)
  expect player.press("↓".repeat(30)).contains(close_line)
}

test "in any window, the arrows show all of each page a line at a time, and stop at its ends" {
  set_time_limit(120s)
  (page, columns) = (each(OpenPage.all), each(20, 80, 120))
  var (player, key) = Player.before_page(page, (columns, each(8, 13, 16, 17, 23, 24)))
  tree = player.press("")
  var screens: List<List<Text>> = [page_lines(player.press(key))]
  var read = copy screens[0]
  while not read.join(" ").ends_with(close_line) {
    lines = page_lines(player.press("↓"))
    expect lines[..lines.size - 1] == read.last_items(lines.size - 1)
    read.push(lines[lines.size - 1])
    screens.push(lines)
  }

  expect page_lines(player.press("↓↓←→")) == screens.last()
  for lines in reverse screens[..screens.size - 1] { expect page_lines(player.press("↑")) == lines }
  expect page_lines(player.press("↑↑←→")) == screens[0]
  expect page_lines(player.press("↓")) == (screens.get(1) else screens[0])
  expect player.press("\x1b") == tree and page_lines(player.press(key)) == screens[0]

  // A narrow window cuts and wraps the lines, but a wide one has shown every word.
  if columns >= 80 {
    player.session.resize((columns, 40))
    expect unwrapped(read.join(" ")) == unwrapped(page_lines(player.press("")).join(" "))
  }
}

test "Page Down scrolls a page by a screen, and the wheel by three lines, even over its border" {
  var (player, key) = Player.before_page(each(OpenPage.all), (80, 8))
  top = page_lines(player.press(key))
  expect page_lines(player.press(page_down))[0] == top.last()
  expect page_lines(player.press(page_up)) == top

  pointer = each("40;4", "3;4", "78;4", "40;1", "40;8")
  expect page_lines(player.press("\x1b[<65;{pointer}M"))[..3] == top[3..]
  expect page_lines(player.press("\x1b[<64;{pointer}M")) == top
}

test "each key that closes a page does so when it's scrolled too" {
  var (player, key) = Player.before_page(each(OpenPage.all), (80, 8))
  tree = player.press("")
  _ = player.press(key + page_down)
  expect player.press(each("\x1b", "\r", " ", "q", "?", key)) == tree
  expect not player.session.has_quit()
}
