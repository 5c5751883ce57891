// Whole sessions of the real program, on a simulated machine with a disk and terminals.
import json
import system
import tasks
import unix { SignalKind }
import extra/tui
import server/scenarios {
  HostProcess, becomes_true, main_host, power_loss, read_file, remove_file, start_command,
  write_file,
}
import ./main
import ./progress { Progress, Standing }
import ./syllabus { Case }

const file = "/home/ann/.local/state/rotations/progress.json"

// This repairs the first exercise of seed 3, which is a right-right insertion.
const repair = "\x1b[C\x1b[Cl"

// The ↑ ends a new exercise's pause, during which s does nothing.
const skip_at_once = "\x1b[As"

fn on_a_machine(scene: fn()) {
  scenarios.run(main.main, autostart: false, settings: ["HOME=/home/ann"], scene)
}

fn screen(window: HostProcess) -> Text {
  var pane = tui.Pane.new(80, 24, 0)
  _ = pane.push(window.terminal_output().bytes)
  pane.frame(0).text()
}

fn wait_for(window: HostProcess, text: Str) {
  expect becomes_true(10s, () => screen(window).contains(text))
}

fn open_window(arguments: Str = "--seed 3") -> HostProcess {
  window = start_command(arguments, has_terminal: true)
  wait_for(window, "Inserted")
  window
}

fn quit(window: HostProcess) -> Int? {
  window.type_text("q")
  window.wait_for_exit(10s)
}

fn remove_folder(path: Str) {
  main_host().edit_disk(disk => {
    disk.files.retain((name, _) => not name.starts_with(path))
    disk.folders.retain((name, _) => not name.starts_with(path))
    expect not disk.is_folder(path)
  })
}

fn saved_progress(path: Str = file) -> Progress {
  contents = read_file(path) else return Progress {}
  json.decode_saved<Progress>(contents)
}

fn saved_passes(path: Str = file) -> Int { saved_progress(path).standing(:right_right).passes }

test "the next session carries on, however this one ended" with scenarios {
  ending = each("q", "\x03", "kill")
  on_a_machine(() => {
    window = open_window()
    window.type_text(repair)
    if ending == "kill" {
      _ = tasks.sleep(200ms)
      window.signal(:kill)
    } else {
      window.type_text(ending)
    }

    _ = window.wait_for_exit(10s)
    expect saved_passes() == 1
    expect screen(open_window()).contains("●○○○")
  })
}

test "two windows that finish at the same moment both count" with scenarios {
  on_a_machine(() => {
    windows = [open_window(), open_window()]
    for window in windows { window.type_text(repair) }
    expect becomes_true(10s, () => windows.any(window => screen(window).contains("●●○○")))
    for window in windows { expect quit(window) == 0 }
    expect saved_passes() == 2
  })
}

test "--progress keeps it in another file" with scenarios {
  on_a_machine(() => {
    window = open_window("--seed 3 --progress mine.json")
    window.type_text(repair)
    expect quit(window) == 0 and saved_passes("mine.json") == 1 and read_file(file) is none
  })
}

test "a file that can't be read is reported and left alone" with scenarios {
  contents = each("shopping list", "", `{"cases":[["left_left",{"passes":9}]]}`, `{"newer":1}`)
  on_a_machine(() => {
    write_file(file, contents)
    window = start_command("", has_terminal: true)
    expect window.wait_for_exit(10s) == 1 and read_file(file) == contents
    expect window.terminal_output().contains("can't read the progress")
  })
}

test "a file that's spoiled during a session is left alone too" with scenarios {
  on_a_machine(() => {
    window = open_window()
    write_file(file, "shopping list")
    window.type_text(repair)
    wait_for(window, "Progress isn't saved")
    expect quit(window) == 1 and read_file(file) == "shopping list"
  })
}

test "a full disk is shown, and the save is tried again" with scenarios {
  on_a_machine(() => {
    window = open_window()
    main_host().edit_disk(disk => disk.free_bytes = 0)
    window.type_text(repair)
    wait_for(window, "Progress isn't saved")

    main_host().edit_disk(disk => disk.free_bytes = 1_000_000)
    expect becomes_true(10s, () => not screen(window).contains("Progress isn't saved"))
    expect quit(window) == 0 and saved_passes() == 1
  })
}

test "whatever fails during a save, what was saved before is still there" with scenarios {
  set_time_limit(120s)
  on_a_machine(() => {
    first = open_window()
    first.type_text(repair)
    expect quit(first) == 0

    second = open_window()
    simulate(() => {
      second.type_text("s")
      _ = tasks.sleep(1s)
    })

    second.signal(:kill)
    expect saved_passes() == 1
  })
}

test "whichever step of a save fails, the exercise counts exactly once" with scenarios {
  set_time_limit(120s)
  steps_that_work = each(0..8)
  on_a_machine(() => {
    window = open_window()
    main_host().edit_disk(disk => disk.failing_changes = [steps_that_work])
    window.type_text(repair)
    _ = tasks.sleep(1s)
    expect quit(window) == 0 and saved_passes() == 1
  })
}

test "a retry counts once, though another window has saved meanwhile" with scenarios {
  set_time_limit(120s)
  steps_that_work = each(0..8)
  on_a_machine(() => {
    (first, second) = (open_window(), open_window())
    main_host().edit_disk(disk => disk.failing_changes = [steps_that_work])
    first.type_text(repair)
    _ = tasks.sleep(1s)
    main_host().edit_disk(disk => disk.failing_changes = [])

    // If the repair reaches the file after the skip, it works off some of the trouble.
    trouble = if saved_passes() == 1 { 2 } else { 1 }
    second.type_text("s")
    expect quit(second) == 0 and quit(first) == 0
    expect saved_progress().standing(:right_right) == Standing { passes: 1, trouble }
  })
}

test "a file from before sessions had ids is carried on" with scenarios {
  on_a_machine(() => {
    write_file(file, `{"cases":[["right_right",{"passes":1,"trouble":0}]]}`)
    window = open_window()
    window.type_text(repair)
    expect quit(window) == 0 and saved_passes() == 2
  })
}

test "whatever fails short of a crash, a repair is saved once and outlasts a power cut"
    with scenarios {
  set_time_limit(120s)
  on_a_machine(() => {
    window = open_window()
    simulate(only: [:error, :slow], () => {
      window.type_text(repair)
      _ = tasks.sleep(1s)
    })

    wait_for(window, "Balanced!")
    expect quit(window) == 0
    power_loss()
    expect saved_passes() == 1
  })
}

test "a repair that's waiting for a retry is saved when a signal ends the session" with scenarios {
  signal = each(SignalKind.term, SignalKind.hup)
  on_a_machine(() => {
    window = open_window()
    main_host().edit_disk(disk => disk.free_bytes = 0)
    window.type_text(repair)
    wait_for(window, "Progress isn't saved")
    main_host().edit_disk(disk => disk.free_bytes = 1_000_000)

    // A hangup means that the terminal has gone.
    if signal is :hup { window.close_output() }
    window.signal(signal)
    _ = window.wait_for_exit(1s)
    expect saved_passes() == 1
  })
}

test "a file that's deleted during a session is written again, and later saves add to it"
    with scenarios {
  on_a_machine(() => {
    window = open_window()
    window.type_text(repair)
    expect becomes_true(10s, () => saved_passes() == 1)
    remove_file(file)
    window.type_text("\r" + skip_at_once)
    expect becomes_true(10s, () => saved_passes() == 1)
    window.type_text(skip_at_once)
    expect quit(window) == 0 and saved_passes() == 1
    expect saved_progress().last_counted.values() == [3]
  })
}

test "every exercise that was finished while saves failed is saved in the end" with scenarios {
  on_a_machine(() => {
    write_file(file, `{"cases":[]}`)
    window = open_window()
    main_host().edit_disk(disk => disk.free_bytes = 0)
    window.type_text(repair + "\r" + skip_at_once.repeat(2))
    wait_for(window, "Progress isn't saved")

    main_host().edit_disk(disk => disk.free_bytes = 1_000_000)
    expect quit(window) == 0 and saved_passes() == 1
    expect saved_progress().cases.values().sum(standing => standing.trouble) == 4
  })
}

test "a lesson stays open when the file is replaced by an older copy" with scenarios {
  on_a_machine(() => {
    write_file(file, `{"cases":[["left_left",{"passes":2}],["right_right",{"passes":2}]]}`)
    window = open_window()
    write_file(file, `{"cases":[["left_left",{"passes":1}]]}`)
    window.type_text("s")
    expect becomes_true(10s, () => not saved_progress().last_counted.is_empty())
    _ = tasks.sleep(1s)
    expect screen(window).contains("Lesson 2 of 5")
    expect quit(window) == 0 and saved_progress().is_open(:zigzags)
  })
}

test "a window that knows less doesn't close another's lesson by writing a deleted file again"
    with scenarios {
  on_a_machine(() => {
    behind = open_window()
    write_file(file, `{"cases":[["left_left",{"passes":2}],["right_right",{"passes":2}]]}`)
    ahead = open_window()
    remove_file(file)
    for window in [behind, ahead] {
      window.type_text("s")
      expect quit(window) == 0
    }

    expect saved_progress().is_open(:zigzags)
  })
}

test "the folder that's deleted during a session is made again" with scenarios {
  on_a_machine(() => {
    window = open_window()
    remove_folder("/home/ann/.local/state/rotations")
    window.type_text(repair)
    expect quit(window) == 0 and saved_passes() == 1
  })
}

// What something else may do to the saved progress, short of spoiling it or filling the disk.
type Mishap = file_deleted | file_reset | folder_deleted | parents_deleted

test "whatever is taken away between exercises, the session ends with what it knows on the disk"
    with scenarios {
  set_time_limit(120s)
  mishaps = [each(Mishap.all), each(Mishap.all)]
  on_a_machine(() => {
    window = open_window()
    window.type_text(repair + "\r")
    for mishap in mishaps {
      _ = tasks.sleep(100ms)
      match mishap {
        :file_deleted => remove_file(file)
        :file_reset => write_file(file, `{}`)
        :folder_deleted => remove_folder("/home/ann/.local/state/rotations")
        :parents_deleted => remove_folder("/home/ann/.local")
      }

      window.type_text(skip_at_once)
    }

    expect quit(window) == 0 and saved_passes() == 1
    expect saved_progress().last_counted.values() == [3]
  })
}

test "the screen says why a save failed" with scenarios {
  on_a_machine(() => {
    window = open_window()
    main_host().edit_disk(disk => disk.free_bytes = 0)
    window.type_text(repair)
    wait_for(window, "Progress isn't saved")
    expect screen(window).contains("{system.FsError.full}")
  })
}

test "whatever stops a save, its whole reason fits on 80 columns" with scenarios {
  reason = each(system.FsError.full, system.FsError.denied, system.FsError.is_folder)
  long_name = "{"a-long-name-".repeat(8)}.json"
  path = each(file, long_name[..])
  on_a_machine(() => {
    window = open_window(if path == file { "--seed 3" } else { "--seed 3 --progress {path}" })
    main_host().edit_disk(disk => match reason {
      :full => disk.free_bytes = 0
      :denied => disk.denied = [path]
      else => disk.folders[path] = true
    })

    window.type_text(repair)
    wait_for(window, "Progress isn't saved")
    expect screen(window).contains("{reason}")
  })
}

test "homework neither reads nor writes saved progress" with scenarios {
  (path, options) = each((file, ""), ("mine.json", "--progress mine.json --seed 3"))
  on_a_machine(() => {
    write_file(path, "broken")
    window = open_window("--steps 0,d0,999 {options}")
    window.type_text("\r")
    wait_for(window, "Deleted 0.")
    window.type_text("lruhstt\r")
    wait_for(window, "[999]")
    expect quit(window) == 0 and read_file(path) == "broken"
  })
}

test "homework doesn't even make the program's folder" with scenarios {
  on_a_machine(() => {
    window = open_window("--from 2,1,3,4 --steps 5")
    window.type_text("s")
    wait_for(window, "All steps done.")
    expect quit(window) == 0
    main_host().edit_disk(disk => expect not disk.is_folder("/home/ann/.local/state/rotations"))
  })
}

test "a bad list is refused before the screen opens" with scenarios {
  (arguments, message) = each(
    (`--steps "5 7 5"`, "step 3 (5) inserts a value that's in the tree by then"),
    (`--steps "5 d5 d5"`, "step 3 (d5) deletes a value that isn't in the tree by then"),
    (`--steps "5 1000 x"`, "step 2 (1000) isn't a value of one to three digits"),
    (`--steps -x`, "step 1 (-x) isn't a value of one to three digits"),
    (`--steps ""`, "--steps takes 1 to 200 items, not 0"),
    (`--from "1 2 3" --steps 4`, "--from gives a tree that isn't balanced"),
    (`--from "1 2 3" --steps x`, "--from gives a tree that isn't balanced"),
    (`--from "2 1 3"`, "--from needs --steps"),
    (`--steps 1 --seed x`, "--seed has to be an integer"),
  )

  on_a_machine(() => {
    window = start_command(arguments, has_terminal: true)
    expect window.wait_for_exit(10s) == 2
    expect window.terminal_output().contains(message)
    expect not window.terminal_output().contains("\x1b")
  })
}

test "a different tree, and a look at the textbook's, still count as one clean solve"
    with scenarios {
  on_a_machine(() => {
    window = open_window("--seed 1")
    window.type_text("tl")
    expect becomes_true(10s, () => saved_passes() == 1)
    saved = read_file(file)
    window.type_text("tsh\r")
    wait_for(window, "left at 83")
    expect quit(window) == 0 and read_file(file) == saved
    expect saved_progress().standing(:right_right) == Standing { passes: 1, trouble: 0 }
    expect saved_progress().last_counted.values() == [1]
  })
}

test "s during the first pause saves nothing" with scenarios {
  on_a_machine(() => {
    window = start_command("--seed 1", has_terminal: true)
    wait_for(window, "Inserting 86…")
    window.type_text("s")
    expect quit(window) == 0 and read_file(file) is none
  })
}

test "a repeated s saves one skip" with scenarios {
  on_a_machine(() => {
    window = open_window("--seed 1")
    window.type_text("sssss")
    expect quit(window) == 0 and saved_progress().last_counted.values() == [1]
  })
}

test "a repair that's undone before Enter is saved as one clean solve" with scenarios {
  on_a_machine(() => {
    window = open_window("--seed 1")
    window.type_text("lu\r")
    wait_for(window, "Inserting 75…")
    expect quit(window) == 0 and saved_progress().last_counted.values() == [1]
    expect saved_progress().cases == Map.of_pairs([(Case.right_right, Standing { passes: 1 })])
  })
}
