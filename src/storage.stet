// Keeps the student's progress in a JSON file between sessions.
import io
import json
import settings
import ./progress { Finished, Progress, are_numbered_in_order, keeps_passes }

// The screen is frozen while a save waits for another window's.
const longest_wait = 1s

// Where progress is kept. The program makes a folder of its own, but not one that the student
// names.
pub data Place { file: Path, own_folder: Path? = none }

pub fn default_place() -> Place fails settings.Invalid | io.Error {
  claim never uses files except [io.make_private_folders]

  folder = settings.path("XDG_STATE_HOME/rotations")
    else settings.path("HOME/.local/state/rotations")
    else fail settings.invalid("HOME", "it isn't set")
  io.make_private_folders(folder)
  Place { file: "{folder}/progress.json", own_folder: folder }
}

pub fn load(path: Path) -> Progress {
  claim never uses files except [io.read]

  contents = io.read(path) catch io.Error { reason: :missing, .. } { return Progress {} }
  json.decode_saved<Progress>(contents)
}

// Adds `unsaved` to what the file holds now, so that another window's work is kept, and returns the
// sum. If there's no file, it saves `current`, which includes `unsaved` already. It's safe to
// call again after a failure, since an exercise that reached the file isn't added twice.
pub fn save(place: Place, current: Progress, unsaved: [Finished]) -> Progress {
  proved require are_numbered_in_order(unsaved)

  // The file may have fallen behind this session, as when an older copy is put in its place.
  claim if succeeds { keeps_passes(result, current) }

  // An update is all or nothing, and takes turns with other windows.
  claim never uses files except [io.make_private_folders, io.update]
  claim if succeeds { io.update returned _ }

  // The folder may have been deleted since the session began.
  if place.own_folder is some(folder) { io.make_private_folders(folder) }

  var merged = current
  io.update(place.file, wait: longest_wait, contents => {
    merged = if contents is some(saved) {
      json.decode_saved<Progress>(saved).after(unsaved).with_passes_of(current)
    } else {
      current
    }

    json.encode(merged).into_bytes()
  })

  merged
}
