// Saves a report to the file that --report names, whole or not at all.

import io

pub data NotSaved { file: Text, cause: Cause }
pub type Cause = is_the_volume | failed(io.Error)

NotSaved is Shown {
  fn text(self) -> LogLine {
    match @cause {
      :is_the_volume => "{@file}: it's the volume that's being checked"
      :failed(error) if error.path == @file or error.path.starts_with("{@file} (") => "{error}"
      :failed(error) => "{@file}: {error}"  // A link's error only names where it leads.
    }
  }
}

// Replaces `file` with what `fill` adds, unless that fails. A place that can't take the report is
// refused before `fill` is called.
pub fn save<E>(file: Path, volume: Path, fill: fn(fn([u8]) fails io.Error) fails E | io.Error) {
  claim if succeeds { io.save_with(file) returned _ }

  name = file.display()
  is_volume = io.is_same_file(file, volume) catch e {
    fail NotSaved { file: name, cause: :failed(e) }
  }

  if is_volume { fail NotSaved { file: name, cause: :is_the_volume } }

  // An io.Error that doesn't come from saving is about the volume, and is passed on as it is.
  var is_about_volume = false
  io.save_with(file, add => {
    var has_add_failed = false
    fill(bytes => add(bytes) catch e {
      has_add_failed = true
      fail e
    }) catch io.Error(error) {
      is_about_volume = not has_add_failed
      fail error
    }
  }) catch io.Error(error) {
    if is_about_volume { fail error }
    remove_leftovers(file)
    fail NotSaved { file: name, cause: :failed(error) }
  }
}

type Abandoned {}

// A disk's error can strand a save's hidden file. Beginning another save removes it.
fn remove_leftovers(file: Path) {
  io.save_with(file, _ => fail Abandoned {}) catch _ {}  // The first failure is the one to report.
}
