// Saves a report to the file that --report names, whole or not at all.

import file_details
import io
import unix { Metadata }
import ./destination { Destination }
import ./volume { Volume }

pub data NotSaved { file: Text, cause: Cause }
pub type Cause = is_the_volume | would_remove_the_volume | failed(io.Error)

NotSaved is Shown {
  fn text(self) -> LogLine {
    match @cause {
      :is_the_volume => "{@file}: it's the volume that's being checked"
      :would_remove_the_volume => "{@file}: saving it would remove the volume that's being checked"
      :failed(error) if error.path == @file or error.path.starts_with("{@file} (") => "{error}"
      :failed(error) => "{@file}: {error}"  // A link's error only names where it leads.
    }
  }
}

// Replaces `file` with what `fill` adds, unless that fails or the volume is in the way. A place
// that can't take the report is refused before `fill` is called.
pub fn save<E>(file: Path, volume: Volume, fill: fn(fn([u8]) fails io.Error) fails E | io.Error) {
  claim if succeeds { io.save_with(file) returned _ }
  claim if succeeds { last Destination.would_replace returned false }

  refuse_if(file, :is_the_volume, () => io.is_same_file(file, volume.path))
  identity = file_details.metadata_of(volume.file)
  place = destination.find(file) catch e { fail not_saved(file, :failed(e)) }
  refuse_if(file, :would_remove_the_volume, () => place?.could_remove(identity) == true)

  // An io.Error that doesn't come from saving is about the volume, and is passed on as it is.
  var is_about_volume = false
  io.save_with(file, add => {
    var has_add_failed = false
    fill(bytes => add(bytes) catch e {
      has_add_failed = true
      fail e
    }) catch io.Error(error) {
      is_about_volume = not has_add_failed
      fail error
    }

    // The volume may have been moved since the start.
    refuse_if(file, :is_the_volume, () => {
      (place else fail io.error(file, :denied)).would_replace(identity)
    })
  }) catch io.Error(error) {
    if is_about_volume { fail error }
    clear_up(place, identity)  // A disk's error can strand this save's own hidden file.
    fail not_saved(file, :failed(error))
  }

  clear_up(place, identity)
}

// The library's save only removes a leftover that has the name that it wants. Whether the report
// was saved is settled by now, so what can't be removed is left for the next check.
fn clear_up(place: Destination?, volume: Metadata) {
  if place is some(found) {
    found.remove_leftovers(volume) catch _ {}
  }
}

inline fn refuse_if(file: Path, cause: Cause, is_so: fn() -> Bool fails io.Error) {
  is_refused = is_so() catch e { fail not_saved(file, :failed(e)) }
  if is_refused { fail not_saved(file, cause) }
}

fn not_saved(file: Path, cause: Cause) -> NotSaved { NotSaved { file: file.display(), cause } }
