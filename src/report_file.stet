// Saves a report to the file that --report names, whole or not at all.

import file_details
import io
import unix { Metadata }
import ./check { Outcome }
import ./destination { Destination }
import ./volume { Damage, Volume }

pub data NotSaved { file: Text, cause: Cause }
pub type Cause = is_the_volume | would_remove_the_volume | failed(io.Error)

NotSaved is Shown {
  fn text(self) -> LogLine {
    match @cause {
      :is_the_volume => "{@file}: it's the volume that's being checked"
      :would_remove_the_volume => "{@file}: saving it would remove the volume that's being checked"
      :failed(error) if error.path == @file or error.path.starts_with("{@file} (") => "{error}"
      :failed(error) => "{@file}: {error}"  // A link's error only names where it leads.
    }
  }
}

// Replaces `file` with what `examine` prints and then its counts, unless that fails or the volume
// is in the way. Every look that protects the volume is here, in the order that it's made.
pub fn save<E>(
  file: Path,
  volume: Volume,
  examine: fn(fn([u8]) fails WriteError) -> Outcome fails E | WriteError | io.Error | Damage,
) -> Outcome {
  claim if succeeds { io.save_with(file) returned _ }
  claim if succeeds { last Destination.would_replace returned false }

  // These come first, since just beginning a save removes a hidden file that's in its way.
  refuse_if(file, :is_the_volume, () => io.is_same_file(file, volume.path))
  identity = file_details.metadata_of(volume.file)
  place = find_place(file) catch e { fail not_saved(file, :failed(e)) }
  refuse_if(file, :would_remove_the_volume, () => place.could_remove(identity))

  var outcome = Outcome {}
  write_whole(file, add => {
    outcome = volume.fail_if_changed(() => examine(add))
    add(outcome.describe_counts())

    // These come last before the report is put in place, since the volume may have been moved.
    volume.confirm_path()
    refuse_if(file, :is_the_volume, () => place.would_replace(identity))
  }) catch WriteError { error } {
    clear_up(place, identity)  // A disk's error can strand this save's own hidden file.
    fail not_saved(file, :failed(error))
  }

  clear_up(place, identity)
  outcome
}

// Where the place is denied, a save is begun all the same, since its refusal says more about why.
fn find_place(file: Path) -> Destination {
  destination.find(file) else {
    io.save_with(file, _ => fail io.error(file, :denied))
    panic("a save fails if filling it does")
  }
}

// An error in writing the report. Any plain io.Error that comes out of a save is about the volume.
pub data WriteError { error: io.Error }

// This carries such a plain error past the library's save, whose own are of the same type.
data FillError { error: io.Error }

// Does what io.save_with does, but its own errors, and those of `add`, are WriteErrors.
fn write_whole<E>(file: Path, fill: fn(fn([u8]) fails WriteError) fails E | WriteError | io.Error) {
  io.save_with(file, add => {
    fill(bytes => add(bytes) catch error { fail WriteError { error } }) catch io.Error(error) {
      fail FillError { error }
    }
  }) catch e {
    match e {
      io.Error(error) => fail WriteError { error }
      FillError { error } => fail error
      else => fail e
    }
  }
}

// The library's save only removes a leftover that has the name that it wants. Whether the report
// was saved is settled by now, so what can't be removed is left for the next check.
fn clear_up(place: Destination, volume: Metadata) {
  place.remove_leftovers(volume) catch _ {}
}

inline fn refuse_if(file: Path, cause: Cause, is_so: fn() -> Bool fails io.Error) {
  is_refused = is_so() catch e { fail not_saved(file, :failed(e)) }
  if is_refused { fail not_saved(file, cause) }
}

fn not_saved(file: Path, cause: Cause) -> NotSaved { NotSaved { file: file.display(), cause } }
