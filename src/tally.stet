// What a pass for the tree knows of one file, as it goes through the entries.
//
// There's room for only one number. That's the file's home until the entry comes by, and then the
// folder that it's in. If the file has names or contents that it shouldn't, it's their count.

import ./fault { Fault }
import ./tree_plan { tally_flag_bits }
import ./volume { FileKind, RecordCount, root }

pub type Note = home(RecordCount) | parent(RecordCount) | count(RecordCount)

pub data Tally {
  kind: FileKind,
  note: Note,
  is_named: Bool = false,
  leads_circle: Bool = false,  // whether it's known to be the lowest number in a circle
}

// What the entries so far really come to. `parent` is where the home is, if it has named the file.
spec data Truth { file: Int, home: Int, names: Int, held: Int, parent: Int? }

spec fn Tally.agrees(self, truth: Truth) -> Bool {
  is_counted = if @kind is :folder { truth.file == root or truth.names > 1 } else { truth.held > 0 }
  truth.names >= 0 and truth.held >= 0 and @is_named == (truth.names > 0) and match @note {
    :home(home) => not is_counted and truth.parent is none and home == truth.home
    :parent(folder) => not is_counted and truth.parent is some(parent) and parent == folder
    :count(count) =>
      is_counted and count == (if @kind is :folder { truth.names } else { truth.held })
  }
}

pub inline fn Tally.new(file: Size, kind: FileKind, home: RecordCount) -> Tally {
  require file != root or kind is :folder
  claim result.kind == kind and result.agrees(Truth { file, home, names: 0, held: 0, parent: none })

  Tally { kind, note: if file == root { :count(0) } else { :home(home) } }
}

// Takes an entry that names the file.
pub inline fn Tally.add_name(edit self, entry: RecordCount, folder: RecordCount) {
  claim @kind == old @kind
  claim every truth: Truth {
    if (old self).agrees(truth) and (entry != truth.home or truth.parent is none) {
      @agrees(Truth {
        ..truth,
        names: truth.names + 1,
        parent: if entry == truth.home { folder } else { truth.parent },
      })
    }
  }

  if @note is :count(count) {
    if @kind is :folder { @note = :count(count + 1) }
  } else if @kind is :folder and @is_named {
    @note = :count(2)
  } else if @note == :home(entry) {
    @note = :parent(folder)
  }

  @is_named = true
}

// Takes an entry that's in the file.
pub inline fn Tally.add_held(edit self) {
  claim @kind == old @kind
  claim every truth: Truth {
    if (old self).agrees(truth) { @agrees(Truth { ..truth, held: truth.held + 1 }) }
  }

  if @kind is not :folder {
    @note = :count(if @note is :count(count) { count + 1 } else { 1 })
  }
}

// Returns the fault of a file that holds names and shouldn't, or of a folder that has too many.
pub inline fn Tally.count_fault(self, file: Size) -> Fault? {
  claim every truth: Truth {
    if @agrees(truth) and truth.file == file {
      if @kind is not :folder and truth.held > 0 {
        result is some(:tree(:not_a_folder, at, count)) and at == file and count == truth.held
      } else if @kind is :folder and truth.names > Int(file != root) {
        result is some(:tree(:extra_names, at, count)) and at == file and count == truth.names
      } else {
        result is none
      }
    }
  }

  :count(count) = @note else return none
  if count == 0 { return none }
  :tree(if @kind is :folder { :extra_names } else { :not_a_folder }, file, count)
}

pub inline fn Tally.needs_home(self, file: Size) -> Bool {
  claim every truth: Truth {
    if @agrees(truth) {
      result == (@kind is not :unused and file != root and truth.names > 0)
    }
  }

  @kind is not :unused and file != root and @is_named
}

pub inline fn Tally.word(self) -> u64 {
  (tag, number) = match @note {
    :home(home) => (0, home)
    :parent(folder) => (1, folder)
    :count(count) => (2, count)
  }

  flags = 32 * Int(@leads_circle) + 16 * Int(@is_named) + 4 * tag + Int(@kind)
  u64((number << tally_flag_bits) + flags)
}

pub inline fn tally_in(word: u64) -> Tally {
  number = Int(word >> tally_flag_bits)
  Tally {
    kind: FileKind.all[word % 4],
    note: match word / 4 % 4 {
      0 => :home(number)
      1 => :parent(number)
      else => :count(number)
    },
    is_named: word / 16 % 2 == 1,
    leads_circle: word / 32 % 2 == 1,
  }
}

claim every tally: Tally { tally_in(tally.word()) == tally }
