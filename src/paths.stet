// Prints paths, by following each folder's home up to the root. A path of any depth is printed in
// pieces, without being held in memory.
//
// If the way up is broken, the path begins with the file where it broke, as in `<file 7>/a.fits`.

import ./homes { home_from }
import ./lesson { Lesson }
import ./memo { Memo }
import ./span { Span }
import ./volume { FileRecord, Label, Volume, parse_file, root }

// Returns the label of a file's home, or none if that isn't an entry that names the file.
pub fn read_home(volume: Volume, file: Int) -> Label? {
  if file == root { return none }
  home_in(volume, file, parse_file(file, volume.pair(:files, file)))
}

// The same, given the record of a file other than the root.
pub fn home_in(volume: Volume, file: Int, record: FileRecord) -> Label? {
  home = record.home
  if home >= volume.counts.entries or volume.word(:targets, Int(home)) != file { return none }
  label_of(volume, Int(home))
}

fn label_of(volume: Volume, entry: Int) -> Label {
  volume.counts.parse_label(entry, volume.pair(:labels, entry))
}

// Finds paths with a memo's help. It passes what it had to find out for itself to `learn`.
pub data Finder { volume: read Volume, memo: read Memo }

pub fn Finder.print_file_path<E>(self, file: Int, print: fn([u8]) fails E, learn: fn(Lesson)) {
  match read_home(@volume, file) {
    some(label) => @print_path(label, print, learn)
    none => print(if file == root { "/" } else { "<file {file}>" })
  }
}

// The same, for a file whose home is wrong or is known to lead into a circle, which saves going
// round it.
pub fn Finder.print_circling_path<E>(self, file: Int, print: fn([u8]) fails E) {
  label = read_home(@volume, file) else return print("<file {file}>")
  @print_last_name(label, print)
}

pub fn Finder.print_entry_path<E>(self, entry: Int, print: fn([u8]) fails E, learn: fn(Lesson)) {
  @print_path(label_of(@volume, entry), print, learn)
}

// This many of a path's names are kept as it's climbed. A longer one has to be climbed again.
const short_path_names = 64

// If the folders go round in a circle, the path is just the last name. Brent's method notices that,
// by coming back to a landmark that's moved less and less often.
fn Finder.print_path<E>(self, label: Label, print: fn([u8]) fails E, learn: fn(Lesson)) {
  var names = [label.name; short_path_names], folder = label.folder, landmark = label.folder
  var depth: Size = 1, reach: Size = 0
  loop {
    if @memo.can_mark(folder) {
      if @memo.is_circling(folder) { break }
      reach = depth
    }

    home = @find_home(folder, is_high: depth > 1, learn: learn) else {
      if folder != root { print("<file {folder}>") }
      if depth > short_path_names { return @print_names(label, depth, print, learn) }
      for name in reverse names[..depth] { @print_name(name, print) }
      return
    }

    folder = home.folder
    if folder == landmark { break }
    if depth < short_path_names { names[depth] = home.name }
    depth += 1
    if depth.is_power_of_two() { landmark = folder }
  }

  if reach > 0 { learn(:circle(label.folder, reach)) }
  @print_last_name(label, print)
}

fn Finder.print_last_name<E>(self, label: Label, print: fn([u8]) fails E) {
  print("<file {label.folder}>")
  @print_name(label.name, print)
}

fn Finder.find_home(self, folder: Size, is_high: Bool, learn: fn(Lesson)) -> Label? {
  if @memo.recall_home(folder) is some(label) { return label }
  label = try read_home(@volume, folder)
  if home_from(folder, label, is_high) is some(home) { learn(:home(home)) }

  label
}

// Has a memo learn what a Finder has found out.
pub fn teach(edit taught: Memo, volume: Volume, lesson: Lesson) {
  match lesson {
    :home(home) => taught.learn_home(home)
    :circle(start, reach) => {
      taught.make_room_for_marks()
      var folder = start
      for _ in 0..reach {
        if taught.is_circling(folder) { break }  // Another climb has been this way.
        taught.mark_circling(folder)
        home = (taught.recall_home(folder) else read_home(volume, folder))
          else fail volume.file.error(:changed)
        folder = home.folder
      }
    }
  }
}

// A longer path than this is printed in halves, so that the recursion stays shallow.
const max_names_at_once = 16

// Prints the last `count` names of the path that ends at a label.
fn Finder.print_names<E>(
  self,
  label: Label,
  count: Int,
  print: fn([u8]) fails E,
  learn: fn(Lesson),
) {
  if count == 1 { return @print_name(label.name, print) }
  lower_count = if count > max_names_at_once { count / 2 } else { 1 }
  var upper = label
  for _ in 0..lower_count {
    upper =
      @find_home(upper.folder, is_high: true, learn: learn) else fail @volume.file.error(:changed)
  }

  @print_names(upper, count - lower_count, print, learn)
  @print_names(label, lower_count, print, learn)
}

fn Finder.print_name<E>(self, name: Span, print: fn([u8]) fails E) {
  if @memo.name(name) is some(known) { return print_escaped(known, print) }
  var bytes = [u8(0); 255]
  @volume.read(:names, name.start, edit bytes[..name.size()])
  print_escaped(bytes[..name.size()], print)
}

const plain_ascii = ascii_set_where(c => c is ' '..='~' and c is not '/' | '\\')

fn print_escaped<E>(name: [u8], print: fn([u8]) fails E) {
  print("/")
  match name {
    // In a path, these would mean the same folder and the one above it.
    ['.'] => print(`\x2e`)
    ['.', '.'] => print(`\x2e\x2e`)
    _ if name.skip(0, plain_ascii) == name.size => print(name)
    else => print(escaped(name))
  }
}

// A name can hold any bytes, but mustn't be able to forge a line or a folder, or drive a terminal.
fn escaped(name: [u8]) -> Text {
  var text = "", at = 0
  while at < name.size {
    if name.decode_char(at) is some((char, size)) and is_plain(char) {
      text.push_char(char)
      at += size
    } else {
      text.add("\\x{name[at].hex(2)}")
      at += 1
    }
  }

  text
}

fn is_plain(char: Char) -> Bool {
  char >= ' ' and char is not '/' | '\\' and not char.is_unsafe_to_print()
}
