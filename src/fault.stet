// What counts as a fault, and how it's worded.

import ./span { Span }
import ./survey { Subject }
import ./volume { FileRecord, root }

pub table BlockProblem | wording: Str {
  leaked               | "leaked"
  claimed_twice        | "claimed twice"
  marked_free          | "claimed but marked free"
  claimed_twice_free   | "claimed twice and marked free"
}

// `claims` is how many extents have the block.
pub table block_problem(claims: Int, is_free: Bool) -> BlockProblem? {
  0 | true  => none
  0 | false => :leaked
  1 | true  => :marked_free
  1 | false => none
  _ | true  => :claimed_twice_free
  _ | false => :claimed_twice
}

// A block is sound exactly when it has one use: it's either free, or in one extent.
claim every claims: Size, is_free: Bool {
  (block_problem(claims, is_free) is none) == (claims + Int(is_free) == 1)
}

pub type LinkProblem = wrong_count(recorded: u32) | no_name | unused

pub fn link_problem(file: Int, record: FileRecord, names: Size) -> LinkProblem? {
  // A file that passes can be found by a name, and is freed just as its last name is removed.
  claim if result is none and record.kind != :unused {
    record.links == names and (names > 0 or file == root)
  }

  // No name that passes leads to an unused file, and no sound file is reported.
  claim if record.kind == :unused { (result is none) == (names == 0) }
  claim if record.kind != :unused and record.links == names and names > 0 { result is none }

  if record.kind == :unused {
    return if names > 0 { :unused } else { none }
  }

  if record.links != names { return :wrong_count(record.links) }
  if names == 0 and file != root { :no_name } else { none }
}

// A fault in the blocks is as long as it can be, so the blocks on each side don't have its problem.
pub type Fault = blocks(BlockProblem, Span) | links(LinkProblem, file: Size, names: Size)

pub fn Fault.subject(self) -> Subject {
  match self {
    :blocks(_, _) => :blocks
    :links(_, _, _) => :files
  }
}

pub fn Fault.numbers(self) -> Span {
  match self {
    :blocks(_, blocks) => blocks
    :links(_, file, _) => Span { start: file, end: file + 1 }
  }
}

// Whether any extent claims its blocks, or any entry names its file.
pub fn Fault.is_mentioned(self) -> Bool {
  match self {
    :blocks(problem, _) => problem != :leaked
    :links(_, _, names) => names > 0
  }
}

pub fn describe_blocks(blocks: Span) -> Text {
  if blocks.size() == 1 { "block {blocks.start}" } else { "blocks {blocks.start}-{blocks.end - 1}" }
}

pub fn Fault.describe(self) -> Text {
  match self {
    :blocks(problem, blocks) => "{describe_blocks(blocks)}: {problem.wording}"
    :links(problem, file, names) => {
      state = match problem {
        :wrong_count(recorded) => "link count {recorded}"
        :no_name => "in use"
        :unused => "unused"
      }

      "file {file}: {state}, but {names.with_noun("name", "names")}"
    }
  }
}
