// What counts as a fault, and how it's worded.

import ./span { Span }
import ./survey { Subject }
import ./volume { FileRecord, root }

pub table BlockProblem | wording: Str {
  leaked               | "leaked"
  claimed_twice        | "claimed twice"
  marked_free          | "claimed but marked free"
  claimed_twice_free   | "claimed twice and marked free"
}

// `claims` is how many extents have the block.
pub table block_problem(claims: Int, is_free: Bool) -> BlockProblem? {
  0 | true  => none
  0 | false => :leaked
  1 | true  => :marked_free
  1 | false => none
  _ | true  => :claimed_twice_free
  _ | false => :claimed_twice
}

// A block is sound exactly when it has one use: it's either free, or in one extent.
claim every claims: Size, is_free: Bool {
  (block_problem(claims, is_free) is none) == (claims + Int(is_free) == 1)
}

pub type LinkProblem = wrong_count(recorded: u32) | no_name | unused

pub fn link_problem(file: Int, record: FileRecord, names: Size) -> LinkProblem? {
  // A file that passes has a name, and is freed just as its last name is removed.
  claim if result is none and record.kind != :unused {
    record.links == names and (names > 0 or file == root)
  }

  // No name that passes leads to an unused file, and no sound file is reported.
  claim if record.kind == :unused { (result is none) == (names == 0) }
  claim if record.kind != :unused and record.links == names and names > 0 { result is none }

  if record.kind == :unused {
    return if names > 0 { :unused } else { none }
  }

  if record.links != names { return :wrong_count(record.links) }
  if names == 0 and file != root { :no_name } else { none }
}

// One file's are printed in this order.
pub type TreeProblem = not_a_folder | extra_names | wrong_home | circle

// A fault in the blocks is as long as it can be, so the blocks on each side don't have its problem.
// One in the tree counts the names that its file holds or has, or the folders in its circle. A
// wrong home's count isn't printed, and is 0.
pub type Fault =
  | blocks(BlockProblem, Span)
  | links(LinkProblem, file: Size, names: Size)
  | tree(TreeProblem, file: Size, count: Size)

pub fn Fault.subject(self) -> Subject {
  match self {
    :blocks(_, _) => :blocks
    :links(_, _, _) | :tree(_, _, _) => :files
  }
}

// How many extents are sure to claim its blocks, or how many entries are sure to be listed under
// it. If this is 0, there are none.
pub fn Fault.least_mentions(self) -> Size {
  match self {
    :blocks(:leaked, _) => 0
    :blocks(:marked_free, _) => 1
    :blocks(:claimed_twice | :claimed_twice_free, _) => 2
    :links(_, _, names) | :tree(:not_a_folder | :extra_names, _, names) => names
    :tree(:wrong_home, _, _) => 1
    :tree(:circle, _, _) => 0
  }
}

// A fault in two words, for the queue. The first has its first number above a tag of 16 bits.
pub data PackedFault { head: u64, rest: u64 }

const tag_bits = 16

// The tag's lowest bits are its kind: one of the four block problems, one of the three link
// problems, or any fault in the tree.
const kind_bits = 3
const kind_mask = (1 << kind_bits) - 1
const first_link_kind = 4
const tree_kind = first_link_kind + 3

const tree_problem_bits = 2
const tree_problem_mask = (1 << tree_problem_bits) - 1

// A link fault's second word has the recorded count, and the lower half of the count of names. The
// upper half is in the tag, above the kind. A tree fault's second word has its count above its
// problem.
pub fn Fault.packed(self) -> PackedFault {
  match self {
    :blocks(problem, blocks) => PackedFault {
      head: (u64(blocks.start) << tag_bits) | u64(Int(problem)),
      rest: u64(blocks.end),
    }
    :links(problem, file, names) => {
      (kind, recorded) = match problem {
        :wrong_count(recorded) => (first_link_kind, recorded)
        :no_name => (first_link_kind + 1, 0)
        :unused => (first_link_kind + 2, 0)
      }

      PackedFault {
        head: (u64(file) << tag_bits) | u64(u16(((names >> 32) << kind_bits) | kind)),
        rest: (u64(recorded) << 32) | u64(u32.wrap(names)),
      }
    }
    :tree(problem, file, count) => PackedFault {
      head: (u64(file) << tag_bits) | tree_kind,
      rest: (u64(count) << tree_problem_bits) | u64(Int(problem)),
    }
  }
}

// This and the next say what `numbers` gives, for any two words.
pub spec fn start_of(fault: PackedFault) -> Int { fault.head >> tag_bits }

pub spec fn end_of(fault: PackedFault) -> Int {
  if fault.head & kind_mask < first_link_kind { fault.rest } else { start_of(fault) + 1 }
}

pub inline fn PackedFault.start(self) -> Size { Int(@head >> tag_bits) }

pub inline fn PackedFault.numbers(self) -> Span {
  claim result.start == start_of(self) and result.end == end_of(self)

  start = @start()
  Span { start, end: if @head & kind_mask < first_link_kind { Int(@rest) } else { start + 1 } }
}

inline fn PackedFault.tree_problem(self) -> TreeProblem? {
  if @head & kind_mask == tree_kind { TreeProblem.all[@rest & tree_problem_mask] } else { none }
}

// Whether it's followed by the entries that are in its file.
pub inline fn PackedFault.lists_contents(self) -> Bool { @tree_problem() is some(:not_a_folder) }

// Whether it's followed by the extents that claim its blocks, or the entries that name its file.
pub inline fn PackedFault.lists_references(self) -> Bool {
  @tree_problem() is not some(:not_a_folder | :circle)
}

pub fn PackedFault.unpacked(self) -> Fault {
  if @tree_problem() is some(problem) {
    return :tree(problem, @start(), Int(@rest >> tree_problem_bits))
  }

  kind = Int(@head & kind_mask)
  if kind < first_link_kind { return :blocks(BlockProblem.all[kind], @numbers()) }
  problem: LinkProblem = match kind - first_link_kind {
    0 => :wrong_count(u32(@rest >> 32))
    1 => :no_name
    else => :unused
  }

  :links(
    problem,
    @numbers().start,
    (Int(u16.wrap(@head) >> kind_bits) << 32) | Int(u32.wrap(@rest)),
  )
}

test "a fault is unpacked as it was, at the limits of its numbers" (
  in_blocks: BlockProblem,
  in_links: LinkProblem,
  in_tree: TreeProblem,
) {
  start = each(0, (1 << 48) - 1)
  names = each(0, 1, 1 << 32, 1 << 40)
  faults: [Fault; 3] = [
    :blocks(in_blocks, Span { start, end: 1 << 48 }),
    :links(in_links, start >> 8, names),
    :tree(in_tree, start >> 8, names),
  ]
  for fault in faults { expect fault.packed().unpacked() == fault }
}

pub fn describe_blocks(blocks: Span) -> Text {
  if blocks.size() == 1 { "block {blocks.start}" } else { "blocks {blocks.start}-{blocks.end - 1}" }
}

pub fn Fault.describe(self) -> Text {
  match self {
    :blocks(problem, blocks) => "{describe_blocks(blocks)}: {problem.wording}"
    :links(problem, file, names) => {
      state = match problem {
        :wrong_count(recorded) => "link count {recorded}"
        :no_name => "in use"
        :unused => "unused"
      }

      "file {file}: {state}, but {names.with_noun("name", "names")}"
    }
    :tree(problem, file, count) => match problem {
      :not_a_folder => "file {file}: not a folder, but holds {count.with_noun("name", "names")}"
      :extra_names => "file {file}: folder, but {count.with_noun("name", "names")}"
      :wrong_home => "file {file}: wrong home"
      :circle => "file {file}: in a circle of {count.with_noun("folder", "folders")}"
    }
  }
}
