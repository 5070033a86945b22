// Simulates an astronomical archive's volume, with faults planted in it. Each record is worked out
// from its number, so a volume of any size is written in a fixed amount of memory.
//
// An item is a file or a folder that's in use. The items form a tree, and each claims one slot of
// blocks, in a scattered order. References are dense in some places and sparse in others: each band
// of the volume has small slots that are packed together and then large ones with gaps, and the
// last file numbers are mostly unused.

import io
import random
import ./span { Span }
import ./volume { Counts, FileRecord, Label, extent_word, root }

const folder_size = 100
const bands = 4
const small_slot_blocks = 4
const large_slot_blocks = 1024
const large_slot_share = 16   // One slot in this many is large.
const sparse_item_share = 64  // One item in this many has its number among the unused ones,
const sparse_spacing = 32     // where one number in this many is in use.
const second_name_share = 7   // One file in this many has two names.
const name_room = 16

// With this many, every count still fits in a volume's header.
pub type ItemCount = Int where 1 <= it <= 1 << 39

// Each of these shows in a report as exactly one fault. The first three are planted in a slot, and
// the others in an item.
type Flaw = stray_extent | short_extent | early_free_run | high_link_count | lost_name

// So does each of these, but only if the tree is checked. They're planted in what would be plain
// files. The second and the last make an empty folder of one.
type TreeFlaw = in_plain_file | second_folder_name | wrong_home | inside_itself

table NameStyle | prefix: Str | suffix: Str {
  folder        | "field"     | ""
  frame         | "frame"     | ".fits"
  alias         | "best"      | ".fits"
}

fn NameStyle.name_for(self, position: Int) -> Text { "{@prefix}-{position.zero_pad(2)}{@suffix}" }

pub type Archive { items: ItemCount, faults: Size, tree_faults: Size, seed: u32, slot_step: Int }

// Faults are planted at least two apart, so that none hides or joins another.
pub fn max_faults(items: ItemCount) -> Size { (items - 1) / 2 }

// The items from this one on have no others inside them.
fn first_leaf(items: ItemCount) -> Int { max((items - 1).ceil_div(folder_size), 1) }

// Each fault in the tree has a stretch of at least three leaves to itself.
pub fn max_tree_faults(items: ItemCount) -> Size {
  claim result >= items.ceil_div(1000) or items < 4

  (items - first_leaf(items)) / 3
}

pub fn Archive.new(items: ItemCount, faults: Size, seed: u32, tree_faults: Size = 0) -> Archive {
  require faults <= max_faults(items), tree_faults <= max_tree_faults(items)

  var rng = random.new(seed)
  var slot_step = items / 3 + rng.below(items / 3 + 1)
  while slot_step.gcd(items) != 1 { slot_step += 1 }
  Archive { items, faults, tree_faults, seed, slot_step }
}

fn Archive.flaw_at(self, position: Int) -> Flaw? {
  if @faults == 0 { return none }
  spacing = (@items - 1) / @faults
  if position % spacing != 0 or not (1 <= position / spacing <= @faults) { return none }
  Flaw.all[(position / spacing - 1) % Flaw.all.size]
}

// It's in the second item of its stretch, or the third if the second has lost a name. So it has its
// names, and the item before it is a plain file.
fn Archive.tree_flaw_at(self, item: Int) -> TreeFlaw? {
  if @tree_faults == 0 or item < first_leaf(@items) { return none }
  spacing = (@items - first_leaf(@items)) / @tree_faults
  stretch = (item - first_leaf(@items)) / spacing
  second = first_leaf(@items) + stretch * spacing + 1
  if stretch >= @tree_faults or item != second + Int(@flaw_at(second) == :lost_name) { return none }
  TreeFlaw.all[stretch % TreeFlaw.all.size]
}

// The step has no factor in common with the count of items, so each slot has one item.
fn Archive.slot_of(self, item: Int) -> Int { Int(i128(item) * @slot_step % @items) }

// Returns the blocks that are set aside for a slot. The slots follow each other with no gaps.
fn Archive.slot_room(self, slot: Int) -> Span {
  band_slots = @items.ceil_div(bands)
  large_slots = band_slots / large_slot_share
  small_slots = band_slots - large_slots
  large_before = slot / band_slots * large_slots + max(slot % band_slots - small_slots, 0)
  start = large_before * large_slot_blocks + (slot - large_before) * small_slot_blocks
  is_small = slot % band_slots < small_slots
  Span { start, end: start + if is_small { small_slot_blocks } else { large_slot_blocks } }
}

fn Archive.slot_blocks(self, slot: Int) -> Span {
  room = @slot_room(slot)
  if room.size() == small_slot_blocks { return room }
  var rng = random.stream(@seed, slot)
  Span { ..room, end: room.start + rng.between(small_slot_blocks, large_slot_blocks) }
}

fn Archive.file_number(self, item: Int) -> Int {
  packed = @items - @items / sparse_item_share
  if item < packed { item } else { packed + (item - packed) * sparse_spacing }
}

fn Archive.is_folder(self, item: Int) -> Bool {
  item < first_leaf(@items) or @tree_flaw_at(item) is some(:second_folder_name | :inside_itself)
}

// Returns the item that an item's entries are in.
fn Archive.holder_of(self, item: Int) -> Int {
  match @tree_flaw_at(item) {
    some(:in_plain_file) => item - 1
    some(:inside_itself) => item
    some(:second_folder_name | :wrong_home) | none => (item - 1) / folder_size
  }
}

fn Archive.names_given(self, item: Int) -> Int {
  if item == root { return 0 }
  if @tree_flaw_at(item) == :second_folder_name { return 2 }
  if item % second_name_share == 0 and not @is_folder(item) { 2 } else { 1 }
}

fn Archive.names_left(self, item: Int) -> Int {
  @names_given(item) - Int(@flaw_at(item) == :lost_name)
}

fn Archive.each_free_run<E>(self, visit: fn(Span) fails E) {
  for slot in 0..@items {
    start = @slot_blocks(slot).end - Int(@flaw_at(slot) == :early_free_run)
    end = @slot_room(slot).end
    if start < end { visit(Span { start, end }) }
  }
}

fn Archive.each_file<E>(self, visit: fn(FileRecord) fails E) {
  var home = 0
  for item in 0..@items {
    links = @names_given(item) + Int(@flaw_at(item) == :high_link_count)
    kind: volume.FileKind = if @is_folder(item) { :folder } else { :file }
    next_home = home + @names_left(item)
    recorded = if @tree_flaw_at(item) == :wrong_home { next_home } else { home }
    visit(FileRecord { kind, links: u32(links), home: u64(recorded) })
    home = next_home
    for _ in @file_number(item) + 1..@file_number(item + 1) {
      visit(FileRecord { kind: :unused, links: 0, home: 0 })
    }
  }
}

// Visits each extent's owner and blocks.
fn Archive.each_extent<E>(self, visit: fn(Int, Span) fails E) {
  for item in 0..@items {
    slot = @slot_of(item)
    blocks = @slot_blocks(slot)
    flaw = @flaw_at(slot)
    visit(@file_number(item), Span { ..blocks, end: blocks.end - Int(flaw == :short_extent) })
    if flaw == :stray_extent { visit(@file_number(item), @slot_blocks(slot - 1)) }
  }
}

// Visits each entry's target and label. The folders all share the same few names.
fn Archive.each_entry<E>(self, visit: fn(Int, Label) fails E) {
  name_sizes = NameStyle.all.map(style => style.name_for(0).size)
  for item in 1..@items {
    for nth in 0..@names_left(item) {
      style: NameStyle = if nth > 0 { :alias } else if @is_folder(item) { :folder } else { :frame }
      start = (Int(style) * folder_size + (item - 1) % folder_size) * name_room
      name = Span { start, end: start + name_sizes[Int(style)] }
      visit(@file_number(item), Label { folder: @file_number(@holder_of(item)), name })
    }
  }
}

pub fn Archive.counts(self) -> Counts {
  var free_runs = 0, extents = 0, entries = 0
  @each_free_run(_ => free_runs += 1)
  @each_extent((_, _) => extents += 1)
  @each_entry((_, _) => entries += 1)
  Counts {
    blocks: @slot_room(@items - 1).end,
    files: @file_number(@items),
    free_runs,
    extents,
    entries,
    name_bytes: NameStyle.all.size * folder_size * name_room,
  }
}

pub fn Archive.save(self, path: Path) {
  io.save_with(path, add => {
    add(@counts().header())
    @each_free_run(run => add(encode_pair([u64(run.start), u64(run.end)])))
    @each_file(file => add(encode_pair(file.words())))
    @each_extent((_, blocks) => add(extent_word(blocks).le_bytes()))
    @each_extent((owner, _) => add(u64(owner).le_bytes()))
    @each_entry((target, _) => add(u64(target).le_bytes()))
    @each_entry((_, label) => add(encode_pair(label.words())))
    for style in NameStyle.all {
      for position in 0..folder_size { add(style.name_for(position).pad_end(name_room)) }
    }
  })
}

fn encode_pair(words: [u64; 2]) -> [u8; 16] {
  var bytes = [u8(0); 16]
  bytes.store_le64(0, words[0])
  bytes.store_le64(8, words[1])
  bytes
}
