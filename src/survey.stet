// Finds where references are dense, by counting them in regions of equal size. It also notes which
// numbers each zone of the section refers to, so that a pass can skip the zones that it doesn't
// need.

import ./buffers { with_reader }
import ./crew { Crew, part }
import ./grain { Grain, is_ragged, usual_grain }
import ./reader { Reader, each_eight_words, greatest_lane, least_lane }
import ./span { Span }
import ./volume {
  Counts, Damage, Section, Volume, extent_blocks, length_bits, word_bytes, words_in,
}

// The two sets of numbers that are checked. Each has a section with a word for each reference. The
// word has the number above its low bits, and an extent's number is that of its first block.
pub table Subject | noun: Str | references: Section | low_bits: Int {
  blocks          | "block"   | :extents            | length_bits
  files           | "file"    | :targets            | 0
}

pub fn Subject.total(self, counts: Counts) -> Size {
  match self {
    :blocks => counts.blocks
    :files => counts.files
  }
}

pub fn Subject.number(self, reference: u64) -> u64 { reference >> @low_bits }

// The most numbers that a reference can have after its first.
pub fn Subject.reach(self) -> Int { (1 << @low_bits) - 1 }

// Those two agree with the format, since many claims are in their terms.
claim every reference: u64, block: Size {
  volume.has_block(reference, block)
      == (Subject.blocks.number(reference) <= block <= last_number(:blocks, reference))
    and Subject.files.number(reference) == reference
    and last_number(:files, reference) == reference
}

// Returns all the numbers that a reference claims or names.
pub fn Subject.parse(self, counts: Counts, index: Int, reference: u64) -> Span {
  match self {
    :blocks => {
      blocks = extent_blocks(reference)
      if blocks.end > counts.blocks { fail Damage.bad_record(:extents, index) }
      blocks
    }
    :files => {
      file = counts.parse_file_number(:targets, index, reference)
      Span { start: file, end: file + 1 }
    }
  }
}

pub type LengthBits = u8 where it <= 16

// `occupied` reaches from the lowest number that's referred to, to the highest.
pub data Region {
  references: Size = 0,
  occupied: Span = Span { start: 0, end: 0 },
  ragged: u32 = 0,  // how many extents don't keep to the grain. It stops at `too_ragged`
  length_bits: LengthBits = 0,  // enough for any extent's length - 1
}

pub const too_ragged = u32.max_value()

// Whether a region allows for a reference that starts at `number`, and has `extra` more after that.
pub spec fn Region.allows(self, number: Int, extra: Int) -> Bool {
  @references > 0 and @occupied.start <= number < @occupied.end and extra < 1 << @length_bits
}

// Whether a region allows for all that another does.
spec fn Region.includes(self, other: Region) -> Bool {
  other.references == 0
    or @references > 0
      and @occupied.start <= other.occupied.start
      and other.occupied.end <= @occupied.end
      and other.length_bits <= @length_bits
}

spec fn have_grown(before: [Region], after: [Region]) -> Bool {
  after.size == before.size and every i in 0..after.size { after[i].includes(before[i]) }
}

fn Region.add(edit self, other: Region) {
  claim @includes(old self) and @includes(other)
  claim @references == old @references + other.references

  if other.references == 0 { return }
  start = if @references == 0 { other.occupied.start } else { @occupied.start }
  @occupied = Span {
    start: min(start, other.occupied.start),
    end: max(@occupied.end, other.occupied.end),
  }

  @references += other.references
  @ragged = @ragged.saturating_add(other.ragged)
  @length_bits = max(@length_bits, other.length_bits)
}

// The lowest and highest numbers that a stretch of references start at. If numbers need more than
// 32 bits, these are their highest 32.
pub data Zone { lowest: u32, highest: u32 }

const no_zone = Zone { lowest: u32.max_value(), highest: 0 }

spec fn Zone.has(self, number: Int, total: Size) -> Bool {
  @lowest <= number >> zone_dropped_bits(total) <= @highest
}

fn Zone.widen(edit self, starts: Span, total: Size) {
  claim every number: Size {
    if starts.has(number) or (old self).has(number, total) { @has(number, total) }
  }

  dropped = zone_dropped_bits(total)
  @lowest = min(@lowest, u32(starts.start >> dropped))
  @highest = max(@highest, u32((starts.end - 1) >> dropped))
}

pub type RegionBits = Int where 0 <= it <= 48

// Region i has the numbers that are i when their lowest `region_bits` bits are dropped.
pub type Survey {
  pub readonly subject: Subject,
  pub readonly total: Size,
  pub readonly region_bits: RegionBits,
  pub readonly grain: Grain,
  pub readonly regions: List<Region>,
  pub readonly zones: List<Zone> = [],
  references: Size = 0,
}
  // The last number has a region.
  claim (@total - 1) >> @region_bits < @regions.size

pub spec fn is_allowed(
  regions: [Region],
  region_bits: RegionBits,
  subject: Subject,
  reference: u64,
) -> Bool {
  regions.get(subject.number(reference) >> region_bits) is some(region)
    and region.allows(subject.number(reference), reference & u64(subject.reach()))
}

// Whether a reference's region allows for it, as the tables' sizes and the sieve rely on.
pub spec fn Survey.allows(self, reference: u64) -> Bool {
  is_allowed(@regions, @region_bits, @subject, reference)
}

proof fn stays_allowed(
  before: [Region],
  after: [Region],
  region_bits: RegionBits,
  subject: Subject,
) {
  require have_grown(before, after)
  claim every reference: u64 {
    if is_allowed(before, region_bits, subject, reference) {
      is_allowed(after, region_bits, subject, reference)
    }
  }
}

// Returns a survey with no references yet, whose regions are as small as their count allows.
pub fn Survey.new(subject: Subject, total: Size, max_regions: Size, grain: Grain = 0) -> Survey {
  require 1 <= total <= 1 << 48, max_regions >= 1
  claim result.regions.size <= max_regions

  var region_bits = 0
  while (total - 1) >> region_bits >= max_regions { region_bits += 1 }
  count = ((total - 1) >> region_bits) + 1
  Survey {
    subject,
    total,
    region_bits,
    grain: min(grain, region_bits),
    regions: List.filled(count, Region {}),
  }
}

// Returns which of the section's records a zone has.
pub fn Survey.zone_records(self, zone: Int) -> Span {
  part(Span { start: 0, end: @references }, zone, @zones.size)
}

// Returns a span that every reference in a zone starts in.
pub fn Survey.zone_numbers(self, zone: Int) -> Span {
  claim every number: Size { result.has(number) == @zones[zone].has(number, @total) }

  Zone { lowest, highest } = @zones[zone]
  dropped = zone_dropped_bits(@total)
  Span { start: Int(lowest) << dropped, end: (Int(highest) + 1) << dropped }
}

// Returns the zones from the first that's wanted to the last.
pub inline fn Survey.zones_around(self, is_wanted: fn(Int) -> Bool) -> Span {
  claim every zone in 0..@zones.size { result.has(zone) or not is_wanted(zone) }

  var start: Size = 0, end = @zones.size
  while start < end and not is_wanted(start) { start += 1 }
  while start < end and not is_wanted(end - 1) { end -= 1 }
  Span { start, end }
}

// Returns the first row of wanted zones among `zones`, if there is one.
inline fn first_stretch(zones: Span, is_wanted: fn(Int) -> Bool) -> Span? {
  claim match result {
    none => every zone in zones.start..zones.end { not is_wanted(zone) }
    some(found) => zones.start <= found.start < found.end <= zones.end
      and every zone in zones.start..found.end { is_wanted(zone) == (zone >= found.start) }
  }

  var start = zones.start
  while start < zones.end and not is_wanted(start) { start += 1 }
  if start >= zones.end { return none }
  var end = start + 1
  while end < zones.end and is_wanted(end) { end += 1 }
  Span { start, end }
}

// Visits the records of the wanted zones among `zones`, taking neighbors together.
pub inline fn Survey.each_stretch<E>(
  self,
  zones: Span,
  is_wanted: fn(Int) -> Bool,
  visit: fn(Span) fails E,
) {
  var left = zones
  while first_stretch(left, is_wanted) is some(found) {
    visit(Span { start: @zone_records(found.start).start, end: @zone_records(found.end - 1).end })
    left.start = found.end
  }
}

fn zone_dropped_bits(total: Size) -> Int { max(total.bit_width() - 32, 0) }

// What a buffer of references comes to. `last` is the highest number that any of them reaches.
data Extremes { lowest: u64, highest: u64, last: u64 }

fn Extremes.starts(self) -> Span { Span { start: Int(@lowest), end: Int(@highest) + 1 } }

spec fn last_number(subject: Subject, reference: u64) -> Int {
  (reference >> subject.low_bits) + (reference & u64(subject.reach()))
}

simd fn extremes_of(references: [u8], subject: Subject) -> Extremes {
  claim every reference in words_in(references) {
    result.lowest <= subject.number(reference) <= result.highest
      and last_number(subject, reference) <= result.last
  }

  (low_bits, length_mask) = (subject.low_bits & 63, u64(subject.reach()))
  var lowest = [u64.max_value(); 8], highest = [u64(0); 8], last = [u64(0); 8]
  each_eight_words(references, (done, row) => {
    invariant every i in 0..min(done, words_in(references).size) {
      least_lane(lowest) <= words_in(references)[i] <= greatest_lane(highest)
        and last_number(subject, words_in(references)[i]) <= greatest_lane(last)
    }

    for k in 0..8 {
      lowest[k] = min(lowest[k], row[k])
      highest[k] = max(highest[k], row[k])
      last[k] = max(last[k], (row[k] >> low_bits) +% (row[k] & length_mask))
    }
  })

  var found = Extremes { lowest: u64.max_value(), highest: 0, last: 0 }
  for k in 0..8 {
    found.lowest = min(found.lowest, lowest[k] >> low_bits)
    found.highest = max(found.highest, highest[k] >> low_bits)
    found.last = max(found.last, last[k])
  }

  found
}

// Counts a buffer of references, and widens their zone to where they start.
fn Survey.add_chunk(edit self, edit zone: Zone, counts: Counts, first: Size, references: [u8]) {
  claim never allocates
  claim if succeeds {
    every reference in words_in(references) { zone.has(@subject.number(reference), @total) }
  }

  claim every number: Size {
    if (old zone).has(number, @total) { zone.has(number, @total) }
  }

  claim have_grown(old @regions, @regions)
  claim if succeeds {
    every reference in words_in(references) { @allows(reference) }
  }

  // A reference to a block or a file that doesn't exist is refused.
  claim if succeeds and @total == @subject.total(counts) {
    every reference in words_in(references) { last_number(@subject, reference) < @total }
  }

  count = references.size / word_bytes
  found = extremes_of(references, @subject)
  if found.last >= @total {
    for i in 0..count {
      invariant every j in 0..i {
        last_number(@subject, words_in(references)[j]) < @subject.total(counts)
      }

      _ = @subject.parse(counts, first + i, references.load_le64(i * word_bytes))
    }
  }

  if @subject is :blocks {
    @add_each(references)
  } else if not @add_at_once(found, count) {
    var done: Size = 0
    while done < count {
      invariant every i in 0..done { @allows(words_in(references)[i]) }

      end = min(done + piece_size, count)
      piece = references[done * word_bytes..end * word_bytes]
      if not @add_at_once(extremes_of(piece, @subject), end - done) { @add_each(piece) }
      done = end
    }
  }

  zone.widen(found.starts(), @total)
}

const piece_size = 256

// Counts some targets together if they're all in one region, as a folder's often are.
fn Survey.add_at_once(edit self, found: Extremes, count: Size) -> Bool {
  claim have_grown(old @regions, @regions)
  claim every target: u64 {
    if result and count > 0 and @subject is :files and found.lowest <= target <= found.highest {
      @allows(target)
    }
  }

  if found.lowest >> @region_bits != found.highest >> @region_bits { return false }
  @regions[found.lowest >> @region_bits].add(Region { references: count, occupied: found.starts() })
  true
}

// Counts references that are known to be possible.
pub fn Survey.add_each(edit self, references: [u8]) {
  claim have_grown(old @regions, @regions)
  claim every reference in words_in(references) { @allows(reference) }

  var at: Size = 0
  loop {
    invariant have_grown(old @regions, @regions) and at % word_bytes == 0 and at <= references.size
    invariant every i in 0..at / word_bytes { @allows(words_in(references)[i]) }

    spec before = @regions
    spec done = at / word_bytes
    proof volume.words_after(references, done)
    at += word_bytes * match @subject {
      :blocks => count_extents(edit @regions, references[at..], @region_bits, @grain)
      :files => count_targets(edit @regions, references[at..], @region_bits)
    }

    proof stays_allowed(before, @regions, @region_bits, @subject)
    prove every i in done..at / word_bytes {
      words_in(references)[i] == words_in(references)[done..][i - done]
        and @allows(words_in(references)[i])
    }

    reference = references.le64(at) else return
    number = Int(@subject.number(reference))
    @regions[number >> @region_bits].add(Region {
      references: 1,
      occupied: Span { start: number, end: number + 1 },
      ragged: u32(is_ragged(reference, @grain)),
      length_bits: u8((reference & u64(@subject.reach())).bit_width()),
    })

    at += word_bytes
  }
}

// This and the next stop at a reference that changes more of its region than the counts, which is
// seldom. They return how many they've counted.
simd fn count_extents(
  edit regions: [Region],
  extents: [u8],
  region_bits: RegionBits,
  grain: Grain,
) -> Size {
  claim have_grown(old regions, regions) and result <= words_in(extents).size
  claim every i in 0..result {
    is_allowed(regions, region_bits, :blocks, words_in(extents)[i])
  }

  for i in 0..extents.size / word_bytes {
    invariant have_grown(old regions, regions)
    invariant every j in 0..i {
      is_allowed(regions, region_bits, :blocks, words_in(extents)[j])
    }

    extent = extents.load_le64(i * word_bytes)
    start = Int(extent >> length_bits)
    edit region = regions[start >> region_bits]
    if not region.occupied.has(start) or (extent & 0xffff) >> region.length_bits != 0 { return i }
    if is_ragged(extent, grain) { region.ragged = region.ragged.saturating_add(1) }
    region.references += 1
  }

  extents.size / word_bytes
}

simd fn count_targets(edit regions: [Region], targets: [u8], region_bits: RegionBits) -> Size {
  claim have_grown(old regions, regions) and result <= words_in(targets).size
  claim every i in 0..result {
    is_allowed(regions, region_bits, :files, words_in(targets)[i])
  }

  for i in 0..targets.size / word_bytes {
    file = Int(targets.load_le64(i * word_bytes))
    edit region = regions[file >> region_bits]
    if not region.occupied.has(file) { return i }
    region.references += 1
  }

  targets.size / word_bytes
}

// Counts the references in some records, and returns their zone.
fn Survey.add_zone(edit self, volume: Volume, records: Span, edit reader: Reader) -> Zone {
  var zone = no_zone
  reader.each_chunk(volume, @subject.references, records, (first, edit chunk) => {
    @add_chunk(edit zone, volume.counts, first, chunk)
  })

  zone
}

// What one worker made of its share of the zones.
type Share = surveyed(List<Region>, List<Zone>) | damaged(Damage)

// The workers' own surveys are made before there are any tables, and fit in the room for those.
pub fn take_survey(crew: Crew, subject: Subject, max_regions: Size, max_zones: Size) -> Survey {
  claim if succeeds { result.regions.size <= max_regions }
  claim if succeeds { result.zones.size <= max_zones }

  (records, total) = (crew.volume.counts.all(subject.references), subject.total(crew.volume.counts))
  zones = Span { start: 0, end: min(records.size(), max_zones) }
  grain = if subject is :blocks { usual_grain(crew.volume) } else { 0 }

  // Damage is returned as a value, since a failure would stop the search for an earlier record.
  shares = crew.map((worker, volume) => with_reader(worker, :main, (edit reader) => {
    own = part(zones, worker, crew.size)
    var survey = Survey(subject, total, max_regions, grain)
    var found = List.filled(own.size(), no_zone)
    for index, edit zone in found {
      own_records = part(records, own.start + index, zones.size())
      zone = survey.add_zone(volume, own_records, edit reader) catch Damage(damage) {
        return Share.damaged(damage)
      }
    }

    Share.surveyed(take survey.regions, found)
  }))

  var whole = Survey(subject, total, max_regions, grain)
  (whole.zones, whole.references) = (List.filled(zones.size(), no_zone), records.size())
  for worker, share in shares {
    match share {
      :surveyed(regions, found) => whole.add_share(regions, part(zones, worker, crew.size), found)
      :damaged(damage) => fail damage
    }
  }

  whole
}

fn Survey.add_share(edit self, regions: [Region], own: Span, zones: [Zone]) {
  claim never allocates
  claim @regions.size == old @regions.size and @zones.size == old @zones.size
  claim have_grown(old @regions, @regions) and have_grown(regions, @regions[..regions.size])

  for index, region in regions { @regions[index].add(region) }
  @zones[own.start..own.end].copy_from(zones)
}
