// Lists the files that are cut off from the root. In a pass, each of a window's files gets a
// verdict: a folder's comes from its own standing, and a plain file's from the best of its names'
// folders'.

part of tree

// Whether a file is cut off, and why. They're in order from worst to best, and the first is where
// each file begins.
type Verdict = nameless | circling | stranded | not_cut_off

inline fn verdict_for(standing: Standing) -> Verdict {
  match standing {
    :unknown => panic("a climb always finds a standing")
    :circling => :circling
    :stranded => :stranded
    :attached => :not_cut_off
  }
}

// Files are listed this many at a time, so that the workers can find their paths side by side.
const batch_size = 512

// Call this after `find_faults`. It lists them in order, and returns how many passes it made.
pub fn Tree.find_cut_off<E>(edit self, list: fn([CutOff]) fails E) -> Int {
  claim if succeeds { result <= @plan.windows(@plan.verdicts) }

  if not @may_have_cut_off { return 0 }
  @tallied = Span { start: 0, end: 0 }
  var batch = [CutOff { file: 0, is_circling: false }; batch_size], size: Size = 0, passes = 0
  for number in 0..@plan.windows(@plan.verdicts) {
    files = @plan.window(@plan.verdicts, number)
    @give_verdicts(files)
    passes += 1
    for file in files.start..files.end {
      verdict = @verdict(file - files.start)
      if verdict is :not_cut_off { continue }
      if size == batch_size { list(batch[..replace(edit size, 0)]) }
      batch[size] = CutOff { file, is_circling: verdict is :circling }
      size += 1
    }
  }

  list(batch[..size])
  passes
}

// Notes a folder that's cut off, or any other file that holds names.
fn Tree.doubt(edit self, file: Size) {
  @may_have_cut_off = true
  @plan.doubts.set(edit @shelves, file / @plan.spacing, 1)
}

// Returns the verdict on what's in a folder, or in a file that holds names. Few have to be climbed
// again.
inline fn Tree.verdict_within(edit self, file: Size) -> Verdict {
  is_doubted = @plan.doubts.get(@shelves, file / @plan.spacing) != 0
  if is_doubted { verdict_for(@standing(file)) } else { :not_cut_off }
}

inline fn Tree.verdict(self, index: Size) -> Verdict {
  Verdict.all[@plan.verdicts.get(@shelves, index)]
}

inline fn Tree.set_verdict(edit self, index: Size, verdict: Verdict) {
  @plan.verdicts.set(edit @shelves, index, u64(Int(verdict)))
}

fn Tree.give_verdicts(edit self, files: Span) {
  job = @job
  volume = job.crew.volume
  @plan.verdicts.clear(edit @shelves)
  var latest: Size = root, verdict = Verdict.not_cut_off
  survey = job.files.survey
  for zone in 0..survey.zones.size {
    if not survey.zone_numbers(zone).meets(files) { continue }
    each_entry(volume, survey.zone_records(zone), (_, target, folder) => {
      if not files.has(target) { return }
      if folder != latest { (latest, verdict) = (folder, @verdict_within(folder)) }
      index = target - files.start
      if Int(verdict) > Int(@verdict(index)) { @set_verdict(index, verdict) }
    })
  }

  each_file(volume, files, (file, record) => match record.kind {
    :unused => @set_verdict(file - files.start, :not_cut_off)
    :folder => @set_verdict(file - files.start, @verdict_within(file))
    :file => {}
  })
}
