# Notes

## Open questions
- **What does the allowance cover?** SPEC.md says "working tables". Here that's everything that the
  check keeps: read buffers, the survey, the plan, the windows' tables and the faults that wait for
  their paths. It leaves out the program's code and output buffer, and each core's thread, with its
  stack and the slack in its heap. Those hardly grow with the volume. Nor does it cover address
  space, of which even one core reserves about 65M. So the program can't run under a tight
  `ulimit -v`.
- **Is a record that can't be right a fault?** SPEC.md names three kinds of fault. A record that
  breaks the format, such as an extent past the last block, isn't listed among them: the volume is
  refused, and the record is named.
- **Is a claimed block that's marked free a fault?** SPEC.md doesn't name it. It's reported, since
  the next write would claim that block twice.
- **Is a file that can't be reached from the root a fault?** SPEC.md doesn't name it. An entry
  counts as a name even if it's in an unused file, a plain file or a circle of folders. So a volume
  whose files are lost in those ways gets "0 faults", if its link counts agree.
- **Do fewer passes matter more than time?** SPEC.md asks for as few as can be. More cores take up
  to half again as many, which is quicker on a cached volume but may not be on a disk. And there's
  only one survey, so one distant extent can make a dense region look sparse, and cost many times
  the passes.
- **Can a volume be in use while it's checked?** Here it can't, but nothing locks it. A change is
  noticed by the volume's size and modification time, which a write through a memory mapping may
  leave alone.

## Rules that must always hold
1. I'm told of every block that's claimed twice, every leak and every wrong link count, and of
   nothing that isn't wrong.
2. The faults that I'm shown are the same, byte for byte, under every workable allowance, and on any
   number of cores.
3. The working tables never take more memory than I allowed.
4. An allowance that's too small is refused, and the minimum that I'm told does work.
5. Every block and file number belongs to exactly one window.
6. A check makes no more passes over the windows than its plan said.
7. Checking never changes my volume.

## Other rules
- "Claimed twice" means twice or more, even by one file. Every extent that has those blocks is
  listed.
- Neighboring blocks with the same problem are one fault. Faults in blocks come first, and then
  those in files, each in order of their numbers.
- A link count should be the number of entries that name the file. There's no `.` or `..`.
- A file in use that has no name is a fault even if its link count is 0, unless it's the root. So is
  an unused file that has a name. An unused file's link count is ignored.
- A wrong link count is printed with all the file's names. An extent's owner is printed with one.
- A path is found by following each file's home entry. Where a home is wrong, or folders go round in
  a circle, the path begins with a number, as in `<file 7>/a.fits`. Neither is a fault in itself.
- In a name, `/`, `\`, control characters and bytes that aren't UTF-8 are printed as `\xNN`.
- K, M and G are powers of 1,024.
- A check uses at most one core for each 48K of the allowance, and for each 2M of the volume.
- `check` prints its plan, and then its faults, only once the whole volume is known to keep to the
  format. With few passes and few faults, that's near the end, and so a file or an owner that can't
  be right may be refused that late.
- The last line, which counts the faults, is only printed if the check was complete.
- `simulate` replaces a file that's already there. Each fault that it plants is reported as one, and
  it can plant them in fewer than half of the files.
