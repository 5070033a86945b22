# Notes

## Rules that must always hold
1. I'm told of every block that's claimed twice, every leak and every wrong link count, and of
   nothing that isn't wrong.
2. With `--tree`, every file in use that can't be reached from the root through folders is listed as
   cut off, and the report then never says "0 faults".
3. The report is the same, byte for byte, under every workable allowance, on any number of cores,
   and whether it's printed or saved.
4. The working tables never take more memory than I allowed. An allowance that's too small is
   refused, and the minimum that I'm told does work.
5. Every block and file number belongs to exactly one window.
6. A check makes no more passes over the windows, or for the tree, than its plan said.
7. Checking never changes or removes the volume that's being checked, whatever it's called.
8. The file that `--report` names is never left holding part of a report.
9. No printed path has `.` or `..` as one of its names.

## Other rules
- The allowance covers everything that the check keeps: read buffers, the survey, the plan, the
  windows' tables and the faults that wait for their paths. It leaves out the program's code and
  output buffer, each core's thread with its stack and the slack in its heap, and address space.
- A record that breaks the format, such as an extent past the last block, isn't a fault. The volume
  is refused, and the record is named.
- A claimed block that's marked free is a fault, since the next write would claim it twice.
- Time may cost passes. More cores take up to half again as many, and there's only one survey, so
  one distant extent can make a dense region look sparse, and cost many times the passes.
- A volume mustn't be in use while it's checked, but nothing locks it. A change is noticed by its
  size and modification time, which a write through a memory mapping may leave alone.
- A volume also counts as changed if its name leads elsewhere, or nowhere, when the check ends. That
  is said in place of an impossible record. One that's moved away and back hasn't changed.
- "Claimed twice" means twice or more, even by one file. Every extent that has those blocks is
  listed.
- Neighboring blocks with the same problem are one fault. Faults in blocks come first, and then
  those in files, each in order of their numbers.
- A link count should be the number of entries that name the file. None is added for `.` or `..`.
  An entry counts as a name wherever it is, even in an unused file, a plain file or a circle.
- A file in use that has no name is a fault even if its link count is 0, unless it's the root. So is
  an unused file that has a name. An unused file's link count is ignored.
- A wrong link count is printed with all the file's names. An extent's owner is printed with one.
- A path is found by following each file's home entry. Where a home is wrong, or folders go round in
  a circle, the path begins with a number, as in `<file 7>/a.fits`. Only `--tree` reports those.
- In a name, `/`, `\`, control characters and bytes that aren't UTF-8 are printed as `\xNN`. So are
  the dots of a name that's exactly `.` or `..`, which is no fault.
- K, M and G are powers of 1,024.
- A check uses at most one core for each 48K of the allowance, and for each 2M of the volume.
- `check` prints its plan, and then its faults, only once the whole volume is known to keep to the
  format. With few passes and few faults, that's near the end, and so a file or an owner that can't
  be right may be refused that late.
- The last line, which counts the faults, is only printed if the check was complete.
- `simulate` replaces a file that's already there. Each fault that it plants is reported as one, and
  it can plant them in fewer than half of the files.

With `--tree`:
- Four more faults follow the others, in order of file number, and for one file in this order. Each
  counts in the total and the exit code, even if the file has a link fault too.
  1. A plain or unused file holds entries. Their paths follow, in the entries' order.
  2. A folder has more than one name, or the root has any. All its names follow.
  3. A plain file or a folder, other than the root, has names, but its home is none of them. All its
     names follow.
  4. Following homes, through folders alone, leads back to the start. A circle is reported once, for
     its lowest number, with no paths. The root has no home, and a wrong home leads nowhere.
- The root is attached. Another folder is attached if its home names it and is in an attached
  folder, and is otherwise cut off. A plain file is cut off exactly when none of its names is in an
  attached folder. An unused file is never cut off.
- What's cut off is listed after the faults, in order of number, each with the path that it would
  have as an extent's owner. Its count comes just before the total, and adds nothing to that.
- A pass for the tree is one reading of the entries. The single records that are read to climb a
  folder's homes aren't passes, just as those for a path aren't.
- `simulate --tree-faults` plants the four kinds in turn. Each is reported as one fault with
  `--tree`, and as none without. It allows one for every three plain files, which is at least one
  for each 1,000 files.

With `--report FILE`:
- Standard output has only the counts, once FILE has been saved.
- A file that's already there is replaced, but only by a check that finishes. No folder is created,
  and a check that ends by itself leaves no other file behind.
- If the report can't be saved, the message names FILE, nothing goes to standard output, and the
  exit code is 3. Where that can be known at the start, it's said before the survey.
- FILE is refused in that way if it's the volume, or if one of its hidden files' names is, even by a
  hard link. It's also refused at the end, if the volume has been moved or linked there meanwhile.
- A pipe or a device, other than /dev/null, is refused, as is a file in a folder that can't be
  written, since those can't be replaced whole. A symbolic link stays, and the file that it leads to
  is replaced.
- A crash (exit codes 101 and 102) is like a kill: FILE stays as it was, but a hidden file may be
  left beside it.
- Once FILE is saved, none of its hidden files is left from a check that was killed before this one
  began. Those of other files stay. One that can't be removed stays too, and the check still
  succeeds. In a folder that can't be listed, only the first 1,000 hidden names are tried.
- Exit code 3 can come with the whole new report in FILE: if the counts can't be printed, or the
  folder can't be synced once the file is in place.
