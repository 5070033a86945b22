# Notes

## Rules that must always hold
1. I'm told of every block that's claimed twice, every leak and every wrong link count, and of
   nothing that isn't wrong.
2. With `--tree`, every file in use that can't be reached from the root through folders is listed as
   cut off, and the report then never says "0 faults".
3. The report is the same, byte for byte, under every workable allowance, on any number of cores,
   and whether it's printed or saved.
4. The working tables never take more memory than I allowed. An allowance that's too small is
   refused, and the minimum that I'm told does work.
5. Every block and file number belongs to exactly one window.
6. A check makes no more passes over the windows, or for the tree, than its plan said.
7. Checking never changes or removes the volume that's being checked, whatever it's called.
8. The file that `--report` names is never left holding part of a report.
9. No printed path has `.` or `..` as one of its names.

## Other rules
Faults:
- A claimed block that's marked free is a fault, since the next write would claim it twice.
- "Claimed twice" means twice or more, even by one file. Every extent that has those blocks is
  listed.
- A link count should be the number of entries that name the file. None is added for `.` or `..`.
  An entry counts as a name wherever it is, even in an unused file, a plain file or a circle.
- A file in use that has no name is a fault even if its link count is 0, unless it's the root. An
  unused file's link count is ignored.
- Neighboring blocks with the same problem are one fault. Faults in blocks come first, and then
  those in files, each in order of their numbers.

Paths:
- A wrong link count is printed with all the file's names. An extent's owner is printed with one,
  and so is a file that's cut off.
- Where a home is wrong, or folders go round in a circle, the path begins with a number, as in
  `<file 7>/a.fits`. Only `--tree` reports those as faults.
- In a name, `/`, `\`, control characters and bytes that aren't UTF-8 are printed as `\xNN`. So are
  the dots of a name that's exactly `.` or `..`, which is no fault.

The commands:
- K, M and G are powers of 1,024.
- A check uses at most one core for each 48K of the allowance, and for each 2M of the volume.
- `check` prints its plan, and then its faults, only once the whole volume is known to keep to the
  format. With few passes and few faults, that's near the end, and so a file or an owner that can't
  be right may be refused that late.
- The last line, which counts the faults, is only printed if the check was complete.
- If a volume's name no longer leads to it, that is said in place of an impossible record. One
  that's moved away and back hasn't changed.
- `simulate` replaces a file that's already there. Each fault that it plants is reported as one,
  and those in the tree only with `--tree`. It allows `--faults` in fewer than half of the files,
  and `--tree-faults` in a third of the plain files, which is at least one for each 1,000 files.

With `--tree`:
- Four more faults follow the others, in order of file number, and for one file in this order. Each
  counts in the total and the exit code, even if the file has a link fault too.
  1. A plain or unused file holds entries. Their paths follow, in the entries' order.
  2. A folder has more than one name, or the root has any. All its names follow.
  3. A plain file or a folder, other than the root, has names, but its home is none of them. All its
     names follow.
  4. Following homes, through folders alone, leads back to the start. A circle is reported once, for
     its lowest number, with no paths. The root has no home, and a wrong home leads nowhere.
- What's cut off is listed in order of number. An unused file is never cut off.
- A pass for the tree is one reading of the entries. The single records that are read to climb a
  folder's homes aren't passes, just as those for a path aren't.

With `--report FILE`:
- If the report can't be saved, the message names FILE, and nothing goes to standard output. Where
  that can be known at the start, it's said before the survey.
- FILE is also refused at the end, if the volume has been moved or linked there meanwhile.
- If FILE is a symbolic link, that stays, and the file that it led to at the start is replaced.
- No folder is created, and a check that ends by itself leaves no other file behind.
- Once FILE is saved, the leftovers of all checks that were killed before this one began are gone,
  within README.md's limits. The hidden files of running checks, and those of other files, stay.
