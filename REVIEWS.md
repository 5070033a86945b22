# Reviews

## 2027-01-09, at 16b41f1
One minor bug. No panic was seen, nor a wrong report on a volume that was left alone.

### Bug: a killed check's hidden file is never removed, if it began while another was running
    volcheck simulate a.vol --files 1000000 --faults 200000; mkdir reports
    volcheck check a.vol -m 16K --report reports/r.txt & first=$!; sleep 1
    volcheck check a.vol -m 16K --report reports/r.txt & second=$!; sleep 1
    kill $second; wait $first
    volcheck check a.vol --report reports/r.txt; ls -A reports

A user could do this by starting a check by hand, seeing that the nightly one is still going, and
stopping it.

- **Right answer:** only `r.txt` is left. README.md says of a killed check's hidden file that "the
  next one that saves to FILE removes it", and NOTES.md that it's left "until the next check saves
  there".
- **What it did:** `.r.txt.0a93ef64a38202b3-2.saving~` is still there, and stays through later
  checks. It holds whatever had been written, which was 22 MB in one try. Killing 17 checks that
  overlapped left 16 such files. FILE itself was right each time.

### For the owner to decide
Each of these was seen, and could hurt a user. None is counted as a bug, since the documents name it
or leave it open.

1. **One damaged record stops the whole check.** If a file is marked unused but still has an extent,
   as after a delete that was cut short, all that's printed is "the owner of extent 0 is
   impossible", with exit code 3. There's no path, and no other fault is reported. Should that be a
   fault?
2. **Names are only looked up at the start.**
   - A volume with 5 faults was renamed over a healthy one during its check. That said "0 faults",
     with exit code 0 and no warning.
   - After `mv reports old; mkdir reports` during a check, it ended as usual, but there was no
     `reports/r`. The report was in `old/r`. Likewise, if FILE is a link that's changed meanwhile,
     the file that it used to lead to is replaced.
   - A volume that was moved to FILE's name during its check was replaced by the report, and lost.
   - If FILE's folder is removed during a check, the exit code is 3, but the reason is "it's busy".
3. **A write through a memory mapping goes unnoticed.** A link count that was changed that way
   during a check was reported as a fault, with no warning that the volume had changed.
4. **Two files with one name in one folder aren't a fault.** `--tree` says "0 faults", though a path
   can only lead to one of them.
5. **Files beneath a long circle are slow.** These are with `--tree`, in 64M:
   - Folders 1 to 19,999 are each in the one before, plain file 20,000 is in the last, and folder 1
     is in that file. This was stopped after 12 minutes. If file 20,000 is a folder, it takes under
     0.1 s.
   - 2,000 files with wrong link counts, beneath a circle of 20,000 folders, take 62 s. Beneath one
     of 5,000 they take 0.2 s.
   - It can happen well below README.md's 8,000 folders. 100,000 such files beneath a circle of 200
     take 42 s if the folders' numbers are 8,191 apart and the names take one byte in all. They take
     0.6 s if the numbers follow each other.
6. **The list of what's cut off can have files that can still be reached.** A folder in the root
   whose home is wrong is listed with all that's in it, so restoring from the list could overwrite
   good files.
7. **One distant extent costs many passes.** With 10 million files in 1M, one flipped bit in an
   extent took the passes for blocks from 5 to 63. That cost little time with the volume cached.

### What else was tried, and held
- About 900 random volumes in 6,300 runs, compared byte for byte with a checker written from
  NOTES.md, with and without `--tree` and `--report`. They had allowances from 248 bytes to about
  1T, 1 to 8 cores, up to 2^48 blocks, circles, wrong homes and odd names. None went over its plan.
- A sparse volume whose file numbers and names' offsets go past 2^32.
- 1,400 volumes with flipped bits or overwritten stretches. Just the invalid ones were refused, with
  the same message under three allowances.
- 1,100 runs of `simulate`, with up to the most faults of both kinds. Each was reported as one.
- Volumes that were cut short or overwritten during a check. FILE stayed as it was.
- 10 million files with a quarter of the extents or targets zeroed. In 16M, the peak memory was
  within what README.md says, on 1, 4 and 8 cores.
- As FILE: links to the volume, dangling links, folders, devices, and long or odd names. Also closed
  and full standard streams, and signals. All ran as root, so permissions weren't tried.

### What's called proved
Three slips were planted in a copy, and all 264 claims were still proved. README.md now says that
these parts are only tested:
- refusing a free run that goes past the last block
- which word of a bitmap an ordinary extent is marked in
- that the planner leaves enough room for the counters' overflows

## 2027-01-09, a second review, at 533aad6
The code is as it was for the review above, so its bug and its questions stand. This one looked
elsewhere, and found one more minor bug. No panic was seen, nor a wrong report.

### Bug: the process takes more memory than README.md says, above all with `--report`
    volcheck simulate d.vol --files 5000000 --faults 1000000
    STET_CORES=8 /usr/bin/time -f %M volcheck check d.vol -m 512K --report r.txt

- **Right answer:** a peak of about 5,430K at most. README.md's "Memory" gives the allowance, about
  2.3M for code, and "up to" 2.5M for eight cores' stacks and slack. It adds nothing for `--report`.
  Someone who sizes a small machine by those figures would be short.
- **What it did:** 6,216K to 6,344K. The code is only a small part of the excess. Leaving that out
  (`Anonymous` in /proc/PID/smaps_rollup), this is what the same check took beyond its allowance,
  with no huge pages:

  | Cores | README.md | Without `--report` | With it |
  |-|-|-|-|
  | 1 | up to 0.3M | 0.3M | 0.6M |
  | 2 | up to 1M | 1.2M | 1.4M |
  | 4 | up to 1.5M | 1.6M | 2.0M |
  | 8 | up to 2.5M | 2.9M | 3.3M |

  On two volumes, with allowances from 256K to 8M, it was never more than 1M over those figures,
  huge pages aside. So it's no sign that the tables outgrow the allowance.

### For the owner to decide
Each was seen, and none is counted as a bug. The numbers go on from those above.

8. **One damaged free list can make a check take far longer in little memory.** README.md says that
   passes for paths can't be foreseen, but not how many they can be. Here a simulated volume's free
   runs were replaced by one run of all its blocks, so every extent is listed.
   - 100 million files take 3 minutes in 1G and 4 in 64M. In 2M it was stopped after 8 minutes, with
     an eighth of the lines printed. The healthy volume takes 2 s in 2M, and has the same plan.
   - 20 million files take 39 s in 64M, with 9 passes for paths, and 154 s in 1M, with 3,224.
9. **A slow check overwrites a newer report.** While a check of a damaged volume was running, the
   volume was replaced by a healthy one, and a second check saved "0 faults" to the same FILE. The
   first then finished, and FILE said "100,000 faults". Neither gave a warning.
10. **A `chmod` of FILE during a check is undone.** FILE was made private (600), and was readable by
    all (644) again once the check ended. The report has the archive's paths in it.
11. **Two kinds of FILE are refused that the documents don't name,** though the folder can be
    written: one that's read-only, and the user's own file if it has a group that they aren't in.
    It's said before the survey, with exit code 3, but a nightly check would fail until it's mended.
12. **A folder named `..` isn't a fault, and isn't escaped.** A path was printed as
    `/../etc/passwd`, and with right link counts `--tree` says "0 faults". A script that restores
    from such a path would write outside its folder.

### What else was tried, and held
- Every allowance from 248 to 2,299 bytes on 41 small volumes (84,000 runs), and 4,400 runs from 96K
  to 586K, on 2 to 8 cores, of 371 larger ones. They had hard links, many claims on one block, long
  extents, a vast free tail and damaged trees. Each report was the same as in 1G, and no check went
  over its plan. These were compared with each other, and not with another checker.
- About 2,000 runs of `check` and `plan` while another process swapped, flipped or zeroed records in
  each section but the names. None panicked. Four were stopped after 30 s, all on deep, damaged
  trees. The two of those that were run again, left alone, took 19 to 49 s, and 6 to 8 s in 64M.
- Extents that are sorted, reversed, interleaved or mostly equal. No order slowed the sorting. In a
  sweep from 20K to 300M, more memory never cost over half again as many passes, as NOTES.md says.
- Permissions, as root without its power to override them: folders that are read-only, write-only or
  sticky, a colleague's FILE, and a volume that can't be read.
- Failing reads, writes, syncs, locks and renames, and low limits on open files and file size. FILE
  was always the old report or the whole new one, and no other file was left.
- A slow reader on a non-blocking pipe, with the check stopped and continued. A volume from a pipe
  or standard input, FILE as an open descriptor, and odd or huge values for `--memory`.
