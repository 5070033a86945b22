# volcheck
volcheck checks a file system's volume that has more files than the machine can keep counters for.
It finds blocks that are claimed twice, leaked space and wrong link counts, and prints them with
their paths. You give it an allowance of memory. With less, it makes more passes over the volume,
but it prints the same report.

The volumes are simulated. Each is one file, whose format is described at the top of
src/volume.stet. In a volume, an *extent* gives a run of blocks to a file, and an *entry* gives a
file a name in a folder. A file's *home* is the one of its entries by which its path is found.

## Checking a volume
These commands build the program, make a volume with five faults in it, and check that in 512K.

    $ stet build -o volcheck
    $ ./volcheck simulate sky.vol --files 1000000 --faults 5
    $ ./volcheck check sky.vol --memory 512K 2> /dev/null
    blocks 799992-799995: claimed twice
      file 582039 has blocks 799992-799995: /field-57/field-19/frame-38.fits
      file 964078 has blocks 799992-799995: /field-95/field-39/frame-77.fits
    block 17537495: leaked
    block 34274991: claimed but marked free
      file 746117 has block 34274991: /field-73/field-60/frame-16.fits
    file 799996: link count 2, but 1 name
      /field-78/field-98/frame-95.fits
    file 1484215: link count 1, but 0 names
    5 faults

The allowance is 64M by default, and can be as little as 248 bytes. The report goes to standard
output. The plan and the passes that were made go to standard error, which is hidden above because
they depend on the number of cores. The program uses up to 8 cores, or as many as `STET_CORES` says.
`volcheck plan` takes a volume and an allowance too, and prints only the plan.

| Exit code | Meaning |
|-|-|
| 0 | There are no faults. |
| 1 | There are some faults. |
| 2 | An option is wrong, or the allowance is too small. |
| 3 | The volume can't be checked, the report can't be saved, or the output was lost. |
| 101 | The program has a bug, and panicked. |
| 102 | The system wouldn't give it enough memory or address space (see Memory). |
| 141 | The output was a pipe that was closed among the faults, as by `head`. Elsewhere that's 3. |

### Saving the report
`check --report FILE` saves all that would have been printed on standard output, and then prints
only the counts. Unlike `> FILE`, it keeps the earlier report until the new one is complete, so a
check that's refused or doesn't finish leaves FILE as it was.

    $ ./volcheck check sky.vol --report faults.txt 2> /dev/null
    5 faults
    $ tail -n 2 faults.txt
    file 1484215: link count 1, but 0 names
    5 faults

The new report is first written to a hidden file beside FILE. Its name is like
`.faults.txt.HASH.saving~`, with `-2` or so after the hash if other checks are saving there too. A
check that's killed or crashes may leave that file, and the next one that saves to FILE removes it.
To find such leftovers, it lists FILE's folder, which is why package.stet lets it read anything.

### Checking the folder tree
Without `--tree`, a volume whose files can't be reached from the root has "0 faults" if its link
counts agree. With it, `check` finds four more kinds of fault, and then lists the files that are cut
off. `simulate --tree-faults` plants each kind in turn.

    $ ./volcheck simulate tree.vol --files 1000000 --tree-faults 4
    $ ./volcheck check tree.vol --tree 2> /dev/null
    file 10000: not a folder, but holds 1 name
      /field-98/frame-99.fits/frame-00.fits
    file 257501: folder, but 2 names
      /field-24/field-74/field-00
      /field-24/field-74/best-00.fits
    file 505001: wrong home
      /field-49/field-49/frame-00.fits
      /field-49/field-49/best-00.fits
    file 752501: in a circle of 1 folder
    cut off: file 10001: /field-98/frame-99.fits/frame-00.fits
    cut off: file 752501: <file 752501>/field-00
    2 files cut off
    4 faults

The root is attached, and so is a folder whose home names it and is in an attached folder. Any other
folder is cut off, and so is a plain file with no name in an attached folder. Being cut off isn't
one more fault. `plan` takes `--tree` too, and the least allowance is the same.

## Limits
### What the report can't tell you
- **One impossible record refuses the whole volume.** An unused file that still has an extent is an
  example. The record is named, no faults are printed, and the exit code is 3.
- Two like names in one folder aren't a fault, though a path can only lead to one of them.
- The list of what's cut off may have files that can still be reached. A folder whose home is wrong,
  or is in a folder that's cut off, is listed whatever other names it has. So is everything that has
  no name outside it.

### A volume that changes
- A volume mustn't be in use while it's checked, but nothing locks it. The check fails if the
  volume's size or modification time changes, or if at the end its name no longer leads to it. It
  then names the volume, prints no counts, leaves a saved report as it was, and exits with 3.
- A write that changes neither the size nor the time, as one through a memory mapping may, can go
  unnoticed and make the report wrong.
- **A change after the check's last look can't be noticed.** That look comes just before the counts
  are printed, or with `--report`, before the report is synced and put in place, which can take
  seconds. A volume that's replaced after it gets the old one's answer, and one that's moved onto
  FILE after it is lost.

### The report's file
- FILE is replaced without asking. If two checks save to it at once, the last to finish wins.
- **Any other file with one of FILE's hidden names is taken for a leftover, and removed,** even if
  it's another volume. Only the volume that's being checked is protected: FILE is refused if that
  volume is FILE or has one of those names, even by a link.
- FILE's folder has to be there, be writable and have room for both reports. A read-only FILE is
  refused, and so may be one whose group you aren't in. So is a pipe, or any device but /dev/null.
- FILE's place and permissions are settled at the start. A `chmod` of FILE during a check is undone,
  and a folder that's moved takes the report with it.
- A leftover that you may not remove stays, and the check still succeeds. In a folder that can't be
  listed, only the first 1,000 hidden names are tried.
- Exit code 3 can come with the whole new report in FILE, if the counts can't be printed or the
  folder can't be synced.

### Time
On a quick machine with 4 cores and the volume cached, 100 million files with 1,000 faults took half
a second in 64M, and a second in 2M. With `--tree`, 20 million files took a second or two. Some
checks are much slower:

- **One distant extent, a mostly empty volume or a ruined free list can cost many passes in a small
  allowance.** The first two make crowded blocks look sparse. With 10 million files in 1M, one
  distant extent took the passes for blocks from 5 to 63.
- Very many faults or names take passes to find their paths, which the plan can't foresee. With a
  ruined free list, 20 million files took 9 such passes in 64M, and 3,224 in 1M.
- More cores take up to half again as many passes.
- A tree that's shuffled or deep takes longer with `--tree`. In 64M, 20 million files take 4 s if
  they're shuffled, and 41 s as one chain of folders.
- Up to about 8,000 folders are remembered, so a deeper path is read again for each file.
- Many paths into circles of folders are slow if the volume has far more file numbers than there's
  room to mark. That's 390,000 from 32M up, 130,000 in 1M, 8,000 in 64K and none under 8K. With 2
  million numbers, 100,000 such paths take 0.4 s in 64M and 25 s in 64K.

### Memory
The allowance covers all that a check keeps: its buffers, its survey, its plan, its tables and the
faults that wait for their paths. The plan's first line says how much of it is set aside. The
process takes more, for its code, its output buffer, and its threads' stacks and heaps. This is the
most by which its peak was seen to exceed the allowance:

| Beyond the allowance | 1 core | 2 cores | 4 cores | 8 cores |
|-|-|-|-|-|
| Without `--report` | 2.9M | 3.6M | 4.2M | 5.6M |
| With `--report` | 3.2M | 4.0M | 4.7M | 6.0M |

Those come from one machine, with allowances from 512K to 16M, up to 20 million files and up to a
million faults. Runs differ by up to 0.5M, so leave that much to spare. Where the system uses huge
pages, it may also round each core's tables up to a multiple of 2M.

The program reserves far more address space than it uses, so `ulimit -v` is no way to hold it to its
allowance. Under too low a limit it ends with exit code 102, perhaps partway through. These are
about the lowest limits that worked on that machine, in KB, with `--report` or without. Others may
need more.

| Allowance | 1 core | 2 cores | 4 cores | 8 cores |
|-|-|-|-|-|
| 1M | 65,000 | 80,000 | 115,000 | 210,000 |
| 64M | 140,000 | 155,000 | 190,000 | 275,000 |

## How it works
A *reference* is an extent or an entry. src/job.stet takes the first two of these steps, and
src/check.stet takes the rest.

1. A survey reads all the references once. It counts them in each *region* of block or file numbers,
   and notes which numbers each *zone* of the volume refers to, so that a pass can skip zones.
2. The plan gives each region the table that's smallest for it: a bitmap, a run list or small
   counters. The numbers that share a table are a *window*, and each pass takes as many as fit.
3. A pass fills those tables, and compares them with the free runs or the link counts.
4. Faults wait in a queue, and one more pass finds the paths for a whole queue.
5. With `--tree`, more passes keep a tally of each file's names, and climb each folder's homes.

## What's proved
**That the whole report is right is only tested.** Each proof is about one part of the check, and
assumes that the part is given the right input. `stet prove --list-claims` prints them all.

- **Your files.** `plan` only reads files, and so does `check` without `--report`. With it, `check`
  only changes files by the library's all-or-nothing save and by removing leftovers, and prints
  nothing on standard output until the save has succeeded.
- **Your volume.** Before a save begins, the check finds that FILE isn't the volume, and looks for
  the volume among FILE's hidden files, unless the place is denied to it. No save succeeds without
  one more look at FILE, and no counts are printed without another look for the volume under its
  name. That these looks notice what they should, and that the last two come at the end, is only
  tested. So is that a denied place is denied to the save too.
- **Leftovers.** A name is only removed if it was just found to be unlocked, and to lead to another
  file than the one that's to be spared. That the volume is the one that's spared, that the lock is
  the right one, and that the names are FILE's hidden ones, is only tested.
- **What counts as a fault.** Given the right counts, a block passes exactly when it has one use. A
  file in use only passes if its link count is its number of names, and it has a name or is the
  root. An unused file passes exactly when it has no names.
- **The plan.** Every block and file number is in exactly one window. A check makes no more passes
  over the windows than its plan says, which leaves out those for paths. Each region gets the kind
  of table that the planner reckons is smallest.
- **The allowance.** It's refused exactly when it's below the minimum, and the refusal has that
  minimum. Its shares add up to no more than it, on any number of cores. The planned tables, the
  survey, the queue of faults and the remembered folders keep to the room that they're given. What
  the process really takes is only tested.
- **The tables.** If one begins empty, has enough room and is given its own window's references, it
  keeps count of them. Counters are exact however often they overflow, a bitmap has each block's
  claims up to two, and a run list has each reference up to where it says that it ran out of room,
  though of its first number's it keeps only the count and the two longest. Most extents take a
  shortcut into a bitmap, and that this chooses the right word is only tested.
- **Skipping.** A zone that may have a reference for a window is chosen for reading, and so is one
  that may have a reference to a fault, if the queue is in order. The filters that follow drop no
  surveyed reference that's wanted.
- **Impossible records.** Within one buffer, free runs only pass if they're in order and not empty,
  and extents and entries only pass if each is valid. That the free runs end within the volume is
  only tested.
- **The tree.** Every file is in exactly one window for its faults, and one for what's cut off. A
  tally that's given each entry once finds "not a folder, but holds names" and "folder, but too many
  names" exactly when they're true, and with the right count.

## What's only tested
- The faults and their paths are right, and are the same under every allowance and in whatever order
  the cores run. Random volumes are compared with a plain checker that has no windows. That's all
  that covers taking each reference to its table, reading the tables back, the sweep of the blocks
  and finding paths.
- With `--tree`, every file in use that can't be reached from the root is listed as cut off, and
  there's then a fault. Random trees are searched from the root to see. Climbing, circles and
  deciding what's cut off are only covered by that and by the plain checker.
- A volume is refused exactly when it has an impossible record, and before any fault is printed.
- No printed path has `.` or `..` as a name.
- A saved report is the one that would be printed, and FILE has either that or what it had before.
  That's tried with refusals, kills, power cuts, a full or failing disk and two checks at once.
- A bad place for the report is refused before the survey, and a save leaves no killed check's file.
- The volume stays if it has a hidden name or is moved during a check, and a replaced one gets no
  answer. The moves are tried before each of a check's file operations.
- The memory that's really allocated keeps to the allowance. Whole checks run in a heap that's
  limited to it and a few K more, and test/large.sh measures the built program on 1 to 8 cores.
- Long chains and circles of folders aren't climbed again for each path, and a change costs no more
  than 5% more passes. Nothing shows that another plan couldn't take fewer. The figures under Time
  and Memory were measured by hand.

Every run also checks that the volume keeps to its format, that each reference has a place in its
table, and that the sweep of the blocks gets its runs in order.

`stet prove --thorough` runs the proofs, and `stet test --thorough --scripts` runs the tests.
slow/passes.sh counts the passes for 50 million files, and has to be run by hand.
