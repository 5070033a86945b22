# volcheck
volcheck checks a file system's volume that has more files than the machine can keep counters for.
It finds blocks that are claimed twice, leaked space and wrong link counts, and prints them with
their paths. You give it an allowance of memory. With less, it makes more passes over the volume,
but it prints the same report.

The volumes are simulated. Each is one file, whose format is described at the top of
src/volume.stet. In a volume, an *extent* gives a run of blocks to a file, and an *entry* gives a
file a name in a folder. A file's *home* is the one of its entries by which its path is found.

## Checking a volume
These commands build the program, make a volume with five faults in it, and check that in 512K.

    $ stet build -o volcheck
    $ ./volcheck simulate sky.vol --files 1000000 --faults 5
    $ ./volcheck check sky.vol --memory 512K 2> /dev/null
    blocks 799992-799995: claimed twice
      file 582039 has blocks 799992-799995: /field-57/field-19/frame-38.fits
      file 964078 has blocks 799992-799995: /field-95/field-39/frame-77.fits
    block 17537495: leaked
    block 34274991: claimed but marked free
      file 746117 has block 34274991: /field-73/field-60/frame-16.fits
    file 799996: link count 2, but 1 name
      /field-78/field-98/frame-95.fits
    file 1484215: link count 1, but 0 names
    5 faults

The allowance is 64M by default, and can be as little as 248 bytes. The report goes to standard
output. The plan and the passes that were made go to standard error, which is hidden above because
they depend on the number of cores. The program uses up to 8 cores, or as many as `STET_CORES` says.
`volcheck plan` takes a volume and an allowance too, and prints only the plan.

| Exit code | Meaning |
|-|-|
| 0 | There are no faults. |
| 1 | There are some faults. |
| 2 | An option is wrong, or the allowance is too small. |
| 3 | The volume can't be checked, the report can't be saved, or the output was lost. |
| 101 | The program has a bug, and panicked. |
| 102 | The system wouldn't give it enough memory or address space (see Memory). |
| 141 | The output was a pipe that was closed among the faults, as by `head`. Elsewhere that's 3. |

### Saving the report
`check --report FILE` saves all that would have been printed on standard output, and then prints
only the counts. Unlike `> FILE`, it keeps the earlier report until the new one is complete, so a
check that's refused or doesn't finish leaves FILE as it was.

    $ ./volcheck check sky.vol --report faults.txt 2> /dev/null
    5 faults
    $ tail -n 2 faults.txt
    file 1484215: link count 1, but 0 names
    5 faults

The new report is first written to a hidden file beside FILE. Its name is like
`.faults.txt.HASH.saving~`, with `-2` or so after the hash if other checks are saving there too. A
check that's killed or crashes may leave that file, and the next one that saves to FILE removes it.
To find such leftovers, it lists FILE's folder, which is why package.stet lets it read anything.

### Checking the folder tree
Without `--tree`, a volume whose files can't be reached from the root has "0 faults" if its link
counts agree. With it, `check` finds four more kinds of fault, and then lists the files that are cut
off. `simulate --tree-faults` plants each kind in turn.

    $ ./volcheck simulate tree.vol --files 1000000 --tree-faults 4
    $ ./volcheck check tree.vol --tree 2> /dev/null
    file 10000: not a folder, but holds 1 name
      /field-98/frame-99.fits/frame-00.fits
    file 257501: folder, but 2 names
      /field-24/field-74/field-00
      /field-24/field-74/best-00.fits
    file 505001: wrong home
      /field-49/field-49/frame-00.fits
      /field-49/field-49/best-00.fits
    file 752501: in a circle of 1 folder
    cut off: file 10001: /field-98/frame-99.fits/frame-00.fits
    cut off: file 752501: <file 752501>/field-00
    2 files cut off
    4 faults

The root is attached, and so is a folder whose home names it and is in an attached folder. Any other
folder is cut off, and so is a plain file with no name in an attached folder. Being cut off isn't
one more fault. `plan` takes `--tree` too, and the least allowance is the same.

## Limits
### What the report can't tell you
- **One impossible record refuses the whole volume.** An unused file that still has an extent is an
  example. The record is named, no faults are printed, and the exit code is 3.
- Two like names in one folder aren't a fault, though a path can only lead to one of them.
- The list of what's cut off may have files that can still be reached. A folder whose home is wrong,
  or is in a folder that's cut off, is listed whatever other names it has. So is everything that has
  no name outside it.

### A volume that changes
- A volume mustn't be in use while it's checked, but nothing locks it. The check fails if the
  volume's size or modification time changes, or if at the end its name no longer leads to it. It
  then names the volume, prints no counts, leaves a saved report as it was, and exits with 3.
- A write that changes neither the size nor the time, as one through a memory mapping may, can go
  unnoticed and make the report wrong.
- **A change after the check's last look can't be noticed.** That look comes just before the counts
  are printed, or with `--report`, before the report is synced and put in place, which can take
  seconds. A volume that's replaced after it gets the old one's answer, and one that's moved onto
  FILE after it is lost.

### The report's file
- FILE is replaced without asking. If two checks save to it at once, the last to finish wins.
- **Any other file with one of FILE's hidden names is taken for a leftover, and removed,** even if
  it's another volume. Only the volume that's being checked is protected: FILE is refused if that
  volume is FILE or has one of those names, even by a link.
- FILE's folder has to be there, be writable and have room for both reports. A read-only FILE is
  refused, and so may be one whose group you aren't in. So is a pipe, or any device but /dev/null.
- FILE's place and permissions are settled at the start. A `chmod` of FILE during a check is undone,
  and a folder that's moved takes the report with it.
- A leftover that you may not remove stays, and the check still succeeds. In a folder that can't be
  listed, only the first 1,000 hidden names are tried.
- Exit code 3 can come with the whole new report in FILE, if the counts can't be printed or the
  folder can't be synced.

### Time
On 4 cores, with the volume cached, 100 million files with 1,000 faults take about half a second in
64M, and a second in 2M. With `--tree`, 20 million files take a second or two. These are slower:

- **One distant extent, a mostly empty volume or a ruined free list can cost many passes in a small
  allowance.** The first two make crowded blocks look sparse. With 10 million files in 1M, one
  distant extent took the passes for blocks from 5 to 63.
- Very many faults or names take passes to find their paths, which the plan can't foresee. With a
  ruined free list, 20 million files took 9 such passes in 64M, and 3,224 in 1M.
- More cores take up to half again as many passes.
- A tree that's shuffled or deep takes longer with `--tree`. In 64M, 20 million files take 4 s if
  they're shuffled, and 41 s as one chain of folders.
- Up to about 8,000 folders are remembered, so a deeper path is read again for each file.
- Many paths into circles of folders are slow if the volume has far more file numbers than there's
  room to mark. That's 390,000 from 32M up, 130,000 in 1M, 8,000 in 64K and none under 8K. With 2
  million numbers, 100,000 such paths take 0.4 s in 64M and 25 s in 64K.

### Memory
The allowance covers all that a check keeps: its buffers, its survey, its plan, its tables and the
faults that wait for their paths. The plan's first line says how much of it is set aside. The
process takes more, for its code, its output buffer, and its threads' stacks and heaps. This is the
most by which its peak was seen to exceed the allowance:

| Beyond the allowance | 1 core | 2 cores | 4 cores | 8 cores |
|-|-|-|-|-|
| Without `--report` | 2.9M | 3.6M | 4.2M | 5.6M |
| With `--report` | 3.2M | 4.0M | 4.7M | 6.0M |

Those come from one machine, with allowances from 512K to 16M, up to 20 million files and up to a
million faults. Runs differ by up to 0.5M, so leave that much to spare. Where the system uses huge
pages, it may also round each core's tables up to a multiple of 2M.

The program reserves far more address space than it uses, so `ulimit -v` is no way to hold it to its
allowance. Under too low a limit it ends with exit code 102, perhaps partway through. These are
about the lowest limits that worked on that machine, in KB, with `--report` or without. Others may
need more.

| Allowance | 1 core | 2 cores | 4 cores | 8 cores |
|-|-|-|-|-|
| 1M | 65,000 | 80,000 | 115,000 | 210,000 |
| 64M | 140,000 | 155,000 | 190,000 | 275,000 |

## How it works
A *reference* is an extent or an entry. src/job.stet takes the first two of these steps, and
src/check.stet takes the rest.

1. A survey reads all the references once. It counts them in each *region* of block or file numbers,
   and notes which numbers each *zone* of the volume refers to, so that a pass can skip zones.
2. The plan gives each region the table that's smallest for it: a bitmap, a run list or small
   counters. The numbers that share a table are a *window*, and each pass takes as many as fit.
3. A pass fills those tables, and compares them with the free runs or the link counts.
4. Faults wait in a queue, and one more pass finds the paths for a whole queue.
5. With `--tree`, more passes keep a tally of each file's names, and climb each folder's homes.

## What's proved
Each proof is about one part of the check, and assumes that the part is given the right input.
**That the whole report is right is only tested.**

**Your volume and your report**
- `plan` only reads files, and so does `check` without `--report`.
- With `--report`, `check` only changes files by the library's all-or-nothing save, and by clearing
  up afterward. Before it begins a save, it finds that FILE isn't the volume, and looks for the
  volume among FILE's hidden files, unless the place is denied to it. No save succeeds without one
  more look at FILE. That those two looks find the volume, that the last comes at the end, and that
  a denied place is denied to the save too, is only tested.
- Clearing up only removes a name that was just found to lead to another file than the one that it's
  told to spare, and only after it has found no other lock. That it's told to spare the volume, that
  it asks about the right lock, and that the names are FILE's hidden ones, is only tested.
- With `--report`, it prints nothing on standard output until a save has succeeded. What goes into
  the file is only tested.
- The counts are only printed after another look for the volume under its name. That this notices
  another file, and comes after the check but before the report is put in place, is only tested.

**What counts as a fault,** given the right counts
- A block passes exactly when it has one use: it's free and in no extent, or in one and not free.
- A file in use only passes if its link count is its number of names, and it has a name or is the
  root. An unused file passes exactly when it has no names. The quick test that comes first passes
  no file that these rules wouldn't.
- Comparing files with their counts of names gives as many faults as there are files that break
  those rules, up to where the buffer for faults is full.

**The plan**
- Every block and file number is in exactly one window, even when a window ends early. Each pass
  makes progress, and passes are planned until no number is left.
- A check makes no more passes over the windows than its plan says. That leaves out those for paths.
- Each region gets the kind of table that the planner reckons is smallest. A region is only split
  where that fills a shelf.

**Memory.** These count what's planned and stored. What the process really takes is only tested.
- An allowance is refused exactly when it's below the minimum, and the refusal has that minimum.
- The shares that the allowance is divided into add up to no more than it, on any number of cores.
- The tables that are planned for a pass, or for the tree, fit in their share, and those in use
  together don't overlap.
- The survey, the list of windows, the queue of faults and the records that are found for them keep
  to their shares. The buffers, the filter for paths and the remembered folders are made no larger
  than they're told to be.
- The tables are offered at least 17/32 of what's allowed beyond the minimum, or 21/32 on one core.
  From 16M up, they're offered 25/32 of the allowance.
- Either the whole allowance is set aside, or a pass for paths has room for all the volume's names,
  up to about ten million.
- No memory is allocated while a buffer of references is counted, filtered or added to the tables,
  while the tables are sorted, or while link counts are compared.

**The tables,** if each begins empty, has enough room, and is given references that start in its
window. That the planner leaves enough room is tested, and checked at run time.
- Counters count each file's names exactly, however often they overflow. Sorting the overflows puts
  them in order and changes no count, and each counter is read back as it is.
- A bitmap has each block's number of claims, up to two, even where an extent doesn't keep to
  clusters or runs past the window's end. But most extents take a shortcut. It's proved to choose
  the right bits of a word, and only tested to choose the right word.
- A run list has each reference as often as it was added, up to where it says that it ran out of
  room. Of the references to its first number, it keeps only the count and the two longest.
- A run list that's packed into half words has each reference that it accepts. Sorting it loses
  none, and puts them in order.

**Skipping what isn't needed**
- The survey's notes on a zone and a region allow for each reference that's counted for them.
- If a zone may have a reference for a shelf, it's chosen for reading in exactly one way. If it may
  have one for a queued fault, it's chosen too, provided that the queue is in order.
- Filtering a buffer for a pass keeps exactly the references that start among the pass's numbers, in
  order.
- The filter for paths lets through every surveyed reference to a fault whose paths are wanted.

**Refusing a damaged volume,** one buffer of records at a time
- Free runs pass exactly when they're in order, don't overlap and aren't empty. That they end within
  the volume is only tested.
- The entries' labels pass exactly when each is valid. Extents and the entries' targets only pass if
  each is.
- The tests of the files' kinds and of the owners' order leave no record out.

**The tree**
- Every file is in exactly one of the windows for faults, and one of those for what's cut off. A
  check goes through no more windows than its plan has passes.
- If a file's tally is given each entry once, it knows whether the file has a name. It finds "not a
  folder, but holds names" and "folder, but too many names" exactly when they're true, and with the
  right count.
- For a file with neither fault, other than the root, the tally has the folder that its home is in
  exactly when that entry names it. A tally is read back as it was stored.

## What's only tested
- That those parts are put together rightly, and so that the faults and their paths are right and
  are the same under every allowance. Random volumes are compared with a plain checker that has no
  windows. This is all that covers:
  - reading each chosen zone whole, and taking each reference to its window's table
  - the order of a run list, and of a bitmap's extents that don't keep to clusters, which a library
    sorts
  - reading a bitmap back as runs, and adding a table's list to its counts of names
  - the sweep of the blocks, with its quick way past sound ones
  - looking up mentions, and finding paths
- That with `--tree`, "0 faults" means that every file in use can be reached from the root, and that
  each one that can't is listed as cut off. Random trees are searched from the root to see. They're
  also compared with the plain checker, which is all that covers packing the rows, skipping zones,
  climbing, circles, and deciding what's cut off.
- That no printed path has `.` or `..` as a name. Those are printed as `\x2e` and `\x2e\x2e`.
- That a long chain or circle isn't climbed again for each of its folders, and that 20 million files
  with scattered entries take under a minute in 64M, which is test/shuffled.stet.
- That a path into a circle takes a few reads, however large that is and however it's numbered.
  test/circles.stet gives the built program circles of up to 200,000 folders.
- That a saved report is the one that would be printed, and that FILE has either that or what it had
  before. That's tried with refusals, kills, power cuts, a full or failing disk and two checks at
  once. test/report.sh does it for a large report and a volume that changes.
- That a bad place for the report is refused before the survey, and that no other file is left,
  whichever checks were killed or are running.
- That the volume stays, under any of the hidden names or if it's moved during a check, and that a
  replaced one gets no answer. The moves are tried before each of a check's file operations.
- That the cores lose nothing, in whatever order they run.
- That screening passes exactly the volumes that are valid record by record, across the ends of
  buffers and of the workers' jobs, and where owners are matched with their files.
- That what's really allocated is what the budget says. Whole checks with 1 to 8 workers, who take
  turns, are run in a heap that's limited to the allowance and a few K. test/large.sh measures the
  built program on 1, 2, 4 and 8 cores. The limits on address space were only measured by hand.
- That with room for everything, one pass finds the blocks' paths and one the files', and that
  remembered folders aren't read again for each path.
- That a change doesn't cost over 5% more passes, on simulated archives and 1, 2, 4 and 8 cores.
  That's test/passes.sh, and slow/passes.sh does it for 50 million files when it's run by hand. No
  test or proof says that another way of dividing the numbers couldn't take fewer.

## What's checked at run time
Every run checks that the volume keeps to its format, that each reference has a place in its table,
and that the sweep of the blocks gets its runs in order.
