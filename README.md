# volcheck
Checks a huge simulated volume within a fixed allowance of memory. It finds blocks that are claimed
twice, leaked space and wrong link counts, and prints them with their paths. With `--tree` it also
checks the folder tree, and lists the files that are cut off from the root.

    $ stet build -o volcheck
    $ ./volcheck simulate sky.vol --files 1000000 --faults 5
    $ ./volcheck plan sky.vol --memory 512K
    memory: 524283 of 524288 bytes
    67,750,000 blocks: at most 2 passes (windows: run lists 241, bitmaps 22, counters 0, empty 0)
    1,484,375 files: at most 3 passes (windows: run lists 30, bitmaps 0, counters 66, empty 0)
    $ ./volcheck check sky.vol --memory 512K 2> /dev/null
    blocks 799992-799995: claimed twice
      file 582039 has blocks 799992-799995: /field-57/field-19/frame-38.fits
      file 964078 has blocks 799992-799995: /field-95/field-39/frame-77.fits
    block 17537495: leaked
    block 34274991: claimed but marked free
      file 746117 has block 34274991: /field-73/field-60/frame-16.fits
    file 799996: link count 2, but 1 name
      /field-78/field-98/frame-95.fits
    file 1484215: link count 1, but 0 names
    5 faults

`check` prints the faults on standard output, and its plan and the passes that it made on standard
error. The allowance is 64M by default, and can be as little as 248 bytes. The volume's format is at
the top of src/volume.stet.

| Exit code | Meaning |
|-|-|
| 0 | There are no faults. |
| 1 | There are some. |
| 2 | An option is wrong, or the allowance is too small. |
| 3 | The volume can't be checked, the report can't be saved, or the output was lost. |
| 101 | The program has a bug, and panicked. |
| 102 | The system wouldn't give it enough memory or address space (see Memory). |
| 141 | The output was a pipe that was closed among the faults, as by `head`. Elsewhere that's 3. |

It uses up to 8 cores, or as many as `STET_CORES` says. The plan depends on how many, and the one
above is for 4. The faults that are printed don't.

## Saving the report
`check --report FILE` saves all that would have been printed on standard output, and then prints
only the counts. Unlike `> FILE`, it keeps the earlier report until the new one is complete.

    $ ./volcheck check sky.vol --report faults.txt 2> /dev/null
    5 faults
    $ tail -n 2 faults.txt
    file 1484215: link count 1, but 0 names
    5 faults
    $ ./volcheck check sky.vol --report nowhere/faults.txt
    volcheck: can't save the report to "nowhere/faults.txt": no such file or folder

FILE is replaced without asking, unless it's the volume. A check that's refused or doesn't finish
leaves it as it was. The new report is written to a hidden file beside it, so the folder has to be
there, be writable and have room for both. A check that's killed or crashes (exit codes 101 and 102)
may leave that hidden file. The next one that saves to FILE removes all such files, as far as its
user may, and leaves those of checks that are still running.

The hidden file's name is like `.faults.txt.HASH.saving~`, with `-2` or so after the hash if other
checks are saving there too. FILE is refused if the volume has one of those names, or is moved onto
FILE before the check's last look (see the end of this page). To find the hidden files, the program
lists FILE's folder, which is why package.stet lets it read anything.

**Any other file with one of FILE's hidden names is taken for a leftover, and removed,** even if it's
another volume. Only the volume that's being checked is protected.

## The folder tree
Without `--tree`, a volume whose files can't be reached from the root has "0 faults" if its link
counts agree. With it, `check` finds four more kinds of fault, and then lists the files to restore.
`plan` takes it too, and the least allowance is the same.

    $ ./volcheck simulate sky.vol --files 1000000 --tree-faults 4
    $ ./volcheck check sky.vol --tree 2> /dev/null
    file 10000: not a folder, but holds 1 name
      /field-98/frame-99.fits/frame-00.fits
    file 257501: folder, but 2 names
      /field-24/field-74/field-00
      /field-24/field-74/best-00.fits
    file 505001: wrong home
      /field-49/field-49/frame-00.fits
      /field-49/field-49/best-00.fits
    file 752501: in a circle of 1 folder
    cut off: file 10001: /field-98/frame-99.fits/frame-00.fits
    cut off: file 752501: <file 752501>/field-00
    2 files cut off
    4 faults

The root is attached, and so is a folder whose home names it and is in an attached folder. Any other
folder is cut off, and so is a plain file with no name in an attached folder. Being cut off isn't
one more fault.

**A folder is only attached by its home.** If that's wrong or is in a folder that's cut off, the
folder is listed whatever other names it has, and so is everything that has no name outside it. So
the list may have files that can still be reached by another name.

`simulate --tree-faults` plants each kind in turn, in up to about a third of the files.

## How it works
1. **Survey.** It reads all the references once, and counts them in each of up to 4,096 regions of
   block numbers, and of file numbers. It also notes which numbers each zone of the volume refers
   to, so that a pass can skip the zones that it doesn't need.
2. **Plan.** Each region gets the table that's smallest for it: bitmaps or a run list for blocks,
   and counters of 1 to 32 bits or a run list for files. A bitmap has a cell for each cluster of
   blocks, if most extents keep to clusters, and a run list is packed into half words if it can be.
   Each pass takes as many of these windows, in order, as fit, and fills what's left with a piece of
   the next. The tables are on shelves, usually one for each core.
3. **Check.** In a pass, each core reads a share of the extents, or of the folders' entries, and
   mails each to the core whose shelf it belongs on. The tables are then compared with the free
   runs, or with the link counts. Records are screened in groups, by vector code, and only a group
   that's in doubt is looked at one by one.
4. **Find paths.** Faults are queued, and one more pass finds the files behind a whole queue. The
   queue and the records that are found for it have an eighth of a small allowance or a
   thirty-second of a large one, and whatever the tables don't need. So with very many faults or
   names in little memory, most passes are for paths, and the plan can't foresee those. Up to about
   8,000 folders are remembered, and a path of more than that is read again for each file. Circles
   are remembered in another way (see Circles).
5. **Check the tree,** with `--tree`. This comes after the other faults, and uses the same shelves.
   A pass reads the entries on one core, and keeps a tally of about 4 bytes for each file in a
   window. Each folder's homes are then climbed, as far as one whose standing is remembered. That's
   every folder if the allowance has about 2 bytes for each file number, and otherwise a sample, so
   deep folders take longer in less. The single records that a climb reads aren't counted as passes.
   If anything may be cut off, more passes find it, with 2 bits for each file.

These are on 4 cores, with the volume cached:

| Volume | Allowance | Passes for blocks, files and paths | Time | Peak memory of the process |
|-|-|-|-|-|
| 100 million files, 1,000 faults, 6.8 GB | 2M | 35, 79 and 2 | 1.0 s | 5.5M |
| | 16M | 4, 6 and 2 | 0.54 s | 20M |
| | 64M | 1, 2 and 2 | 0.50 s | 54M |
| 20 million files, 200,000 faults, 1.4 GB | 1M | 17, 34 and 40 | 0.55 s | 4.5M |
| | 64M | 1, 1 and 2 | 0.32 s | 27M |

And these are with `--tree`, for 20 million files:

| Volume | Allowance | Passes for the tree | Time |
|-|-|-|-|
| A simulated archive, healthy | 64M | 3 | 0.8 s |
| The same with 2,000 faults, half of them in the tree | 64M | 4 | 1.8 s |
| | 4M | 55 | 2.1 s |
| Healthy, with its entries and numbers shuffled | 64M | 2 | 4 s |
| The same, all folders, each in a random other | 64M | 2 | 13 s |
| The same, as one chain 20 million deep | 64M | 2 | 41 s |

## Circles
A path that leads into a circle only shows its last name, but it takes a climb to find that out. So
once a circle has been found, up to half of the room for remembered folders goes to marks, a bit
each, on those that lead into one. A later climb stops at the first mark. A circle of 200,000
folders then takes under a second, wherever the files are.

If there are more file numbers than marks, only a sample of the folders is marked. **A check is
slower when the volume has many times more file numbers than this,** and many paths into circles:

| Allowance | 32M or more | 1M | 64K | Under 8K |
|-|-|-|-|-|
| Marks, at least | 390,000 | 130,000 | 8,000 | none |

Each such path climbs about as many folders as there are file numbers to a mark. With 2 million
numbers, 100,000 paths into a circle of 20,000 take 0.4 s in 64M, 1.4 s in 1M and 25 s in 64K. With
20 million they take 6 s in 64M. With no marks, each path goes right round its circle.

## Memory
The allowance is for the working tables. The process also takes about 2.3M for its code, and its
threads' stacks and the slack in their heaps take up to 0.3M on one core, 1M on two, 1.5M on four
and 2.5M on eight. Where the system uses huge pages, it may also round each core's shelf up to a
multiple of 2M. The plan's first line says how much is set aside, which allows for the worst damage.
A volume with few faults may touch little of it.

It reserves far more address space than it uses, even on one core, so `ulimit -v` is no way to hold
it to its allowance. Under too low a limit it ends with exit code 102, perhaps partway through, and
says "stopped: Memory" or "The program ran out of memory". These are about the lowest limits that
worked on one machine, in KB as `ulimit -v` takes them. Others may need more. Where the limit can't
be raised, `STET_CORES=1` needs the least.

| Allowance | 1 core | 2 cores | 4 cores | 8 cores |
|-|-|-|-|-|
| 1M | 65,000 | 80,000 | 115,000 | 200,000 |
| 64M | 135,000 | 155,000 | 190,000 | 260,000 |

## What's proved
Each proof is about one part of the check, and assumes that the part is given the right input.
**That the whole report is right is only tested.**

A *reference* here is an extent, which claims blocks, or a folder's entry, which names a file.

**Your volume and your report**
- `plan` only reads files, and so does `check` without `--report`.
- With `--report`, `check` only changes files by the library's all-or-nothing save, and by clearing
  up afterward. Before it begins a save, it finds that FILE isn't the volume, and looks for the
  volume among FILE's hidden files, unless the place is denied to it. No save succeeds without one
  more look at FILE. That those two looks find the volume, that the last comes at the end, and that
  a denied place is denied to the save too, is only tested.
- Clearing up only removes a name that was just found to lead to another file than the one that it's
  told to spare, and only after it has found no other lock. That it's told to spare the volume, that
  it asks about the right lock, and that the names are FILE's hidden ones, is only tested.
- With `--report`, it prints nothing on standard output until a save has succeeded. What goes into
  the file is only tested.
- The counts are only printed after another look for the volume under its name. That this notices
  another file, and comes after the check but before the report is put in place, is only tested.

**What counts as a fault,** given the right counts
- A block passes exactly when it has one use: it's free and in no extent, or in one and not free.
- A file in use only passes if its link count is its number of names, and it has a name or is the
  root. An unused file passes exactly when it has no names. The quick test that comes first passes
  no file that these rules wouldn't.
- Comparing files with their counts of names gives as many faults as there are files that break
  those rules, up to where the buffer for faults is full.

**The plan**
- Every block and file number is in exactly one window, even when a window ends early. Each pass
  makes progress, and passes are planned until no number is left.
- A check makes no more passes over the windows than its plan says. That leaves out those for paths.
- Each region gets the kind of table that the planner reckons is smallest. A region is only split
  where that fills a shelf.

**Memory.** These count what's planned and stored. What the process really takes is only tested.
- An allowance is refused exactly when it's below the minimum, and the refusal has that minimum.
- The shares that the allowance is divided into add up to no more than it, on any number of cores.
- The tables that are planned for a pass, or for the tree, fit in their share, and those in use
  together don't overlap.
- The survey, the list of windows, the queue of faults and the records that are found for them keep
  to their shares. The buffers, the filter for paths and the remembered folders are made no larger
  than they're told to be.
- The tables are offered at least 17/32 of what's allowed beyond the minimum, or 21/32 on one core.
  From 16M up, they're offered 25/32 of the allowance.
- Either the whole allowance is set aside, or a pass for paths has room for all the volume's names,
  up to about ten million.
- No memory is allocated while a buffer of references is counted, filtered or added to the tables,
  while the tables are sorted, or while link counts are compared.

**The tables,** if each begins empty, has enough room, and is given references that start in its
window. That the planner leaves enough room is tested, and checked at run time.
- Counters count each file's names exactly, however often they overflow. Sorting the overflows puts
  them in order and changes no count, and each counter is read back as it is.
- A bitmap has each block's number of claims, up to two, even where an extent doesn't keep to
  clusters or runs past the window's end. But most extents take a shortcut. It's proved to choose
  the right bits of a word, and only tested to choose the right word.
- A run list has each reference as often as it was added, up to where it says that it ran out of
  room. Of the references to its first number, it keeps only the count and the two longest.
- A run list that's packed into half words has each reference that it accepts. Sorting it loses
  none, and puts them in order.

**Skipping what isn't needed**
- The survey's notes on a zone and a region allow for each reference that's counted for them.
- If a zone may have a reference for a shelf, it's chosen for reading in exactly one way. If it may
  have one for a queued fault, it's chosen too, provided that the queue is in order.
- Filtering a buffer for a pass keeps exactly the references that start among the pass's numbers, in
  order.
- The filter for paths lets through every surveyed reference to a fault whose paths are wanted.

**Refusing a damaged volume,** one buffer of records at a time
- Free runs pass exactly when they're in order, don't overlap and aren't empty. That they end within
  the volume is only tested.
- The entries' labels pass exactly when each is valid. Extents and the entries' targets only pass if
  each is.
- The tests of the files' kinds and of the owners' order leave no record out.

**The tree**
- Every file is in exactly one of the windows for faults, and one of those for what's cut off. A
  check goes through no more windows than its plan has passes.
- If a file's tally is given each entry once, it knows whether the file has a name. It finds "not a
  folder, but holds names" and "folder, but too many names" exactly when they're true, and with the
  right count.
- For a file with neither fault, other than the root, the tally has the folder that its home is in
  exactly when that entry names it. A tally is read back as it was stored.

## What's only tested
- That those parts are put together rightly, and so that the faults and their paths are right and
  are the same under every allowance. Random volumes are compared with a plain checker that has no
  windows. This is all that covers:
  - reading each chosen zone whole, and taking each reference to its window's table
  - the order of a run list, and of a bitmap's extents that don't keep to clusters, which a library
    sorts
  - reading a bitmap back as runs, and adding a table's list to its counts of names
  - the sweep of the blocks, with its quick way past sound ones
  - looking up mentions, and finding paths
- That with `--tree`, "0 faults" means that every file in use can be reached from the root, and that
  each one that can't is listed as cut off. Random trees are searched from the root to see. They're
  also compared with the plain checker, which is all that covers packing the rows, skipping zones,
  climbing, circles, and deciding what's cut off.
- That no printed path has `.` or `..` as a name. Those are printed as `\x2e` and `\x2e\x2e`.
- That a long chain or circle isn't climbed again for each of its folders, and that 20 million files
  with scattered entries take under a minute in 64M, which is test/shuffled.stet.
- That a path into a circle takes a few reads, however large that is and however it's numbered.
  test/circles.stet gives the built program circles of up to 200,000 folders.
- That a saved report is the one that would be printed, and that FILE has either that or what it had
  before. That's tried with refusals, kills, power cuts, a full or failing disk and two checks at
  once. test/report.sh does it for a large report and a volume that changes.
- That a bad place for the report is refused before the survey, and that no other file is left,
  whichever checks were killed or are running.
- That the volume stays, under any of the hidden names or if it's moved during a check, and that a
  replaced one gets no answer. The moves are tried before each of a check's file operations.
- That the cores lose nothing, in whatever order they run.
- That screening passes exactly the volumes that are valid record by record, across the ends of
  buffers and of the workers' jobs, and where owners are matched with their files.
- That what's really allocated is what the budget says. Whole checks with 1 to 8 workers, who take
  turns, are run in a heap that's limited to the allowance and a few K. test/large.sh measures the
  built program on 1, 2, 4 and 8 cores. The limits on address space were only measured by hand.
- That with room for everything, one pass finds the blocks' paths and one the files', and that
  remembered folders aren't read again for each path.
- That a change doesn't cost over 5% more passes, on simulated archives and 1, 2, 4 and 8 cores.
  That's test/passes.sh, and slow/passes.sh does it for 50 million files when it's run by hand. No
  test or proof says that another way of dividing the numbers couldn't take fewer.

## What's checked at run time
That the volume keeps to its format, that each reference that's picked has a place in its table, and
that the sweep of the blocks gets its runs in order.

A check fails if the volume's size or modification time changes while it runs. A write that changes
neither, as one through a memory mapping may, can go unnoticed and make the report wrong.

It fails in the same way if, at its end, the name that you gave no longer leads to the file that was
checked. It names the volume, prints no counts, leaves the saved report as it was, and exits with 3.

**A change after the check's last look can't be noticed.** That look comes just before the counts
are printed, or with `--report`, before the report is synced and put in place, which can take
seconds. A volume that's replaced after it gets the old one's answer, and one that's moved onto FILE
after it is lost.
