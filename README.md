# volcheck
Checks a huge simulated volume within a fixed allowance of memory. It finds blocks that are claimed
twice, leaked space and wrong link counts, and prints them with their paths.

    $ stet build -o volcheck
    $ ./volcheck simulate sky.vol --files 1000000 --faults 5
    $ ./volcheck plan sky.vol --memory 512K
    memory: 524259 of 524288 bytes
    67,750,000 blocks: at most 2 passes (windows: run lists 241, bitmaps 22, counters 0, empty 0)
    1,484,375 files: at most 3 passes (windows: run lists 30, bitmaps 0, counters 66, empty 0)
    $ ./volcheck check sky.vol --memory 512K 2> /dev/null
    blocks 799992-799995: claimed twice
      file 582039 has blocks 799992-799995: /field-57/field-19/frame-38.fits
      file 964078 has blocks 799992-799995: /field-95/field-39/frame-77.fits
    block 17537495: leaked
    block 34274991: claimed but marked free
      file 746117 has block 34274991: /field-73/field-60/frame-16.fits
    file 799996: link count 2, but 1 name
      /field-78/field-98/frame-95.fits
    file 1484215: link count 1, but 0 names
    5 faults

`check` prints the faults on standard output, and its plan and the passes that it made on standard
error. The allowance is 64M by default, and can be as little as 248 bytes. The exit code is 0 for no
faults, 1 for some, 2 for a wrong option or too small an allowance, and 3 if the volume can't be
checked or the output was lost. The volume's format is at the top of src/volume.stet.

It uses up to 8 cores, or as many as `STET_CORES` says. The plan depends on how many, and the one
above is for 4. The faults that are printed don't.

## How it works
1. **Survey.** It reads all the references once, and counts them in each of up to 4,096 regions of
   block numbers, and of file numbers. It also notes which numbers each zone of the volume refers
   to, so that a pass can skip the zones that it doesn't need.
2. **Plan.** Each region gets the table that's smallest for it: bitmaps or a run list for blocks,
   and counters of 1 to 32 bits or a run list for files. A bitmap has a cell for each cluster of
   blocks, if most extents keep to clusters, and a run list is packed into half words if it can be.
   Each pass takes as many of these windows, in order, as fit, and fills what's left with a piece of
   the next. The tables are on shelves, usually one for each core.
3. **Check.** In a pass, each core reads a share of the extents, or of the folders' entries, and
   mails each to the core whose shelf it belongs on. The tables are then compared with the free
   runs, or with the link counts. Records are screened in groups, by vector code, and only a group
   that's in doubt is looked at one by one.
4. **Find paths.** Faults are queued, and one more pass finds the files behind a whole queue. The
   queue has an eighth of a small allowance or a thirty-second of a large one, and whatever the
   tables don't need. So with very many faults in little memory, most passes are for paths, and the
   plan can't foresee those.

These are on 4 cores, with the volume cached:

| Volume | Allowance | Passes for blocks, files and paths | Time | Peak memory of the process |
|-|-|-|-|-|
| 100 million files, 1,000 faults, 6.8 GB | 2M | 35, 79 and 2 | 1.0 s | 5.5M |
| | 16M | 4, 6 and 2 | 0.54 s | 20M |
| | 64M | 1, 2 and 2 | 0.50 s | 54M |
| 20 million files, 200,000 faults, 1.4 GB | 1M | 17, 34 and 40 | 0.55 s | 4.5M |
| | 64M | 1, 1 and 2 | 0.32 s | 27M |

The process's peak includes about 2M for its code, and 1M to 2M for those cores' threads, which the
allowance doesn't cover.

## What's proved
- The planner puts every block and file number in exactly one window, even when a window is cut
  short. Each pass makes progress, and it asks for passes until no number is left.
- The budget's parts add up to no more than the allowance, for any number of cores. The tables that
  are planned for a pass fit on their shelves and don't overlap, and the shelves fit in their part.
  The survey's regions, the list of windows and the queue of faults keep to theirs.
- An allowance is refused exactly when it's below the minimum, and the refusal holds that minimum.
- Given the right counts, the rule for a block passes it exactly when it has one use: it's free, or
  in one extent, but not both. The rule for a file in use passes it only if its link count is its
  number of names, and an unused one exactly when it has no names. The quick test of a file's
  record passes none that this rule wouldn't.
- `check` and `plan` only read files.

## What's only tested
- That the counts are right, that those rules are applied to every block and file that could fail
  them, and so that the faults and their paths are right and are the same under every allowance.
  Random volumes are compared with a plain checker that has no windows.
- That the cores lose nothing, in whatever order they run.
- That the survey's zones, the records that are found for the queue's faults, the buffers and the
  remembered folders keep to their parts, and that what's really allocated is what the budget says.
  Whole checks on one core are run in a limited heap, and a script measures the built program on
  one core and on four.
- That the smallest table is chosen, and that a check makes no more passes than its plan says. No
  test or proof says that another way of dividing the numbers couldn't take fewer.
- That screening in groups passes exactly the volumes that are valid record by record.

That the volume keeps to its format, and doesn't change during a check, is checked at run time.
