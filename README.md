# volcheck
Checks a huge simulated volume within a fixed allowance of memory. It finds blocks that are claimed
twice, leaked space and wrong link counts, and prints them with their paths.

    $ stet build -o volcheck
    $ ./volcheck simulate sky.vol --files 1000000 --faults 5
    $ ./volcheck plan sky.vol --memory 512K
    memory: 524288 of 524288 bytes
    67,750,000 blocks: at most 4 passes (windows: run lists 241, bitmaps 21, counters 0, empty 0)
    1,484,375 files: at most 3 passes (windows: run lists 0, bitmaps 0, counters 184, empty 0)
    $ ./volcheck check sky.vol --memory 512K 2> /dev/null
    blocks 799992-799995: claimed twice
      file 582039 has blocks 799992-799995: /field-57/field-19/frame-38.fits
      file 964078 has blocks 799992-799995: /field-95/field-39/frame-77.fits
    block 17537495: leaked
    block 34274991: claimed but marked free
      file 746117 has block 34274991: /field-73/field-60/frame-16.fits
    file 799996: link count 2, but 1 name
      /field-78/field-98/frame-95.fits
    file 1484215: link count 1, but 0 names
    5 faults

`check` prints the faults on standard output, and its plan and the passes that it made on standard
error. The allowance is 64M by default, and can be as little as 248 bytes. The exit code is 0 for no
faults, 1 for some, 2 for a wrong option or too small an allowance, and 3 if the volume can't be
checked or the output was lost. The volume's format is at the top of src/volume.stet.

## How it works
1. **Survey.** It reads all the records once, and counts the references in each of up to 4,096
   regions of block numbers, and of file numbers.
2. **Plan.** Each region gets the table that's smallest for it: bitmaps or a run list for blocks,
   and counters of 1 to 32 bits or a run list for files. Each pass takes as many of these windows,
   in order, as fit, and fills what's left with a piece of the next.
3. **Check.** A pass reads the extents, or the folders' entries, into its tables. Those are then
   compared with the free runs, or with the link counts.
4. **Find paths.** Faults are queued, and one more pass finds the files behind a whole queue. The
   queue has a sixteenth of the allowance, and whatever the tables don't need. So with very many
   faults in little memory, most passes are for paths, and the plan can't foresee those.

With 200 million files, 13.6 billion blocks and 1,000 faults, in a 14 GB file that was cached:

| Allowance | Passes for blocks, files and paths | Time | Peak memory of the process |
|-|-|-|-|
| 8M | 41, 33 and 2 | 35 s | 8.2M |
| 64M | 5, 4 and 2 | 20 s | 62M |
| 1G | 1, 1 and 2 | 20 s | 278M |

## What's proved
- The planner puts every block and file number in exactly one window, even when a window is cut
  short. Each pass makes progress, and it asks for passes until no number is left.
- The budget's parts add up to no more than the allowance. A pass's tables fit in their part and
  don't overlap, and the survey, the list of windows and the queue of faults keep to theirs.
- An allowance is refused exactly when it's below the minimum, and the refusal holds that minimum.
- Given the right counts, a block passes exactly when it has one use: it's free, or in one extent,
  but not both. A file in use passes only if its link count is its number of names, and an unused
  one exactly when it has no names.
- `check` and `plan` only read files.

## What's only tested
- That the counts are right, and so that the faults and their paths are right and are the same under
  every allowance. Random volumes are compared with a plain checker that has no windows.
- That what's really allocated is what the budget says. Whole checks are run in a limited heap, and
  a script measures the built program.
- That the smallest table is chosen, and that a check makes no more passes than its plan says. No
  test or proof says that another way of dividing the numbers couldn't take fewer.

That the volume keeps to its format, and doesn't change during a check, is checked at run time.
