# Notes

## Open questions
- **What does the allowance cover?** SPEC.md says "working tables". Here that's everything that the
  check keeps: read buffers, the survey, the plan, the windows' tables and the faults that wait for
  their paths. It leaves out the program's code, stack and output buffer, which no volume affects.
- **Is a record that can't be right a fault?** SPEC.md names three kinds of fault. A record that
  breaks the format, such as an extent past the last block, isn't listed among them: the volume is
  refused, and the record is named.
- **Is a claimed block that's marked free a fault?** SPEC.md doesn't name it. It's reported, since
  the next write would claim that block twice.

## Rules that must always hold
1. I'm told of every block that's claimed twice, every leak and every wrong link count, and of
   nothing that isn't wrong.
2. The faults that I'm shown are the same, byte for byte, under every workable allowance.
3. The working tables never take more memory than I allowed.
4. An allowance that's too small is refused, and the minimum that I'm told does work.
5. Every block and file number belongs to exactly one window.
6. A check makes no more passes over the windows than its plan said.
7. Checking never changes my volume.

## Other rules
