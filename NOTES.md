# Notes

## Open questions
- **What does a loop's limit count?** SPEC.md doesn't say. Here it counts repeats: the times that
  the loop goes back to its label, each time that it's entered. Eight passes are 8 repeats if the
  loop tests at the top, and 7 if it tests at the bottom. So a developer who writes the number of
  passes is always safe, which wouldn't be so if a limit counted the runs of the first instruction.
- **What is firmware?** SPEC.md leaves the processor and the files to us. Firmware is assembly text,
  since limits and routes need its labels. The processor has no cache, interrupts or computed jumps.

## What must always hold
1. No path that respects the loop limits costs more than the reported bound.
2. The printed breakdown adds up to that bound exactly.
3. A routine passes only if the bound meets its deadline.
4. A loop without a limit prevents a pass.
5. The printed route is a real path that respects the limits, and it costs exactly the bound.
6. A mistake in an input is refused with its line, and is never guessed at.
