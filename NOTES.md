# Notes

## Open questions
- **What does a loop's limit count?** SPEC.md doesn't say. Here it counts repeats: the times that
  the loop goes back to its label, each time that it's entered. Eight passes are 8 repeats if the
  loop tests at the top, and 7 if it tests at the bottom. So a developer who writes the number of
  passes is always safe, which wouldn't be so if a limit counted the runs of the first instruction.
- **What is firmware?** SPEC.md leaves the processor and the files to us. Firmware is assembly text,
  since limits and routes need its labels. The processor has no cache, interrupts or computed jumps.
- **Can two loops share one label?** In `jmp test` / `body: …` / `test: …` / `blt …, test` /
  `blt …, body`, both ways back lead to `test`, just as in one loop with a `continue`. So it's taken
  as one loop, whose limit has to count both ways back. A limit on `body` prevents a pass. But if the
  developer means two loops and limits only `test`, for the inner one, the routine can pass with too
  low a bound. Refusing that would also refuse single loops that are written the same way.

## What must always hold
1. No path that respects the loop limits costs more than the reported bound.
2. The printed breakdown adds up to that bound exactly.
3. A routine passes only if the bound meets its deadline.
4. A loop without a limit prevents a pass.
5. The printed route is a real path that respects the limits, and it costs exactly the bound.
6. A mistake in an input is refused with its line, and is never guessed at.

## Other rules
- A bound that equals the deadline passes. The bound includes the routine's own `ret`, but not the
  call that starts it.
- Every instruction takes at least 1 cycle. Costs, limits and the deadline are below 2^63.
- If a repeat or a path takes 2^63 cycles or more, the routine has no bound, even where a limit rules
  that path out, as it does one more pass through the body of a loop that has used up its repeats.
- Files are UTF-8, and lines end with LF or CR LF. A carriage return with more text after it on its
  line is a mistake, even in a comment.
- Loops and recursion that the routine can't reach don't matter, but the whole of each file has to be
  well formed.
- A limit on a label where no loop starts prevents a bound if the label is inside a loop, and
  otherwise has no effect. One on a label that doesn't exist is a mistake, and so is a second limit
  for one instruction.
- A loop starts where it's entered. If the code jumps over the body to a test at the bottom, the
  limit goes on the test's label.
- If a loop starts at an instruction with several labels, its limit goes on the one that it jumps
  back up to, or if it has no such jump, on the last. A limit on another doesn't apply to it.
- Every way back to a loop's label counts against its one limit, so nested loops need a label each.
- If an instruction has several labels, and the ways back to it don't all name the same one, the
  routine has no bound, since one limit would stand for two loops. Falling through names none, so it
  differs from any jump. A `nop` between the labels separates the loops, if the outer one is
  entered at its own label.
- A loop that can't be left, such as `halt: jmp halt`, prevents a pass even if it has a limit.
- A function's other loops aren't listed while one of its loops has more than one way in.
- If several routes tie, one is shown, and it's the same one each time.
