# Notes

## Open questions
None.

## What must always hold
1. No path that respects the limits that apply to it costs more than the reported bound.
2. The printed breakdown adds up to that bound exactly.
3. A routine passes only if the bound meets its deadline.
4. A loop without a limit prevents a pass, even if it lacks one for just one call.
5. The printed route is a real path that respects each call's limits, and it costs exactly the bound.
6. A mistake in an input is refused with its line, and is never guessed at.
7. A limit for one call never applies to another.
8. A time or a rate gives the same answer in whichever unit it's written.
9. A routine never passes while a limit that applies to code that it reaches is on a label where no
   loop starts.

## Other rules
- A bound that equals the deadline passes. The bound includes the routine's own `ret`, but not the
  call that starts it.
- Every instruction takes at least 1 cycle. Costs, limits, the clock's hertz and the deadline's
  cycles, once they're rounded, are below 2^63.
- A time that's less than one cycle is a deadline of 0. A bare number of cycles may have a sign, as
  in `+5`, but a time or a rate may not.
- A row's microseconds come from its cycles, so the deadline's may be less than the time that was
  given. A late routine's margin is always negative, in microseconds too. The margin can be 0.1 more
  than the other two rows suggest.
- If a repeat or a path takes 2^63 cycles or more, the routine has no bound, even where a limit
  rules that path out, as it does one more pass through the body of a loop that has used up its
  repeats.
- Files are UTF-8, and lines end with LF or CR LF. A carriage return with more text after it on its
  line is a mistake, even in a comment.
- Loops and recursion that the routine can't reach don't matter, but the whole of each file has to
  be well formed.
- At an instruction where no loop starts, only the limit that wins for each call is listed, and each
  label once. Inside a loop, the line also names that loop.
- A limit on a label that doesn't exist is a mistake, and so is a second limit for the same calls
  and instruction, by whichever labels.
- In a chain, it's a mistake if a name before `>` isn't on a `call` of the next name's function, or
  if a `>` lacks a name or a space on either side.
- The rules on which label may carry a limit hold wherever that limit applies. Naming a call in a
  chain doesn't limit its label, and limiting a call's label doesn't name the call.
- A limit that loses to a longer chain still has to be on the loop's own label. If the winner is,
  and a loser is on another label of that instruction, "no loop starts at" the loser's. That isn't
  listed beside a winner on the wrong label, two loops at that instruction, or no way out of its
  loop.
- A chain that the routine doesn't go through whole may change the report's words. It names the
  calls that it begins with, it may choose a call's label, and its loop "has limits for other
  calls".
- The order of the table's lines changes no bound. A call with several labels goes by the first that
  the table's chains use for it, from the top and from the left.
- Parts are ordered as if each named call had a function of its own.
- A loop that has limits only for other calls is listed once for each direct call that lacks one, by
  the loop's line and then the call's. In the routine's own function it just "has no limit". Every
  other reason is listed once, with plain names, and before any calls that are listed for its line.
- A loop starts where it's entered. If the code jumps over the body to a test at the bottom, the
  limit goes on the test's label.
- If a loop starts at an instruction with several labels, its limit goes on the one that it jumps
  back up to, or if it has no such jump, on the last. A limit on another doesn't apply to it.
- Every way back to a loop's label counts against its one limit, so nested loops need a label each.
  Two loops that start at one instruction are one loop.
- If an instruction has several labels, and the ways back to it don't all name the same one, the
  routine has no bound, since one limit would stand for two loops. Falling through names none, so it
  differs from any jump. A `nop` between the labels separates the loops, if the outer one is
  entered at its own label.
- A loop that can't be left, such as `halt: jmp halt`, prevents a pass even if it has a limit.
- A function's other loops and its misplaced limits aren't listed while one of its loops has more
  than one way in.
- If several routes tie, one is shown, and it's the same one each time.
