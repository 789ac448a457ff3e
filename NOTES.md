# Notes

## Open questions
- **Which limit has to be on the loop's own label, where several apply?** Here it's the one that
  wins. If that's on another label of the instruction, the routine has no bound, and a shorter chain
  doesn't step in, since that would drop a limit without a word. One that loses isn't looked at.
- **Does a chain that the routine doesn't go through whole change the report's words?** It changes
  no bound and no verdict. But here it's still one of the table's chains. So it names the calls that
  it begins with, it may choose a call's label, and its loop "has limits for other calls".

## What must always hold
1. No path that respects the limits that apply to it costs more than the reported bound.
2. The printed breakdown adds up to that bound exactly.
3. A routine passes only if the bound meets its deadline.
4. A loop without a limit prevents a pass, even if it lacks one for just one call.
5. The printed route is a real path that respects each call's limits, and it costs exactly the bound.
6. A mistake in an input is refused with its line, and is never guessed at.
7. A limit for one call never applies to another.

## Other rules
- A bound that equals the deadline passes. The bound includes the routine's own `ret`, but not the
  call that starts it.
- Every instruction takes at least 1 cycle. Costs, limits and the deadline are below 2^63.
- If a repeat or a path takes 2^63 cycles or more, the routine has no bound, even where a limit rules
  that path out, as it does one more pass through the body of a loop that has used up its repeats.
- Files are UTF-8, and lines end with LF or CR LF. A carriage return with more text after it on its
  line is a mistake, even in a comment.
- Loops and recursion that the routine can't reach don't matter, but the whole of each file has to be
  well formed.
- A limit on a label where no loop starts prevents a bound if the label is inside a loop, and
  otherwise has no effect. One on a label that doesn't exist is a mistake, and so is a second limit
  for the same calls and instruction, by whichever labels.
- In a chain, it's a mistake if a name before `>` isn't on a `call` of the next name's function, or
  if a `>` lacks a name or a space on either side.
- The rules on which label may carry a limit hold wherever that limit applies. Naming a call in a
  chain doesn't limit its label, and limiting a call's label doesn't name the call.
- The order of the table's lines changes no bound. A call with several labels goes by the first that
  the table's chains use for it, from the top and from the left.
- Parts are ordered as if each named call had a function of its own.
- A loop that has limits only for other calls is listed once for each direct call that lacks one, by
  the loop's line and then the call's. In the routine's own function it just "has no limit". Every
  other reason is listed once, with plain names, and before any calls that are listed for its line.
- A loop starts where it's entered. If the code jumps over the body to a test at the bottom, the
  limit goes on the test's label.
- If a loop starts at an instruction with several labels, its limit goes on the one that it jumps
  back up to, or if it has no such jump, on the last. A limit on another doesn't apply to it.
- Every way back to a loop's label counts against its one limit, so nested loops need a label each.
  Two loops that start at one instruction are one loop.
- If an instruction has several labels, and the ways back to it don't all name the same one, the
  routine has no bound, since one limit would stand for two loops. Falling through names none, so it
  differs from any jump. A `nop` between the labels separates the loops, if the outer one is
  entered at its own label.
- A loop that can't be left, such as `halt: jmp halt`, prevents a pass even if it has a limit.
- A function's other loops aren't listed while one of its loops has more than one way in.
- If several routes tie, one is shown, and it's the same one each time.
