# Notes

## Open questions
None.

## What must always hold
1. No path that respects the limits that apply to it costs more than the reported bound.
2. The printed breakdown adds up to that bound exactly.
3. A routine passes only if the bound meets its deadline.
4. A loop without a limit prevents a pass, even if it lacks one for just one call.
5. The printed route is a real path that respects each call's limits, and it costs exactly the bound.
6. A mistake in an input is refused with its line, and is never guessed at.
7. A limit for one call never applies to another.
8. A time or a rate gives the same answer in whichever unit it's written.
9. A routine never passes while a limit that applies to code that it reaches is on a label where no
   loop starts.

## Other rules
These are the rules that neither SPEC.md nor README.md gives.

### The inputs
- Files are UTF-8, and lines end with LF or CR LF. A carriage return with more text after it on its
  line is a mistake, even in a comment.
- The whole of each file has to be well formed, even where the routine can't reach it.
- Every instruction takes at least 1 cycle, and costs and limits are below 2^63.
- A limit on a label that doesn't exist is a mistake, and so is a second limit for the same calls
  and instruction, by whichever labels.
- A deadline in cycles may have a sign, as in `+5`, but a time or a rate may not.

### Loops and their labels
- If a loop starts at an instruction with several labels, its own label is the one that it jumps
  back up to, or the last if it has no such jump.
- Such an instruction starts two loops if the ways back to it don't all name the same label. Falling
  through names none, so it differs from any jump.
- A repeat or a path of 2^63 cycles or more prevents a bound even where a limit rules it out, as it
  does one more pass through the body of a loop that has used up its repeats.

### How the reasons for no bound are listed
- Reasons are listed in the order of their lines, each once, and their names have no chains.
- A loop that has limits only for other calls is listed once for each direct call that lacks one, in
  the order of the calls and after any other reason for its line. That's so even if the routine
  doesn't go through those limits' chains. In the routine's own function it just "has no limit".
- A misplaced limit is listed by its label if it wins for some call. Where no loop starts, the line
  also names the loop around it, if there is one. On another label of a loop's instruction, the line
  says that the loop has no limit, and that this one doesn't apply. A limit that loses is listed
  only where the winner is on a loop's own label, and the line says that no loop starts at the
  loser's.
- A loop that has no way out, or shares its instruction with another, is listed for that alone.
  While a loop has more than one way in, its function's other loops and misplaced limits aren't
  listed. A path that's too long may not be listed until the other reasons are mended.

### The report
- A late routine's margin is always negative, in microseconds too. A row's microseconds come from
  its cycles, so the deadline's may be less than the time that was given, and the margin can be 0.1
  more than the other two rows suggest.
- If several routes tie, one is shown, and it's the same one each time.
- A part comes before those that it leads to, and each named call counts as a function of its own.
- A call with several labels goes by the first that the table's chains use for it, from the top and
  from the left. A chain names calls and chooses labels even if the routine doesn't go through it
  whole. The order of the table's lines changes no bound.
