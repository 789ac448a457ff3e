# Reviews

## 2027-01-07, of e02a6e4: no bug found

### What was tried
- About 210,000 random programs went through the built program, with free jumps, several labels on
  an instruction, recursion, chains and misplaced limits. A separate model that tries every path
  agreed on each bound and on which have none. The routes' parts and the breakdowns added up. Each
  had a time within 2 ns of its bound, in random units, and the verdicts and microseconds agreed
  with exact fractions.
- Rates, times and bounds up to 2^63, about 25 malformed rates and times, and repeated options.
- Files that were swapped, doubled, linked or piped, a folder, the report as input, and a closed
  output. A byte order mark, CR LF, tabs, and labels named `func`, `ret` and `r1`.
- A million instructions in four shapes, and 1,000 limited calls of a function of 5,000. The slowest
  was a million limited loops, at 3.4 s and 940 MB. That's above README.md's second and a half and
  550 MB, but no real firmware is like it.

### For the owner to decide
These follow README.md or NOTES.md, so they aren't counted as bugs. But the first three can pass a
late routine with no warning. They use example/pivot.costs, the routine `f` and `--deadline 200`.

1. **A call's limit on the wrong label is dropped, if that label is outside the loop.** With
   `g.word 1` and `f.x > g.start 63`, this passes at 53 cycles. With the second limit on `g.word`,
   as it was meant, it fails at 1,355. The plain limit hides the slip. Should a limit that the
   routine reaches, and that limits no loop, be refused?

       func f
       x:     call g
              ret
       func g
       start: nop
       word:  div r1, r1, r1
              bne r1, r0, word
              ret

2. **An outer loop that's entered at an inner loop's label needs no limit.** With just `f.inner 3`,
   this passes at 95 cycles, though ten outer passes of four inner ones take 863. Adding `f.outer 9`
   is refused, but nothing asks for it. README.md warns of this, and it was settled as built.

       func f
              jmp inner
       outer: nop
       inner: div r1, r1, r1
              bne r1, r0, inner
              bne r2, r0, outer
              ret

3. **That refusal is lost if a wait also uses the outer label.** Change the `nop` above to
   `beq r3, r0, outer`. Now both `f.outer` and `f.inner` are listed as needing limits, so all looks
   well. With `f.outer 9` and `f.inner 3` it passes at 176 cycles, though the same ten passes take
   863. The 9 is only spent on the wait, and the last `bne` counts against `f.inner`.

4. **A pass can show a bound above its deadline.** The README's example, with
   `--clock 7372800Hz --deadline 261us`, shows 261.0 us for the bound and 260.9 for the deadline.
   The verdict is right. This is the open question in NOTES.md.

## 2027-01-07, of f76c3ee: no bug found

This looked where the review above didn't. Its four points for the owner still stand.

### What was tried
- **The tickets' promises of the same answers as before,** on about 97,000 random programs. Against
  the build before `--clock` (3b10fa5), only the new "no loop starts at" refusal differed, in 2,000
  of them. The 35,000 without chains gave the same report as the build before chains (e122764).
- **Chains, by another method.** For the 36,000 that had a bound, each function was copied for each
  stack of calls, with plain limits. The build before chains gave the same bound.
- **The reasons for no bound.** They were in order and never doubled. Shuffling the functions and
  the limits changed no bound or reason. Adding the limits that a report asked for led to a bound,
  in all 10,000 that only lacked limits.
- **Damaged files.** The example's three files were cut at every byte, and none gave a wrong bound.
  30,000 copies with stray bytes gave no panic, and each refusal named its line or the routine.
- **The command.** 22 odd deadlines were treated as they were before `--clock`. Also tried were
  empty and missing options, three signals while reading, working and printing, pipes that stalled
  for two minutes, and an output that was closed, read-only or non-blocking.
- **Sixteen large shapes,** such as 100,000 breaks, cases or stray limits, and 90,000 chains. The
  worst was 300 functions that all call each other, with a chain for each call, at 4 s and 2.7 GB.
  No real firmware is like it.

### For the owner to decide
Both follow README.md, so they aren't counted as bugs, but each can pass late code with no warning.
They use example/pivot.costs, `--deadline 200`, the limits `g.word 1` and `f.x > g.word 63`, and
this firmware, in which `f` rightly fails at 1,354 cycles:

    func f
    x:    call g
          ret
    func g
    word: div r1, r1, r1
          bne r1, r0, word
          ret

5. **A function that's timed alone ignores its callers' larger limits.** The routine `g` passes at
   44 cycles, though the same table says that it can take 1,346 when `f` calls it. The ticket for
   chains asks for this, but the report doesn't hint that the pass leaves out that call.

6. **A table that's cut short can still pass, where a chain raises a plain limit.** With the second
   line lost, `f` passes at 52 cycles. With just its last digit and line end lost, it passes at 157.
   No program could notice the first. Refusing a last line that has no line end would catch the
   second, but would refuse some good files too.

Point 5, and the lost line in point 6, can't pass late code if each plain limit is the largest for
its loop, and chains only lower it. Should README.md advise that?
