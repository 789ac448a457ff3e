# longest-time

The controller on a farm's sprinkler pivot has to finish checking its towers before the next tick.
This command tells its developer whether a routine like that always finishes in time. It works out a
bound, which is the most cycles that the routine can take, and compares the bound with a deadline.
It does so without running the firmware or listing its paths, by finding the longest route through
each loop and function, from the inside out. The firmware is for the Pivot-16, an invented
processor.

## Timing a routine
You give the command the routine's name, a deadline and three files:
- The **firmware** is the program, as assembly text.
- The **costs** say how many cycles each instruction takes.
- The **limits** say how many times each loop may repeat.

The folder [example](example) has one of each. From the top of the project, these commands build the
program, and check that the routine `check_towers` takes no more than 2,000 cycles:

    stet build -o tmp/longest-time
    tmp/longest-time example/pivot.asm check_towers --deadline 2000 \
      --costs example/pivot.costs --limits example/pivot.limits

```
PASS: check_towers meets its deadline
  Bound     1,924  cycles
  Deadline  2,000  cycles
  Margin       76  cycles

Costliest route
  One call of check_towers: 1,924 cycles
        2  lines 5-6
    1,680  7 repeats of check_towers.next_tower, at 240 each
        4  line 8
      189  inside read_angle
        8  lines 9-13
       35  inside drive_motor
        6  lines 15-17, returning
  One repeat of check_towers.next_tower: 240 cycles
        4  line 8
      189  inside read_angle
        8  lines 9-13
       35  inside drive_motor
        4  lines 15-16, jumping to next_tower
  One call of drive_motor: 35 cycles
       35  lines 42-48, returning
  One call of read_angle: 189 cycles
        5  lines 24-26
      135  3 repeats of read_angle.sample, at 45 each
        3  line 28
       30  5 repeats of read_angle.wait, at 6 each
       16  lines 30-38, returning
  One repeat of read_angle.sample: 45 cycles
        3  line 28
       30  5 repeats of read_angle.wait, at 6 each
       12  lines 30-35, jumping to sample
  One repeat of read_angle.wait: 6 cycles
        6  lines 30-31, jumping to wait

Breakdown
  Part                     Runs  Own cycles  Total
  check_towers                1          20     20
  check_towers.next_tower     7          16    112
  drive_motor                 8          35    280
  read_angle                  8          24    192
  read_angle.sample          24          15    360
  read_angle.wait           160           6    960
  Bound                                      1,924
```

The routine passes if its bound is no more than the deadline. The bound includes the routine's own
`ret`, but not the call that starts it.

The report then shows where those cycles go. Each function and loop on the costliest route is a
part, and a part's own cycles leave out the parts that it leads to. The last pass through a loop,
which leaves it, belongs to the part around the loop. Registers aren't tracked, so the route may
take branches that no data would.

The command exits with 0 for a pass, 1 if the routine can be late or has no bound, 2 for a bad
input, and 3 if the report couldn't be written. A closed pipe ends it with 141.

Before you rely on a pass, read [how late code can still pass](#how-late-code-can-still-pass).

## The three files
Each file has one entry on a line, and `;` starts a comment. A mistake is refused with its line.

### Firmware
`func NAME` starts a function, which ends with `ret` or `jmp`, and `NAME:` is a label within it. The
registers are r0 to r15, and numbers have 16 bits, as in `-3` or `0x40`.

| Instructions | Operands | What they do |
|-|-|-|
| `nop`, `ret` | | Nothing, and return |
| `mov` | `rD, rA` | Copy a register |
| `li`, `inp`, `outp` | `rD, NUMBER` | Load a number, read a port, and write a port |
| `add`, `sub`, `mul`, `div`, `andr`, `orr`, `xor`, `shl`, `shr` | `rD, rA, rB` | Arithmetic and bits |
| `addi`, `ld`, `st` | `rD, rA, NUMBER` | Add a number, and load or store at rA + NUMBER |
| `beq`, `bne`, `blt`, `bge` | `rA, rB, LABEL` | Compare, and branch |
| `jmp` | `LABEL` | Jump |
| `call` | `FUNCTION` | Call |

### Costs
Each instruction that the firmware uses needs a line such as `mul 4`. A branch has two costs, so
`beq 1 3` takes 1 cycle to fall through, and 3 if it's taken.

### Limits
The line `check_towers.next_tower 7` says that the loop at that label goes back to it at most 7
times, each time that it's entered. Eight passes are 7 repeats if the loop tests at the bottom, and
8 if it tests at the top, so the number of passes is always a safe limit. If you leave out
`--limits`, the report lists the loops that need a limit, by the labels that their limits go on.

A loop starts where it's entered. If the code jumps over the body to a test at the bottom, the limit
goes on the test's label. Every way back to that label counts against its one limit, so nested loops
have to start at different instructions. Put a `nop` between their labels if need be, and enter the
outer loop at its own label.

### Limits for some calls only
If a loop repeats more for some callers than for others, its limit may begin with a chain of calls:

    copy.word 63
    tick.status > copy.word 1
    tick.log > send.body > copy.word 7

Each name before a `>` has to be a label on a `call` of the next name's function, and each `>` needs
a name and a space on both sides. Naming a call in a chain doesn't limit the call's label, and
limiting that label doesn't name the call.

The limit applies whenever the loop's function was reached by just those calls, each directly inside
the one before, whatever led to the first. Where several limits apply, the longest chain wins, even
if its number is larger, and a plain limit is the shortest. A loop needs no plain limit if every
call that can reach it is covered. A chain that the routine doesn't go through whole changes no
bound, so one table serves every routine.

The report names a call by the longest chain that leads to it and that some limit's chain begins
with, as in `tick.log > send` and `tick.log > send.body > copy`. Its loops follow suit, as in
`tick.log > send.body > copy.word`. A function or a loop is shown once for each name that it has.

## When there's no bound
A routine has no bound, and so fails whatever its deadline, if it can reach any of these:
- A function calls itself, directly or through others.
- A loop has no limit for some call that reaches it.
- A loop has more than one way in, or has no way out, like `halt: jmp halt`. A limit doesn't help.
- Two loops have their labels on one instruction.
- A limit applies to a label where no loop starts, inside a loop or not. That's so even if it loses
  to a longer chain, since a limit on another label of a loop's instruction may be meant for a
  second loop.
- A path takes 2^63 cycles or more.

None of them matters in code that the routine can't reach. The report gives each reason with its
line in the firmware, like these:

    line 6: no loop starts at copy.start, so its limit can't apply
    line 10: the loop copy.word has no limit for the call on line 5

## A deadline as a time
Give the processor's rate with `--clock`, as in `8MHz`, `32.768kHz` or `7372800Hz`. Then
`--deadline` may be a time, as in `250us`, `0.25ms` or `1s`, and a bare number still means cycles.

    tmp/longest-time example/pivot.asm check_towers --clock 8MHz --deadline 250us \
      --costs example/pivot.costs --limits example/pivot.limits

The report is the same as above, but it begins with these lines:

```
PASS: check_towers meets its deadline
  Bound     1,924  cycles  240.5  us
  Deadline  2,000  cycles  250.0  us
  Margin       76  cycles    9.5  us
```

Those six units are spelled just so, with no space before them. The number is digits, perhaps with a
point and one to nine more. A rate has to be whole hertz and above zero, and both the hertz and the
deadline's whole cycles have to be below 2^63.

Nothing is rounded in the routine's favor. A time is rounded down to whole cycles, even to 0. In
microseconds, the bound is rounded up, and the deadline and the margin are rounded down. So the same
cycles can show as 261.0 for the bound and 260.9 for the deadline. It's the cycles that decide.

## How late code can still pass
The report gives no warning in any of these cases.

1. **A limit is too low.** Limits are believed, and are never compared with what the registers hold,
   so the bound is only as good as your limits.
2. **Two of your loops start at one instruction.** If every way back names the same label, they're
   listed as one loop, and its limit has to count the repeats of both.
3. **An outer loop is entered at an inner loop's label.** The two are then one loop, even with a
   `nop` between their labels. The routine can pass with no limit for the outer loop, whose repeats
   count against the inner loop's limit.
4. **That outer loop's label is shared with a wait.** A limit on the outer label is then accepted,
   but it counts only the wait. Here `f.outer 9` limits only the first `beq`, and the last `bne`
   counts against the limit for `f.inner`:

       func f
              jmp inner
       outer: beq r3, r0, outer
       inner: div r1, r1, r1
              bne r1, r0, inner
              bne r2, r0, outer
              ret

5. **A function is timed alone.** It then ignores the chains that begin in its callers. Its loops
   fall back on their plain limits, even if a chain raises them.
6. **The table of limits is cut short.** If a chain's line is lost, its loop falls back on the plain
   limit too. And a number that has lost its last digits can't be told from a smaller one.

To be safe from 5, and from the lost line in 6, make each plain limit the largest for its loop, and
use chains only to lower it.

## What is proved, and what is only tested

### Proved
The code that finds the bound isn't proved. Instead, its answer is checked on every run, by a small
check that is proved (src/certificate.stet). If that check ever fails, the program panics and gives
no verdict. So these hold whenever there's a bound, for paths as src/runs.stet defines them:
- No path that keeps to its limits costs more than the bound, from the routine's start to its
  return, including its calls. This says nothing of a path that never returns.
- Each loop that the routine can reach has a limit, for every call that leads to it.
- Wherever a limit applies to an instruction that the routine can reach, a loop starts at that
  instruction. That the limit is on the right one of its labels is only tested.
- The limit that applies is the one with the longest chain that matches those calls. So a limit for
  one call never applies to another.

To the proof, a loop is an instruction that a path comes back to. That may not be what you meant, as
cases 2 to 4 above show.

That the breakdown adds up to the bound is also checked on every run, before it's printed.

These are proved outright, and need no check as the program runs:
- What's timed is the routine that you named, as the three files describe it (src/meaning.stet).
  Each instruction has its own line and the table's cost. Each jump, branch and call leads to what
  it names. Each limit is kept for just the instruction and the calls that it names.
- A routine that has a bound passes exactly when the bound meets the deadline. If that's a time, it
  means that the bound's cycles take no longer, at the clock's rate and with no rounding.
- A rate or a deadline that's well formed and in range is read exactly, and is the same in whichever
  unit it's written. Anything else is refused, and so is a time without a rate.
- The report begins with PASS for a pass, and otherwise with FAIL. Once the options are read, the
  exit code is 0 only for a pass. `--help` exits with 0 too.

The proofs begin at the files' bytes and the parsed options, and end at the report's first word.
They don't cover the printed numbers, or say that a good file is accepted and a bad one refused.

### Only tested
These are compared on thousands of random programs with a slow model that tries every path
(src/model.tests). The programs use all 24 instructions, each has its own costs and layout, and
thousands of them have chains.
- Good files are accepted, and a bound is only refused for a good reason.
- The bound is no higher than it has to be, and it's the number that's printed.
- The printed route is a real path that respects each call's limits and costs the bound, and the
  printed breakdown counts that path.
- Each call has the right name, and just the calls that lack a limit are listed.
- Recursion prevents a pass, and so does a loop that has no way out, even if it has a limit.
- Two loops whose labels are on one instruction are refused, unless every way back names the same
  label. This is also tried on nested loops whose cycles are known as they're written
  (src/nested_loops.tests).
- A loop never takes the limit of another label on its instruction. Such a limit prevents a bound,
  whether it wins or loses.
- A limit on any label that the routine reaches is used, or else is listed with its line. One that
  it doesn't reach changes no bound.

Other tests cover the command line, which file each option reads, the other exit codes, the order of
the parts and the printed microseconds. They also check that a mistake, such as a chain that names
the wrong call, is refused with its line or its option.

To check all of this yourself, run `stet prove --thorough` and then
`stet test --thorough --scripts`.

## Time and memory
The time and memory depend on the firmware's shape as well as its size. These are rough
measurements, and not upper limits.

| Firmware | Time | Memory |
|-|-|-|
| A million instructions in one function, with no loops | 0.2 to 0.4 s | 200 to 300 MB |
| A million instructions, in calls that nest 500,000 deep | 0.9 s | 660 MB |
| A million one-instruction loops, each with a limit | 2 to 2.4 s | 1,000 MB |
| 10,000 calls of a small function, each with its own limit | 0.05 s | 25 MB |
| A chain of 10,000 calls that goes round a recursion | 0.6 s | 600 MB |
| 300 functions that all call each other, with a chain for each call | 4 s | 2,200 MB |

The time grows with the number of instructions, and with the number of loops that each jump leaves
at once. A function is timed again for each name that chains give it, and not for each way of
reaching it. A report grows with the square of a chain's length, since it names each call on the
way, and so does the time for a chain that goes round a recursion.
