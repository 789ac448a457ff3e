# longest-time

Bounds the cycles that a firmware routine can take, and checks the bound against a deadline. It
finds the longest route through each loop body and function, from the inside out, so it never lists
paths. The firmware is for the Pivot-16, an invented processor.

    stet build -o tmp/longest-time
    tmp/longest-time example/pivot.asm check_towers --deadline 2000 \
      --costs example/pivot.costs --limits example/pivot.limits

```
PASS: check_towers meets its deadline
  Bound     1,924  cycles
  Deadline  2,000  cycles
  Margin       76  cycles

Costliest route
  One call of check_towers: 1,924 cycles
        2  lines 5-6
    1,680  7 repeats of check_towers.next_tower, at 240 each
        4  line 8
      189  inside read_angle
  …

Breakdown
  Part                     Runs  Own cycles  Total
  check_towers                1          20     20
  check_towers.next_tower     7          16    112
  drive_motor                 8          35    280
  read_angle                  8          24    192
  read_angle.sample          24          15    360
  read_angle.wait           160           6    960
  Bound                                      1,924
```

The whole report is in [example/pivot.report](example/pivot.report). Each function and loop on the
route is a part, and is shown once, or once for each name that chains of calls give it. A part's own
cycles leave out the parts that it leads to. The last pass through a loop, which leaves it, belongs
to the part around the loop.

The bound includes the routine's own `ret`, but not the call that starts it. A bound that equals the
deadline passes.

It exits with 0 for a pass, 1 if the routine can be late or has no bound, 2 for a bad input, and 3
if the report couldn't be written. A closed pipe ends it with 141.

There's no bound if the routine can reach any of these:
- recursion
- a loop that has no way out, such as `halt: jmp halt`, even if it has a limit
- a loop that has more than one way in, or no limit for some call that reaches it
- two loops whose labels are on one instruction
- a limit on a label where no loop starts, inside a loop or not, even if it loses to a longer chain

## A deadline as a time
Give the processor's rate with `--clock`, as in `8MHz`, `32.768kHz` or `7372800Hz`. Then
`--deadline` may be a time, as in `250us`, `0.25ms` or `1s`, and a bare number still means cycles.

    tmp/longest-time example/pivot.asm check_towers --clock 8MHz --deadline 250us \
      --costs example/pivot.costs --limits example/pivot.limits

```
PASS: check_towers meets its deadline
  Bound     1,924  cycles  240.5  us
  Deadline  2,000  cycles  250.0  us
  Margin       76  cycles    9.5  us
```

Those six units are spelled just so, with no space. Before one come digits, perhaps with a point and
one to nine more. A rate has to be whole hertz and above zero, and both the hertz and the deadline's
cycles have to be below 2^63.

**Nothing is rounded in the routine's favor.** A time is rounded down to whole cycles. In
microseconds, the bound is rounded up, and the deadline and the margin down. So the same cycles can
show as 261.0 for the bound and 260.9 for the deadline. It's the cycles that decide.

## The inputs
Each file has one entry on a line, and `;` starts a comment.

**Firmware** is assembly text. `func NAME` starts a function, which ends with `ret` or `jmp`, and
`NAME:` is a label within it. The registers are r0 to r15, and numbers have 16 bits, as in `-3` or
`0x40`.

| Instructions | Operands | What they do |
|-|-|-|
| `nop`, `ret` | | Nothing, and return |
| `mov` | `rD, rA` | Copy a register |
| `li`, `inp`, `outp` | `rD, NUMBER` | Load a number, read a port, and write a port |
| `add`, `sub`, `mul`, `div`, `andr`, `orr`, `xor`, `shl`, `shr` | `rD, rA, rB` | Arithmetic and bits |
| `addi`, `ld`, `st` | `rD, rA, NUMBER` | Add a number, and load or store at rA + NUMBER |
| `beq`, `bne`, `blt`, `bge` | `rA, rB, LABEL` | Compare, and branch |
| `jmp` | `LABEL` | Jump |
| `call` | `FUNCTION` | Call |

**Costs** are lines such as `mul 4`, for each instruction that the firmware uses. A branch has two:
`beq 1 3` takes 1 cycle to fall through, and 3 if it's taken.

**Limits** are lines such as `check_towers.next_tower 7`. That loop goes back to its label at most 7
times, each time that it's entered. Eight passes are 7 repeats if the loop tests at the bottom, and
8 if it tests at the top, so the number of passes is always a safe limit. Leave out `--limits` to
list the loops that need one, by the labels that their limits go on.

A loop starts where it's entered. If the code jumps over the body to a test at the bottom, the limit
goes on the test's label. Every way back to that label counts against its one limit, so nested loops
have to start at different instructions. Put a `nop` between their labels if need be, and enter the
outer loop at its own label. **If two of your loops are listed as one, its limit has to count the
repeats of both.**

**If an outer loop is entered at an inner loop's label, a limit on the outer label may be accepted,
and yet count only a wait that shares that label.** Here `f.outer 9` limits only the first `beq`,
and the last one counts against the limit for `f.inner`:

    func f
           jmp inner
    outer: beq r3, r0, outer
    inner: div r1, r1, r1
           bne r1, r0, inner
           bne r2, r0, outer
           ret

**A limit may begin with a chain of calls,** if a loop repeats more for some callers than for
others:

    copy.word 63
    tick.status > copy.word 1
    tick.log > send.body > copy.word 7

Each name before a `>` is a label on a `call` of the next name's function, and `>` stands between
spaces. The limit applies whenever the loop's function was reached by just those calls, each
directly inside the one before, whatever led to the first. Where several apply, the longest chain
wins, even if its number is larger, and a plain limit is the shortest. The ones that lose have to be
on the loop's own label too, since one on another label of its instruction may be meant for a second
loop. A chain that the routine doesn't go through whole changes no bound, so one table serves every
routine.

A limit on a label where no loop starts is listed with that instruction's line. It does nothing if
the routine can't reach the instruction, or doesn't go through its whole chain. Naming a call in a
chain doesn't limit the call's label.

    line 6: no loop starts at copy.start, so its limit can't apply

The report names a call by the longest chain that leads to it and that some limit's chain begins
with, as in `tick.log > send` and `tick.log > send.body > copy`. Its loops follow suit, as in
`tick.log > send.body > copy.word`. A loop needs no plain limit if every call that can reach it is
covered. Otherwise the calls that aren't are listed:

    line 10: the loop copy.word has no limit for the call on line 5

**Make each plain limit the largest for its loop, and lower it by chains.** A function that's timed
alone ignores its callers' limits, and a table that's cut short can still pass. Either way a loop
falls back on its plain limit, so a chain that raised it is lost without a warning. Nor can a number
that has lost its last digits be told from a smaller one.

Limits are believed, and registers aren't tracked. So the bound is only as good as your limits, and
the route may take branches that no data would.

## How sure it is
**Checked on every run, by a check that's proved.** The analysis itself isn't proved. A small check
(src/certificate.stet) confirms its answer, and if that ever fails the program panics and gives no
verdict. Once it accepts, these are proved, for paths as src/runs.stet defines them:
- No path that keeps to its limits costs more than the bound, from the routine's start to its
  return, including its calls.
- Each loop that the routine can reach has a limit, for every call that leads to it.
- Wherever a limit applies to an instruction that the routine can reach, a loop starts at that
  instruction. That it's on the right one of the instruction's labels is only tested.
- The limit that applies is the one with the longest chain that matches those calls. So a limit for
  one call never applies to another.

To the proof, a loop is an instruction that a path comes back to, which may not be what you meant.
Two loops that start at one instruction are one loop, with one limit for both. So an outer loop
that's entered at an inner loop's label can pass with no limit of its own.

**Proved.**
- What's timed is the routine that you named, as the three files describe it (src/meaning.stet).
  Each instruction has its own line and the table's cost. Each jump, branch and call leads to what
  it names. Each limit is kept for just the instruction and the calls that it names.
- A routine that has a bound passes exactly when the bound meets the deadline. If that's a time, it
  means that the bound's cycles take no longer, at the clock's rate and with no rounding.
- A rate or a deadline that's well formed and in range is read exactly, and is the same in whichever
  unit it's written. Their readers refuse anything else, and a time without a rate.
- The report begins with PASS for a pass, and otherwise with FAIL. Once the options are read, the
  exit code is 0 only for a pass. `--help` exits with 0 too.

These proofs begin at the files' bytes and the parsed options, and end at the report's first word.
They don't cover the printed numbers, or say that a good file is accepted and a bad one refused.

**Checked on every run.** The breakdown's runs times its own cycles add up to the bound.

**Only tested.** These are compared on thousands of random programs with a model that tries every
path (src/model.tests). The programs use all 24 instructions, and each has its own costs and layout.
Thousands of them have chains.
- Good files are accepted, and a bound is only refused for a good reason.
- The bound is no higher than it has to be, and it's the number that's printed.
- The printed route is a real path that respects each call's limits and costs the bound, and the
  printed breakdown counts that path. The test follows the report's text, line by line, through the
  firmware.
- Each call has the right name, and just the calls that lack a limit are listed.
- Recursion prevents a pass, and so does a loop that has no way out, even if it has a limit. The
  proved bound only covers paths that return.
- Two loops whose labels are on one instruction are refused, unless every way back names the same
  label. A loop never takes another label's limit. These are also tried on nested loops whose cycles
  are known as they're written (src/nested_loops.tests).
- A limit on another label of a loop's instruction prevents a bound, whether it wins or loses.
- A limit on any label that the routine reaches is used, or else is listed with its line. One that
  it doesn't reach changes no bound.

Also only tested are the command line, which file each option reads, the other exit codes, the order
of the parts, the printed microseconds, and that a mistake is refused with its line or its option,
such as a chain that names the wrong call.

A million instructions take up to a second and a half, and 200 to 550 MB. The time grows with the
number of instructions, and with the number of loops that each jump leaves at once. A function is
timed again for each name that chains give it, and not for each way of reaching it. Limits for
10,000 calls of a small function take a twentieth of a second. A report grows with the square of a
chain's length, since it names each call on the way, and so does the time for a chain that goes
round a recursion: a second for 10,000 calls.
