#!/bin/sh
# Runs the built program, $PROGRAM, on firmware that's very long or very deep, and compares each
# bound with one that's worked out by hand.
set -eu

printf 'nop 1\nmul 10\nbeq 1 3\njmp 2\ncall 4\nret 5\n' > costs

# Checks that f0, or another routine, in NAME.asm passes with no margin at the given bound.
expect_no_margin() {
  touch "$1.limits"
  "$PROGRAM" "$1.asm" "${3:-f0}" --costs costs --limits "$1.limits" --deadline "$2" > "$1.out"
  grep -q '^  Margin  *0  cycles$' "$1.out" || { echo "$1: expected $2"; head -4 "$1.out"; exit 1; }
}

# Also checks that the breakdown adds up, which awk can only do below 2^53.
expect_bound() {
  expect_no_margin "$1" "$2"
  sum=$(sed '1,/^Breakdown/d' "$1.out" | tr -d , | awk '
    NR > 1 && NF >= 4 { sum += $NF }
    END { printf "%.0f", sum }')
  [ "$sum" = "$2" ] || { echo "$1: the breakdown adds up to $sum, and not $2"; exit 1; }
}

# One function of a million instructions, with 2^500000 paths.
n=500000
awk -v n=$n 'BEGIN {
  print "func f0"
  for (i = 0; i < n; i++) printf "l%d: beq r1, r2, l%d\nmul r1, r1, r2\n", i, i + 1
  printf "l%d: ret\n", n
}' > branches.asm
expect_bound branches $((n * 11 + 5))

# With a limit on each of its labels, they're all listed, since no loop starts at any.
awk -v n=$n 'BEGIN { for (i = 0; i <= n; i++) printf "f0.l%d 1\n", i }' > stray.limits
"$PROGRAM" branches.asm f0 --costs costs --limits stray.limits --deadline 0 > stray.out && exit 1
[ "$(grep -c "no loop starts at f0.l[0-9]*, so its limit can't apply$" stray.out)" = $((n + 1)) ]

# Calls that nest 200,000 deep, with a loop in each function.
n=200000
awk -v n=$n 'BEGIN {
  for (i = 0; i < n; i++) {
    printf "func f%d\na: mul r1, r1, r2\nbeq r1, r2, a\ncall f%d\nret\n", i, i + 1
    printf "f%d.a 7\n", i > "calls.limits"
  }
  printf "func f%d\nret\n", n
}' > calls.asm
expect_bound calls $((n * (7 * 13 + 11 + 4 + 5) + 5))

# Loops that nest 200,000 deep, and repeat once each.
awk -v n=$n 'BEGIN {
  print "func f0"
  for (i = 0; i < n; i++) {
    printf "top%d: beq r1, r2, end%d\n", i, i
    printf "f0.top%d 1\n", i > "loops.limits"
  }
  for (i = n - 1; i >= 0; i--) printf "jmp top%d\nend%d:\n", i, i
  print "ret"
}' > loops.asm
expect_bound loops $((n * 6 + 5))

# The slowest shape: 3,000 jumps that each leave 3,000 loops at once.
n=3000
awk -v n=$n 'BEGIN {
  print "func f0"
  for (i = 0; i < n; i++) {
    printf "top%d: nop\n", i
    printf "f0.top%d 0\n", i > "exits.limits"
  }
  for (i = 0; i < n; i++) print "beq r1, r2, top0"
  for (i = n - 1; i >= 0; i--) printf "beq r1, r2, top%d\n", i
  print "ret"
}' > exits.asm
expect_bound exits $((n * 3 + 5))

# 10,000 calls of one function, each with a limit of its own.
n=10000
awk -v n=$n 'BEGIN {
  print "func f0"
  for (i = 0; i < n; i++) {
    printf "c%d: call g\n", i
    printf "f0.c%d > g.a %d\n", i, i > "each.limits"
  }
  print "ret\nfunc g\na: beq r1, r2, a\nret"
}' > each.asm
expect_bound each $((n * (4 + 1 + 5) + 3 * n * (n - 1) / 2 + 5))

# With a limit for only the first of them, the others are listed.
head -1 each.limits > first.limits
"$PROGRAM" each.asm f0 --costs costs --limits first.limits --deadline 0 > first.out && exit 1
[ "$(grep -c 'has no limit for the call on line' first.out)" = $((n - 1)) ]

# Calls that double at each of 58 levels. For each k, the loop repeats k times if the last k calls
# were all the second in their function, so each of those chains wins over the ones that it ends with.
n=58
awk -v n=$n 'BEGIN {
  for (i = 0; i < n; i++) printf "func f%d\na: call f%d\nb: call f%d\nret\n", i, i + 1, i + 1
  printf "func f%d\nx: beq r1, r2, x\nret\n", n
  chain = "f" n ".x"
  for (k = 0; k <= n; k++) {
    print chain, k > "doubling.limits"
    chain = "f" (n - k - 1) ".b > " chain
  }
}' > doubling.asm
bound=$((13 * ((1 << n) - 1) + 6 * (1 << n) + 3 * ((1 << n) - 1)))
expect_no_margin doubling $bound

# A chain of 200,000 calls, which f1 doesn't go through, since it begins in f0.
n=200000
awk -v n=$n 'BEGIN {
  for (i = 0; i < n; i++) {
    printf "func f%d\nc: call f%d\nret\n", i, i + 1
    printf "f%d.c > ", i > "long.limits"
  }
  printf "func f%d\nx: beq r1, r2, x\nret\n", n
  printf "f%d.x 9\nf%d.x 1\n", n, n > "long.limits"
}' > long.asm
expect_no_margin long $(((n - 1) * 9 + 3 + 1 + 5)) f1

# A rate and a time with 100,000 digits, which is near the most that an argument can have.
zeros=$(printf '%0100000d' 0)
printf 'func f0\nret\n' > digits.asm
"$PROGRAM" digits.asm f0 --costs costs --clock "${zeros}1MHz" --deadline "${zeros}5us" > digits.out
grep -q '^  Margin  *0  cycles  0.0  us$' digits.out
"$PROGRAM" digits.asm f0 --costs costs --clock 1Hz --deadline "1${zeros}us" 2> digits.err && exit 1
grep -q -- '--deadline is out of range' digits.err
