#!/bin/sh
# Tests the output and exit codes of the built program, $PROGRAM. It runs in an empty folder.
set -eu

# Runs a command, saves what it prints in the files out and err, and checks its exit code.
expect_exit() {
  expected_code=$1
  shift
  code=0
  "$@" > out 2> err || code=$?
  if [ "$code" != "$expected_code" ]; then
    echo "$*: expected exit code $expected_code, but got $code: $(cat err)"
    exit 1
  fi
}

expect_text() {
  grep -qF -- "$2" "$1" || { echo "expected '$2' in $1, but got: $(cat "$1")"; exit 1; }
}

cat > f.asm <<'END'
func f
a: beq r0, r1, a
   ret
END
printf 'beq 1 3\nret 4\n' > f.costs
echo 'f.a 10' > f.limits

expect_exit 0 "$PROGRAM" f.asm f --costs f.costs --limits f.limits --deadline 35
expect_text out 'PASS: f meets its deadline'

expect_exit 1 "$PROGRAM" f.asm f --costs f.costs --limits f.limits --deadline 34
expect_text out 'FAIL: f can miss its deadline'

expect_exit 1 "$PROGRAM" f.asm f --costs f.costs --deadline 35
expect_text out 'line 2: the loop f.a has no limit'

expect_exit 0 "$PROGRAM" f.asm f --costs f.costs --limits f.limits --clock 2MHz --deadline 17.5us
expect_text out 'Deadline  35  cycles  17.5  us'

expect_exit 2 "$PROGRAM" missing f --costs f.costs --deadline 35
expect_text err 'no such file or folder'

# A pass that nobody could read isn't reported as one.
if [ -w /dev/full ]; then
  expect_exit 3 sh -c '"$PROGRAM" f.asm f --costs f.costs --limits f.limits --deadline 35 > /dev/full'
fi

expect_exit 0 "$PROGRAM" --help
expect_text out usage
expect_text out '8MHz, 32.768kHz or 7372800Hz'
expect_text out '250us, 0.25ms or 1s'
