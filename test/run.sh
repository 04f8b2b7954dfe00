#!/bin/sh
# Tests the output and exit codes of the built program, $PROGRAM. It runs in an empty folder.
set -eu

# Runs a command, saves what it prints in the files out and err, and checks its exit code.
expect_exit() {
  expected_code=$1
  shift
  code=0
  "$@" > out 2> err || code=$?
  if [ "$code" != "$expected_code" ]; then
    echo "$*: expected exit code $expected_code, but got $code: $(cat err)"
    exit 1
  fi
}

expect_text() {
  grep -qF -- "$2" "$1" || { echo "expected '$2' in $1, but got: $(cat "$1")"; exit 1; }
}

cat > plan <<'END'
pallet length=1200 width=1000 max-height=1800
storage humidity=80
carton novels length=400 width=300 height=200 weight=10 strength=100 books=24
pattern column
tier
place novels x=0 y=0 columns=3 rows=3
END
expect_exit 0 "$PROGRAM" plan
expect_text out 'Pattern column: 7 tiers, 1,512 books'

{ cat plan; echo 'place novels x=0 y=900'; } > unsupported
expect_exit 1 "$PROGRAM" - < unsupported
expect_text out 'Pattern column: FAILS'

{ cat plan; echo 'place novels x=0 y=800'; } > overlapping
expect_exit 2 "$PROGRAM" overlapping
expect_text err 'line 7: novels at (0, 800) overlaps novels at (0, 600)'

printf '\377' > binary
expect_exit 2 "$PROGRAM" binary
expect_text err "isn't UTF-8"

if [ -w /dev/full ]; then
  expect_exit 3 sh -c '"$PROGRAM" plan > /dev/full'
fi

expect_exit 0 "$PROGRAM" --help
expect_text out usage
