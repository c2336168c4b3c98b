#!/bin/sh
# Tests the output and exit codes of the built program, $PROGRAM. It runs in an empty folder.
set -eu

# Runs a command, saves what it prints in the files out and err, and checks its exit code.
expect_exit() {
  expected_code=$1
  shift
  code=0
  "$@" > out 2> err || code=$?
  if [ "$code" != "$expected_code" ]; then
    echo "$*: expected exit code $expected_code, but got $code: $(cat err)"
    exit 1
  fi
}

expect_text() {
  grep -qF -- "$2" "$1" || { echo "expected '$2' in $1, but got: $(cat "$1")"; exit 1; }
}

cp "$(dirname "$0")"/../examples/* .
expect_exit 0 "$PROGRAM" needs files.prog
expect_text out 'line 4: last needs file'

expect_exit 1 "$PROGRAM" check files.prog files.inputs
expect_text out 'confirmed: line 5 uses data.txt after its cleanup'
expect_text out '1 confirmed and 1 unconfirmed, in 4 runs'

# The replay that the report gives fails, until the program is fixed.
timing=$(sed -n 's/^  replay: //p' out)
expect_exit 1 "$PROGRAM" replay files.prog files.inputs $timing
"$PROGRAM" fix files.prog files.inputs > fixed.prog
expect_exit 0 "$PROGRAM" replay fixed.prog files.inputs $timing

expect_exit 0 "$PROGRAM" check stream.prog
expect_text out '0 confirmed and 0 unconfirmed (1 marked safe), in 1 run'

# A tie holds one of the server's sockets at a time, and a pin holds them all.
"$PROGRAM" fix serve.prog serve.inputs > tied.prog
expect_exit 0 "$PROGRAM" held tied.prog serve.inputs
expect_text out 'input 2: 1 held at step 4 (line 6)'
sed 's/tie w/pin w/' tied.prog > pinned.prog
expect_exit 0 "$PROGRAM" held pinned.prog serve.inputs
expect_text out 'input 2: 5000 held at step 34997 (line 6)'
expect_text out '  5000 of sock, opened on line 4'

# An endless loop and an endless recursion both stop at the default limit.
printf 'func main\n  label again\n  jump again\nend\n' > spin.prog
printf 'func main\n  n = copy 1\n  call main\nend\n' > dive.prog
for command in check fix replay held; do
  expect_exit 2 "$PROGRAM" $command spin.prog
  expect_text err 'spin.prog:3: on input 1, the run goes past step 10000000'
  [ ! -s out ]
done

expect_exit 2 "$PROGRAM" check dive.prog
expect_text err 'dive.prog:2: on input 1, the run goes past step 10000000'

# A run that's longer than the default needs the option, and so does its replay.
printf 'func main\nn = copy 5000000\nlabel again\nn = sub n 1\nif n again\n' > slow.prog
printf 'f = open a\nh = handle f\nuse h\nend\n' >> slow.prog
expect_exit 1 "$PROGRAM" check slow.prog --max-steps 10000005
timing=$(sed -n 's/^  replay: //p' out)
expect_exit 1 "$PROGRAM" replay slow.prog $timing
expect_text out 'failed after 10,000,005 steps'

# Every input that's left out is told, however many there are, and even if the report is lost.
printf 'func main\nn = input\nn = input\nend\n' > pair.prog
{ seq 100000; echo 1 2; } > pair.inputs
seq 100000 | sed 's/.*/toosoon: pair.prog:3: on input &, the input has no numbers left/' > faults
expect_exit 2 "$PROGRAM" check pair.prog pair.inputs
expect_text out 'in 100,001 runs, with 100,000 inputs left out'
cmp err faults
expect_exit 2 sh -c '"$PROGRAM" check pair.prog pair.inputs > /dev/full'
head -n 100000 err | cmp - faults
expect_text err 'output was lost'

expect_exit 2 "$PROGRAM" needs missing
expect_text err 'no such file or folder'

expect_exit 0 "$PROGRAM" --help
expect_text out usage
