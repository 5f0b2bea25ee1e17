#!/bin/sh
# Tests the output and exit codes of the built program, $PROGRAM. It runs in an empty folder.
set -eu

# Runs a command, saves what it prints in the files out and err, and checks its exit code.
expect_exit() {
  expected_code=$1
  shift
  code=0
  "$@" > out 2> err || code=$?
  if [ "$code" != "$expected_code" ]; then
    echo "$*: expected exit code $expected_code, but got $code: $(cat err)"
    exit 1
  fi
}

expect_text() {
  grep -qF -- "$2" "$1" || { echo "expected '$2' in $1, but got: $(cat "$1")"; exit 1; }
}

printf '0 frame\n1000 frame\n1000 enter gc\n21000 exit gc\n21000 end\n' > in
expect_exit 0 "$PROGRAM" list in -o saved
expect_text saved 'gc took 20.000 ms'

# However the recording is reached, and whatever it's called, it's never replaced.
cp in original
ln -s in soft
ln in hard
for command in chart list; do
  for input in in soft hard /dev/stdin -; do
    for output in in ./in soft hard; do
      expect_exit 2 "$PROGRAM" $command $input -o $output < in
      expect_text err 'would replace the recording'
      cmp original $output
    done
  done
done

# Another file can be made or replaced, even if it holds the same text.
expect_exit 0 "$PROGRAM" list - -o new < in
expect_exit 0 "$PROGRAM" list - -o original < in
cmp saved new
cmp saved original

expect_exit 2 "$PROGRAM" list missing
expect_text err 'no such file or folder'

expect_exit 0 "$PROGRAM" --help
expect_text out usage
