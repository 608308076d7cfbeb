#!/bin/sh
# Tests the output and exit codes of the built program, $PROGRAM. It runs in an empty folder.
set -eu

# Runs a command, saves what it prints in the files out and err, and checks its exit code.
expect_exit() {
  expected_code=$1
  shift
  code=0
  "$@" > out 2> err || code=$?
  if [ "$code" != "$expected_code" ]; then
    echo "$*: expected exit code $expected_code, but got $code: $(cat err)"
    exit 1
  fi
}

expect_text() {
  grep -qF -- "$2" "$1" || { echo "expected '$2' in $1, but got: $(cat "$1")"; exit 1; }
}

mkdir app
echo 'log.info("Paid %s", amount)' > app/pay.py
echo 'Paid 5' > excerpt.log
expect_exit 0 "$PROGRAM" app excerpt.log
expect_text out 'pay.py:1 in <module>'
expect_text out 'amount = "5"'

# The application is parsed and never run.
echo 'raise SystemExit(open("ran", "w"))' > app/setup.py
expect_exit 0 "$PROGRAM" app < excerpt.log
test ! -e ran

# A report that couldn't be written in full doesn't pass for a whole one.
if [ -w /dev/full ]; then
  expect_exit 3 sh -c '"$PROGRAM" app excerpt.log > /dev/full'
  expect_text err 'the output is incomplete'
  expect_exit 3 sh -c '"$PROGRAM" --brief app excerpt.log > /dev/full'
  expect_text err 'the output is incomplete'
fi

# A link out of the folder isn't followed, and the operator is told just that.
mkdir lib
echo 'log.info("Shared")' > lib/shared.py
ln -s ../lib app/shared
printf 'Paid 5\nShared\n' > shared.log
expect_exit 1 "$PROGRAM" app shared.log
echo "logsource: skipped app/shared: it's a link that leads out of the folder" | diff - err
expect_text out 'pay.py:1 in <module>'
expect_text out 'no match'
rm app/shared

ln -s missing.py app/broken.py
expect_exit 1 "$PROGRAM" app excerpt.log
expect_text err 'broken.py'
expect_text out 'pay.py:1 in <module>'

# A byte of a name that isn't UTF-8 is spelled as itself, wherever the name is shown.
cafe=$(printf 'caf\351')
mkdir "$cafe"
cp app/pay.py "$cafe/$cafe.py"
echo '(' > "$cafe/old-$cafe.py"
ln -s missing.py "$cafe/broken.py"
ln -s ../lib "$cafe/shared"
expect_exit 1 "$PROGRAM" "$cafe" excerpt.log
expect_text out '    caf\xe9.py:1 in <module>'
expect_text err 'skipped old-caf\xe9.py: line 1'
expect_text err 'skipped caf\xe9/broken.py: no such file'
expect_text err 'skipped caf\xe9/shared: '
expect_exit 0 "$PROGRAM" "$cafe/$cafe.py" excerpt.log
expect_text out '    caf\xe9/caf\xe9.py:1 in <module>'
expect_exit 0 "$PROGRAM" --brief "$cafe/$cafe.py" excerpt.log
expect_text out '1 | caf\xe9/caf\xe9.py:1 in <module> | Paid 5'
expect_exit 2 "$PROGRAM" "$cafe.py"
expect_text err '"caf\xe9.py": no such file'
expect_exit 2 "$PROGRAM" app/pay.py "$cafe.log"
expect_text err '"caf\xe9.log": no such file'

expect_exit 2 "$PROGRAM" missing
expect_text err 'no such file or folder'

expect_exit 0 "$PROGRAM" --help
expect_text out usage
expect_text out --brief
