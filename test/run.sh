#!/bin/sh
# Tests the output and exit codes of the built program, $PROGRAM. It runs in an empty folder.
set -eu

# Runs a command, saves what it prints in the files out and err, and checks its exit code.
expect_exit() {
  expected_code=$1
  shift
  code=0
  "$@" > out 2> err || code=$?
  if [ "$code" != "$expected_code" ]; then
    echo "$*: expected exit code $expected_code, but got $code: $(cat err)"
    exit 1
  fi
}

expect_text() {
  grep -qF -- "$2" "$1" || { echo "expected '$2' in $1, but got: $(cat "$1")"; exit 1; }
}

cat > case.json <<'END'
{
  "machine": {"in_service": "2025-01-01", "parts": [{"id": "pump"}]},
  "terms": [{"id": "factory", "payer": "Acme", "kind": {"factory": {"covers": ["pump"]}},
             "parts": {"months": 24}}],
  "breakdown": {"date": "2026-06-01", "failures": [{"part": "pump", "cause": "defect"}]}
}
END
expect_exit 0 "$PROGRAM" case.json
expect_text out 'pump, parts: covered by factory, and Acme pays'
expect_exit 0 "$PROGRAM" case.json --json
expect_text out '"payer": "Acme"'

echo '{}' > empty.json
expect_exit 1 "$PROGRAM" empty.json
expect_text err machine

expect_exit 2 "$PROGRAM" missing
expect_text err 'no such file or folder'

expect_exit 2 "$PROGRAM" case.json --xml
expect_text err xml

if [ -c /dev/full ]; then
  expect_exit 3 sh -c '"$PROGRAM" case.json > /dev/full'
  expect_text err 'the output is incomplete'
fi

expect_exit 0 "$PROGRAM" --help
expect_text out usage
