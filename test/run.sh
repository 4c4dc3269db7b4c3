#!/bin/sh
# Tests the output and exit codes of the built program, $PROGRAM. It runs in an empty folder.
set -eu

# Runs a command, saves what it prints in the files out and err, and checks its exit code.
expect_exit() {
  expected_code=$1
  shift
  code=0
  "$@" > out 2> err || code=$?
  if [ "$code" != "$expected_code" ]; then
    echo "$*: expected exit code $expected_code, but got $code: $(cat err)"
    exit 1
  fi
}

expect_text() {
  grep -qF -- "$2" "$1" || { echo "expected '$2' in $1, but got: $(cat "$1")"; exit 1; }
}

cat > in <<'END'
{
  "partners": [{"name": "ann", "script": [{"replies": ["stall", {"accept": 50}]}]}],
  "events": [{"partner": "ann", "invoice": "INV-1"}]
}
END
expect_exit 0 "$PROGRAM" in
expect_text out '1 of 1 event delivered, with 1 repeated notification.'
expect_text out '#1  INV-1  timed out, accepted'

echo '{}' > in
expect_exit 1 "$PROGRAM" in
expect_text err partners

# Writes a scenario with two series of these counts.
write_series() {
  cat > in <<END
{
  "partners": [{"name": "ann", "script": [{"replies": [{"accept": 50}]}]}],
  "events": [
    {"partner": "ann", "invoice": "INV-1", "count": $1},
    {"partner": "ann", "invoice": "INV-2", "count": $2}
  ]
}
END
}

write_series 2500000 2500000
expect_exit 0 "$PROGRAM" in
expect_text out ' of 5,000,000 events delivered'

write_series 2500000 2500001
expect_exit 1 "$PROGRAM" in
expect_text err '"events": more than the limit of 5,000,000'
[ ! -s out ] || { echo "a refused scenario printed: $(cat out)"; exit 1; }

expect_exit 2 "$PROGRAM" missing
expect_text err 'no such file or folder'

expect_exit 0 "$PROGRAM" --help
expect_text out usage
