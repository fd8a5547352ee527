#!/bin/sh
# Tests the output and exit codes of the built program, $PROGRAM. It runs in an empty folder.
set -eu

# Runs a command, saves what it prints in the files out and err, and checks its exit code.
expect_exit() {
  expected_code=$1
  shift
  code=0
  "$@" > out 2> err || code=$?
  if [ "$code" != "$expected_code" ]; then
    echo "$*: expected exit code $expected_code, but got $code: $(cat err)"
    exit 1
  fi
}

expect_text() {
  grep -qF -- "$2" "$1" || { echo "expected '$2' in $1, but got: $(cat "$1")"; exit 1; }
}

printf 'name,monthly_price,capacity_mbps\nix,50,100\n' > offers
printf 'link,block\nix,10.0.0.0/8\n' > routes
printf 'interval,block,bytes\n2026-11-01T23:00:00Z,10.1.0.0/16,3000000000\n' > traffic
expect_exit 0 "$PROGRAM" offers routes traffic --price 2
expect_text out 'ix              0.0      0.00  50.00   50.00       110.00   110.00         0'

# The ledger's warnings come before its CSV, even if both go to one file.
echo 'cloud,50,100' >> offers
echo '2026-11-02T00:00:00Z,10.1.0.0/16,1' >> traffic
echo '2026-11-02T00:00:00Z,10.0.0.0/8,1' >> traffic
"$PROGRAM" offers routes traffic --price 2 --ledger > both 2>&1
head -n 1 both > first
expect_text first 'Warning: the file skips 11 intervals'
head -n 3 both > first
expect_text first 'Warning: no routes are listed for cloud.'
expect_text first 'Warning: traffic rows overlap in 1 interval,'

echo 'ix,::ffff:10.0.0.0/104' >> routes
expect_exit 1 "$PROGRAM" offers routes traffic --price 2
expect_text err 'routes: line 3: "::ffff:10.0.0.0/104" mixes IPv4 and IPv6 forms'

expect_exit 2 "$PROGRAM" missing routes traffic --price 2
expect_text err 'no such file or folder'

expect_exit 0 "$PROGRAM" --help
expect_text out usage
