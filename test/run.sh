#!/bin/sh
# Tests the built program, $PROGRAM, with no firewall to reach. It runs in an empty folder.
set -eu

"$PROGRAM" --help | grep -q usage

echo '[]' > empty.json
code=0
env -u FIREWALL_URL "$PROGRAM" empty.json empty.json 2> err || code=$?
[ "$code" = 2 ]
grep -q FIREWALL_URL err
