#!/bin/sh
# Tests the built program's command line. It runs in an empty folder.
set -eu

"$PROGRAM" --help | grep -q usage

code=0
"$PROGRAM" --config absent --spool spool --state state --collector "$URL" 2> err || code=$?
test $code = 2
grep -q 'no such file or folder' err
