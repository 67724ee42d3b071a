#!/bin/sh
# A folder can be opened as standard input, but it can't be read.
"$PROGRAM" < . > out 2> errors
code=$?
set -ex
test $code -eq 2
test ! -s out
grep -q '^flood: "standard input": ' errors
