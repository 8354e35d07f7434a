#!/bin/sh
# Times builds on a tester's log of nine million lines, and checks that they print the same.
#
# usage: bench/run.sh PROGRAM...
set -eu

mkdir -p tmp
[ -f tmp/tester.log ] || python3 bench/make_log.py tmp/tester.log tmp/essential.txt 2
for patterns in 5 10 20; do
  stet profile --in-turns "$@" -- tmp/tester.log --patterns $patterns \
    --essential-file tmp/essential.txt --last-address 3ffffffff
done
