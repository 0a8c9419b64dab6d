#!/bin/sh
# test/bursts.py with 20 MB files and 200 jobs of a second each. It takes about five minutes, and
# 10 GB of disk. Run it in an empty folder, with the built program's full path in $PROGRAM.
FULL=1 exec "$(dirname "$0")/../test/bursts.py"
