#!/bin/sh
# test/bursts.py with 20 MB files, 200 jobs of a second each, and more crowds. It takes about eight
# minutes and 10 GB of disk. Run it in an empty folder, with the program's full path in $PROGRAM.
FULL=1 exec "$(dirname "$0")/../test/bursts.py"
