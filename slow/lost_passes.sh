#!/bin/sh
# Tries each of the seeds 0 to 9 on the built program, $PROGRAM. It can take over a minute.
exec "$(dirname "$0")/../test/lost_passes.py" 0 1 2 3 4 5 6 7 8 9
