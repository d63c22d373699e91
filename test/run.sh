#!/bin/sh
# Runs the built program, $PROGRAM, on the example. It starts in an empty folder.
set -eu
here=$(dirname "$0")
cp -R "$here/../example" cod

"$PROGRAM" summary cod > out
diff "$here/expected/summary.txt" out
