#!/bin/sh
# Runs the built program, $PROGRAM, through a pipe. It starts in an empty folder.
set -eu

printf 'join Ann\neditors\n' | "$PROGRAM" > out
diff - out <<'END'
ann has joined the desk.
EDITOR  STORIES  CONFLICTS
ann     -        -
END
