#!/bin/sh
# Takes far more stories than a real night has from filing to release, over two runs of $PROGRAM.
set -eu
export TZ=UTC
count=${STORIES:-200}

{
  printf 'join ann\njoin bo\nconflict ann\ntaxes\n'
  for n in $(seq "$count"); do
    # Every tenth story is under an embargo that won't lift. The others' have lifted, which takes a yes.
    if [ $((n % 10)) = 0 ]; then embargo='9000-01-01 00:00'; else embargo='2020-01-01 00:00\ny'; fi
    printf 'file story-%s\nAP\ntaxes\n23:30\n%b\n' "$n" "$embargo"
    printf 'next\n1\n1\nedited story-%s\nheadline story-%s\nBig news\n' "$n" "$n"
  done
} | "$PROGRAM" night > first

for n in $(seq "$count"); do printf 'release story-%s\ny\n' "$n"; done | "$PROGRAM" night > second

test "$(grep -c 'is ready for release (bo)' first)" = "$count"
test "$(grep -c 'is under embargo until 9000-01-01 00:00' second)" = $((count / 10))
test "$(echo list | "$PROGRAM" night | grep -c ' released ')" = $((count - count / 10))
