#!/bin/sh
# Hands over far more stories than a real editor has, in a second run of $PROGRAM.
set -eu
count=${STORIES:-200}

{
  printf 'join ann\njoin bo\nconflict bo\nalphabet\nunder google\nalphabet\n'
  for n in $(seq "$count"); do
    # Bo is barred from every tenth story, and has a near miss with as many.
    case $n in *0) subject=google ;; *5) subject="google $n" ;; *) subject=news ;; esac
    printf 'file story-%s\nAP\n%s\n23:30\nnone\nassign story-%s\nann\n' "$n" "$subject" "$n"
  done
} | "$PROGRAM" night > first

printf 'handover ann\nbo\n' | "$PROGRAM" night > second

test "$(grep -c 'is being edited (bo)' second)" = $((count - count / 10))
test "$(grep -c '0 stays with ann' second)" = $((count / 10))
test "$(grep -A 1 '5 is being edited (bo)' second | grep -c '^bo may have a conflict')" = $((count / 10))
test "$(grep -c 'may have a conflict' second)" = $((count / 10))
echo list | "$PROGRAM" night > third
test "$(grep -c ' editing  *bo' third)" = $((count - count / 10))
test "$(grep -c '^story-[0-9]*0 .* editing  *ann' third)" = $((count / 10))
