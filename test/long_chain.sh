#!/bin/sh
# Links far more subjects than a real desk has into one loop, and uses it in a second run of $PROGRAM.
set -eu
count=${SUBJECTS:-1000}

{
  printf 'join ann\njoin bo\nfile one\nAP\ns2\n23:30\nnone\nfile two\nAP\ns2 group\n23:30\nnone\n'
  printf 'conflict ann\ns1\nassign one\nann\n'
  # Only the last link lets Ann's conflict reach her story, by the whole length of the chain.
  printf 'under s1\ns2\n'
  for n in $(seq 2 "$count"); do printf 'under s%s\ns%s\n' "$n" $((n % count + 1)); done
} | "$PROGRAM" night > first

test "$(grep -c 'needs another editor' first)" = 1
tail -n 3 first > last
diff - last <<END
s$count is under s1.
ann has a conflict with s1, which covers s2.
one needs another editor.
END

printf 'subjects\nassign two\nann\nunlink s1\ns%s\ny\nassign one\nann\n' "$count" | "$PROGRAM" night > second

test "$(grep -c '  ann  *under s' second)" = "$count"
grep -qx 'ann may have a conflict with s2-group, having declared s1.' second
test "$(grep 'would no longer reach' second | tr ',' '\n' | wc -l)" = $((count - 1))
grep -qx 'one is being edited (ann).' second
