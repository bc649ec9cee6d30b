# Notes

## Open questions about the spec
None.

## Rules that must always hold
1. No story is released before its embargo lifts, and cutting an embargo short takes a yes.
2. No editor has a story on a subject that one of their conflicts reaches.
3. A story has at most one editor, and that editor is on the desk.
4. A story only moves forward, one state at a time. A send-back returns it exactly one.
5. No story is released unless the slot has been shown that story, and has confirmed it.
6. The menu of what to edit next has every story that needs an editor, earliest deadline first.
7. A story starts as filed, as it was given, and stays on the desk until it's spiked or cleared.
8. A save doesn't replace a desk that this run hasn't seen.
9. No story is given an embargo that has already lifted without a yes.
10. A card always cautions when the story's recorded edit or headline is by someone with a conflict.
11. `conflict`, `leave` and `handover` only act on editors whose whole names were typed.
12. An editor is only barred from a story that one of their conflicts reaches.
13. A link is only removed after a yes to a question that names both its subjects.
14. A handover moves no story forward or back.
15. A handover only changes who has the stories that the first editor had, and only ever gives them to
    the editor who was named.
16. A handover leaves no story without an editor that had one before.
17. Adding `™`, `℠` or a private-use character at either end of a subject never changes who is barred.
18. On a terminal, typing a row's whole slug or name and pressing Enter picks that row.
19. When a run exits with 0, the next run opens the desk that it last showed, unless the file is touched
    after the exit.

## Other rules
- An embargo with no date is the next time that the clock shows it, so it never starts out lifted. A
  deadline with no date may be up to six hours in the past. The hour needs two digits.
- Where the clocks change, an embargo takes the later reading of a time, and a deadline the earlier.
  With no date, a time that they have already jumped over is the next day's for an embargo. An undated
  deadline there may be today's, and late.
- An embargo at or before the present moment is questioned as soon as it's typed. After a no, a
  terminal asks for the embargo again, and plain lines give up the command. Deadlines aren't
  questioned, and nor is an embargo that lifts while the question about cutting one short is open.
- An embargo can move until the release. Cutting short one that's in force takes a yes of its own.
- An embargoed story can be edited and given its headline. Only its release waits.
- A release is final, so a released story can't be sent back.
- Subjects are the same if they have the same letters and digits, whatever the case, spacing,
  punctuation and accents on Latin letters. One that's only part of another is a different subject, so
  a conflict with `school-board` doesn't bar `county-school-board` unless they're linked.
- A symbol that's a way of writing letters counts as them, so `Ⓐcme` is `acme` and `AcmeⓇ` is `acmer`.
- A line that bars or cautions names the first conflict declared that reaches the story, once all of
  the command's subjects or links are in. Unless the story has that subject, in any spelling, the line
  adds the story's first subject that the conflict reaches.
- Links outlast stories and editors, and may form loops. Repeating one, in any spelling or with `same`
  the other way round, changes nothing. Linking a subject to itself refuses the whole command.
- A command's SUBJECT, and the answer to `Unlink from:`, are one whole subject. A list is refused.
- `unlink` removes every direct link between the two subjects, and nobody gets a story back. Before it
  asks, it has a line for each conflict that would reach less, even an absent editor's, in the order
  declared. A conflict that was declared in two spellings of its subject has one line.
- Those lines and `subjects` list names in name order, and show a subject by the first of its spellings
  on the desk. Replies and questions show it as it was just typed.
- Two subjects are near if a run of whole words in one is the same subject as the other. A story's
  subject has the words that it was tagged with, and a reached one those of any spelling on the desk.
- Each offered editor with a near miss gets one warning, under their own name and in name order. It
  has their first such conflict, and the story's first subject for it.
- A comma or a semicolon always ends a subject. A subject, slug or name with a tab or a line break
  inside it is refused, since a pasted list could be one or several.
- No command withdraws a conflict. It outlasts an editor's leaving, and bars them when they join
  again. `Ann` and `Ann Lee` are two people.
- If a new conflict, subject or link bars an editor from a story that they have, they're taken off it
  at once. It keeps its state, and can't move forward until it has another editor.
- A story remembers who had it at its latest `edited`, and at its latest `headline`. Send-backs,
  reassignment, leaving and restarts don't erase that. Steps that an older version took have no record.
- While either of those two has a conflict that reaches the story, its card ends with a caution, the
  edit's first. It doesn't stop a release.
- Editors whose names differ only in spacing, punctuation or accents on Latin letters can both be on
  the desk, and share their conflicts. A subject that both have declared is listed once in `editors`
  only if they spelled it the same. A line that bars either of them gives the name that the conflict
  was declared under.
- If an older saved desk gives a story to an editor whose conflict is only punctuated or accented
  differently, the editor is taken off it as the desk opens, with a line on standard error.
- An older saved desk's names lose their private-use characters as it opens, and an editor who's then
  barred is taken off a story in the same way. Two editors who then have the same name become one, with
  the stories and conflicts of both. A slug that's then taken gets a number, as in `deal-2`. A name
  with no letters left is spelled by its code, as `uf8ff`. Each of those has a line on standard error.
  A link between what's now one subject is dropped.
- A story needs a source, a subject, a deadline, and an embargo or the word `none`.
- A story keeps its editor until it's released, sent back to filed, reassigned or handed over. If the
  editor leaves, it keeps its state and returns to the `next` menu.
- `handover` has a line for each story that it hands over, in slug order. The stories that the new
  editor is barred from come last, in slug order too, each with its barring line and who it stays with.
- `handover` doesn't ask `To:` if the editor has no stories. Naming the same editor changes nothing.
- A story that's sent back from ready needs its headline typed again.
- Stories with the same deadline are in slug order. Editors are offered least busy first.
- A whole slug wins over a part of a longer one. A part that fits several brings up a menu.
- A part of an editor's name asks nothing and changes nothing. The reply lists the names that have it.
- A terminal's menu keeps the rows whose slug or name has what's typed as a part, in their order. Typing
  with no letter or digit, other than spaces, leaves no row. So does a barred editor's whole name, even
  with other spacing, punctuation or accents, if they're on the desk.
- In a plain menu, a row's number wins over a slug or a name that's the same number.
- A slug stays taken until its story is spiked, or is released and then cleared.
- A terminal asks again after a bad answer. With plain lines the command is given up, and the next
  line is read as a command. A refusal is a reply like any other, so a script goes on after it, and
  the exit code doesn't change.
- A space or a sign at the end of what's typed ends a word for Tab, so `Bo ` completes to `bo-lee` and
  not `bob`. If `bo` is there too, Tab offers both, unless what's typed ends in a hyphen.
- History lasts for one run.
- Only one run at a time can have a desk open. A damaged file or a failed save stops the program with
  exit code 1, and a damaged file is left as it is. So is a file that something else has changed while
  the desk was open, which stops the program in place of the next reply, or as the input ends. A missing
  file is written again at those times, but a missing folder isn't. A new desk has no file until it changes.
- A hand edit that leaves a valid desk is trusted, even one that deletes an embargo or a link. One that
  adds a link which bars an editor from a story that they have is damage.
