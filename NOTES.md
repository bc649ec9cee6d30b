# Notes

## Open questions about the spec
There are none.

## Rules that must always hold
1. No story is released before its embargo lifts. Cutting an embargo short takes a yes, and so does
   giving one that has already lifted.
2. No story is released unless the slot has been shown that story, and has confirmed it.
3. No editor has a story on a subject that one of their conflicts reaches, and nobody else is barred.
4. Adding `™`, `℠` or a private-use character at either end of a subject never changes who is barred.
5. A card always cautions when the story's recorded edit or headline is by someone with a conflict.
6. A link is only removed after a yes to a question that names both its subjects.
7. A story has at most one editor, and that editor is on the desk.
8. `conflict`, `leave` and `handover` only act on editors whose whole names were typed.
9. A handover only changes who has the first editor's stories, and only gives them to the editor who
   was named. It moves no story forward or back, and leaves none newly without an editor.
10. A story starts as filed, as it was given, and stays on the desk until it's spiked or cleared.
11. A story only moves forward, one state at a time. A send-back returns it exactly one.
12. The menu of what to edit next has every story that needs an editor, earliest deadline first.
13. On a terminal, typing a row's whole slug or name and pressing Enter picks that row.
14. A save doesn't replace a desk that this run hasn't seen. When a run exits with 0, the next run opens
    the desk that it last showed, unless the file is touched after the exit.

## Other rules
Times:
- An embargo with no date is the next time that the clock shows it. A deadline with no date may be up to
  six hours in the past. The hour needs two digits.
- Where the clocks change, an embargo takes the later reading of a time, and a deadline the earlier. With
  no date, a time that they have already jumped over is the next day's for an embargo. An undated
  deadline there may be today's, and late.
- An embargo at or before the present moment is questioned as soon as it's typed, and only then. Cutting
  short one that's in force takes a yes of its own. After a no to the first question, a terminal asks for
  the embargo again, and plain lines give up the command.

Stories:
- A story needs a source, a subject, a deadline, and an embargo or the word `none`.
- A story keeps its editor until it's released, sent back to filed, reassigned or handed over. If the
  editor leaves or is barred, it keeps its state, and can't move forward until it has another.
- A story that's sent back from ready needs its headline typed again. A released one can't be sent back.

Editors and conflicts:
- A conflict outlasts an editor's leaving, and bars them when they join again. `Ann` and `Ann Lee` are
  two people.
- Editors whose names differ only in spacing, punctuation or accents on Latin letters can both be on the
  desk, and share their conflicts. A subject that they share is listed once in `editors` only if they
  spelled it the same.
- A line that bars or cautions names the first conflict declared that reaches the story, once all of the
  command's subjects or links are in. Unless the story has that subject, in any spelling, the line adds
  the story's first subject that the conflict reaches. A line that bars gives the name that the conflict
  was declared under. If a card has two cautions, the edit's comes first.
- A near miss goes by the words that the story's subject was tagged with, and those of any spelling on
  the desk of a subject that the conflict reaches. Each editor with one gets one warning, under their own
  name and in name order. It has their first such conflict, and the story's first subject for it.
- `handover` lists the stories that it hands over in slug order, and then those that stay, in slug order
  too. It doesn't ask `To:` if the editor has no stories. Naming the same editor changes nothing.

Links:
- Links outlast stories and editors, and may form loops. Repeating one, in any spelling or with `same`
  the other way round, changes nothing. Linking a subject to itself refuses the whole command.
- `unlink` removes every direct link between the two subjects. Before it asks, it has a line for each
  conflict that would reach less, even an absent editor's, in the order declared. A conflict that was
  declared in two spellings of its subject has one line.
- Those lines and `subjects` list names in name order, and show a subject by the first of its spellings
  on the desk. Replies and questions show it as it was just typed.

Typing and menus:
- A semicolon ends a subject as a comma does. A command's SUBJECT, and the answer to `Unlink from:`, are
  one whole subject, so a list is refused there. A subject, slug or name with a tab or a line break
  inside it is refused, since a pasted list could be one or several.
- A whole slug wins over a part of a longer one, and a part that fits several brings up a menu. A part of
  an editor's name only gets a list of the names that have it.
- Stories with the same deadline are in slug order. Editors are offered least busy first.
- A terminal's menu keeps the rows whose slug or name has what's typed as a part, in their order. Typing
  with no letter or digit, other than spaces, leaves no row. So does a barred editor's whole name with
  other spacing, punctuation or accents, if they're on the desk.
- In a plain menu, a row's number wins over a slug or a name that's the same number.
- A terminal asks again after a bad answer, but with plain lines the command is given up. A refusal
  doesn't change the exit code.
- A space or a sign at the end of what's typed ends a word for Tab, so `Bo ` completes to `bo-lee` and
  not `bob`. If `bo` is there too, Tab offers both, unless what's typed ends in a hyphen.
- History lasts for one run.

The saved desk:
- Only one run at a time can have a desk open. A new desk has no file until it changes.
- A damaged file, a failed save, or a file that something else has changed while the desk was open stops
  the program with exit code 1, and a damaged or changed file is left as it is. The file is looked at
  before each reply and as the input ends. A missing file is written again then, but a missing folder
  isn't.
- A hand edit that leaves a valid desk is trusted, even one that deletes an embargo or a link. One that
  adds a link which bars an editor from a story that they have is damage.
- An older desk has no record of who took its steps, and its names lose their private-use characters as
  it opens. An editor is taken off a story if that bars them, or if their conflict with it is only
  punctuated or accented differently. Two editors who now have the same name become one, with the stories
  and conflicts of both. A slug that's now taken gets a number, as in `deal-2`, and a name with no letters
  left is spelled by its code, as `uf8ff`. Each of those four gets a line on standard error. A link
  between what's now one subject is dropped.
