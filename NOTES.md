# Notes

## Open questions about the spec
- **When are two subjects the same?** Here only if they have the same letters and digits, whatever
  the case, spacing and punctuation, so the desk has to agree on its subjects. Tab completes them.
  A conflict with `school-board` doesn't bar a story that's tagged `schools` or
  `county-school-board`, and one with `Nestlé` doesn't bar `Nestle`. `Acme, Inc.` is two subjects,
  `acme` and `inc`, and neither is `Acme Inc.` The desk could ignore accents, and bar or warn when one
  subject is a part of another. That would also catch unrelated ones, such as `board` and `water-board`.
- **Should part of a name be enough for an editor?** Here it is, with no question. If Ann isn't on
  the desk and Joanna is, `conflict ann` bars Joanna for good and records nothing for Ann, and `leave ann`
  takes Joanna off. The reply names Joanna. Those two commands could need a whole name, or a yes.
- **What if a conflict turns up on a story that an editor already has?** The spec only bars
  assigning. Here the editor is taken off the story at once. It keeps its state, and can't move
  forward until it has another editor. So a ready story can then go out with the first editor's edit
  and headline. It could go back to editing instead.
- **Should a dated embargo that has already passed be questioned?** Here it isn't, since wire copy can
  come late. But at 23:00 on the 7th, `2027-01-07 00:01` for `2027-01-08 00:01` holds nothing, and only
  the weekday on the card shows it. It could take a yes.
- **Should a script stop at its first refusal?** Here it goes on, and the lines that were meant as
  answers are read as commands. After a refused `headline`, the headline `Leave Ann` takes Ann off the
  desk. It could stop with exit code 1.
- **Can a conflict be withdrawn?** The spec doesn't say, so no command does it. A conflict also
  outlasts an editor's leaving the desk, and bars them when they join again under that name.
  `Ann` and `Ann Lee` are two people.
- **Can an embargo be changed?** Here it can until the release, since sources move them. Shortening or
  lifting one that's in force has to be confirmed.
- **Can a released story be sent back?** Here it can't, since it has left the desk.

## Rules that must always hold
1. No story is released before its embargo lifts, and cutting an embargo short takes a yes.
2. No editor has a story on a subject that they have declared a conflict with.
3. A story has at most one editor, and that editor is on the desk.
4. A story only moves forward, one state at a time. A send-back returns it exactly one.
5. No story is released unless the slot has been shown that story, and has confirmed it.
6. The menu of what to edit next has every story that needs an editor, earliest deadline first.
7. A story starts as filed, as it was given, and stays on the desk until it's spiked or cleared.
8. A save doesn't replace a desk that this run hasn't seen.

## Other rules
- An embargo with no date is the next time that the clock shows it, so it never starts out lifted. A
  deadline with no date may be up to six hours in the past. The hour needs two digits.
- Where the clocks change, an embargo takes the later reading of a time, and a deadline the earlier.
  With no date, a time that they have already jumped over is the next day's.
- An embargoed story can be edited and given its headline. Only its release waits.
- A comma or a semicolon always ends a subject. A subject, slug or name with a tab or a line break
  inside it is refused, since a pasted list could be one or several.
- Editors whose names differ only in spacing or punctuation share their conflicts.
- If an older saved desk gives a story to an editor whose conflict is only punctuated differently, the
  editor is taken off it as the desk opens, with a line on standard error.
- A story needs a source, a subject, a deadline, and an embargo or the word `none`.
- A story keeps its editor until it's released, sent back to filed or reassigned. If the editor
  leaves, it keeps its state and returns to the `next` menu.
- A story that's sent back from ready needs its headline typed again.
- Stories with the same deadline are in slug order. Editors are offered least busy first.
- A whole slug or name wins over a part of a longer one. A part that fits several brings up a menu.
- In a plain menu, a row's number wins over a slug or a name that's the same number.
- A slug stays taken until its story is spiked, or is released and then cleared.
- A terminal asks again after a bad answer. With plain lines the command is given up, and the next
  line is read as a command. A refusal is a reply like any other, and doesn't change the exit code.
- History lasts for one run.
- Only one run at a time can have a desk open. A damaged file or a failed save stops the program with
  exit code 1, and a damaged file is left as it is. So is a file that something else has changed while
  the desk was open: the next change isn't saved, and stops the program. A missing file is written again.
