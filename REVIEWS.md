# Reviews

## 2027-01-07, of ba5a6f1
I ran the built program with plain lines and on a terminal, and found three bugs. Below, ` / ` ends a
typed line, and each case starts on an empty desk.

### Bugs, worst first
**1. A trademark sign gets a story past a conflict, with no warning.**
- Input: `join Ann / conflict Ann / Acme / file deal / AP / Acme™ / 23:30 / none / assign deal / ann`
- Right: `ann has a conflict with acme.`, and Ann isn't offered, as happens with `Acme®`. SPEC.md bars
  her, and NOTES.md says that subjects with the same letters and digits are the same. `™` is neither,
  and comes along with a name that's pasted from a press release.
- Seen: the subject becomes `acmetm`, and the reply is `deal is being edited (ann).` There's no near
  miss, and she takes it through to its release with no caution. She also gets `Acme℠` and
  `Acme™ Widgets` with no warning, and `Acme` if her conflict was typed as `Acme™`.

**2. If desk.json is removed or replaced, the desk can be lost at `quit`, with no warning.**
- Input: `join Ann / conflict Ann / Acme`. Remove desk.json while the desk is open. Then
  `editors / quit`, and `editors` in a new run.
- Right: Ann and her conflict are still there. README.md says that a reply is only shown once the desk
  has been saved, and NOTES.md that a missing file is written again.
- Seen: the first run lists Ann and her conflict, and exits with 0. The new run says
  `No editors are on the desk.` Stories and their embargoes are lost in the same way. The file only
  comes back if a command changes something before `quit`.
- Second input: `join Ann`, copy desk.json, and `conflict Ann / Acme`. Put the copy back while the desk
  is open, and then type `conflict Ann / Acme / quit`.
- Right: it stops with exit code 1, and says that something else has changed the file.
- Seen: it replies `ann is barred from: acme.` and exits with 0. In the next run Ann has no conflict.

**3. In a terminal's menu, a whole slug or name picks a different story or editor.**
- Input: Ann and Anna join, and Ann is given two stories. File `fire-update`, due at 21:00, and `fire`,
  due at 23:00. Then, on a terminal, `next / fire / ann`.
- Right: `fire is being edited (ann).`, which is what the same lines give in a pipe. NOTES.md says that
  a whole slug wins over a part of a longer one, and README.md that an editor needs the whole name.
- Seen: `fire-update is being edited (anna).` Both are wrong, though the cursor does show each row
  before Enter. Typing a barred editor's name also assigns the story to someone else: `ann` gave it to
  `joanna`, and `tori` to the first row, `bo-lee  0 stories`. With a capital, `Ann` matches no row.

### For the owner to decide
I saw each of these. They follow README.md or NOTES.md, or look deliberate, but could hurt.
- **Only the menu of editors warns of a near miss.** Bo has a conflict with `School Board`. `handover`
  gives him a story on `County School Board`, and `tag` adds `School Board Election` to one of his,
  with no warning. Nor is there one when a new conflict is near a story that the editor has.
- **Some close subjects get neither a bar nor a warning:** `Google` and `Google's Cloud`, `Amazon` and
  `Amazon.com`, `Johnson & Johnson` and `Johnson and Johnson`, `Łódź` and `Lodz`, `Αθήνα` and `ΑΘΗΝΑ`.
- **A comma can bar the wrong story for good.** A conflict with `Acme, Inc.` bars `Zenith, Inc.`, and
  can't be withdrawn. One with `Acme Inc` only warns about `Acme, Inc.`
- **Editing that wasn't finished leaves no caution.** Ann is editing a story when she declares a
  conflict with it. Bo takes it and types `edited`, and its card at release says nothing of Ann.
- **A longer name sheds conflicts.** Ann leaves, joins as `Ann Lee`, and can have any story.
- **A script's lines can get out of step.** After a refused `headline`, the line `Leave Ann` removes
  Ann. And if a story's embargo has passed by the time that the script runs, the extra question takes
  the next command as its answer. That lost both the story and the `conflict` after it.
- **A slug that's gone stands for a longer one.** After `fire` is spiked, `edited fire` moves
  `fire-update` on, with no question.
- **A plain menu takes `1` as row 1,** even if another row's slug is `1`.
- **An undated deadline that's over six hours past is tomorrow's,** so the latest story is ranked last.
- **Deleting a story's `embargo` line from desk.json** lets it be released at once.
- **With output sent to a file, a terminal asks `Release a1?` with no card on the screen,** so any
  caution is missed. Through `| tee log` the card did appear, but with its lines staggered.

### Tried, and found nothing
- Handovers with barred, linked and near subjects, and README.md's script.
- About 40,000 characters, and 20,000 mixes of marks, in subjects. Each was the same after a restart.
- Years 0 and 9999, both clock changes, malformed times, and six time zones. A bad `TZ` stops it.
- An empty, cut or rule-breaking desk.json, and a second run on an open desk: each is refused. A linked
  folder works, and a desk.json that links out of its folder is refused.
- CRLF, a byte-order mark, Latin-1, NUL, a 4 MB line, and the program's output piped into itself.
- On a terminal: pasted tabs, line breaks and escapes, Ctrl-C, `TERM=dumb`, and closing it at a question.
- 1,000 stories, 1,000 links and 450 conflicts. Typing them took 9 s, and then `list`, `subjects`,
  `next`, `handover` and `unlink` each took under 0.1 s, with opening.
