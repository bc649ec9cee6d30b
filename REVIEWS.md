# Reviews

## 2027-01-07, of ba5a6f1
I ran the built program with plain lines and on a terminal, and found three bugs. Below, ` / ` ends a
typed line, and each case starts on an empty desk.

### Bugs, worst first
**1. A trademark sign gets a story past a conflict, with no warning.**
- Input: `join Ann / conflict Ann / Acme / file deal / AP / Acme™ / 23:30 / none / assign deal / ann`
- Right: `ann has a conflict with acme.`, and Ann isn't offered, as happens with `Acme®`. SPEC.md bars
  her, and NOTES.md says that subjects with the same letters and digits are the same. `™` is neither,
  and comes along with a name that's pasted from a press release.
- Seen: the subject becomes `acmetm`, and the reply is `deal is being edited (ann).` There's no near
  miss, and she takes it through to its release with no caution. She also gets `Acme℠` and
  `Acme™ Widgets` with no warning, and `Acme` if her conflict was typed as `Acme™`.

**2. If desk.json is removed or replaced, the desk can be lost at `quit`, with no warning.**
- Input: `join Ann / conflict Ann / Acme`. Remove desk.json while the desk is open. Then
  `editors / quit`, and `editors` in a new run.
- Right: Ann and her conflict are still there. README.md says that a reply is only shown once the desk
  has been saved, and NOTES.md that a missing file is written again.
- Seen: the first run lists Ann and her conflict, and exits with 0. The new run says
  `No editors are on the desk.` Stories and their embargoes are lost in the same way. The file only
  comes back if a command changes something before `quit`.
- Second input: `join Ann`, copy desk.json, and `conflict Ann / Acme`. Put the copy back while the desk
  is open, and then type `conflict Ann / Acme / quit`.
- Right: it stops with exit code 1, and says that something else has changed the file.
- Seen: it replies `ann is barred from: acme.` and exits with 0. In the next run Ann has no conflict.

**3. In a terminal's menu, a whole slug or name picks a different story or editor.**
- Input: Ann and Anna join, and Ann is given two stories. File `fire-update`, due at 21:00, and `fire`,
  due at 23:00. Then, on a terminal, `next / fire / ann`.
- Right: `fire is being edited (ann).`, which is what the same lines give in a pipe. NOTES.md says that
  a whole slug wins over a part of a longer one, and README.md that an editor needs the whole name.
- Seen: `fire-update is being edited (anna).` Both are wrong, though the cursor does show each row
  before Enter. Typing a barred editor's name also assigns the story to someone else: `ann` gave it to
  `joanna`, and `tori` to the first row, `bo-lee  0 stories`. With a capital, `Ann` matches no row.

### For the owner to decide
I saw each of these. They follow README.md or NOTES.md, or look deliberate, but could hurt.
- **Only the menu of editors warns of a near miss.** Bo has a conflict with `School Board`. `handover`
  gives him a story on `County School Board`, and `tag` adds `School Board Election` to one of his,
  with no warning. Nor is there one when a new conflict is near a story that the editor has.
- **Some close subjects get neither a bar nor a warning:** `Google` and `Google's Cloud`, `Amazon` and
  `Amazon.com`, `Johnson & Johnson` and `Johnson and Johnson`, `Łódź` and `Lodz`, `Αθήνα` and `ΑΘΗΝΑ`.
- **A comma can bar the wrong story for good.** A conflict with `Acme, Inc.` bars `Zenith, Inc.`, and
  can't be withdrawn. One with `Acme Inc` only warns about `Acme, Inc.`
- **Editing that wasn't finished leaves no caution.** Ann is editing a story when she declares a
  conflict with it. Bo takes it and types `edited`, and its card at release says nothing of Ann.
- **A longer name sheds conflicts.** Ann leaves, joins as `Ann Lee`, and can have any story.
- **A script's lines can get out of step.** After a refused `headline`, the line `Leave Ann` removes
  Ann. And if a story's embargo has passed by the time that the script runs, the extra question takes
  the next command as its answer. That lost both the story and the `conflict` after it.
- **A slug that's gone stands for a longer one.** After `fire` is spiked, `edited fire` moves
  `fire-update` on, with no question.
- **A plain menu takes `1` as row 1,** even if another row's slug is `1`.
- **An undated deadline that's over six hours past is tomorrow's,** so the latest story is ranked last.
- **Deleting a story's `embargo` line from desk.json** lets it be released at once.
- **With output sent to a file, a terminal asks `Release a1?` with no card on the screen,** so any
  caution is missed. Through `| tee log` the card did appear, but with its lines staggered.

### Tried, and found nothing
- Handovers with barred, linked and near subjects, and README.md's script.
- About 40,000 characters, and 20,000 mixes of marks, in subjects. Each was the same after a restart.
- Years 0 and 9999, both clock changes, malformed times, and six time zones. A bad `TZ` stops it.
- An empty, cut or rule-breaking desk.json, and a second run on an open desk: each is refused. A linked
  folder works, and a desk.json that links out of its folder is refused.
- CRLF, a byte-order mark, Latin-1, NUL, a 4 MB line, and the program's output piped into itself.
- On a terminal: pasted tabs, line breaks and escapes, Ctrl-C, `TERM=dumb`, and closing it at a question.
- 1,000 stories, 1,000 links and 450 conflicts. Typing them took 9 s, and then `list`, `subjects`,
  `next`, `handover` and `unlink` each took under 0.1 s, with opening.

## 2027-01-07, of 920a63b
A second review of the same code, so the three bugs above are still open. I looked where the first one
didn't, and found four smaller bugs. The first two get a story past a conflict, but take unusual input.
The last two lose nothing. Cases are written as above.

### Bugs, worst first
**4. On a terminal, a subject that isn't UTF-8 is recorded as a different subject.**
- Input: on a terminal that sends Latin-1, `join Ann / conflict Ann / Nestlé`, where `é` is the byte
  E9. Then `file deal / AP / Nestle / 23:30 / none / assign deal / ann`.
- Right: the subject is refused, as the same bytes are in a pipe: `That isn't UTF-8. Nothing has
  changed.` Or else Ann is barred, since README.md says that `Nestlé` bars `Nestle`.
- Seen: `ann is barred from: nestl.`, and that spelling is the only sign. Then `deal is being edited
  (ann).`, and she takes it to its release with no warning or caution. `Société Générale` becomes
  `socit-gnrale` if it's typed, and `soci-t-g-n-rale` if it's pasted.

**5. A private-use symbol counts as a letter, and gets a story past a conflict.**
- Input: `join Ann / conflict Ann / Apple / file deal / AP / Apple / 23:30 / none / assign deal / ann`,
  with U+F8FF straight before the second `Apple`. That's the Apple logo, which a Mac's keyboard types.
- Right: `ann has a conflict with apple.` NOTES.md says that subjects with the same letters and digits
  are the same, and this is neither.
- Seen: `deal is being edited (ann).`, and she takes it to its release with no warning or caution.
  `Acme` isn't matched either, with U+F0D2 after it or U+F0B7 before it, which are the Symbol font's
  `®` and bullet. The harm is that of bug 1, but here the symbol itself stays in the subject.

**6. Tab doesn't complete a name that's typed with a capital or a space, and may complete another.**
- Input: `join Ann / join Bo Lee / conflict Ann / City Hall`, and file a story on `Housing`. On a
  terminal, press Tab after `An` or `Bo L` at `handover`'s `Editor:`, and after `Cit` or `city h` at
  `Subjects:`.
- Right: `ann`, `bo-lee` and `city-hall`. TICKET.md says that Tab completes editors, and README.md that
  it completes subjects. Both type names in this way, and Enter takes them so.
- Seen: nothing happens, except that `city h` becomes `city housing`. After Enter, the story is about
  `city-housing`, and Ann gets it with no warning. `an` and `cit` do complete.

**7. A subject that's declared in two spellings is listed twice.**
- Input: `join Jose / join José / conflict Jose / Nestle / conflict José / Nestlé / editors`
- Right: one subject for each. NOTES.md says that these are the same subject, and that one which both
  editors have declared is listed once.
- Seen: `josé is barred from: nestle, nestlé.`, and both rows of `editors` have both. `subjects` has one.

### For the owner to decide
I saw each of these, and the first review has none of them.
- **A near miss doesn't follow the story's links.** Ann has a conflict with `School Board`, and `CSB` is
  the same as `County School Board`. A story on the long name gets a warning, and one on `CSB` doesn't.
  Nor does one on a subject that's under the long name.
- **A conflict can't be declared for someone who has gone home.** Ann edits a story, hands over and
  leaves. `conflict Ann` then replies `No editor on the desk matches ann.`, so the card has no caution.
  The way round is `join`, `conflict` and `leave`, and nothing says so.
- **More close subjects get neither a bar nor a warning:** `Yıldız` and its capitals `YILDIZ`,
  `Acme Corp` and `Acme Corporation`, `Acme` and `Acme¹`. Chinese and Japanese have no spaces, so `华为`
  isn't near `华为公司`, nor `トヨタ` near `トヨタ自動車`.
- **Punctuation in a number is ignored, which can bar the wrong story for good.** A conflict with
  `Prop 1.5` bars `Prop 15`, and one with `District 1-2` bars `District 12`.
- **A short terminal hides a near miss.** With 10 editors and 11 rows, the menu pushes the warning off
  the screen, and its cursor can be on the editor who was warned of.
- **A terminal that doesn't mark pastes runs a list together.** `Acme`, a tab and `Zenith` are taken as
  keys, and give a conflict with `acmezenith`. A marked paste is refused, as NOTES.md says.
- **A slug without its accent stands for another story.** With `café` and `cafe-fire` on the desk,
  `assign cafe` goes straight to `cafe-fire`.
- **If the desk's folder is deleted while it's open, the desk is lost.** The next change stops the
  program with exit code 1. A missing file is written again, but a missing folder isn't.
- **A script still releases a story when its output can't be written,** as on a full disk. The card was
  never shown, and the exit code is 101.
- **NOTES.md's rule for a time that the clocks have jumped over only holds for embargoes.** An undated
  deadline there is today's, and late. That seems right, so it may be the note that should change.

### Tried, and found nothing
- Dated deadlines and embargoes in 597 time zones, around each clock change of 2027 and in 2099: all
  3,606 agree with Python's. `TZ` as a rule or a path works, and a `right/` zone is refused.
- A desk that was saved by the first finished version, 2387c06, with conflicts that it had missed.
- Folder names with spaces, quotes, line breaks and Latin-1, an empty name, and one desk inside another.
  A folder that's moved or replaced while it's open, a dangling link, a file's mode, and a failed write.
- 17 hand edits of desk.json, such as repeated and misspelled keys, and times out of range.
- On a terminal: a night that's typed ahead, sentences and a pasted `y` at `Release?`, Esc, Ctrl-D, six
  signals at three questions, paging through 30 rows, and windows down to 1 by 1.
- Closed input and output, and a caller that waits for each question before it answers.
- 20,000 stories, and then 20,000 links with 300 editors and 3,000 conflicts. Each of eight commands
  took under a second, with opening. Typing and assigning a story on 5,000 subjects took 1.2 s.
