# Notes

## Open questions about the spec
- **What if a conflict turns up on a story that an editor already has?** The spec only bars
  assigning. Here the editor is taken off the story at once. It keeps its state, and can't move
  forward until it has another editor.
- **Can a conflict be withdrawn?** The spec doesn't say, so no command does it. A conflict also
  outlasts an editor's leaving the desk, and bars them when they join again.
- **Can a released story be sent back?** Here it can't, since it has left the desk.

## Rules that must always hold
1. No story is released before its embargo lifts.
2. No editor has a story on a subject that they have declared a conflict with.
3. A story has at most one editor, and that editor is on the desk.
4. A story only moves forward, one state at a time. A send-back returns it exactly one.
5. No story is released unless the slot has confirmed it.
6. The menu of what to edit next has every story that needs an editor, earliest deadline first.
