# Notes

## Open questions
- **Should a slip that spells a read or a cursor command hold up the commit?** `CLOSE hub 10` for `CLEAR hub 10` gets `ERR usage`, and may have been meant as a part of the change (rule 8). For now it holds up nothing, like any other refused read or cursor command.

## Rules that must always hold
1. No assembly contains itself on any date.
2. Each position in an assembly has at most one part in effect on a given day.
3. A part's total equals the exact sum of its quantities along every path.
4. My change takes effect whole or not at all, nobody sees half of it, and once it's confirmed it isn't lost.
5. My change touches only the days that it covers, and displaces only what the server told me it would.
6. I'm told of every finished product that my change affects, and of no others.
7. Once the server has said `OK` to me, mistyping a command's name never loses or alters my draft or my cursors.
8. If the server refused a line in my session that was, or may have been, a part of my change, none of that change's edits is saved unless I send RESUME after that line.

## Other rules
- A change that would run over a later one in the same position is refused, with the day where they meet. The engineer ends it sooner, or replaces the later one from that one's own first day.
- The past isn't locked. The server has no "today", so a change may begin on any date.
- Quantities are whole numbers, so glue or wire is counted in a small unit such as grams or millimetres.
- There's no sign-in. Anyone who can reach the port can read and change everything.
- REPLACE doesn't retire the old part. A change that's committed afterward can use it again with no warning, even if it was drafted before.
- A part with over 19,999 lines in the period can't be replaced in one change, and a position that has changed 200 times can't change again unless its past is rewritten. No quota covers all clients together.
- A session reads the parts lists as they were at its BEGIN, plus its own edits. Only CHECK and COMMIT look at later commits.
- A cursor shows what its connection saw when it was opened, even after more edits, a commit or an abort.
- A refused commit leaves the session open. More edits can mend a cycle, but after a conflict the engineer has to abort and begin again.
- A session and its cursors end with their connection, which is closed after an hour of silence.
- A client that hangs up without reading its replies may have its remaining requests dropped. Closing just its sending side is safe.
- An ADD or a MARK that succeeds is saved at once, even in a session whose commit is held up, and ABORT doesn't undo it.
- In a session, an ADD or a MARK that gets any `ERR` counts as a refused edit, even if the part that exists is of the kind that was asked for.
- A line whose first word isn't a command gets `ERR unknown`. It closes a connection that hasn't yet had a reply that begins with `OK`. Any other stays open, and in a session the line counts as a refused edit.
- A refused read or cursor command holds up nothing, and nor does anything that was refused before the session began.
- An edit that begins on a scheduled change's own first day supersedes it. Setting the earlier part and quantity again cancels it. No record is kept of who changed what.
- A product counts as affected by a change to its own parts list, and PRODUCTS of a product includes itself. An edit that changes nothing affects nothing.
- A refused BEGIN or DATES in a session counts as a refused edit, since later edits would get the wrong dates.
- A REPLACE uses one edit of the quota for each line that it changes, and one more.
- Commands may be in either case, but names are case-sensitive. Blank lines are ignored, and a line may have 1,024 bytes.
