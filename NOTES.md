# Notes

## Open questions
- **May a change run over a later one that's already scheduled for the same position?** For now it's refused, with the day where they meet. The engineer ends it sooner, or replaces the later one on purpose, from that one's own first day.
- **Should the past be locked?** For now the server has no "today", so a change may begin on any date. That's how old parts lists get loaded, but it also lets someone rewrite what was built last year.
- **Are fractions needed?** For now quantities are whole numbers, so glue or wire is counted in a small unit such as grams or millimetres.
- **Who may make changes?** The spec names no roles, so there's no sign-in. Anyone who can reach the port can read and change everything.
- **Should a mistyped command cost the whole draft?** For now `STE` for `SET` closes the connection, which guards against clients of other protocols. In a session it could count as a refused edit instead.
- **Should REPLACE retire the old part?** For now it doesn't. A change that's committed afterward can use the part again with no warning, even if it was drafted before.
- **Should a refused ADD or MARK hold up a commit?** For now it doesn't, so a script can be run twice. But a script whose new name is already taken then edits someone else's part.
- **Are the quotas enough?** For now a part with over 19,999 lines in the period can't be replaced in one change. History is never archived, so a position that has changed 200 times can't change again unless its past is rewritten.

## Rules that must always hold
1. No assembly contains itself on any date.
2. Each position in an assembly has at most one part in effect on a given day.
3. A part's total equals the exact sum of its quantities along every path.
4. My change takes effect whole or not at all, nobody sees half of it, and once it's confirmed it isn't lost.
5. My change touches only the days that it covers, and displaces only what the server told me it would.
6. I'm told of every finished product that my change affects, and of no others.

## Other rules
- A session reads the parts lists as they were at its BEGIN, plus its own edits. Only CHECK and COMMIT look at later commits.
- A cursor shows what its connection saw when it was opened, even after more edits, a commit or an abort.
- A refused commit leaves the session open. More edits can mend a cycle, but after a conflict the engineer has to abort and begin again.
- A session and its cursors end with their connection, which is closed after an hour of silence.
- A client that hangs up without reading its replies may have its remaining requests dropped. Closing just its sending side is safe.
- ADD and MARK are saved at once, even in a session, and ABORT doesn't undo them.
- An edit that begins on a scheduled change's own first day supersedes it. Setting the earlier part and quantity again cancels it. No record is kept of who changed what.
- A product counts as affected by a change to its own parts list, and PRODUCTS of a product includes itself. An edit that changes nothing affects nothing.
- A refused BEGIN or DATES in a session counts as a refused edit, since later edits would get the wrong dates.
- A REPLACE uses one edit of the quota for each line that it changes, and one more.
- Commands may be in either case, but names are case-sensitive. Blank lines are ignored, and a line may have 1,024 bytes.
