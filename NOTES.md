# Notes

## Rules that must always hold
1. No assembly contains itself on any date.
2. Each position in an assembly has at most one part in effect on a given day.
3. A part's total equals the exact sum of its quantities along every path.
4. My change takes effect whole or not at all, nobody sees half of it, and once it's confirmed it isn't lost.
5. My change touches only the days that it covers, and displaces only what the server told me it would.
6. I'm told of every finished product that my change affects, and of no others.
7. Once the server has said `OK` to me, mistyping a command's name never loses or alters my draft or my cursors.
8. If the server refused a line in my session that was, or may have been, a part of my change, none of that change's edits is saved unless I send RESUME after that line.
9. When it's saved, a record says exactly what its commit altered, and no crash leaves a record and its edits apart.
10. If I commit a named change, move it any number of times and cancel it, with no other edits meanwhile, every position holds on every day what it did before.
11. A cancel or a move alters only its record's positions, and only days that hold what the record expects.
12. No saved parts list names a part that doesn't exist, on any date.
13. A REMOVE alters no parts list and no other part, and one that's refused removes nothing.
14. My draft is never saved if an assembly that it edits, or a part that it puts in, is one that someone else added in place of the one that I meant. A draft doesn't need a part that it only takes out.
15. A pause of under an hour never costs me my connection, my draft or a reply.
16. A request that's refused or cut short leaves my draft and my cursors as they were.

## Other rules
- A change that would run over a later one in the same position is refused, with the day where they meet. The engineer ends it sooner, or replaces the later one from that one's own first day.
- The past isn't locked. The server has no "today", so a change may begin on any date.
- Quantities are whole numbers, so glue or wire is counted in a small unit such as grams or millimetres.
- There's no sign-in. Anyone who can reach the port can read and change everything.
- REPLACE doesn't retire the old part. A change that's committed afterward can use it again with no warning, even if it was drafted before.
- A part with over 19,999 lines in the period can't be replaced in one change, and a position that has changed 200 times can't change again unless its past is rewritten. No quota covers all clients together.
- A session reads the parts lists and the records as they were at its BEGIN, plus its own edits, cancels and moves. Only CHECK and COMMIT look at later commits, so NAME accepts a name that was taken since BEGIN. But it sees the latest parts, so its lists may show a part that has been removed, and a request that names that part gets `ERR no_part`.
- A cursor shows what its connection saw when it was opened, even after more edits, a commit or an abort.
- A refused commit leaves the session open. More edits can mend a cycle or `empty`, another NAME can mend `exists`, and the session's own ADD can mend `no_part`, or `removed` once the other part has been removed too, but after a conflict or `stale` the engineer has to abort and begin again.
- A session and its cursors end with their connection, which is closed after an hour of silence. It's also closed if replies have backed up and the client has read none for an hour, even if it's still sending.
- When the server closes a connection after `ERR too_long`, `unknown` or `unconfirmed`, replies that are still unread last only a few minutes.
- When the server has no room for another connection, the newcomer gets `ERR full connections`. A silent one isn't dropped to make room.
- A shutdown waits 4 seconds at most for a client that has stalled.
- A client that hangs up without reading its replies may have its remaining requests dropped. Closing just its sending side is safe. A last line with no newline is ignored, since it may have been cut short.
- An ADD or a MARK that succeeds is saved at once, even in a session whose commit is held up, and ABORT doesn't undo it.
- In a session, an ADD or a MARK that gets any `ERR` counts as a refused edit, even if the part that exists is of the kind that was asked for.
- In a session, a REMOVE with the wrong arguments gets `ERR usage` or `ERR bad name`, ahead of `in_session`.
- A record keeps a part from being removed only while it's active, and only if a row has that part as its old contents, or has old contents in that assembly. That's so even if its CANCEL would now meet a conflict. SHOW may therefore name a part that's gone, and a CANCEL or a MOVE that needs one gets `ERR no_part`.
- A draft needs the assembly of each of its edits, and the part that each puts in, even if a later edit undoes it. A REPLACE that changed no line needs neither of its parts. A CANCEL or a MOVE means the parts that have its record's names when it's sent.
- A line whose first word isn't a command gets `ERR unknown`. It closes a connection that hasn't yet had a reply that begins with `OK`. Any other stays open, and in a session the line counts as a refused edit.
- A refused read or cursor command holds up nothing, even if it's a slip for an edit, such as `CLOSE hub 10`. SHOW and CHANGES are reads. Nor does anything that was refused before the session began.
- An edit that begins on a scheduled change's own first day supersedes it. Setting the earlier part and quantity again undoes it. Neither alters that change's record, which stays `active`. Only a named change has a record, and it doesn't say who made the change.
- A product counts as affected by a change to its own parts list, and PRODUCTS of a product includes itself. An edit that changes nothing affects nothing.
- A refused BEGIN or DATES in a session counts as a refused edit, since later edits would get the wrong dates. So does a refused NAME, CANCEL or MOVE.
- A REPLACE uses one edit of the quota for each line that it changes, and one more. A CANCEL or a MOVE uses one for each row that it alters, and NAME uses none. A record can have nearly 40,000 rows, and one with too many to cancel has to be moved later first.
- The reply to a CANCEL or a MOVE has a row for each of the record's rows that displaces a part, even where LINES would join two.
- Only the outcome of a CANCEL or a MOVE has to fit the quotas on entries, so those never stop a cancel if nothing else has been edited.
- A record is never removed, and a cancelled one still counts toward the quotas. The rows that a MOVE drops are freed. It's CHECK and COMMIT that answer `ERR full changes`, and not NAME.
- A MOVE to the record's own first day counts as a move for `mixed` and `stale`. A NAME, CANCEL or MOVE that was refused doesn't.
- A commit alters a record only if it leaves it different. So two commits that move it away and back make an older session `stale`, and one commit that does both doesn't. If several records are stale, the reply names the one that the session came to first.
- `mixed` comes ahead of `exists`, `no_change` and `cancelled`. From CHECK and COMMIT, `incomplete` comes first, then `exists` or `stale`, then a conflict, `no_part` or `removed` for the first edit that has one, then `empty` or `full changes`, and then a cycle.
- Commands may be in either case, but names are case-sensitive. Blank lines are ignored, and a line may have 1,024 bytes.
