# Notes

## Rules that must always hold
1. No assembly contains itself on any date.
2. Each position in an assembly has at most one part in effect on a given day.
3. A part's total equals the exact sum of its quantities along every path.
4. My change takes effect whole or not at all, nobody sees half of it, and once it's confirmed it isn't lost.
5. My change touches only the days that it covers, and displaces only what the server told me it would.
6. I'm told of every finished product that my change affects, and of no others.
7. A request that's refused or cut short leaves my draft and my cursors as they were. So does a mistyped command, once the server has said `OK` to me.
8. If the server refused a line in my session that was, or may have been, a part of my change, none of that change's edits is saved unless I send RESUME after that line.
9. When it's saved, a record says exactly what its commit altered, and no crash leaves a record and its edits apart.
10. If I commit a named change, move it any number of times and cancel it, with no other edits meanwhile, every position holds on every day what it did before.
11. A cancel or a move alters only its record's positions, and only days that hold what the record expects.
12. No saved parts list names a part that doesn't exist, on any date.
13. A REMOVE alters no parts list and no other part, and one that's refused removes nothing.
14. My draft is never saved if an assembly that it edits, or a part that it puts in, is one that someone else added in place of the one that I meant. A draft doesn't need a part that it only takes out.
15. A pause of under an hour never costs me my connection, my draft or a reply.

## Other rules
These are the ones that neither SPEC.md nor README.md gives.

### Edits
- The past isn't locked. The server has no "today", so a change may begin on any date.
- An edit that begins on a scheduled change's own first day supersedes it, and setting the earlier part and quantity again undoes it. So an engineer whose edit would run over a later change ends it sooner, or replaces the later one from that day. None of this alters that change's record, which stays `active`.
- REPLACE doesn't retire the old part. A change that's committed afterward can use it again with no warning, even if it was drafted before.

### Sessions and cursors
- A session reads the parts lists and the records as they were at its BEGIN, plus its own edits, cancels and moves. Only CHECK and COMMIT look at later commits, so NAME accepts a name that was taken since BEGIN. But it sees the latest parts, so its lists may show a part that has been removed, and a request that names that part gets `ERR no_part`.
- A cursor shows what its connection saw when it was opened, even after more edits, a commit or an abort.
- A refused commit leaves the session open. More edits can mend a cycle or `empty`, another NAME can mend `exists`, and the session's own ADD can mend `removed` only once the other part has been removed too. After a conflict or `stale`, the engineer has to abort and begin again.

### Records
- A record doesn't say who made the change.
- The reply to a CANCEL or a MOVE has a row for each of the record's rows that displaces a part, even where LINES would join two.
- A MOVE to the record's own first day counts as a move for `mixed` and `stale`. A NAME, CANCEL or MOVE that was refused doesn't.
- A commit alters a record only if it leaves it different. So two commits that move it away and back make an older session `stale`, and one commit that does both doesn't.

### Removing parts
- A record keeps a part from being removed only while it's active, and only if a row has that part as its old contents, or has old contents in that assembly. That's so even if its CANCEL would now meet a conflict. SHOW may therefore name a part that's gone, and a CANCEL or a MOVE that needs one gets `ERR no_part`.
- A draft needs an edit's parts even if a later edit undoes it, but a REPLACE that changed no line needs neither of its parts. A CANCEL or a MOVE means the parts that have its record's names when it's sent.

### Quotas
- A REPLACE uses one edit for each line that it changes, and one more, so a part with over 19,999 lines in the period can't be replaced in one change. NAME uses none. A record can have nearly 40,000 rows, which is more than one change can cancel.
- A position that has changed 200 times can't change again unless its past is rewritten. Only the outcome of a CANCEL or a MOVE has to fit the quotas on entries, so those never stop a cancel if nothing else has been edited.
- A cancelled record still counts toward the quotas, but the rows that a MOVE drops are freed.
- No quota covers all clients together.

### Which refusal comes first
- In a session, a REMOVE with the wrong arguments gets `ERR usage` or `ERR bad name`, ahead of `in_session`.
- `mixed` comes ahead of `exists`, `no_change` and `cancelled`.
- From CHECK and COMMIT, `incomplete` comes first, then `exists` or `stale`, then a conflict, `no_part` or `removed` for the first edit that has one, then `empty` or `full changes`, and then a cycle. If several records are stale, the reply names the one that the session came to first. NAME never gets `full changes`.

### Connections
- Commands may be in either case, but names are case-sensitive. Blank lines are ignored, and so is a last line with no newline, since it may have been cut short.
- A session and its cursors end with their connection. That's closed after an hour of silence, or once replies have backed up and the client has read none for an hour, even if it's still sending.
- A client that hangs up without reading its replies may have its remaining requests dropped. Closing just its sending side is safe.
- When the server closes a connection after `ERR too_long`, `unknown` or `unconfirmed`, replies that are still unread last only a few minutes.
- When the server has no room for another connection, the newcomer gets `ERR full connections`. A silent one isn't dropped to make room.
- A shutdown waits 4 seconds at most for a client that has stalled.
