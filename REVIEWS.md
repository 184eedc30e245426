# Reviews

## 2027-01-08, at 8f08843
I found two bugs, and both are about speed in a large session. I found no wrong answer, no panic and no commit that the server lost.

### Bugs
Each was seen on a `stet build`, with one client that sent its requests without waiting, well within every quota.

**1. A change made of many REPLACEs takes a minute and a half, where SETs take 0.2 s.** This is how an engineer would renumber a catalogue.
- Input: add the parts `old-0` to `old-9999` and `new-0` to `new-9999`, and 500 products. Put each old part in one position, 20 to a product. Commit that ten times, from January 1 of 2017 to 2026, with the quantities 1 to 10. Then send `BEGIN 2027-03-01`, and `REPLACE old-i new-i` for each i.
- Right: a few seconds at most. The 10,000 SETs that give the same SHOW take 0.2 s, and the commit takes 0.25 s.
- Seen: 96 s. The first thousand took 1 s, and the last thousand 21 s. With one commit in place of the ten, it took 50 s.

**2. In a large draft, small reads are a thousand times slower than outside it.** This is how an engineer would check each product before committing.
- Input: add `bolt`, `rivet` and the products `asm-0` to `asm-4999`. Put `bolt` in positions 1 to 3 of each, in ten commits as above. Send `BEGIN 2027-03-01`, one `REPLACE bolt rivet`, and then `TOTALS asm-i 2027-03-01` for each i.
- Right: a few seconds at most. Each reply has one row, and nothing is edited between them. After COMMIT, the same 5,000 requests take 0.07 s.
- Seen: 75 s. In another draft of 15,000 lines, 5,000 PRODUCTS took 61 s, against 0.05 s after its commit.

### For the owner to decide
I saw each of these. The notes or a ticket allow the first four, but they could hurt a user.
1. **A draft can fill someone else's part after a REMOVE.** Ann sends `BEGIN 2027-03-01`, `ADD bracket part` and `SET bracket 10 rivet 8`. Bo removes `bracket`, which looks unused, adds his own `bracket`, and commits it to `bike`. Ann's COMMIT succeeds, and every bike has eight rivets. Her only sign is `bike` in the reply. A refused ADD holds up a commit to prevent just this.
2. **Moving a change later and then back doesn't restore it.** A change has bolts in position 50 for May, and rivets in position 60 from July. `MOVE M 2027-06-15` and then `MOVE M 2027-05-01` lose the bolts, and start the rivets two months early. The second MOVE replies `OK 0`.
3. **Nothing says which record keeps a part in use** (the open question in NOTES.md). After a named change has replaced `wheeel` on all of its days, REMOVE gets `ERR in_use`, while LINES and PRODUCTS get `OK 0`. That stays so after an unnamed change clears the position, though the CANCEL then gets `ERR conflict`. So NOTES.md's "An unnamed change frees it" is true only of one that's made in place of the named one.
4. **Another's REMOVE alters an open session's answers.** If `trike` is emptied and removed after my BEGIN, my `PRODUCTS bolt` stops listing it, but my `REPLACE bolt rivet` gets `ERR no_part trike`, a part that I didn't name.
5. **One client took the server to 1.7 GB,** where README.md says up to 1 GB. It had 16 cursors on a draft that moved 19,999 rows, with 40-character names and 25 entries in each position. Its commit succeeded.
6. **A pause in the middle of a line loses the draft.** 35 seconds was enough, and no `ERR` came. NOTES.md mentions only an hour of silence. A last `COMMIT` with no newline is also dropped with no reply.

These gaps, which the owner has settled, are as described: `CLOSE wheel 10` for a CLEAR holds up nothing, an older draft can use a replaced part again, and a record of 21,000 rows can be cancelled only after a MOVE.

### What else I tried
- A million random requests from three connections, with kills and restarts, against a model that I wrote separately. They had every command, names that begin with one another, and dates at both ends of the calendar, around 1970 and on a leap day. Every reply agreed.
- Bad dates and numbers, lines of 1,024 and 1,025 bytes, CRLF, control bytes, a byte-order mark and an HTTP request.
- Twenty kills and shutdowns while eight clients made named commits. All 46,467 confirmed ones were kept, and no record was apart from its edits.
- A cancel with all 500,000 entries used, and a session and a cursor kept open while the store filled.
- A second server on the same folder is refused, even through a link. A journal that's replaced while in use gets `ERR not_saved`. One that's damaged, empty, missing, or cut short after a clean stop, stops the startup. One that's cut short after a kill opens with what's left, and only the log says so, which is the store's way.
