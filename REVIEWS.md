# Reviews

## 2027-01-08, at 8f08843
I found two bugs, and both are about speed in a large session. I found no wrong answer, no panic and no commit that the server lost.

### Bugs
Each was seen on a `stet build`, with one client that sent its requests without waiting, well within every quota.

**1. A change made of many REPLACEs takes a minute and a half, where SETs take 0.2 s.** This is how an engineer would renumber a catalogue.
- Input: add the parts `old-0` to `old-9999` and `new-0` to `new-9999`, and 500 products. Put each old part in one position, 20 to a product. Commit that ten times, from January 1 of 2017 to 2026, with the quantities 1 to 10. Then send `BEGIN 2027-03-01`, and `REPLACE old-i new-i` for each i.
- Right: a few seconds at most. The 10,000 SETs that give the same SHOW take 0.2 s, and the commit takes 0.25 s.
- Seen: 96 s. The first thousand took 1 s, and the last thousand 21 s. With one commit in place of the ten, it took 50 s.

**2. In a large draft, small reads are a thousand times slower than outside it.** This is how an engineer would check each product before committing.
- Input: add `bolt`, `rivet` and the products `asm-0` to `asm-4999`. Put `bolt` in positions 1 to 3 of each, in ten commits as above. Send `BEGIN 2027-03-01`, one `REPLACE bolt rivet`, and then `TOTALS asm-i 2027-03-01` for each i.
- Right: a few seconds at most. Each reply has one row, and nothing is edited between them. After COMMIT, the same 5,000 requests take 0.07 s.
- Seen: 75 s. In another draft of 15,000 lines, 5,000 PRODUCTS took 61 s, against 0.05 s after its commit.

### For the owner to decide
I saw each of these. The notes or a ticket allow the first four, but they could hurt a user.
1. **A draft can fill someone else's part after a REMOVE.** Ann sends `BEGIN 2027-03-01`, `ADD bracket part` and `SET bracket 10 rivet 8`. Bo removes `bracket`, which looks unused, adds his own `bracket`, and commits it to `bike`. Ann's COMMIT succeeds, and every bike has eight rivets. Her only sign is `bike` in the reply. A refused ADD holds up a commit to prevent just this.
2. **Moving a change later and then back doesn't restore it.** A change has bolts in position 50 for May, and rivets in position 60 from July. `MOVE M 2027-06-15` and then `MOVE M 2027-05-01` lose the bolts, and start the rivets two months early. The second MOVE replies `OK 0`.
3. **Nothing says which record keeps a part in use** (the open question in NOTES.md). After a named change has replaced `wheeel` on all of its days, REMOVE gets `ERR in_use`, while LINES and PRODUCTS get `OK 0`. That stays so after an unnamed change clears the position, though the CANCEL then gets `ERR conflict`. So NOTES.md's "An unnamed change frees it" is true only of one that's made in place of the named one.
4. **Another's REMOVE alters an open session's answers.** If `trike` is emptied and removed after my BEGIN, my `PRODUCTS bolt` stops listing it, but my `REPLACE bolt rivet` gets `ERR no_part trike`, a part that I didn't name.
5. **One client took the server to 1.7 GB,** where README.md says up to 1 GB. It had 16 cursors on a draft that moved 19,999 rows, with 40-character names and 25 entries in each position. Its commit succeeded.
6. **A pause in the middle of a line loses the draft.** 35 seconds was enough, and no `ERR` came. NOTES.md mentions only an hour of silence. A last `COMMIT` with no newline is also dropped with no reply.

These gaps, which the owner has settled, are as described: `CLOSE wheel 10` for a CLEAR holds up nothing, an older draft can use a replaced part again, and a record of 21,000 rows can be cancelled only after a MOVE.

### What else I tried
- A million random requests from three connections, with kills and restarts, against a model that I wrote separately. They had every command, names that begin with one another, and dates at both ends of the calendar, around 1970 and on a leap day. Every reply agreed.
- Bad dates and numbers, lines of 1,024 and 1,025 bytes, CRLF, control bytes, a byte-order mark and an HTTP request.
- Twenty kills and shutdowns while eight clients made named commits. All 46,467 confirmed ones were kept, and no record was apart from its edits.
- A cancel with all 500,000 entries used, and a session and a cursor kept open while the store filled.
- A second server on the same folder is refused, even through a link. A journal that's replaced while in use gets `ERR not_saved`. One that's damaged, empty, missing, or cut short after a clean stop, stops the startup. One that's cut short after a kill opens with what's left, and only the log says so, which is the store's way.

## 2027-01-08, a second review, at 51b5067
I looked where the review above didn't: slow clients, scarce memory and disk, many clients, upgrades, and many small writes to a large store. I found four bugs. Two lose a draft, and two are about speed. I found no wrong answer, no panic and no confirmed commit that was lost. The code is as it was above, and I didn't try that review's two bugs again.

### Bugs
Each was seen on a `stet build`, within every quota.

**1. A script that hasn't read its replies is cut off after about a minute, even while it's still sending.** This is how an import would run from a slow source.
- Input: commit `bolt` to positions 1 to 1,000 of 200 products, from 2027-01-01. On a new connection, send one change a second for 200 seconds, and read nothing until the end. Each is `BEGIN 2027-01-01 2027-01-01`, a NAME, 1,000 SETs that put `rivet` in one product, and COMMIT. That's 4.7 MB in all.
- Right: all 200 are saved and confirmed, as they are when the script has no pauses. README.md says that a script may send 80 MB before it has to read, and NOTES.md that a connection is closed after an hour of silence.
- Seen: the connection was reset after 70 s and 1.6 MB, with no `ERR`. Nine changes were saved, and the script could read the confirmations of only two.
- A reader that pauses, as a pager does, loses its draft too. I sent BEGIN, a SET and 365 TOTALS of a product with 1,000 parts, waited, and sent COMMIT. A wait of 45 s was fine, and one of 75 s got a reset.

**2. When memory is short, COMMIT gets no reply and the draft is lost.**
- Input: start the server with `STET_MEMORY=300M`. Add `bolt` and 1,000 assemblies. Each change puts `bolt` in positions 1 to 20 of them all, from a day later than the last and with a new quantity. After each commit, another connection sends BEGIN and stays open.
- Right: `ERR not_saved`, which README.md gives for full memory, with the session left open, as NOTES.md says of a refused commit. That's what happened when the journal couldn't grow.
- Seen: the 16th COMMIT reset the connection, and its 20,000 edits were gone. Nothing was saved, but the client can't tell that. With `STET_MEMORY=96M` and no other session, the 18th named commit of 20,000 new positions did the same.

Bugs 3 and 4 use one catalogue. It has 40,000 parts, ten to each of 4,000 assemblies. Those positions were set on January 1 of 2023 to 2027, with the quantities 1 to 5, by named changes, so the records have 200,000 rows. The part `platform` holds all the assemblies, and the products `car-0` to `car-4999` each have it in position 1. One client sent the requests without waiting.

**3. Taking back a mistaken import of 5,000 parts takes nearly four minutes.**
- Input: `ADD typo-i part` for 5,000 new names, and then `REMOVE typo-i` for each. None is ever used.
- Right: a few seconds at most. The ADDs take 0.8 s, and so do 5,000 REMOVEs before the changes are committed.
- Seen: 227 s. Each is within README.md's "up to 0.2 seconds", but there's no other way to remove many.

**4. A one-line change to each of 5,000 products takes three minutes.**
- Input: for each car, `BEGIN 2027-04-01`, `SET car-i 1 platform 3` and COMMIT. Only the quantity changes, and nothing contains a car.
- Right: a few seconds at most. Such edits take 0.2 s in one commit, and 5,000 commits that each give a car a plain part take 0.6 s.
- Seen: 176 s.

### For the owner to decide
1. **A commit can take 7.5 s,** where the slowest in README.md took about 3, and every other write waits for it. Mine had 19,200 SETs in 2,400 positions of 199 entries, and 20 REPLACEs of the part in them, on days when it wasn't used. Writes don't get `ERR busy` after 30 s: behind seven such commits, with the server held to one busy core, an ADD waited 55 s.
2. **One client took the server to 1.9 GB,** which is more than item 5 above. It had 16 cursors, each 99,000 levels deep, on a draft that moved 19,999 rows. It kept its connection, and its CHECK succeeded.

### What else I tried
- Over a million requests against a new model, with stores of about 55,000 lines and drafts of up to 4,000 SETs. They had long histories, REPLACE, CANCEL, MOVE, pages of LINES, skips, kills, and sessions and cursors that were kept across many commits. Every reply agreed.
- A journal that couldn't grow, by a limit on file size. COMMIT got `ERR not_saved`, succeeded when it was sent again with room, and was there after a kill.
- A folder from the build before named changes, which opens and works. That build then refuses the newer folder, and leaves its data whole.
- 2,000 clients that each committed at once, a script of 100,000 lines that closed its sending side, and real `ERR busy` replies to CHECK, after which each draft still committed.
- A session and a cursor kept open through 120 commits of 20,000 edits. Memory and the journal stayed level.
- Parts named `-`, `OK`, `../x` and `HTTP/1.1`, tabs, non-breaking spaces, the year 0000, and huge cursor numbers and levels.
