# Dated parts list changes
This server keeps a manufacturer's bills of materials, which say what each product is made of on each date. You can ask it what goes into a product on a build date, how many of each part that takes, and where a part is used. Engineers use it to schedule changes, and it checks each one against all the others, across all the dates that it covers. Clients send it lines of text over TCP.

This page uses a few words in a particular way:
- An **assembly** is a part that contains other parts, and a **product** is a part that's finished and sold.
- A **position** is a numbered place in an assembly's parts list. On any day it's empty, or holds some quantity of one part. A **line** of the list says what a position holds from one day to another.
- A **draft** holds the edits that you've made but not yet saved, and only you can see it. You open a **session** to work on one, and **commit** it to save all of its edits together, as one **change**.
- A **record** is what the server keeps of a change that you gave a name. It has a row for each position and period that the change altered, with the old and new contents, so that you can later look the change up, move it to another date or cancel it.

## Running it
Build the server and start it. It keeps everything in the folder that `--data` names.

    stet build
    tmp/main --listen 127.0.0.1:7000 --data data

There's no sign-in or encryption, so anyone who can reach the port can read and change everything.

In another terminal, connect with `nc 127.0.0.1 7000`, and type what follows each `>`. The examples run in order on a new server. The first describes a bike from January 2027. Its position 10 holds two wheels and its position 20 holds five bolts, and each wheel has four more bolts.

    > ADD bike product
    OK
    > ADD wheel part
    OK
    > ADD bolt part
    OK
    > BEGIN 2027-01-01
    OK
    > SET bike 10 wheel 2
    OK 0
    > SET bike 20 bolt 5
    OK 0
    > SET wheel 10 bolt 4
    OK 0
    > COMMIT
    OK 1
    bike 2027-01-01

From March, the wheel takes rivets, in a change that's named ECO-1. The reply to SET shows what they displace. EXPAND opens a cursor, numbered 1, from which NEXT reads the draft's tree. Each row gives a level, a position, a part, its quantity there, and how many that comes to for one bike. COMMIT names the products affected, and TOTALS shows that 100 bikes built in February still need their bolts.

    > ADD rivet part
    OK
    > BEGIN 2027-03-01
    OK
    > NAME ECO-1
    OK
    > SET wheel 10 rivet 6
    OK 1
    wheel 10 bolt 4 2027-03-01 9999-12-31
    > EXPAND bike 2027-03-01
    OK 1
    > NEXT 1
    OK 3
    1 10 wheel 2 2 branch
    2 10 rivet 6 12 leaf
    1 20 bolt 5 5 leaf
    > COMMIT
    OK 1
    bike 2027-03-01
    > TOTALS bike 2027-02-28 100
    OK 2
    bolt 1300
    wheel 200

The rivets will come a month late, so you put the change off until April, and then look at its record.

    > BEGIN 2027-03-01
    OK
    > MOVE ECO-1 2027-04-01
    OK 1
    wheel 10 rivet 6 2027-03-01 2027-03-31
    > COMMIT
    OK 1
    bike 2027-03-01
    > SHOW ECO-1
    OK 1
    wheel 10 bolt 4 rivet 6 2027-04-01 9999-12-31

**Moving a change later and then back doesn't restore the rows that were dropped.** Say that a change adds a bolt for May alone, and a rivet from July. Moving it to June 15 drops the bolt's row from the record. Moving it back to May 1 then starts the rivet in May, and the bolt stays lost, with no warning. So send `SHOW` and the change's name before you commit a move.

## What's proved, and what's only tested
Stet's prover has checked these rules for every input, assuming that the store's tables work as documented:
- No command can make an assembly contain itself, on any date.
- A position holds at most one part on any day.
- A part's total is the exact sum of its quantities along every path.
- A commit that's accepted makes all the edits in its draft and no others, and displaces only what its session reported.
- After an edit is refused, its change can't be saved until you acknowledge that with RESUME.
- A new record says exactly what its change altered. If nothing else is edited, a cancel that's accepted puts all of that back, however the change has been moved.

It's also proved that a commit names just the products that it affects, that REPLACE swaps every use of a part, and that REMOVE never takes a part that's on a saved parts list. Those three proofs rely on the server's lookup of where a part is used, which is only tested.

The proofs cover the code that works out an answer or makes an edit. Reading requests, wording replies, keeping a session between requests and saving to the disk are only tested. So are the rows that a cursor shows, and how the server copes with crashes, slow clients and a lack of memory. [The proofs in detail](#the-proofs-in-detail) says where each proof stops.

## The protocol
A request is one line of words. The reply is `OK`, or `ERR` and a reason. A command that has rows replies `OK n`, followed by n rows. Dates are `yyyy-mm-dd`. A period includes its first and last days, and with no last day it runs to 9999-12-31.

| Parts and totals | What it does | Rows |
|-|-|-|
| `ADD name kind` | Adds a finished `product`, or any other `part`. Either can be an assembly | |
| `MARK name kind` | Changes its kind | |
| `REMOVE name` | Removes a part that isn't in use, and frees its name. It's saved at once, and is refused in a session | |
| `PARTS [after-name]` | Lists a page of parts | `name kind` |
| `LINES assembly [after-position]` | Lists a page of its parts list, for all dates | `assembly position part quantity first last` |
| `TOTALS assembly date [count]` | Totals everything below it, to build `count` of it | `part total` |
| `PRODUCTS part first [last]` | Finds the products that contain it in the period | `product first-day` |

A part is in use if it has a parts list or is on one, on any date, or if cancelling an active change would make it so again. Someone else's draft or cursor doesn't count. An edit means the parts that had its names when it was made, and a MARK doesn't make a part a different one. A draft needs the assembly of each edit, and the part that each puts in. If one of those is then removed, its CHECK and COMMIT get `ERR no_part` while the name is missing, and `ERR removed` while it belongs to a part that the session didn't add. The session's own ADD mends that, and RESUME doesn't.

| Changes | What it does | Rows |
|-|-|-|
| `BEGIN first [last]` | Opens a session, whose edits cover this period. Its reads show its draft | |
| `DATES first [last]` | Sets the period for the edits that follow | |
| `SET assembly position part quantity` | Fills a position | what it displaces, as in LINES |
| `CLEAR assembly position` | Empties a position | the same |
| `REPLACE old-part new-part` | Replaces every use in the period, and keeps the quantities | the same |
| `NAME name` | Names the change, so that its commit saves a record of its net effect. The last one accepted counts | |
| `SHOW` | Lists the session's net effect so far, by assembly, position and date. An empty position is `- 0` | `assembly position old-part old-quantity new-part new-quantity first last` |
| `RESUME` | Acknowledges that an edit was refused, so that the rest can be committed | |
| `CHECK` | Answers as COMMIT would now, but saves nothing | `product first-day` |
| `COMMIT` | Saves all the edits together, and names the products affected | the same |
| `ABORT` | Discards the session | |

| Named changes | What it does | Rows |
|-|-|-|
| `CHANGES [after-name]` | Lists a page of records. A `status` is `active` or `cancelled` | `name first-day status` |
| `SHOW name` | Lists the whole record | as in a bare SHOW |
| `CANCEL name` | In a session, puts each row's old contents back on its days. The record stays, and its name stays taken | what it displaces, as in LINES |
| `MOVE name date` | In a session, puts back the days before a later date and drops them from the record, or extends the rows that begin on the first day back to an earlier one | the same |

A record's first day is the earliest in it, and a position's adjoining days with the same old and new contents make one row. CANCEL and MOVE are edits, which are browsed, checked and committed like any others, but they ignore the session's dates. A day that's put back must still hold the row's new contents, and a day that's added must hold its old ones, whoever put them there. A MOVE looks for no other uses of a replaced part, and one that would leave no days gets `ERR bad date`.

| Cursors | What it does | Rows |
|-|-|-|
| `EXPAND assembly date [count]` | Opens a cursor on the tree below it, and replies `OK cursor` | |
| `USED part date` | The same for the tree above it | |
| `NEXT cursor [rows]` | Reads on, depth first. It's 100 rows by default, and fewer only at the end | `level position part quantity extended shape` |
| `SKIP cursor [level]` | Skips the branch under the latest row, or what's left under its ancestor at that level | |
| `CLOSE cursor` | Closes it | |

`extended` is the quantities along the path multiplied together, or `overflow`. `shape` is `branch`, `leaf` or, only in a draft, `cycle`. In a where-used row, `part` is the assembly, and `position` is in that assembly.

| `ERR` | Meaning |
|-|-|
| `conflict assembly position date` | Another change takes effect there within the edit's period, or was committed there after the session began, or that day doesn't hold what a record expects |
| `cycle date part…` | On that day each of these would contain the next, and the last would contain the first |
| `in_use name` | That part can't be removed, because a parts list names it or a CANCEL would bring it back |
| `removed name` | A part that the draft needs has been removed, and someone else has added another with its name |
| `incomplete` | An edit was refused, and RESUME hasn't been sent since |
| `empty` | The change has a name, but no net effect |
| `stale name` | Since the session began, another commit has altered a record that it cancels or moves |
| `cancelled name` | That change has been cancelled |
| `mixed` | A session can't both have a name and cancel or move a change |
| `usage …`, `bad argument` | The arguments are wrong |
| `no_part name`, `no_change name`, `exists name`, `no_cursor`, `no_session`, `in_session` | What the request needs isn't there, or is there already |
| `overflow` | A total is 2^127 or more |
| `full quota` | See the limits below |
| `too_complex` | There are too many dates to check in so large a structure. Use shorter periods |
| `busy` | The work took over 30 seconds, or the server is overloaded. Nothing changed |
| `not_saved` | The disk or the memory is full or failing. Nothing changed, and the session stays open |
| `unconfirmed` | The write may or may not have been saved. The connection closes |
| `unknown` | The line's first word isn't a command. The connection closes, unless it has had a reply that begins with `OK` |
| `too_long` | The line has over 1,024 bytes. The connection closes |

**A refused edit holds up its change.** CHECK and COMMIT then answer `ERR incomplete` until RESUME, so a script that doesn't read its replies can't save half of a change. In a session, each of these counts as a refused edit:
- A SET, CLEAR, REPLACE, NAME, CANCEL or MOVE that gets any `ERR`.
- A BEGIN or a DATES that does, since later edits would get the wrong dates.
- An ADD or a MARK that does, so that a script whose new name is taken doesn't fill someone else's part, even one of the same kind. If you did mean that part, send RESUME.
- A REMOVE, which is always refused there, since it may have been meant as a CLEAR.
- A mistyped command, since it may have been meant as an edit. It leaves the session, draft, dates and cursors as they were.

A refused read or cursor command never holds up a commit, even if it's a slip for an edit, such as `CLOSE wheel 10`. SHOW and CHANGES are reads. Nothing that was refused before the session began holds it up either, so **a script that's meant to be run twice should put its ADDs before its BEGIN.** An ADD or a MARK that succeeds is saved at once, even while a change is held up, and ABORT doesn't undo it.

## Limits
A part's or a change's name is 1 to 40 of `A-Z a-z 0-9 - _ . /`. Positions go from 1 to 9,999, and quantities are whole numbers from 1 to 10^9, so count glue or wire in a small unit such as grams or millimetres.

There's room for 100,000 `parts` and 500,000 `entries`, with 200 in one `position`, where an entry is a day on which a position changes. There's room for the records of 100,000 `changes`, with 500,000 rows in all. A change may have 20,000 `edits`, of which a CANCEL or a MOVE uses one for each row that it alters. If a record has too many rows to cancel, or its cancel is `too_complex`, MOVE it later in steps first. A connection may have 16 `cursors`. NEXT reads up to 1,000 rows, and a page has about as many.

A client has an hour to send more, even partway through a line, and an hour to read more of any replies that are waiting for it. Within that hour, a script may send 80 MB of requests before it has to read.

With those quotas full, the slowest commit that we tried took about 3 seconds, a REMOVE took up to 0.6 seconds, and the server took up to 1 GB for one client. Inputs that were made to be awkward have reached 7.5 seconds and 1.9 GB. Small writes can add up too: thousands of REMOVEs in a store with large records take minutes, and so do thousands of one-line commits that each put in a large assembly. An open session or cursor keeps the version of the data that it began with in memory, so close the ones that you've finished with.

The server may use the memory that `STET_MEMORY` gives it, as in `STET_MEMORY=2G`, or else all that the machine or its container has. From about two thirds of that, a request that there's no room for gets `ERR not_saved`, even if it's a read, and can be sent again when there's room. A refused edit needs a RESUME, as usual. Some shortages can't be answered:
- **A connection that has to grow can still be reset,** and lose its draft. The server checks for room before an edit or a long reply, but that's an estimate, and it doesn't cover requests that a script has sent ahead. With seven eighths of the memory in use, or 2 GB held by that connection, any request may do this. If it was a COMMIT, look to see whether it was saved.
- **A write that's stopped when it may already have been saved** gets `ERR unconfirmed`. A COMMIT that saved nothing doesn't, unless there's no room even to find that out.
- **The server reads less than 80 MB ahead** when memory is short, so a script that never reads may have to wait.

## The proofs in detail
These are proved for every input, assuming that the store's tables work as documented:
- **No assembly contains itself on any date.** A new store has no cycle, and no command can add one. Data that's on the disk already isn't searched again at startup. That a reported cycle is real, and is the earliest, is only tested.
- **One part at a time.** No two lines of a position share a day.
- **A total is the exact sum over every path** in that day's parts lists, and TOTALS leaves out no part below the assembly. That it lists no other part is only tested.
- **A commit that's accepted makes all the edits in its draft, and touches no other position or day.** Each edit displaces just what its session reported, whatever has been committed since. A SET or a CLEAR adds just one edit to the draft, as asked, for the session's dates.
- **A draft is saved only against the assemblies that it meant to edit, and the parts that it meant to put in.** A draft remembers which part had each name when an edit first needed it, and a commit that's accepted finds those very parts. That a new part can be told from every earlier one is checked on every write. That only the session's own ADD takes a removed part's place is only tested.
- **A position accepts a valid edit** from SET, CLEAR or REPLACE. That's one whose days hold what it expects to displace, whose parts exist and are the ones that it meant, and which has room for two more entries. Each line of a REPLACE is such an edit in its turn, however many there are. The session can still refuse it, as when the draft is full, and so can the commit's other checks.
- **A line that gets `ERR unknown` alters no draft, dates or cursor.** That the connection stays open, once it has had an `OK`, is only tested.
- **A refused edit holds up its change,** which can't be saved until RESUME. In a session, that's a line that isn't a command, or an ADD, MARK, REMOVE, BEGIN, DATES, SET, CLEAR, REPLACE, NAME, CANCEL or MOVE that doesn't get `OK`. Nothing else holds up a change. That RESUME does release it is only tested.
- **A new record says exactly what its commit altered.** Each row is true on all of its days, and no position and day that changed is left out. A record's first day and status, and that its rows join adjoining days and don't overlap, are only tested.
- **A cancel or a move alters only its record's positions, and only days that hold what the record expects.** That's proved of the record as the session saw it. Refusing the commit if the record has changed since is only tested.
- **Moving a change any number of times and then cancelling it restores every position on every day,** if each step is accepted and nothing else is edited meanwhile. A very large cancel can be refused (see Limits). The proof takes the steps one straight after another, so taking them through sessions and commits is only tested.
- **A REMOVE alters no parts list, no record and no other part,** and one that gets `no_part` or `in_use` removes nothing. No part is removed from within a session, or while cancelling an active change would put it back in use.

The next four rest on the where-used index, in which the server looks up a part's uses. They're proved **if that lookup gives the right lines,** which is only tested (src/state.tests).
- **A change names every product that it affects, and no others,** each with its first day. A product is affected on a day if the change alters what some position holds on that day, in its own parts list or further down.
- **PRODUCTS names just the products that contain the part** in the period, or are that part, each with its first day.
- **A REPLACE swaps every use of the old part** that its session has in the period, keeps the quantities, and edits nothing else. That its commit is refused if someone has added a use since is only tested.
- **A REMOVE leaves no saved parts list naming its part,** on any date, and a part that exists and isn't in use can be removed. That a draft can't then commit a use of that part is tested, and checked on every write.

The proofs are about the steps that work out an answer or make an edit. For all of the rules above, these jobs around those steps are only tested:
- **Keeping a session between requests.** That includes giving edits the dates from BEGIN or DATES, showing them in its reads, leaving nothing behind of a REPLACE that's refused or a request that's cut short, and handing the whole draft and its name to COMMIT.
- **Saving.** A confirmed write is kept, a refused one saves nothing, even if it ran out of memory, and no crash leaves half a change, or a record without its edits.
- **Accepting a valid request,** except where a rule says so, and choosing the `ERR` for any other.
- **Reading requests and writing replies.** That includes choosing the version of the data to read, telling a product from another part, and listing rows in order, in pages and without repeats.

**Nothing is proved about the rows of a cursor** (EXPAND, USED, NEXT and SKIP), including their quantities. They're only tested, and so is a bare SHOW.

Some things are checked at run time. On every write, parts lists name only parts that exist, no part that's in use is removed, a new part can be told from every earlier one, no record is removed, every row belongs to a record, and the count of entries is right. The searches for cycles, totals and products each take an order of visits from code that isn't proved, and check on every call that it was good enough.

## The tests
To check everything, run `stet prove --thorough`, and then `stet test --thorough --scripts`. The scripts in slow/ take minutes, so they're run by hand, as the top of each one shows.

- src/scenes/ and src/main.tests run the whole server on a simulated network, disk and clock, with racing commits, crashes and disk faults. src/talk.tests does so with slow clients, and slow/pauses.py tries those by a real clock.
- src/model/ compares the server with a plain day-by-day model. It covers the replies to edits, names, cancels, moves, removals, slips and commits, and PARTS, LINES, TOTALS, PRODUCTS, CHANGES, SHOW and cursors with skips, both inside a session and after a restart.
- src/client.tests reaches `ERR busy` by cutting a request short. No test really works for 30 seconds or overloads the server.
- test/memory.py runs the built server out of memory. test/largest.py runs it on large structures and times small requests in a large draft, and slow/full.sh does so with the quotas full. test/readme.py runs this page's examples.

## The code
| In src/ | What it does |
|-|-|
| `talk`, `protocol` | Reads lines, and parses them |
| `client`, `queries`, `cursors` | Carries out requests |
| `replies`, `refusal` | Words the answers |
| `changes` | Drafts a change, and commits it |
| `steps` | Makes one edit, in the same way for a draft and for its commit |
| `records` | Works out a change's net effect, and how to cancel or move it |
| `state`, state/, `schedules` | Holds the saved tables and their rules, with a schedule for each position |
| `saving` | Writes to the store, and finds out whether a write that failed was saved |
| `work`, `memory`, `budget` | Refuses a request that runs out of time, memory or steps |
| `structures`, `cycles`, `totals`, `impact`, `worklist` | Gathers a graph, and finds its cycles, totals and affected products |
| `parts`, `days` | Defines names, quantities and periods |
| `paths`, `amending`, proofs/ | Defines the terms that the claims use, and holds the three longest proofs |
