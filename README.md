# Drawing set issue register
Engineering drawings refer to details on other sheets, and contractors often hold different revisions of them. This server records who holds which revision, so that nobody is left with a reference that leads nowhere.

A drafter stages revised sheets in a *draft*, says who gets them, and commits the draft as an *issue*. The server follows the references through the set that each recipient would then hold, adds the sheets that they need, and refuses the issue if a reference would be broken. For each recipient, it lists the sheets to deliver and the old ones to withdraw.

## Running it
Build the server, and start it with a long random token for each drafter:

    stet build
    DRAFTERS=ann:change-this-long-token tmp/main --listen 127.0.0.1:7000 --data data

Separate several drafters with commas. The connection isn't encrypted, so use a tunnel on a network that you don't trust. After the first start, set `DATA_THERE=1`, or a mistyped `--data` begins an empty register in which labels can be used again. The server makes no backups, and says so as it starts. To make one, stop it and copy the data folder.

## An example
In another terminal, connect with any line-based client, such as `nc 127.0.0.1 7000`. Here `>` marks what you type, and `5/A-501` means detail 5 on sheet A-501. The first issue sends revision A of two sheets to two recipients.

    > OPEN change-this-long-token
    OK ann
    > RECIPIENT acme
    OK
    > RECIPIENT bolt
    OK
    > STAGE A-101 A 5/A-501
    OK
    > STAGE A-501 A 5
    OK
    > SELECT acme bolt
    OK
    > COMMIT
    OK 1

A-501 gains detail 6, and goes only to acme. So bolt is on the withdrawal list, with no replacement yet.

    > STAGE A-501 B 5 6
    OK
    > SELECT acme
    OK
    > COMMIT
    OK 2
    > SUPERSEDED A-501
    LIST 1
    bolt A

When A-101 comes to refer to that detail, the server adds A-501 for bolt. It also finds a mistake.

    > STAGE A-101 B 6/A-501 7/A-501
    OK
    > SELECT bolt
    OK
    > CHECK
    LIST 6
    broken bolt A-101 7/A-501 no-such-detail
    withdraw acme A-101 A outstanding B
    deliver bolt A-101 B chosen
    deliver bolt A-501 B needed-by A-101
    withdraw bolt A-101 A replaced B
    withdraw bolt A-501 A replaced B
    > STAGE A-101 B 6/A-501
    OK
    > COMMIT
    OK 3
    > DELIVERIES 3 bolt
    OK 1
    > FETCH 1 100
    LIST 2 end
    bolt A-101 B chosen
    bolt A-501 B needed-by A-101

### The weekly issue
The weekly issue needs no SELECT. With CIRCULATE, each revised sheet goes to those who hold an older revision of it. Both hold A-501, and first acme alone is sent S-201.

    > STAGE S-201 A 1
    OK
    > SELECT acme
    OK
    > COMMIT
    OK 4
    > STAGE A-501 C 5 6 7
    OK
    > STAGE S-201 B 1 2
    OK
    > CIRCULATE ON
    OK
    > CHECK
    LIST 6
    deliver acme A-501 C update
    deliver acme S-201 B update
    withdraw acme A-501 B replaced C
    withdraw acme S-201 A replaced B
    deliver bolt A-501 C update
    withdraw bolt A-501 B replaced C
    > COMMIT
    OK 5

### A catch-up
A catch-up needs no sheets. Acme missed A-101 B. It now misses S-201 C too, which refers to a detail that's then dropped, despite CHECK's warning. UPDATE sends it all that can go, and CHECK says what can't.

    > STAGE S-201 C 1 2 7/A-501
    OK
    > SELECT bolt
    OK
    > COMMIT
    OK 6
    > STAGE A-501 D 5 6
    OK
    > SELECT acme
    OK
    > CHECK
    LIST 4
    stranded S-201 7/A-501
    deliver acme A-501 D chosen
    withdraw acme A-501 C replaced D
    withdraw bolt A-501 C outstanding D
    > COMMIT
    OK 7
    > UPDATE acme
    OK
    > CHECK
    LIST 3
    blocked acme S-201 B C
    deliver acme A-101 B update
    withdraw acme A-101 A replaced B
    > COMMIT
    OK 8

### A return
A return takes effect at once, as an issue of its own. Bolt has finished, and hands its sheets back. It can't return A-501 alone, since its other sheets refer to it.

    > RETURN bolt A-501
    ERR broken 6/A-501 on A-101 would lead nowhere for bolt
    > RETURN bolt A-101 A-501 S-201
    OK 9
    > WITHDRAWALS 9
    OK 2
    > FETCH 2 100
    LIST 3 end
    bolt A-101 B returned B
    bolt A-501 C returned D
    bolt S-201 C returned C
    > SUPERSEDED A-501
    LIST 0
    > QUIT
    BYE

## The protocol
A request is one line of words, which ends in LF or CRLF. The reply is `OK …`, or `ERR code explanation`, or `LIST n` followed by n lines. `BYE` comes before the server closes a session. src/refusal.stet explains each code but `denied`, which ends a connection that doesn't begin with a valid OPEN.

| Request | What it does, or each line of its list |
|-|-|
| `OPEN token`, `QUIT` | Begin and end the session |
| `RECIPIENT name` | Adds a recipient, who holds nothing yet |
| `STAGE sheet label item…` | Puts a new revision in the draft. Each item is a detail, or a reference as `detail/sheet` |
| `INCLUDE sheet` | Puts an issued sheet in the draft, to go at its current revision |
| `UNSTAGE sheet`, `DISCARD` | Take a sheet out of the draft, or empty it |
| `SELECT recipient…` | Says who gets all of the draft's sheets |
| `CIRCULATE ON`, `CIRCULATE OFF` | Say whether each of the draft's sheets also goes to everyone who holds an older revision of it. It's off in a new draft |
| `UPDATE recipient…` | Says who gets the current revision of each superseded sheet that they hold. A staged revision counts as current |
| `DESELECT recipient…` | Undoes both SELECT and UPDATE |
| `DRAFT` | `staged sheet label`, `included sheet`, `selected recipient`, `updated recipient` or `circulate on` |
| `CHECK` | `broken recipient sheet reference cause`, then `blocked recipient sheet old-label current-label`, then `stranded sheet reference`, and then the issue's lists, with `deliver` or `withdraw` before each line |
| `COMMIT` | Records the issue, empties the draft, and gives the issue's number |
| `RESUME` | Allows edits and COMMIT again after a refusal (see Holds) |
| `RETURN recipient sheet…` | Records that the recipient has handed those sheets back, and gives that issue's number |
| `DELIVERIES issue [recipient]` | Opens a cursor on `recipient sheet label reason` |
| `WITHDRAWALS issue [recipient]` | Opens a cursor on `recipient sheet old-label status current-label` |
| `FETCH cursor count`, `CLOSE cursor` | Read up to 10,000 lines, after `LIST n more` or `LIST n end`. A cursor closes itself at its end |
| `SUPERSEDED sheet` | `recipient label`, for everyone who still holds an old revision |
| `HOLDINGS recipient` | `sheet label current`, or `sheet label outstanding current-label` |
| `SHOW sheet label` | `detail name` or `reference detail/sheet` |
| `REVISIONS sheet` | `label issue`, oldest first |
| `SHEETS`, `RECIPIENTS`, `ISSUES` | `sheet current-label`; `name`; `issue time drafter` |

### Deliveries and withdrawals
A delivery gives the first of these reasons that applies:
- `chosen` means that the sheet is in the draft and the recipient is selected.
- `update` means that it replaces a held revision, and the sheet is circulated or the recipient is updated.
- `needed-by S` means that sheet S refers to a detail on it that the recipient lacks, and `follows S` that the recipient's old revision refers to a detail that S no longer has. A sheet that's added this way isn't circulated.

Nobody is sent a revision that they already hold. COMMIT gets `ERR empty` if nobody would be sent anything, or if a staged revision would go to nobody.

A withdrawal is `replaced` if the issue delivers the new revision, and `returned` if the issue is a return, in which case its two labels may be the same. Otherwise it's `outstanding`, and the recipient still holds the old revision.

### What CHECK finds
- A `broken` reference stops COMMIT. Its cause is `no-such-sheet`, `no-such-detail` if the recipient wouldn't hold the detail, or `withdrawn-detail` if it's on a delivered sheet and the recipient would hold the detail only on a superseded revision.
- A `blocked` sheet is a superseded one that an updated recipient keeps, since no choice of sheets would let it go without a broken reference. It doesn't stop COMMIT. A sheet in the draft is never left out this way, so INCLUDE a blocked sheet and CHECK to see what stops it.
- A `stranded` reference leads to a detail that the draft drops, from the current revision of a sheet that isn't staged. After the issue, that sheet couldn't be sent to anyone. It's only a warning, and is given whether or not anyone holds the sheet.

### Committing what you checked
After a CHECK that gave a list, COMMIT gets `ERR changed` if another issue or a return means that it would make a delivery that wasn't on that list. Send CHECK to see the new list, and then RESUME.

An accepted COMMIT or *edit* (STAGE, INCLUDE, UNSTAGE, SELECT, UPDATE, DESELECT, CIRCULATE or DISCARD) makes the session forget its CHECK, even if it changes nothing. With no CHECK to compare, COMMIT goes ahead.

### Holds
Some refusals put the draft on hold until you send RESUME or DISCARD, so that a script with a mistake in it can't make the wrong issue.
- After a refused edit, COMMIT gets `ERR held`.
- After a refused COMMIT or an unknown command, so does every well-formed edit but DISCARD. Send RESUME first, and then mend the draft.
- A line with a carriage return between two of its words gets `ERR syntax`, and holds the draft as an unknown command does, whatever its first word. A blank line holds nothing.

### Returns
A RETURN gets `ERR missing` for a sheet that the recipient doesn't hold, and `ERR broken` for one that a kept sheet refers to. It leaves the draft and its CHECK alone, works during a hold, and neither starts nor ends one.

A returned sheet counts as never held, so CIRCULATE and UPDATE don't send it unless a reference needs it. It stays in the register, and can be sent again like any other.

### When you can't tell whether it was saved
If a COMMIT gets `ERR unsure` or no reply, send the same issue again, after DISCARD if it's in the same session, and CHECK it again. If the first was saved, its labels are refused as `used`. A RETURN can be sent again too, and gets `ERR missing` if the first was saved. In either case, first see whether anyone has since returned or sent those sheets, since you would undo that. ISSUES can't tell you that an issue failed, because it leaves out one that's still being saved.

### Sizes
Names are letters, digits, `-`, `.` and `_`, in either case. A sheet's or a recipient's can have 32, and a label or a detail's name 16. A register has room for 10,000 sheets and 1,000 recipients, and a sheet for 250 details and 250 references. After OPEN, a line can have 400,000 bytes, which is enough to return a whole set, and you can pause for up to 8 hours, even partway through a line or a reply. NOTES.md has the other limits and the finer rules.

The register is kept in memory as well as on disk, and grows with each issue. It takes about 4 GB once 1,000 recipients each hold 10,000 sheets with the longest names. An issue to all of them takes the server to about 5 GB, and a CHECK in which every sheet is blocked for everyone takes it to 11 GB. A session keeps its CHECK, which takes about 60 MB for 400,000 deliveries.

## Known limits
- **Labels have no order.** A sheet's current revision is the one that was issued last. So if you lose a draft and stage it again, it can supersede a later revision that someone issued meanwhile. Look at REVISIONS first.
- **A STAGE with its label left out takes the first detail as the label.** `STAGE ROOF 1 2 3` is revision 1, with details 2 and 3.
- **When memory is nearly full, a CHECK, a COMMIT or a RETURN can lose the connection and the draft,** with no reply. That can happen once three quarters of the machine's memory (or of `STET_MEMORY`) is used, and other sessions' CHECKs count toward it.
- **Two accidents to the data folder can lose confirmed issues.** If the journal is cut short after the server is killed, the server starts without the last issue, and only its log says so. And the folder mustn't be moved or replaced while the server runs.
- **A heavy catch-up with blocked sheets can stop all writes for longer than the 3 minutes in NOTES.md.** One for 100 holders took 112 seconds, and a draft can update 1,000.
- **A single sheet can be too large to circulate,** since every reference in its holders' sets counts toward the issue's limit. If it gets `ERR limit`, SELECT its holders in batches instead.

## What's proved and what's tested
`stet prove --thorough` checks the proofs, and `stet test --thorough --scripts` runs the tests.

### Proved
**Every change to the register** keeps these rules, even if it comes from a command that's added later (src/promises.stet):
- Every reference in a recipient's set leads to a detail that the recipient holds, and nobody is sent a sheet that refers to a detail which isn't current.
- Everyone who held a sheet when it was revised is on that issue's withdrawal list.
- A recipient's set changes just as its lists say, and it's only sent current revisions.
- An issued revision and an issue's lists never change, and no sheet gets a label twice.

**An issue sends the right sheets** (src/outcomes.stet and src/stranded.stet):
- Each recipient is sent what it's due by SELECT, CIRCULATE or UPDATE, unless that's blocked, and no other sheet that the issue could do without. Each delivery's reason is true. That holds both of CHECK's plan and of what COMMIT records.
- CHECK finds a broken reference for a recipient exactly when every choice of sheets would leave one. It finds just the blocked sheets, the stranded references and, up to 1,000 for each recipient, its plan's broken ones.
- COMMIT issues the revisions as they were staged. It refuses a draft that's broken, is out of date, sends nothing or has a staged revision that goes to nobody, and any other only as `held`, `changed` or `limit`. Where the limits lie is only tested.

**A return** takes just the named sheets, from just that recipient. It's refused only if one isn't held or a kept sheet refers to one, and then it changes nothing (src/returns.stet).

**A session protects its draft** (src/session.stet, src/drafts.stet and src/talk.stet):
- No request is carried out before a token is accepted.
- An edit changes just what it names, and a refused request leaves the draft as it was.
- CHECK's plan is remembered until an edit or a COMMIT is accepted, and COMMIT sends nothing beyond it.
- A refused COMMIT or an unknown command holds edits. No COMMIT gets past a hold, and only RESUME or DISCARD ends one or lets such a draft change.

The proofs begin with a parsed line and end with a plan or the register's rows, so they say nothing about the text that's read or sent. Those on a session cover one request at a time, and that it gives CHECK and RETURN the right draft or names is only tested. The proofs don't rule out a panic, running out of memory or a failure to save. They trust Stet's store and its check of a token, and most suppose that only this program has changed the register. In case something else has, the main rules on references, lists and labels are also checked before each change is saved.

### Only tested
- **A model that tries every choice of sheets** (src/model.tests) is compared with the lines of CHECK, cursors and most queries, with what a broken draft would send, and with what refusals name.
- **The real server on a simulated network, disk and clock** (src/main.tests and src/scenes) is tested for its replies, which edits are refused and which refusals start a hold, that a session keeps its draft, CHECK and hold between requests, drafters who act at once, pauses and shutdown. Simulated crashes and disk faults test that an issue or a return is saved whole or not at all, and that a confirmed one is kept.
- **Examples and generated lines** test the parser, and the checks before a save.
- **The built server** is tested at its limits, and for the speed of a reissue (test/). slow/full_register.stet, which is run by hand, issues to 1,000 recipients who each hold 10,000 sheets.
