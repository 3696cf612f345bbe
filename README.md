# Drawing set issue register
A register of engineering drawings, served over TCP. A drafter stages revised sheets and selects recipients. The server follows the references through the set that each recipient would then hold, adds the sheets that they need, and refuses an issue that would leave a reference leading nowhere.

## Running it
Build it with `stet build`, which writes tmp/main. Then give each drafter a long random token:

    DRAFTERS=ann:change-this-long-token tmp/main --listen 127.0.0.1:7000 --data data

Separate several drafters with commas. The connection isn't encrypted, so use a tunnel on a network that you don't trust.

Connect with any line-based client, such as `nc 127.0.0.1 7000`. Here `>` marks what you type, and `5/A-501` means detail 5 on sheet A-501.

    > OPEN change-this-long-token
    OK ann
    > RECIPIENT acme
    OK
    > RECIPIENT bolt
    OK
    > STAGE A-101 A 5/A-501
    OK
    > STAGE A-501 A 5
    OK
    > SELECT acme bolt
    OK
    > COMMIT
    OK 1

A-501 gains detail 6, and goes only to acme. So bolt is on the withdrawal list, with no replacement yet.

    > STAGE A-501 B 5 6
    OK
    > SELECT acme
    OK
    > COMMIT
    OK 2
    > SUPERSEDED A-501
    LIST 1
    bolt A

When A-101 comes to refer to that detail, the server adds A-501 for bolt. It also finds a mistake.

    > STAGE A-101 B 6/A-501 7/A-501
    OK
    > SELECT bolt
    OK
    > CHECK
    LIST 6
    broken bolt A-101 7/A-501 no-such-detail
    withdraw acme A-101 A outstanding B
    deliver bolt A-101 B chosen
    deliver bolt A-501 B needed-by A-101
    withdraw bolt A-101 A replaced B
    withdraw bolt A-501 A replaced B
    > STAGE A-101 B 6/A-501
    OK
    > COMMIT
    OK 3
    > DELIVERIES 3 bolt
    OK 1
    > FETCH 1 100
    LIST 2 end
    bolt A-101 B chosen
    bolt A-501 B needed-by A-101
    > QUIT
    BYE

## The protocol
A request is one line of words. The reply is `OK …`, or `ERR code explanation`, or `LIST n` followed by n lines. `BYE` comes before the server closes a session. src/refusal.stet explains each code but `denied`, which ends a connection that doesn't begin with a valid OPEN.

| Request | What it does, or each line of its list |
|-|-|
| `OPEN token`, `QUIT` | Begin and end the session |
| `RECIPIENT name` | Adds a recipient, who holds nothing yet |
| `STAGE sheet label item…` | Puts a new revision in the draft. Each item is a detail, or a reference as `detail/sheet` |
| `INCLUDE sheet` | Puts an issued sheet in the draft, to go at its current revision |
| `UNSTAGE sheet`, `DISCARD` | Take a sheet out of the draft, or empty it |
| `SELECT recipient…`, `DESELECT recipient…` | Say who gets the draft's sheets |
| `DRAFT` | `staged sheet label`, `included sheet` or `selected recipient` |
| `CHECK` | `broken recipient sheet reference cause`, and then the issue's lists, with `deliver` or `withdraw` before each line |
| `COMMIT` | Records the issue, empties the draft, and gives the issue's number |
| `RESUME` | Allows a COMMIT again after a refusal (see below) |
| `DELIVERIES issue [recipient]` | Opens a cursor on `recipient sheet label reason` |
| `WITHDRAWALS issue [recipient]` | Opens a cursor on `recipient sheet old-label status current-label` |
| `FETCH cursor count`, `CLOSE cursor` | Read up to 10,000 lines, after `LIST n more` or `LIST n end`. A cursor closes itself at its end |
| `SUPERSEDED sheet` | `recipient label`, for everyone who still holds an old revision |
| `HOLDINGS recipient` | `sheet label current`, or `sheet label outstanding current-label` |
| `SHOW sheet label` | `detail name` or `reference detail/sheet` |
| `REVISIONS sheet` | `label issue`, oldest first |
| `SHEETS`, `RECIPIENTS`, `ISSUES` | `sheet current-label`; `name`; `issue time drafter` |

- A delivery's reason is `chosen` by the drafter, `needed-by S` if sheet S refers to a detail on it that the recipient lacks, or `follows S` if the recipient's old revision refers to a detail that S no longer has.
- A withdrawal's status is `replaced` if the issue delivers the new revision, and otherwise `outstanding`.
- Once a COMMIT, an edit of the draft or an unknown command has been refused, COMMIT gets `ERR held` until you send RESUME or DISCARD. So a script with a mistake in it can't issue what's left.
- If a COMMIT gets `ERR unsure` or no reply, look in ISSUES. It's also safe to send the same issue again, since its labels would be refused as `used`, and nobody is sent a revision that they hold.

Names are letters, digits, `-`, `.` and `_`, in either case: up to 32 for a sheet or a recipient, and 16 for a label or a detail. A register has room for 10,000 sheets and 1,000 recipients, and a sheet for 250 details and 250 references. NOTES.md has the other limits. The whole register is kept in memory as well as on disk, which takes about 4 GB once 1,000 recipients each hold 10,000 sheets with the longest names.

## What's proved, checked and tested
**Proved:**
- No command changes or removes an issued revision or an issue's lists, or gives a sheet a label that it has had before.
- Given a drawing set, the reference check reports something exactly when a reference leads nowhere. It reports nothing wrongly, and short of its limit it misses nothing.
- Given a recipient's set with no broken references, the sheets that are added to the drafter's choice can't be done without. They're also enough, if any choice of current sheets would be.
- Given those sheets and what a recipient holds, the delivery list has just the ones that it lacks at their current revisions. The withdrawal list has every revision that the issue supersedes or replaces, and none that's current or isn't held.
- The list behind SUPERSEDED has exactly the recipients who are recorded as holding an old revision of the sheet.
- An edit that's refused leaves the draft as it was.

**Checked on every change,** which isn't saved if the check fails:
- Every reference in a recipient's set leads to a detail that the recipient holds.
- Everyone who held a sheet that the issue revises is on the issue's withdrawal list.
- A recipient's set changes just as its lists say, and only to current revisions.

**Only tested:** that CHECK and COMMIT give the proved functions the right sets, which is compared with a model that tries every choice of sheets. So are parsing, the wording of replies, signing in, cursors, the limits, drafters who commit at once, and that an issue is saved whole and survives a crash.
