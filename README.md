# Drawing set issue register
A register of engineering drawings, served over TCP. A drafter stages revised sheets and selects recipients, circulates the sheets to their holders, or brings recipients up to date. The server follows the references through the set that each recipient would then hold, adds the sheets that they need, and refuses an issue that would leave a reference leading nowhere, that relies on a withdrawn detail, or that would send what its CHECK didn't show. A recipient can also hand sheets back.

## Running it
Build it with `stet build`, which writes tmp/main. Then give each drafter a long random token:

    DRAFTERS=ann:change-this-long-token tmp/main --listen 127.0.0.1:7000 --data data

Separate several drafters with commas. The connection isn't encrypted, so use a tunnel on a network that you don't trust. The server makes no backups, and says so as it starts (`stet doc BACKUPS`). After the first start, set `DATA_THERE=1`, or a mistyped `--data` begins an empty register in which labels can be used again.

Connect with any line-based client, such as `nc 127.0.0.1 7000`. Here `>` marks what you type, and `5/A-501` means detail 5 on sheet A-501.

    > OPEN change-this-long-token
    OK ann
    > RECIPIENT acme
    OK
    > RECIPIENT bolt
    OK
    > STAGE A-101 A 5/A-501
    OK
    > STAGE A-501 A 5
    OK
    > SELECT acme bolt
    OK
    > COMMIT
    OK 1

A-501 gains detail 6, and goes only to acme. So bolt is on the withdrawal list, with no replacement yet.

    > STAGE A-501 B 5 6
    OK
    > SELECT acme
    OK
    > COMMIT
    OK 2
    > SUPERSEDED A-501
    LIST 1
    bolt A

When A-101 comes to refer to that detail, the server adds A-501 for bolt. It also finds a mistake.

    > STAGE A-101 B 6/A-501 7/A-501
    OK
    > SELECT bolt
    OK
    > CHECK
    LIST 6
    broken bolt A-101 7/A-501 no-such-detail
    withdraw acme A-101 A outstanding B
    deliver bolt A-101 B chosen
    deliver bolt A-501 B needed-by A-101
    withdraw bolt A-101 A replaced B
    withdraw bolt A-501 A replaced B
    > STAGE A-101 B 6/A-501
    OK
    > COMMIT
    OK 3
    > DELIVERIES 3 bolt
    OK 1
    > FETCH 1 100
    LIST 2 end
    bolt A-101 B chosen
    bolt A-501 B needed-by A-101

**The weekly issue** needs no SELECT. With CIRCULATE, each revised sheet goes to those who hold an older revision of it. Both hold A-501, and first acme alone is sent S-201.

    > STAGE S-201 A 1
    OK
    > SELECT acme
    OK
    > COMMIT
    OK 4
    > STAGE A-501 C 5 6 7
    OK
    > STAGE S-201 B 1 2
    OK
    > CIRCULATE ON
    OK
    > CHECK
    LIST 6
    deliver acme A-501 C update
    deliver acme S-201 B update
    withdraw acme A-501 B replaced C
    withdraw acme S-201 A replaced B
    deliver bolt A-501 C update
    withdraw bolt A-501 B replaced C
    > COMMIT
    OK 5

**A catch-up** needs no sheets. Acme missed A-101 B. It now misses S-201 C too, which refers to a detail that's then dropped, despite CHECK's warning. UPDATE sends it all that can go, and CHECK says what can't.

    > STAGE S-201 C 1 2 7/A-501
    OK
    > SELECT bolt
    OK
    > COMMIT
    OK 6
    > STAGE A-501 D 5 6
    OK
    > SELECT acme
    OK
    > CHECK
    LIST 4
    stranded S-201 7/A-501
    deliver acme A-501 D chosen
    withdraw acme A-501 C replaced D
    withdraw bolt A-501 C outstanding D
    > COMMIT
    OK 7
    > UPDATE acme
    OK
    > CHECK
    LIST 3
    blocked acme S-201 B C
    deliver acme A-101 B update
    withdraw acme A-101 A replaced B
    > COMMIT
    OK 8

**A return** takes effect at once, as an issue of its own. Bolt has finished, and hands its sheets back. It can't return A-501 alone, since its other sheets refer to it.

    > RETURN bolt A-501
    ERR broken 6/A-501 on A-101 would lead nowhere for bolt
    > RETURN bolt A-101 A-501 S-201
    OK 9
    > WITHDRAWALS 9
    OK 2
    > FETCH 2 100
    LIST 3 end
    bolt A-101 B returned B
    bolt A-501 C returned D
    bolt S-201 C returned C
    > SUPERSEDED A-501
    LIST 0
    > QUIT
    BYE

## The protocol
A request is one line of words, which ends in LF or CRLF. The reply is `OK …`, or `ERR code explanation`, or `LIST n` followed by n lines. `BYE` comes before the server closes a session. After OPEN, a line can have 400,000 bytes, and you can pause for up to 8 hours, even partway through a line or a reply. src/refusal.stet explains each code but `denied`, which ends a connection that doesn't begin with a valid OPEN.

| Request | What it does, or each line of its list |
|-|-|
| `OPEN token`, `QUIT` | Begin and end the session |
| `RECIPIENT name` | Adds a recipient, who holds nothing yet |
| `STAGE sheet label item…` | Puts a new revision in the draft. Each item is a detail, or a reference as `detail/sheet` |
| `INCLUDE sheet` | Puts an issued sheet in the draft, to go at its current revision |
| `UNSTAGE sheet`, `DISCARD` | Take a sheet out of the draft, or empty it |
| `SELECT recipient…` | Says who gets all of the draft's sheets |
| `CIRCULATE ON`, `CIRCULATE OFF` | Say whether each of the draft's sheets also goes to everyone who holds an older revision of it. It's off in a new draft |
| `UPDATE recipient…` | Says who gets the current revision of each superseded sheet that they hold. A staged revision counts as current |
| `DESELECT recipient…` | Undoes both SELECT and UPDATE |
| `DRAFT` | `staged sheet label`, `included sheet`, `selected recipient`, `updated recipient` or `circulate on` |
| `CHECK` | `broken recipient sheet reference cause`, then `blocked recipient sheet old-label current-label`, then `stranded sheet reference`, and then the issue's lists, with `deliver` or `withdraw` before each line |
| `COMMIT` | Records the issue, empties the draft, and gives the issue's number |
| `RESUME` | Allows edits and COMMIT again after a refusal (see below) |
| `RETURN recipient sheet…` | Records that the recipient has handed those sheets back, and gives that issue's number |
| `DELIVERIES issue [recipient]` | Opens a cursor on `recipient sheet label reason` |
| `WITHDRAWALS issue [recipient]` | Opens a cursor on `recipient sheet old-label status current-label` |
| `FETCH cursor count`, `CLOSE cursor` | Read up to 10,000 lines, after `LIST n more` or `LIST n end`. A cursor closes itself at its end |
| `SUPERSEDED sheet` | `recipient label`, for everyone who still holds an old revision |
| `HOLDINGS recipient` | `sheet label current`, or `sheet label outstanding current-label` |
| `SHOW sheet label` | `detail name` or `reference detail/sheet` |
| `REVISIONS sheet` | `label issue`, oldest first |
| `SHEETS`, `RECIPIENTS`, `ISSUES` | `sheet current-label`; `name`; `issue time drafter` |

- A delivery's reason is `chosen` if the sheet is in the draft and the recipient is selected. Otherwise it's `update` if it replaces a held revision, and the sheet is circulated or the recipient is updated. Otherwise it's `needed-by S` if sheet S refers to a detail on it that the recipient lacks, or `follows S` if the recipient's old revision refers to a detail that S no longer has. A sheet that the server adds isn't circulated.
- A `blocked` sheet is a superseded one that an updated recipient keeps, since no choice of sheets would let it go without a broken reference. It stays outstanding, and doesn't stop COMMIT. A sheet in the draft is never left out this way, so INCLUDE a blocked sheet and CHECK to see what stops it.
- A `stranded` reference is to a detail that the draft drops: one that's on a staged sheet's last issued revision, but not on the staged one. It's on the current revision of a sheet that isn't staged, whether or not anyone holds that, and after the issue that sheet couldn't be sent to anyone. These lines are in sheet order and then in SHOW's order, and count toward no limit. They only warn, so they don't stop COMMIT, cause `changed` or get recorded.
- COMMIT gets `ERR empty` if nobody would be sent anything, or if a staged revision would go to nobody.
- A broken reference's cause is `no-such-sheet`, `no-such-detail` if the recipient wouldn't hold the detail, or `withdrawn-detail` if the reference is on a delivered sheet and the recipient would hold the detail only on a superseded revision.
- A withdrawal's status is `replaced` if the issue delivers the new revision, `returned` if the issue is a return, and otherwise `outstanding`. A return's two labels may be the same.
- A returned sheet counts as never held, so CIRCULATE and UPDATE don't send it unless a reference needs it. It stays in the register, and can be sent again. A RETURN is one line, which has room for all that a recipient holds. It gets `ERR missing` for a sheet that the recipient doesn't hold, and `ERR broken` for one that a sheet which it keeps refers to. It leaves the draft and its CHECK alone, works during a hold, and neither starts nor ends one.
- After a CHECK that gave a list, COMMIT gets `ERR changed` if another drafter's issue, or anyone's RETURN, means that it would make a delivery that wasn't on that list. Send CHECK to see the new list, and RESUME. An accepted STAGE, INCLUDE, UNSTAGE, SELECT, UPDATE, DESELECT, CIRCULATE, DISCARD or COMMIT makes the session forget its CHECK, even if the draft is left as it was. With no CHECK to compare, COMMIT goes ahead.
- Once an edit of the draft has been refused, COMMIT gets `ERR held` until you send RESUME or DISCARD. So a script with a mistake in it can't issue what's left.
- Once any COMMIT or an unknown command has been refused, every well-formed edit but DISCARD gets `ERR held` too, and changes nothing. So a script's next issue isn't merged into a refused one. Send RESUME first, and then mend the draft. A blank line holds nothing.
- After OPEN, a line with a carriage return between two of its words gets `ERR syntax`, and isn't carried out. Whatever its first word, even RETURN, it holds the draft as an unknown command does.
- If a COMMIT gets `ERR unsure` or no reply, send the same issue again, after DISCARD if it's in the same session. That's safe, since its labels would be refused as `used`, and nobody is sent a revision that they hold. A draft that's sent again has no CHECK, so check it again too. ISSUES can't tell you that it failed, because it leaves out an issue that's still being saved. A RETURN can be sent again too, and gets `ERR missing` if the first was saved. In either case, first see whether anyone has since returned or sent those sheets, since you would undo that.

Names are letters, digits, `-`, `.` and `_`, in either case: up to 32 for a sheet or a recipient, and 16 for a label or a detail. A register has room for 10,000 sheets and 1,000 recipients, and a sheet for 250 details and 250 references. NOTES.md has the other limits. The whole register is kept in memory as well as on disk, which takes about 4 GB once 1,000 recipients each hold 10,000 sheets with the longest names. Every issue's lists are kept too, so it grows with each issue. A session keeps its CHECK too, which takes about 60 MB for 400,000 deliveries. On that full register, an issue to everyone takes the server to about 5 GB, and a CHECK in which every sheet is blocked for everyone takes it to 11 GB.

## Known limits
- **Labels have no order.** A sheet's current revision is the one that was issued last. So if you lose a draft and stage it again, it can supersede a later revision that someone issued meanwhile. Look at REVISIONS first.
- **A STAGE with its label left out takes the first detail as the label.** `STAGE ROOF 1 2 3` is revision 1, with details 2 and 3.
- **When memory is nearly full, a CHECK, a COMMIT or a RETURN can lose the connection and the draft,** with no reply. That can happen once three quarters of the machine's memory (or of `STET_MEMORY`) is used, and other sessions' CHECKs count toward it.
- **Two accidents to the data folder can lose confirmed issues.** If the journal is cut short after the server is killed, the server starts without the last issue, and only its log says so. And the folder mustn't be moved or replaced while the server runs.
- **A heavy catch-up with blocked sheets can stop all writes for longer than the 3 minutes in NOTES.md.** One for 100 holders took 112 seconds, and a draft can update 1,000.
- **A single sheet can be too large to circulate,** since every reference in its holders' sets counts toward the issue's limit. If it gets `ERR limit`, SELECT its holders in batches instead.

## What's proved, checked and tested
**Proved of every change to the register,** including any command that's added later (src/promises.stet):
- Every reference in a recipient's set leads to a detail that the recipient holds. A revision counts as held until it's replaced or returned, even once it's listed as outstanding.
- Nobody is sent a sheet that refers to a detail which isn't on the current revision of the sheet that it names. A later issue may still drop that detail.
- Everyone who held a sheet when it was revised is on that issue's withdrawal list. So whoever still holds an old revision is on the list of the issue that brought out the current one.
- Except in a return, a recipient's set changes by exactly its delivery list, and only to current revisions. Its withdrawal list has just the revisions that the issue supersedes or replaces.
- In a return, the recipient is sent nothing, and loses exactly the revisions on its withdrawal list. Each line has the label that it held, and the current one.
- An issued revision or an issue's lists are never changed, added to or removed, and no sheet gets a label that it has had before.

**Proved of a draft** (src/outcomes.stet). CHECK works out a plan of the issue, and lists it. The first three rules are true both of that plan and of what COMMIT records:
- A selected recipient is sent each of the draft's sheets that it doesn't hold at the newest revision. A holder of an older revision of one is sent it too, if the draft is circulated or the holder is updated. An updated recipient is also sent the newest revision of each of its other superseded sheets, if any choice of sheets would let that go.
- They're sent no other sheet that the issue could do without. Nobody else is sent anything.
- Each delivery's reason is true, and a sheet that it names is in the same delivery.
- A recipient has broken references exactly when no choice of sheets would work for it. Each one that's reported is broken in the plan, for the cause that's given, and none is missed unless the recipient has over 1,000. That such a plan adds the right sheets for its references is only tested.
- The blocked sheets in CHECK's plan are just the superseded ones that an updated recipient holds and isn't sent.
- The stranded references that are found for CHECK (src/stranded.stet) are exactly those on the current revisions of unstaged sheets that lead to a current detail now, and wouldn't after the issue. Their order, that none is repeated, and that CHECK prints them are only tested.
- After a circulated issue, nobody holds an old revision of a sheet that was in its draft.
- An updated recipient keeps a superseded sheet only if no choice of sheets could have replaced it.
- Someone who isn't selected gets a sheet that they don't hold at any revision only if another sheet in their set refers to it.
- COMMIT issues the revisions just as they were staged. It refuses a draft that's out of date, sends nothing or has a staged revision that goes to nobody. Any other draft without a broken reference can be refused only as `held`, `changed` or `limit`. That a draft within the limits isn't refused as `limit` is only tested.
- While a session remembers a CHECK, its COMMIT sends nobody a revision that wasn't in that CHECK's plan. It's refused as `changed` only if the draft is neither out of date nor broken, and needs a delivery that wasn't in that plan.
- A session remembers the plan that CHECK last listed, until an edit or a COMMIT is accepted.
- An edit changes just the sheet or the recipients that it names, in the way that it says, and one that's refused leaves the draft as it was.
- No COMMIT gets past a hold (`ERR held`), and no request but RESUME or DISCARD ends one.
- A COMMIT that's refused, for any reason, leaves the draft as it was and starts a hold on edits. During that hold, every edit but DISCARD gets `ERR held`, and the draft stays just as it was until RESUME or DISCARD. That a malformed COMMIT or an unknown command starts one too is only tested.

**Proved of a return** (src/returns.stet and src/session.stet):
- It's the next issue, and has no deliveries. It takes just the named sheets out of that recipient's set, and its withdrawal list has just those. Nobody else's set changes, and nor does any sheet's current revision.
- It's refused as `missing` if the recipient is unknown or doesn't hold one of the sheets, or else as `broken` if a revision that it would keep refers to one. Neither refusal changes the register, and any other return is accepted.
- It leaves the session's draft and CHECK as they were, and doesn't end a hold.

**Also proved:**
- No request is carried out before a token is accepted.
- A reply that's been written to the connection goes out before the next request is carried out. That each reply is written at once is only tested.
- The list behind SUPERSEDED has exactly those who hold an old revision.

**Where the proofs stop:**
- They begin with a parsed request and end with the register's rows or a plan, so they say nothing about the text that's read or sent.
- The rules on a session cover one request at a time. That it keeps its draft, CHECK and hold from one request to the next, even after a refusal, is only tested.
- They don't rule out a panic, running out of memory or a failure to save. So a COMMIT or a RETURN that the rules accept may still get `ERR down`, `ERR unsure` or no reply, and in the last two cases it may have been recorded.
- They trust Stet's store, and its check of a token. Most of them also suppose that the register began empty and that only this program has changed it.

**Also checked on every change,** which isn't saved if the check fails: that the references in each changed set lead somewhere, that the holders of each revised sheet are on the withdrawal list, that sets change as their lists say, and that revisions, labels and lists stay as they were issued. That these checks let a sound issue through is only tested.

**Only tested:**
- Against a model that tries every choice of sheets: the lines of CHECK, and that COMMIT then records the same ones, that the reasons lead back to a chosen sheet or an update, what `changed` and `empty` name, and, with and without returns, the lines of cursors, HOLDINGS, SUPERSEDED, SHEETS, SHOW and REVISIONS.
- By drawn scripts: which requests get `ERR held`, and that a refused draft reads the same until RESUME or DISCARD.
- By drawn lines: that spacing doesn't change how a line is read, and that a carriage return between two words refuses it and holds the draft.
- By examples: parsing, that a session gives its own draft, or a RETURN's own names, to the proved code, the other replies, which edits are refused, that RETURN works during a hold, where the limits lie, an issue's drafter and time, and drafters who commit or return at once.
- On a simulated clock: that a session outlasts a pause of under 8 hours between requests, in a line or in a reply, how long a stranger gets, and that a shutdown takes under 4 seconds.
- By timing the built server: that a reissue isn't slowed by the references on the old revisions of its chosen sheets.
- By slow/full_register.stet, which the gate doesn't run: that an issue to 1,000 recipients who each hold 10,000 sheets is saved.
- By simulated crashes and disk faults: that an issue or a return is saved whole or not at all, and that a confirmed one is kept.
