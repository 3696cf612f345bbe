# Reviews

## 2027-01-07, at 2c1c843 (after RETURN was added)
**No bug found.** The gaps that could hurt a user are below, for the owner to decide.

### What I tried, on the built server
- README.md's transcript, and the situations in the ticket's six cases, each with a restart.
- 420,000 random steps by two drafters, against a model of my own that tries every choice of sheets. They made 5,874 issues and 8,965 returns, with 975 restarts, and it agreed throughout. It compared refusals' codes, deliveries, withdrawals, blocked sheets and holdings, but not the reasons for deliveries.
- Eight drafters returning and issuing at once, through 30 stops by SIGKILL or SIGTERM. No confirmed issue of 196,649 was lost, and replaying the lists gave everyone's HOLDINGS.
- Strangers, wrong tokens, odd names and bytes, a RETURN cut off before its newline, and the longest line.
- Registers written by two earlier builds, going back to the last of those, a second server through a link, a data file that can't grow, and each data file cut short, damaged or removed.
- 10,000 sheets with up to 250 references each, and 1,000 recipients who each hold 10,000 sheets. A RETURN took under 0.1 seconds on both.

### For the owner to decide, worst first
I saw each of these. The small examples begin as the ticket's cases do: acme holds `WALL A 4 5` and `PLAN A 5/WALL`, bolt holds WALL, and crux holds `ROOF A 1`.

1. **A large package can't be handed back** (an open question in NOTES.md). Issue 1,300 sheets with names like `PRJ1-ARC-ZZ-01-DR-A-00001`, each referring to the one before and the one after. Returning half gets `ERR broken`, and returning all gets `BYE the line is too long`, which also loses the draft. So ordinary match lines are enough to make NOTES.md's "circle". With the longest names, 991 sheets go back and 993 don't.
2. **A mistaken RETURN can't always be put right.** Send `RETURN acme PLAN`, and then circulate `WALL B 4`. It goes through with no warning, though PLAN still refers to detail 5. Sending PLAN again then gets `ERR broken`, until one of the two is revised. That follows rule 7, but the ticket says that a returned sheet "can be sent again".
3. **An edit that changes nothing turns off CHECK's protection** (in README.md). Ann sends `INCLUDE ROOF`, `SELECT bolt` and CHECK, which shows ROOF A. Bob issues ROOF B. Ann repeats `SELECT bolt` and commits, and bolt is sent ROOF B, which she never saw.
4. **A resent RETURN can take a revision that wasn't handed back** (in README.md). After `RETURN bolt WALL`, send bolt WALL B, and repeat the RETURN as if its reply had been lost. It records `bolt WALL B returned B`, so bolt would be told of no later revision.
5. **A catch-up that sends nothing can stop all writes for minutes** (accepted in NOTES.md, at about 3 minutes). I updated 100 holders of one blocked sheet that would bring 9,990 others, with up to 250 references each. COMMIT took 112 seconds to say `ERR empty`, and another drafter's RETURN waited as long. That suggests about 19 minutes for 1,000 holders, which I didn't run.
6. **One sheet can be too large to circulate** (the limit is in NOTES.md). With 201 holders of 2,000 sheets of 50 references each, circulating one gets `ERR limit the issue is too large, so send fewer sheets or select fewer recipients`. The draft has one sheet and selects nobody, so that advice can't be followed.
7. **When memory is nearly full, a RETURN can lose the draft.** README.md warns only of a large COMMIT. With `STET_MEMORY` at 400 MB, and 100 recipients holding 10,000 sheets with the longest names, returning one sheet resets the connection. With 2 GB filled likewise, it gets `ERR down` and keeps the draft. The register is unchanged either way.
8. **Two accidents to the data folder lose confirmed issues, and the server still starts.** Both are the store's behavior.
   - After a SIGKILL, cut the journal 100 bytes before the end of its records. The last issue is gone, its label can be staged again, and only the log says that bytes were removed. After a clean stop, the same cut is refused with exit code 4.
   - Move the folder while the server runs, and put a copy in its place. Two RETURNs sent at once got `OK`, and were missing after a restart. In another run, a COMMIT 15 seconds after the move was rightly refused.

NOTES.md's other question also stands: `RETURN acme WALL` gets `ERR broken` while acme keeps PLAN. The ticket doesn't list that refusal, but SPEC.md's first rule needs it, so I'd keep it.

## 2027-01-07, at c63607f (a second look at the same code)
**No bug found.** There are more gaps for the owner to decide, and those above still stand.

### What I tried, on the built server
- What the last model left out. 90,000 random drafts, of which 23,653 were broken, agreed with a new model on each delivery's reason, the sheets that a broken plan adds, and each broken reference and its cause. So did cursors, up to 16 at once, read a few lines at a time between later issues and returns.
- Scripts with CRLF, tabs, blank lines, a byte order mark, pasted dashes and HTTP lines. Names that are commands or begin with one another, sheets that refer to themselves, and numbers at the edge of their range.
- Clients that type slowly, stop reading, close early, or send 100,000 lines at once. Neither 600 strangers nor a full server cost a drafter their draft.
- Fifteen odd values of `DRAFTERS`, `DATA_THERE` with no register, and the data files' modes.
- A long history: 5,000 circulated issues of about 25 sheets to 30 holders. Each took under 0.1 seconds on average, and the register then took 1.4 GB and 7 seconds to start. A register that had filled its memory started again after SIGTERM and SIGKILL, with every issue.
- A CHECK of 10 million lines, and its COMMIT, at 20 seconds each. Other drafters' reads waited 1.3 seconds at most. SIGTERM during that COMMIT gave `ERR down` and saved nothing. When its connection was reset instead, it was saved, and sending it again gave `ERR empty`.

### For the owner to decide, worst first
I saw each of these. The small examples begin as those above do.

1. **After a refusal, a script's next issue is merged into the refused one.** Send `STAGE TENDER A 9/WALL`, `SELECT acme` and COMMIT (`ERR broken`), and then `STAGE ROOF B 1`, `SELECT crux` and COMMIT (`ERR held`). Mend the mistake with `STAGE TENDER A 5/WALL`, and send RESUME, as the refusal suggests, and COMMIT. Crux is sent TENDER and WALL, and acme is sent ROOF, which neither issue meant. A hold stops only COMMIT, so the edits pile up. DRAFT shows that, but README.md doesn't warn of it.
2. **A draft that's sent again can supersede a later revision** (labels have no order, in NOTES.md). Ann stages `WALL B 4 5`, and Bob circulates `WALL C 4 5`. Her own session would refuse her draft as `outdated`. But if she has lost it, and stages and circulates B from a new one, it's accepted, with `bolt WALL C replaced B`.
3. **A refused CHECK doesn't stop COMMIT** (in README.md). Ann sends `INCLUDE ROOF`, `SELECT bolt` and `CHECK bolt`, which gets `ERR syntax` and starts no hold. Bob issues ROOF B, and her COMMIT sends it to bolt unseen. Likewise, after a mistyped `RETURN blot WALL`, a script goes on to circulate WALL to bolt, as the ticket asks.
4. **An issue can make another sheet impossible to send, with no warning** (allowed by an earlier ticket). After `STAGE WALL B 4` and `SELECT bolt`, CHECK doesn't mention PLAN. Once that's committed, sending PLAN to crux gets `ERR broken`, and WALL is blocked for acme.
5. **Two slips in a STAGE line are issued for good.** With the label left out, `STAGE ROOF 1 2 3` is revision 1, with details 2 and 3. A carriage return with no line feed counts as a space, so `STAGE ROOF B 1`, a CR and `STAGE EAVE A 2` give ROOF the details 1, STAGE, EAVE, A and 2.
6. **There are three ways to lose a draft that README.md and NOTES.md don't give.**
   - A line has 30 seconds to arrive. Sent a character every half second, as by a terminal that sends each key, a long STAGE gets `BYE the connection was idle for too long`.
   - A client that reads nothing of a long reply for 60 seconds, as a pager might, has its connection reset. I saw it with a CHECK of 200,000 lines.
   - Other sessions' CHECKs can fill memory. With `STET_MEMORY` at 400 MB and nothing issued, two sessions each keep a CHECK of 400,000 deliveries. A third one's CHECK resets its connection, with no reply.
