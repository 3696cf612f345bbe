# Reviews

## 2027-01-07, at 2c1c843 (after RETURN was added)
**No bug found.** The gaps that could hurt a user are below, for the owner to decide.

### What I tried, on the built server
- README.md's transcript, and the situations in the ticket's six cases, each with a restart.
- 420,000 random steps by two drafters, against a model of my own that tries every choice of sheets. They made 5,874 issues and 8,965 returns, with 975 restarts, and it agreed throughout. It compared refusals' codes, deliveries, withdrawals, blocked sheets and holdings, but not the reasons for deliveries.
- Eight drafters returning and issuing at once, through 30 stops by SIGKILL or SIGTERM. No confirmed issue of 196,649 was lost, and replaying the lists gave everyone's HOLDINGS.
- Strangers, wrong tokens, odd names and bytes, a RETURN cut off before its newline, and the longest line.
- Registers written by two earlier builds, going back to the last of those, a second server through a link, a data file that can't grow, and each data file cut short, damaged or removed.
- 10,000 sheets with up to 250 references each, and 1,000 recipients who each hold 10,000 sheets. A RETURN took under 0.1 seconds on both.

### For the owner to decide, worst first
I saw each of these. The small examples begin as the ticket's cases do: acme holds `WALL A 4 5` and `PLAN A 5/WALL`, bolt holds WALL, and crux holds `ROOF A 1`.

1. **A large package can't be handed back** (an open question in NOTES.md). Issue 1,300 sheets with names like `PRJ1-ARC-ZZ-01-DR-A-00001`, each referring to the one before and the one after. Returning half gets `ERR broken`, and returning all gets `BYE the line is too long`, which also loses the draft. So ordinary match lines are enough to make NOTES.md's "circle". With the longest names, 991 sheets go back and 993 don't.
2. **A mistaken RETURN can't always be put right.** Send `RETURN acme PLAN`, and then circulate `WALL B 4`. It goes through with no warning, though PLAN still refers to detail 5. Sending PLAN again then gets `ERR broken`, until one of the two is revised. That follows rule 7, but the ticket says that a returned sheet "can be sent again".
3. **An edit that changes nothing turns off CHECK's protection** (in README.md). Ann sends `INCLUDE ROOF`, `SELECT bolt` and CHECK, which shows ROOF A. Bob issues ROOF B. Ann repeats `SELECT bolt` and commits, and bolt is sent ROOF B, which she never saw.
4. **A resent RETURN can take a revision that wasn't handed back** (in README.md). After `RETURN bolt WALL`, send bolt WALL B, and repeat the RETURN as if its reply had been lost. It records `bolt WALL B returned B`, so bolt would be told of no later revision.
5. **A catch-up that sends nothing can stop all writes for minutes** (accepted in NOTES.md, at about 3 minutes). I updated 100 holders of one blocked sheet that would bring 9,990 others, with up to 250 references each. COMMIT took 112 seconds to say `ERR empty`, and another drafter's RETURN waited as long. That suggests about 19 minutes for 1,000 holders, which I didn't run.
6. **One sheet can be too large to circulate** (the limit is in NOTES.md). With 201 holders of 2,000 sheets of 50 references each, circulating one gets `ERR limit the issue is too large, so send fewer sheets or select fewer recipients`. The draft has one sheet and selects nobody, so that advice can't be followed.
7. **When memory is nearly full, a RETURN can lose the draft.** README.md warns only of a large COMMIT. With `STET_MEMORY` at 400 MB, and 100 recipients holding 10,000 sheets with the longest names, returning one sheet resets the connection. With 2 GB filled likewise, it gets `ERR down` and keeps the draft. The register is unchanged either way.
8. **Two accidents to the data folder lose confirmed issues, and the server still starts.** Both are the store's behavior.
   - After a SIGKILL, cut the journal 100 bytes before the end of its records. The last issue is gone, its label can be staged again, and only the log says that bytes were removed. After a clean stop, the same cut is refused with exit code 4.
   - Move the folder while the server runs, and put a copy in its place. Two RETURNs sent at once got `OK`, and were missing after a restart. In another run, a COMMIT 15 seconds after the move was rightly refused.

NOTES.md's other question also stands: `RETURN acme WALL` gets `ERR broken` while acme keeps PLAN. The ticket doesn't list that refusal, but SPEC.md's first rule needs it, so I'd keep it.
