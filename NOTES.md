# Notes

## Open questions about the spec
- **What happens to someone who holds a superseded sheet, but wasn't selected for the issue?** The spec puts everyone on the withdrawal list, and also says that contractors often hold different revisions. So they're listed as `outstanding`, are sent nothing, and count as holding the old revision until an issue replaces it. Taking it away with no replacement would break the references that lead to it.
- **May a new sheet rely on a revision that its recipient was told to withdraw?** Today it may, since a reference is judged by what the recipient holds. Say that WALL B drops detail 5, and bolt is listed as `outstanding` for WALL A. A later PLAN that refers to `5/WALL` can still go to bolt, and CHECK gives no warning. If bolt has thrown WALL A away, that reference leads nowhere. The alternative is to refuse a delivered sheet that refers to a detail which is no longer current.
- **Should COMMIT refuse an issue that has changed since its CHECK?** Today it works the issue out afresh. So if someone revises an included or a needed sheet in between, recipients are sent a revision that the drafter never saw. Only a staged sheet is refused as `outdated`. The alternative is to refuse until the drafter checks again.
- **How long may one issue keep other writers waiting?** The limit on references doesn't count the old revisions of sheets that the server adds by itself. Bringing 24 recipients up to date that way, with 10,000 sheets of 250 references each, took 38 seconds. With 50 recipients and 2,000 sheets of 20, it took one. Counting those references would shorten the wait, but would refuse some issues that go through today.
- **Who may use the register?** The spec names only drafters. An issue can't be undone, so a session takes a drafter's token. Every drafter may do everything, and recipients don't connect.
- **Can a sheet be cancelled, or a recipient removed?** The spec has neither, so neither can be done.

## Rules that must always hold
1. After an issue, every reference in a recipient's set leads to a detail that the recipient holds.
2. Everyone holding a superseded sheet appears on its withdrawal list.
3. An issued revision never changes, and its label is never reused.
4. A recipient is sent what the drafter chose and what its references need, and nothing else. Nobody is sent a superseded revision.
5. The lists tell the truth: a recipient's set changes by exactly what its delivery and withdrawal lists say.
6. An issue is recorded whole or not at all, and one that was confirmed is never lost.

## Other rules
- Every staged or included sheet goes to every selected recipient who doesn't already hold that revision. To send different sheets to different people, make several issues.
- A recipient's old revision isn't replaced just for being old. It stays until it's chosen, or a reference needs the new one.
- An issue's withdrawal list has the revisions that it supersedes or replaces. One that was superseded earlier and is still held is in SUPERSEDED and HOLDINGS, and isn't repeated in each later issue.
- An issue that would send nobody anything is refused, so a revision can't be recorded without going to someone.
- Labels needn't be in any order. A sheet's current revision is the one that was issued last. Two sheets may have the same label.
- Sheets, labels and details are shown in upper case, and recipients in lower case.
- Staging a sheet again replaces what the draft had for it. A detail or a reference that's repeated counts once.
- If another issue revises a sheet after you staged it, CHECK and COMMIT refuse the draft until you stage that sheet again or unstage it.
- A reply is sent before the next request is carried out, even if a client sends many at once.
- A draft and its cursors belong to one connection, and are lost when that ends. A session ends after 8 hours of silence, or at a line of over 32,768 bytes.
- CHECK lists 1,000 broken references for each recipient, and then says `more-broken recipient`.
- A session can have 16 cursors open. A draft can select 100 recipients, and stage 500,000 details and references in all.
- An issue's lists can have 500,000 lines, and its recipients' resulting sets 20,000,000 references in all. An issue of that size can take 20 seconds, or more in the case above, during which other writes wait.
