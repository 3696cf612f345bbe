# Notes

## Open questions about the spec
- Should typing keep a session alive while a long reply is waiting to be read? The server takes in nothing until that reply has gone, so for now only reading counts then, and a reply that's left unread for 8 hours ends the session. It sees reading in steps of up to about 360 KB.

## Rules that must always hold
1. After an issue, even a return, every reference in a recipient's set leads to a detail that the recipient holds.
2. Everyone holding a superseded sheet appears on its withdrawal list.
3. An issued revision never changes, and its label is never reused.
4. A recipient is sent what it's due by SELECT, CIRCULATE or UPDATE and what its references need, and nothing else. Nobody is sent a superseded revision.
5. The lists tell the truth: a recipient's set changes by exactly what its delivery and withdrawal lists say.
6. An issue, even a return, is recorded whole or not at all, and one that was confirmed is never lost.
7. Nobody is sent a sheet that refers to a detail which is gone from the current revision of the sheet that it points to. A staged revision counts as current.
8. If a drafter checks a draft and commits it unedited, nobody is sent anything that the check didn't show, whatever other drafters do meanwhile.
9. A draft is refused as broken only if no choice of sheets would work.
10. After a circulated issue, nobody holds an old revision of a sheet that was in its draft.
11. An updated recipient keeps a superseded sheet only if no choice of sheets could have replaced it.
12. Someone who isn't selected gets a sheet that they've never held, or have returned, only if a reference needs it.
13. A return takes just the named sheets out of that recipient's set, and each is on its withdrawal list. Nobody else's set changes.
14. After a refused COMMIT, the draft stays just as it was until RESUME or DISCARD.
15. CHECK shows exactly the references that the draft would strand.

## Other rules
- Every staged or included sheet goes to every selected recipient who doesn't already hold that revision. It also goes to a holder of an older revision, if the draft is circulated or the holder is updated. It's never left out, so if it can't go, the draft is broken.
- A holder of a superseded sheet who isn't sent the new revision is listed as `outstanding`, and keeps the old revision until an issue replaces it or it's returned.
- A recipient's old revision isn't replaced just for being old. It stays until it's chosen, circulated or returned, the recipient is updated, or a reference needs the new one. A detail that's on both revisions brings no replacement.
- Rule 7 covers every delivery, whatever its reason. A sheet that the recipient already holds and isn't sent again, even a chosen one, may go on referring to a detail that's only on a superseded revision.
- When a draft's own sheet is broken for an updated recipient, its other superseded sheets are each judged by themselves. CHECK lists those that could go without the broken sheet as deliveries, and not as `blocked`.
- A committed issue's withdrawal list has the revisions that it supersedes or replaces. One that was superseded earlier and is still held is in SUPERSEDED and HOLDINGS, and isn't repeated in each later issue.
- A draft that would send nobody anything is refused, and so is one with a staged revision that would go to nobody. That comes after `broken`. The refusal names that revision only if the draft uses CIRCULATE or UPDATE.
- A RETURN is refused for its syntax first, then for an unknown recipient, then for the first named sheet that isn't held, and last as `broken`. The references that count are those on the revisions that the recipient would keep, even superseded ones.
- A COMMIT that gets `ERR syntax`, `held`, `down` or `unsure` counts as refused, and so holds edits. A held edit gets `ERR held` before any refusal but `syntax`, even if it's over a limit.
- Labels needn't be in any order. A sheet's current revision is the one that was issued last. Two sheets may have the same label.
- Words are separated by spaces, tabs or form feeds. A carriage return before a line's first word or after its last is ignored.
- Sheets, labels and details are shown in upper case, and recipients in lower case.
- Staging a sheet again replaces what the draft had for it. A detail or a reference that's repeated counts once.
- If another issue revises a sheet after you staged it, CHECK and COMMIT refuse the draft until you stage that sheet again or unstage it.
- COMMIT compares each delivery's recipient, sheet and label with the session's latest CHECK that gave a list, even an empty one or one with broken references. Fewer deliveries, other reasons and other withdrawals don't matter. Any other refusal of the draft comes before `changed`.
- Only drafters connect, each with a token, and all may do everything.
- A sheet can't be cancelled, nor a recipient removed.
- A reply is sent before the next request is carried out, even if a client sends many at once.
- A draft, its CHECK and its cursors belong to one connection, and are lost when that ends. A session ends after 8 hours with nothing sent or read, even partway through a line or a reply, or at a line of over 400,000 bytes, not counting its ending. A full server never ends one to make room.
- Someone who hasn't signed in has 60 seconds to begin the OPEN line, and then 30 to finish it. It can have 1,024 bytes.
- A shutdown waits up to 4 seconds for an unfinished line or an unread reply.
- CHECK lists 1,000 broken references for each recipient, and then says `more-broken recipient`.
- A session can have 16 cursors open. A draft can select 100 recipients, update or circulate to any number, and stage 500,000 details and references in all.
- An issue's lists can have 500,000 lines. The resulting sets of everyone who's selected, updated or sent anything can have 20,000,000 references in all. An issue of that size can take 20 seconds, during which other writes wait. The old revisions of sheets that the server adds by itself aren't counted, so bringing 24 recipients up to date that way, with 10,000 sheets of 250 references each, takes about 40 seconds. That wait is accepted, and has no limit.
- An included sheet isn't staged, so its references can be stranded. CHECK can give 2.5 million `stranded` lines, and gives none if it's refused.
- Blocked sheets count toward no limit, so CHECK can give 10 million `blocked` lines. One that would bring 10,000 others, with 48 references each, costs 0.2 seconds for each updated holder, so a COMMIT for 1,000 of them makes other writes wait about 3 minutes.
