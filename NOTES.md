# Notes

## Rules that must always hold
Comments in src/ cite these by number.

1. After an issue, even a return, every reference in a recipient's set leads to a detail that the recipient holds.
2. Everyone holding a superseded sheet appears on its withdrawal list.
3. An issued revision never changes, and its label is never reused.
4. A recipient is sent what it's due by SELECT, CIRCULATE or UPDATE and what its references need, and nothing else. So someone who isn't selected gets a sheet that they've never held, or have returned, only if a reference needs it. Nobody is sent a superseded revision.
5. A recipient's set changes by exactly what its delivery and withdrawal lists say. A return lists and takes just the named sheets, from just that recipient.
6. An issue, even a return, is recorded whole or not at all, and one that was confirmed is never lost.
7. Nobody is sent a sheet, for any reason, that refers to a detail which is gone from the current revision of the sheet that it points to. A staged revision counts as current.
8. If a drafter checks a draft and commits it unedited, nobody is sent anything that the check didn't show, whatever other drafters do meanwhile.
9. A draft is refused as broken only if every choice of sheets would leave a broken reference.
10. After a circulated issue, nobody holds an old revision of a sheet that was in its draft.
11. An updated recipient keeps a superseded sheet only if no choice of sheets could have replaced it.
12. After a refused COMMIT, the draft stays just as it was until RESUME or DISCARD.
13. CHECK shows exactly the references that the draft would strand.

## Other rules
These are the ones that neither SPEC.md nor README.md gives.

### Sheets and issues
- Two sheets may have the same label. A sheet can't be cancelled, nor a recipient removed.
- Staging a sheet again replaces what the draft had for it. A detail or a reference that's repeated counts once.
- A recipient keeps an old revision until that sheet is chosen, circulated or returned, the recipient is updated, or a reference needs the new one. A detail that's on both revisions brings no replacement.
- A sheet that the recipient already holds and isn't sent again, even a chosen one, may go on referring to a detail that's only on a superseded revision.
- When a draft's own sheet is broken for an updated recipient, its other superseded sheets are each judged by themselves. CHECK lists those that could go without the broken sheet as deliveries, and not as `blocked`.
- A draft drops a detail if it's on a staged sheet's last issued revision, but not on the staged one. An included sheet isn't staged, so its references can be stranded. `stranded` lines are in sheet order and then in SHOW's order, and never cause `changed` or get recorded.
- A revision that an earlier issue superseded, and that's still held, is in SUPERSEDED and HOLDINGS. A later issue lists it again only if it revises, replaces or returns that sheet.

### Refusals
- If another issue revises a sheet after you staged it, CHECK and COMMIT refuse the draft until you stage that sheet again or unstage it.
- `empty` comes after `broken`, and names a staged revision that would go to nobody only if the draft uses CIRCULATE or UPDATE.
- `changed` comes after any other refusal of the draft. COMMIT compares each delivery's recipient, sheet and label with the latest CHECK that gave a list, even an empty one or one with broken references. Fewer deliveries, other reasons and other withdrawals don't matter.
- A COMMIT that gets `ERR syntax`, `held`, `down` or `unsure` counts as refused, and so holds edits. A held edit gets `ERR held` before any refusal but `syntax`, even if it's over a limit.
- A RETURN is refused for its syntax first, then for an unknown recipient, then for the first named sheet that isn't held, and last as `broken`. The references that count are those on the revisions that the recipient would keep, even superseded ones.

### Lines and sessions
- Only drafters connect, each with a token, and all may do everything.
- Words are separated by spaces, tabs or form feeds. A carriage return before a line's first word or after its last is ignored.
- Sheets, labels and details are shown in upper case, and recipients in lower case.
- A reply is sent before the next request is carried out, even if a client sends many at once.
- A draft, its CHECK and its cursors belong to one connection, and are lost when that ends. A line that's too long ends it, and a line's ending doesn't count toward its size. A full server never ends a session to make room.
- Sending or reading anything restarts a session's 8 hours, but while a reply waits to be read, only reading does. The server sees reading in steps of up to about 360 KB.
- Someone who hasn't signed in has 60 seconds to begin the OPEN line, and then 30 to finish it. It can have 1,024 bytes.
- A shutdown waits up to 4 seconds for an unfinished line or an unread reply.

### Limits
- A session can have 16 cursors open. A draft can select 100 recipients, update or circulate to any number, and stage 500,000 details and references in all.
- CHECK lists 1,000 broken references for each recipient, and then says `more-broken recipient`. Its `blocked` and `stranded` lines count toward no limit, so it can give 10 million and 2.5 million of them. A CHECK that's refused gives none.
- An issue's lists can have 500,000 lines. The resulting sets of everyone who's selected, updated or sent anything can have 20,000,000 references in all. An issue of that size can take 20 seconds, during which other writes wait.
- Two kinds of work count toward no limit, and other writes wait for them too:
  - The old revisions of sheets that the server adds by itself. Bringing 24 recipients up to date that way, with 10,000 sheets of 250 references each, takes about 40 seconds.
  - Blocked sheets. One that would bring 10,000 others, with 48 references each, costs 0.2 seconds for each updated holder, or about 3 minutes for 1,000. With more references it takes longer.
