# Notes

## Open questions about the spec
- **What happens to someone who holds a superseded sheet, but wasn't selected for the issue?** The spec puts everyone on the withdrawal list, and also says that contractors often hold different revisions. So they're listed as `outstanding`, are sent nothing, and count as holding the old revision until an issue replaces it. Taking it away with no replacement would break the references that lead to it.
- **Who may use the register?** The spec names only drafters. An issue can't be undone, so a session takes a drafter's token. Every drafter may do everything, and recipients don't connect.
- **Can a sheet be cancelled, or a recipient removed?** The spec has neither, so neither can be done.

## Rules that must always hold
1. After an issue, every reference in a recipient's set leads to a detail that the recipient holds.
2. Everyone holding a superseded sheet appears on its withdrawal list.
3. An issued revision never changes, and its label is never reused.
4. A recipient is sent what the drafter chose and what its references need, and nothing else. Nobody is sent a superseded revision.
5. The lists tell the truth: a recipient's set changes by exactly what its delivery and withdrawal lists say.
6. An issue is recorded whole or not at all, and one that was confirmed is never lost.
