# Notes

## Open questions
- The spec doesn't say which stripes are "eligible" for consolidation. Here a stripe is eligible if
  it's closed to new messages, is filled below a threshold that the caller sets, and emptying it
  would give room back.
- The spec doesn't say whether a failed drive can come back with its data. Here it can't: its bytes
  are gone, and it's rebuilt on a blank replacement.
- Should a message be accepted while drives are missing? Here it is, with up to two missing, since
  refusing mail seemed worse. Until the rebuild, it has no more protection than older messages do.

## Rules that must always hold
1. Every live message reads back exactly, with any two drives missing.
2. A read never returns wrong bytes. If too many drives are gone, it says so.
3. A deleted message is gone: its id finds nothing, and parity is as if its space held zeros.
4. A message lies whole in one column, and never on top of another.
5. Reading, rebuilding or deleting a message touches only its own byte range of each column.
6. Consolidation takes the emptiest eligible stripes first, and never leaves a live message
   unprotected.
7. The reports of space and traffic account for every byte.
