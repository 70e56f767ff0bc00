# Notes

## Open questions
- The spec doesn't say which stripes are "eligible" for consolidation. Here a stripe is eligible if
  it's closed to new messages, is filled below a threshold that the caller sets, and emptying it
  would give room back when its turn comes. One that's under half full always would.
- Should a stripe that was passed over be judged again in the same call? Here it isn't. So with a
  threshold above 50%, a call can take a fuller stripe while an emptier one has just become worth
  emptying. Judging it again frees more stripes in one call, but then they aren't emptied in order
  of fill, and the time can be quadratic. Or eligibility could depend on the stripe alone, such as
  on its having had a deletion, but then a move could add to the waste.
- The spec doesn't say whether a failed drive can come back with its data. Here it can't: its bytes
  are gone, and it's rebuilt on a blank replacement.
- Should a message be accepted while drives are missing? Here it is, with up to two missing, since
  refusing mail seemed worse. Until the rebuild, it has no more protection than older messages do.
- Should a store be able to recover from losing three drives? Here it never takes a put or a rebuild
  again, even if it's empty, and a message that was lost can't be deleted. What's still readable has
  to be copied to a new store. A rebuild could instead drop the lost messages, and list their ids.
- With three or more drives missing, should a get piece a message together? Here it's refused if two
  other missing columns matter anywhere in its range, even where `get_range` could read every part.

## Rules that must always hold
1. Every live message reads back exactly, with any two drives missing.
2. A read never returns wrong bytes. If too many drives are gone, it says so.
3. A deleted message is gone: its id finds nothing, and parity is as if its space held zeros.
4. A message lies whole in one column, and never on top of another.
5. Reading, rebuilding or deleting a message touches only its own byte range of each column.
6. Consolidation takes the emptiest eligible stripes first, and never leaves a live message
   unprotected.
7. The reports of space and traffic account for every byte.

## Other rules
- Ids count up from 1, and are never used again. An empty message has an id, but no location.
- New messages go to the one open stripe, each in the fullest column that has room. The first
  message that doesn't fit closes that stripe for good.
- A deleted message's space isn't used again until its whole stripe is empty. Then a closed stripe
  is released, and the open one starts over. A released stripe's number is used again.
- Consolidation never empties the stripe that's open when it begins. Of equally empty stripes, the
  lowest number goes first. It passes over a stripe whose messages would use up as much room as it
  gives back, and is refused while any drive is missing.
- Column c of stripe s is on drive (s + c) mod the number of drives, so parity rotates among them.
  Drives never fill up.
- With three or more drives missing, puts and rebuilds are refused. A get or a delete still works if
  the message's drive is there, or at most one other missing column has parity or a live message at
  its offsets.
- Failing a drive that's missing, or rebuilding one that isn't, does nothing.
- Bytes fetched to work out a missing drive's data count as repair traffic, even during a get or a
  delete. Updating parity counts as a read and a write. A rebuild writes each of the drive's columns
  whole, with its zeros. A write that's skipped because its drive is missing isn't counted.
