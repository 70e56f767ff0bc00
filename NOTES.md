# Notes

## Open questions
None.

## Rules that must always hold
1. Every live message reads back exactly, with any two drives missing. However many are missing, so
   does every live message that isn't lost.
2. A read never returns wrong bytes. If a byte that it's asked for is lost, it says so.
3. A deleted or dropped message is gone: its id finds nothing, and parity is as if its space held
   zeros.
4. A message lies whole in one column, and never on top of another.
5. Reading, rebuilding, deleting or dropping a message touches only its own byte range of each
   column.
6. Consolidation takes the emptiest eligible stripes first, and never leaves a live message
   unprotected.
7. The reports of space and traffic account for every byte.
8. A message is given up only if it's lost, and only by `drop_lost`.
9. Whatever drives have failed, dropping the lost messages and then rebuilding each missing drive
   gives a store that again survives any two failures.

## Other rules
- Ids count up from 1, and are never used again. An empty message has an id, but no location.
- New messages go to the one open stripe, each in the fullest column that has room. The first
  message that doesn't fit closes that stripe for good.
- A deleted message's space isn't used again until its whole stripe is empty. Then a closed stripe
  is released, and the open one starts over. A released stripe's number is used again.
- A stripe is eligible for consolidation if it's closed to new messages, is filled below a threshold
  that the caller sets, and emptying it would give room back when its turn comes. One that's under
  half full always would.
- A stripe is judged once in a call. So with a threshold above 50%, a call can take a fuller stripe
  while an emptier one that it passed over has just become worth emptying.
- Consolidation never empties the stripe that's open when it begins. Of equally empty stripes, the
  lowest number goes first. It's refused while any drive is missing.
- Column c of stripe s is on drive (s + c) mod the number of drives, so parity rotates among them.
  Drives never fill up.
- A failed drive's bytes are gone for good, and it's rebuilt on a blank replacement.
- Puts are accepted with up to two drives missing, and refused with more. Until the rebuild, a new
  message has no more protection than older ones do.
- A byte of a live message is lost if its drive is missing, and at least two other missing columns
  of its stripe hold parity, or a live message's byte, at that same offset. A message is lost if any
  of its bytes is, so an empty one never is.
- `get`, `get_range` and `delete` fail with `TooManyMissing` just when a byte that they're asked
  about is lost. A call that's refused changes nothing, not even the traffic.
- `drop_lost` gives up all of the lost messages at once, and they're then as if deleted. Every other
  message keeps its id, its place and its bytes, and the missing drives stay missing.
- Rebuilding a missing drive is refused just while some message is lost, even one on another drive.
- Failing a drive that's missing, or rebuilding one that isn't, does nothing.
- Bytes fetched to work out a missing drive's data count as repair traffic, even during a get or a
  delete. Updating parity counts as a read and a write. A rebuild writes each of the drive's columns
  whole, with its zeros. A write that's skipped because its drive is missing isn't counted.
- All of `drop_lost`'s traffic is repair traffic. It reads the other messages at the lost ones'
  offsets, and writes new parity there. A stripe whose P and Q are both missing costs it nothing.
