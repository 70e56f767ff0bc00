# Notes

## Open questions
None.

## Rules that must always hold
1. With no damage, every live message reads back exactly, with any two drives missing. However many
   are missing, so does every live message that isn't lost.
2. A read never returns wrong bytes, within the odds that README.md gives. If it can't recover them,
   it says so. The one exception is a message that's lost to missing drives, whose readable parts
   are returned even where they can't be checked.
3. A deleted or dropped message is gone: its id finds nothing, and parity is as if its space held
   zeros.
4. A message lies whole in one column, and never on top of another.
5. Reading or deleting a message touches only its own byte range of each column, whatever is
   damaged, and a part read only up to 4 KiB past each end of the part. A rebuild or a drop may also
   read whole, and correct, any message whose bytes it uses.
6. Consolidation takes the emptiest eligible stripes first, and never leaves a live message
   unprotected.
7. The reports of space and traffic account for every byte.
8. A message is given up only if it's lost, and only by `drop_lost` or `drop_lost_for`.
9. Whatever drives have failed, dropping the lost messages and then rebuilding each missing drive
   gives a store that again survives any two failures. With a scrub of everything first, that holds
   whatever was damaged, and no damage is left on any drive.
10. Damage never spreads. A message that's safe, by README.md's limit, reads back exactly, and still
    does after any scrub, rebuild or consolidation, or another message's delete or drop.
11. The store finds damage only by reading its drives.
12. Nothing reads or writes a drive while it's unplugged.
13. Plugging a drive back in never costs a message that could be read before.
14. A delete never keeps a drive out. An unplugged drive is refused only if it missed a drop, or the
    put of a message that's still live and can't be read.
15. With no damage and at most two failed drives, README.md's steps after a failure give up mail
    only in stripes where an unplugged drive missed a put or a drop.
16. No put or move makes a message share an offset of a stripe with one that's listed as beyond
    repair.
17. A message that was found beyond repair stays listed until it's recovered or given up.

## Other rules
- Ids count up from 1, and are never used again. An empty message has an id, but no location.
- New messages go to the one open stripe, each in the fullest column that has room. The first
  message that doesn't fit closes that stripe for good. So does one that would share an offset there
  with a message that's listed as beyond repair.
- A deleted message's space isn't used again until its whole stripe is empty. Then a closed stripe
  is released, and the open one starts over. A released stripe's number is used again.
- A stripe is eligible for consolidation if it's closed to new messages, is filled below a threshold
  that the caller sets, and emptying it would give room back when its turn comes. One that's under
  half full always would. That's judged as if nothing were beyond repair, so a move that has to
  close the open stripe can add to the waste.
- A stripe is judged once in a call. So with a threshold above 50%, a call can take a fuller stripe
  while an emptier one that it passed over has just become worth emptying.
- Consolidation never empties the stripe that's open when it begins. Of equally empty stripes, the
  lowest number goes first. It's refused while any drive is missing.
- Consolidation passes over a stripe with a message that's listed as lost, without reading it, and
  one where it finds a message beyond repair. Neither counts toward `max_stripes`.
- Column c of stripe s is on drive (s + c) mod the number of drives, so parity rotates among them.
  Drives never fill up.
- A failed drive's bytes are gone for good, and it's rebuilt on a blank replacement.
- Puts are accepted with up to two drives missing, and refused with more. Until they're back, a new
  message has no more protection than older ones do.
- A byte of a live message is lost if its drive is missing, and at least two other missing columns
  of its stripe hold parity, or a live message's byte, at that same offset. A message is lost if any
  of its bytes is, or if a call has found it beyond repair. An empty one never is.
- Only a whole get, a scrub or a delete recovers a message that was found beyond repair, and not
  while it has a lost byte. A `get_range` of all of its bytes is a whole get.
- `get`, `get_range` and `delete` fail with `TooManyMissing` just when a byte that they're asked
  about is lost, and with `BeyondRepair` when damage stops them. They try again each time, even if
  the message is listed.
- A call that's refused with `BeyondRepair` keeps its traffic and its corrections. Any other refusal
  changes nothing, not even the traffic.
- Bytes that pass a message's checksum are never refused, and no neighbor is checked first.
- A read corrects only the chunks of its own message that it fetched. Damage to a neighbor, to
  parity or to empty space stays until a call that's about those bytes, such as a scrub.
- `drop_lost` gives up all of the listed messages at once, without trying them again, and they're
  then as if deleted. Every other message keeps its id, its place and its bytes, and the missing
  drives stay missing.
- If a drop finds another message beyond repair, the new parity takes in that message's bad chunks
  as they were fetched. That keeps its neighbors safe. The parity is right once it's dropped too.
- Rebuilding a missing drive is refused while some message is lost, even one on another drive. The
  failure is `TooManyMissing` if any byte is lost, and otherwise `BeyondRepair`, with the lowest
  listed id. A rebuild that finds messages beyond repair stops at their stripe.
- A scrub leaves parity as it is at the offsets of a chunk that it can't recover, and of a message
  that's lost to missing drives. Dropping that message writes new parity there.
- A put or a move doesn't check the parity that it adds to, since that would take other columns. Any
  damage there stays until a scrub, and counts toward the limit of the message in its new place.
- A mask of zero is accepted, and changes no byte. Damaging a byte twice with one mask restores it.
- Failing a drive that has failed, or rebuilding one that isn't missing, does nothing.
- An unplugged drive is missing for every call and report, so `drop_lost` gives up messages that
  plugging it in would have saved. Failing it, or a rebuild that succeeds, ends its being unplugged.
  A rebuild that's refused leaves it unplugged, with its bytes.
- Plugging a drive in brings it up to date with the puts, deletes and drops that it missed. It
  writes each of their offsets once, and first reads parity that it adds to. A stripe that was
  released or opened in the meantime is cleared, which moves no bytes.
- For that it needs, and reads whole, each live message whose put it missed, and each that its
  parity covers at the offsets of a drop that it missed. A deleted message is instead kept in
  memory, and folded out of the drive's parity when that's plugged in.
- Plugging in is refused only if a message that it needs can't be read: with `TooManyMissing` if one
  has a lost byte, and otherwise with `BeyondRepair`, which lists all such messages and has the
  lowest id. Other lost messages don't matter. With no damage, it's never refused if every other
  missing drive went missing before it.
- For `drop_lost_for`, a stripe keeps a drive out if the drive needs one of its lost messages. One
  that's only listed as beyond repair is read again first, as repair traffic, and doesn't count if
  that succeeds. It gives up only messages that were listed before the call, so damage that nobody
  had found can still keep the drive out afterward.
- Once drives have been plugged back in, a damaged message is also tried as it would be worked out
  with them missing again. So such a store can recover a few messages that another would refuse.
- Plugging in checks what it reads, but corrects nothing, and takes no message off the list. Damage
  on the drive stays, but for the bytes that are written afresh.
- Bytes fetched to work out a missing drive's data count as repair traffic, even during a get or a
  delete. Updating parity counts as a read and a write. A rebuild writes each of the drive's columns
  whole, with its zeros. A write that's skipped because its drive is missing isn't counted.
- The first fetch of a message from its own drive counts toward the get, delete or consolidation
  that made it, even if the bytes turn out to be damaged. Correcting them is repair traffic, and
  writes each damaged chunk whole.
- All of `drop_lost`'s traffic is repair traffic. It reads each other message that shares offsets
  with a lost one, writes new parity at the lost ones' offsets, and zeroes those that are on a drive
  that's there. It reads nothing of a stripe whose P and Q are both missing.
- A scrub reads each byte of the drives that are there once, and writes just those that it corrects,
  whatever is missing or damaged.
