# Notes

## Open questions
None.

## Rules that must always hold
README.md explains the words that these use.

1. With no damage, every live message reads back exactly, with any two drives missing. However many
   are missing, so does every live message that isn't lost.
2. A read never returns wrong bytes, within the odds that README.md gives, and but for its one
   exception. If it can't recover them, it says so.
3. A deleted or dropped message is gone: its id finds nothing, and parity is as if its space held
   zeros.
4. A message lies whole in one column, and never on top of another. No put or move makes it share an
   offset of a stripe with one that's listed as beyond repair.
5. Reading or deleting a message touches only its own byte range of each column, whatever is
   damaged, and a part read only up to 4 KiB past each end of the part. A rebuild or a drop may also
   read whole, and correct, any message whose bytes it uses.
6. Consolidation takes the emptiest eligible stripes first, and never leaves a live message
   unprotected.
7. The reports of space and traffic account for every byte.
8. A message is given up only if it's lost, and only by `drop_lost` or `drop_lost_for`. One that was
   found beyond repair stays listed until it's recovered or given up.
9. Whatever drives have failed, dropping the lost messages and then rebuilding each missing drive
   gives a store that again survives any two failures. With a scrub of everything first, that holds
   whatever was damaged, and no damage is left on any drive.
10. Damage never spreads. A message that's safe, by README.md's limit, reads back exactly, and still
    does after any scrub, rebuild or consolidation, or another message's delete or drop.
11. The store finds damage only by reading its drives.
12. Nothing reads or writes a drive while it's unplugged.
13. Plugging a drive back in never costs a message that could be read before. It's refused only if
    the drive missed a drop, or the put of a message that's still live and can't be read, and never
    for a delete. With no damage and at most two failed drives, README.md's steps after a failure
    give up mail only in stripes where an unplugged drive missed a put or a drop.

## Other rules
**Placing messages**
- Ids count up from 1. An empty message has an id, but no location, and is never lost.
- A new message goes in the open stripe's fullest column that has room. If it would share an offset
  there with a listed message, it closes the stripe, as one that doesn't fit does.
- A deleted message's space isn't used again until its whole stripe is empty. Then a closed stripe
  is released, and the open one starts over. The number that was released last is the first to be
  used again, and a drop releases the lowest first.
- Column c of stripe s is on drive (s + c) mod the number of drives. Drives never fill up.
- Until missing drives are back, a new message has no more protection than older ones do. Any damage
  to the parity that a put or a move adds to counts toward that message's limit.

**Consolidation**
- A closed stripe below the threshold is eligible if emptying it would give room back when its turn
  comes. That's judged as if nothing were beyond repair, so a move that has to close the open stripe
  can add to the waste.
- A stripe is judged once in a call. So with a threshold above 50%, a call can take a fuller stripe
  while an emptier one that it passed over has just become worth emptying.
- It never empties the stripe that's open when it begins. Of equally empty stripes, the lowest
  number goes first.
- It doesn't read a stripe with a listed message. Neither that stripe, nor one where it finds a
  message beyond repair, counts toward `max_stripes`.

**Damage and lost messages**
- A mask of zero is accepted, and changes no byte.
- A get or a delete tries again each time, even if the message is listed. Bytes that pass its
  checksum are never refused, and no neighbor is checked first. Only the chunks that were fetched
  are corrected.
- A `get_range` of all of a message's bytes counts as a whole get. Nothing recovers a listed message
  while it has a lost byte.
- A call that's refused with `BeyondRepair` keeps its traffic and its corrections. Any other refusal
  changes nothing, not even the traffic.
- A scrub leaves parity as it is at the offsets of a chunk that it can't recover, and of a message
  that has a lost byte. Dropping that message writes new parity there.
- A drop leaves the missing drives missing. If it finds another message beyond repair, it lists that
  one, and the new parity takes in its bad chunks as they were fetched. That keeps its neighbors
  safe. The parity is right once it's dropped too.

**Drives**
- Failing a drive that has failed does nothing, and nor does rebuilding or plugging in one that
  isn't missing.
- A rebuild is refused even for a lost message on another drive. The failure is `TooManyMissing` if
  any byte is lost, and otherwise `BeyondRepair`, with the lowest listed id. One that finds messages
  beyond repair stops at their stripe. A refusal leaves an unplugged drive its bytes.
- Plugging in needs, and reads whole, each live message whose put the drive missed, and each that
  its parity covers at the offsets of a drop that it missed. It checks them, but corrects nothing,
  and takes none off the list. It's refused with `TooManyMissing` if one has a lost byte, and
  otherwise with `BeyondRepair` if any can't be read, which lists all of those and has the lowest
  id. Other lost messages don't matter. With no damage, it's never refused if every other missing
  drive went missing before this one. The drive keeps its damage, but for the bytes that are written
  afresh.
- Before `drop_lost_for` counts a needed message that's only listed, it reads that again, as repair
  traffic, and doesn't count it if that succeeds. It gives up only messages that were lost before
  the call, so damage that nobody had found can still keep the drive out afterward.
- Once drives have been plugged back in, a damaged message is also tried as it would be worked out
  with them missing again. So such a store can recover a few messages that another would refuse.

**Traffic**
- Updating parity counts as a read and a write. A rebuild writes each of the drive's columns whole,
  with its zeros.
- The first fetch of a message from its own drive counts toward the get, delete or consolidation
  that made it, even if the bytes turn out to be damaged. Working out a missing or damaged message
  is repair traffic, and a correction writes each damaged chunk whole.
- All of a drop's traffic is repair traffic. It reads each other message that shares offsets with a
  lost one, writes new parity at the lost ones' offsets, and zeroes those that are on a drive that's
  there. It reads nothing of a stripe whose P and Q are both missing.
- Plugging in writes each offset of the puts, deletes and drops that the drive missed once, and
  first reads parity that it adds to. A stripe that was released or opened in the meantime is
  cleared, which moves no bytes.
