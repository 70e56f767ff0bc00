# stripes

A Stet package that packs small messages of uneven size into shared parity stripes, on simulated
drives in memory. A stripe has a column on each drive: some for data, and two for parity, as in
RAID 6. Each message lies whole in one column, so reading it takes one drive, and rebuilding or
deleting it takes only the same byte range of the others. Any two drives can be missing.
Checksums find bytes that have gone bad quietly, and the parity corrects them. A drive that's only
unplugged can come back without a rebuild.

## Using it
Add it to your project with `stet add PATH/TO/THIS/FOLDER mail/stripes`.

```stet
import mail/stripes { Store }

fn main() {
  var store = Store.new()
  lunch = store.put("Lunch at noon?")
  spam = store.put("You may have won a prize")
  _ = store.delete(spam)

  // The first message is on drive 0, and its stripe's first parity column is on drive 8.
  store.fail_drive(0)
  store.fail_drive(8)
  if store.get(lunch) is some(message) { Console.print(message.utf8_lossy()) }
  Console.print("{store.traffic.repair.bytes_read} bytes fetched for the repair")  // 14
  Console.print("{store.space().wasted_bytes()} bytes wasted")                     // 24
}
```

demo/main.stet goes on to rebuild drives and consolidate. Build it with
`stet build demo/main.stet -o tmp/demo`, and run `tmp/demo`.

| Call | What it does | Fails with |
|-|-|-|
| `Store.new(layout)` | Makes an empty store. A `Layout` has 1 to 255 `data_columns` (8 by default), and a `column_size` below 4 GiB (256 KiB), which is also the largest message. | |
| `put(bytes)` | Stores a message with its parity, and returns its id. | `TooLarge`, `TooManyMissing` |
| `get(id)` | Returns a message, checked, and works it out from the other drives if its own is missing or damaged. | `TooManyMissing`, `BeyondRepair` |
| `get_range(id, start, end)` | Does the same for part of a message. | `OutOfRange`, `TooManyMissing`, `BeyondRepair` |
| `delete(id)` | Zeroes a message and folds it out of the parity. Returns whether there was one. | `TooManyMissing`, `BeyondRepair` |
| `consolidate(below_percent, max_stripes)` | Moves the messages out of stripes that are under 50% full (by default), emptiest first, and releases those stripes. Ids don't change. It passes over a stripe with a message that's beyond repair. | `DriveMissing` |
| `fail_drive(drive)` | Destroys a drive and all that it held. | `NoSuchDrive` |
| `unplug_drive(drive)` | Makes a drive missing, and keeps its bytes. It does nothing to one that's missing already. | `NoSuchDrive` |
| `plug_in_drive(drive)` | Makes an unplugged drive present again, and writes just the changes that it missed. It's refused for a failed drive, or if a missed put or drop depends on a message that can't be read. | `NoSuchDrive`, `DriveMissing`, `TooManyMissing`, `BeyondRepair` |
| `damage(stripe, column, offset, mask)` | Simulates silent damage, by XORing one byte with the mask. | `NoSuchByte`, `DriveMissing` |
| `scrub(stripe)` | Checks every byte of one stripe, or by default of all, and corrects what it can. Returns the bytes `corrected` on each drive, and those stripes' `lost` messages. | |
| `lost_messages()` | Returns the ids of the messages that are lost to missing drives, or were found beyond repair, lowest first, without causing traffic. | |
| `drop_lost()` | Gives up all of those, which are then as if deleted, and returns the same list. | |
| `drop_lost_for(drive)` | Does the same for just the stripes that keep an unplugged drive out. It gives up nothing for a drive that isn't unplugged, or could be plugged in. | `NoSuchDrive` |
| `rebuild_drive(drive)` | Replaces a missing drive, and works out what it held. It's refused while any message is lost, or if it finds one beyond repair. | `NoSuchDrive`, `TooManyMissing`, `BeyondRepair` |
| `space()` | Reports live, deleted, unfilled, free and parity bytes. Its `wasted_bytes()` is the deleted and the unfilled. | |
| `traffic` | Has the bytes read and written for puts, gets, deletes, consolidation, repair and scrubs. | |
| `size_of(id)`, `locate(id)`, `missing_drives()`, `unplugged_drives()`, `peek(stripe, column)` | Look at the store without causing traffic. | |

An id that's unknown or deleted finds none. NOTES.md has the finer rules.

## Silent damage
Each 4 KiB chunk of a message has a 64-bit CRC, which is kept in memory, and not on the drives.
Whatever reads a message checks it, even if it was worked out from other drives, and corrects its
own drive if that was wrong. A part read fetches the whole chunks that it touches. Only a scrub
checks parity and empty space, and messages that nobody reads, so run one now and then. A put or a
move keeps clear of messages that are listed as beyond repair, but doesn't check the parity of its
new place, so it's worth scrubbing before you consolidate.

**The limit.** A message is safe if its own drive has its bytes undamaged, or if at most two columns
of its stripe, counting its own, are missing or damaged within its byte range. With no drive
missing, it's also safe if no offset in its range has more than one damaged column. Past that, it
may be recovered, or found beyond repair. Then the call fails with `BeyondRepair`, which has its id,
and it's listed as lost until it's dropped, or until a whole get or a scrub recovers it.

**The odds.** One bad byte in a chunk is always found. Worse damage is overlooked about once in 2^64
chunks that have it. A correction tries up to 257 guesses, so it takes a wrong one at most about
once in 2^56. Each drive that has been plugged back in can add a guess, which at worst makes that
about 2^55. A 32-bit checksum's odds are one in 2^32. A CRC doesn't stop someone who sets out to
forge it.

**The exception.** The readable parts of a message that's lost to missing drives are returned even
where they can't be checked, which is in a chunk that also has a lost byte. They may be wrong.

## Unplugged drives
An unplugged drive is missing, for every call and report, and nothing reads or writes it. The store
carries on, and records in memory the offsets at which the drive has missed a change. Plugging it in
works those bytes out from the other drives, and writes them, as repair traffic. If it missed
nothing, there's no traffic. It isn't checked, so it comes back with any damage that it had.

Plugging in never costs a message that could be read before. It's refused only if the drive missed a
drop, or the put of a message that's still live and can't be read. That may be for want of another
drive, so bring back the last one out first, or try each again once another is in.

A deleted message's bytes are kept in memory for each unplugged drive whose parity still has them,
until that's plugged in, failed or rebuilt, or the stripe is released.

## After a failure
With more than two drives missing, puts are refused, and some messages may be lost. A byte of a live
message is lost if its drive is missing, and at least two other missing columns of its stripe hold
parity, or a live message's byte, at the same offset. A message is lost if any of its bytes is, or
if it has been found beyond repair. With damage, that can happen with fewer drives missing, or none.

1. Plug in each unplugged drive that you can. If one is refused, try it again after the others.
2. Call `scrub()`, which corrects what it can, and says which mail is gone. If it corrects anything
   while a drive is still unplugged, start again.
3. Save any parts of it that you want. `get_range` fails with `TooManyMissing` for a range with a
   lost byte, and with `BeyondRepair` for one that touches a chunk that it can't correct.
4. If a drive is still unplugged, call `drop_lost_for` with it, and start again. That gives up mail
   only in the stripes that keep it out. Of several drives, take the last one out, if you know it.
5. Once every unplugged drive is back, call `drop_lost()`. Neither kind of drop can be undone, even
   by plugging in a drive that had the messages, and no other call gives up a lost message.
6. Rebuild each missing drive. Puts work again once only two are missing, and consolidation once
   none is. No damage is then left on any drive.

With no damage and at most two failed drives, these steps give up mail only in stripes where an
unplugged drive missed a put or a drop.

```stet
loop {
  waiting = store.unplugged_drives()
  for drive in waiting { store.plug_in_drive(drive) catch _ {} }
  if store.unplugged_drives() != waiting { continue }
  corrected = store.scrub().corrected.sum()
  refused = waiting.first() else break
  if corrected > 0 { continue }
  for id in store.drop_lost_for(refused) { Console.print("message {Int(id)} is lost") }
}

for id in store.lost_messages() { Console.print("message {Int(id)} is lost") }
_ = store.drop_lost()
for drive in store.missing_drives() { store.rebuild_drive(drive) }
```

If another drive goes missing before you've finished, or a rebuild is refused, start again from the
first step.

## Speed and memory
test/millions.stet measured these on one core, with the default layout. They're times for one
message. Those in brackets are from before there were checksums, on the same machine.

| | 2 million messages, averaging 330 bytes | 1 million, averaging 2.5 KB |
|-|-|-|
| Put | 0.4 µs (0.3) | 1.4 µs (1.2) |
| Get, in random order | 0.8 µs (0.4) | 1.3 µs (0.9) |
| Get from one of two missing drives | 3.2 µs (2.6) | 5.4 µs (4.8) |
| Rebuild it on one of two missing drives | 1.5 µs (0.6) | 4.6 µs (3.4) |
| Delete | 1.0 µs (1.0) | 2.1 µs (2.1) |
| Move by consolidation | 0.6 µs (0.5) | 1.9 µs (1.4) |

A chunk's checksum takes 0.1 µs to work out, so most of what a get pays is the cache misses of
looking it up. A scrub covers about 2 GB of drives a second. It's slower where there's much damage:
with 1,000 bad bytes in each stripe, it took up to 10 times as long, and 20 in the widest layout.
With the first byte of each of 100,000 small messages damaged, it took 0.1 s, and 7 s in the widest.

The checksums take 8 bytes for each message, and up to 8 more for each 4 KiB of a column, until the
stripe is emptied. That's under 3% of the smaller messages above, and about 0.5% of the larger.
While it works, a scrub holds a copy of one stripe, and consolidation holds one stripe's messages. A
scrub, a drop, a rebuild or a plugging in also needs up to four times a column's size.

Packing left under 0.2% of the data columns unfilled.

Each call of `consolidate` sorts all of the thin stripes, so give `max_stripes` a batch's worth when
there are many. Emptying 40,000 small stripes took 0.7 s in one call, and 51 s one at a time.

test/third_failure.stet fails three drives under 500,000 live messages averaging 3 KB, when it's
given 1000000. Listing the 78,000 that were lost took 0.1 s, dropping them 0.5 s, and the three
rebuilds 0.8 s. While more than two drives are missing, or a message is beyond repair, each rebuild
and each `lost_messages` looks at every message, and takes longer the more drives are missing. With
all 257 drives of the widest layout gone, listing 250,000 messages took 5 s, and scrubbing or
dropping them 10 s.

test/outage.stet unplugs three drives under a million such messages, when it's given 1000000.
Plugging them in took under a millisecond with nothing missed, and 0.03 s after 10,000 puts and
about 8,000 deletes. Besides the deleted messages, an unplugged drive's record takes about 16 bytes
for each separate stretch that it has missed, and plugging it in holds those stretches' new bytes
until all are known. Very tall columns make the record slow: half a million scattered deletes in one
400 MB column took 10 µs each, and plugging the drive in took 0.4 s.

## What's proved
These hold for every layout, and for every call that returns. The claims are on `Store` and its
methods in stripes.stet, and in core/proofs/stripes.stet. proved.stet follows a message through any
run of calls, and a store through its recovery.

**Whatever is damaged.** These rules limit the harm that a call can do. None says that a damaged
store can still read a message, or that a message listed as lost really can't be read. Recovering
from damage is only tested.
- `get` only returns bytes that have the size and the checksums of the message that was put, however
  it has been moved or rebuilt since. That's checked on every call, and what's proved is that no
  path skips the check, and that the checksums are the right ones.
- A get or a delete fails with `TooManyMissing` just when a byte that it's asked about is lost. One
  that fails with `BeyondRepair` leaves its message listed as lost. After a `get` succeeds, its
  message isn't listed.
- `drop_lost` removes just the messages that were listed, and every other keeps its id and place.
  A missing drive isn't rebuilt while any is listed.
- `drop_lost_for` removes just the messages that it returns, and every other keeps its id and place.
  Each was listed, and in a stripe where the drive's record calls for a listed message.
- No put or move gives a message an offset of a stripe that it shares with one that's then listed as
  beyond repair.
- A get or a delete corrects only its own message. It reads and writes only inside that message's
  byte range of its stripe's columns, and `get_range` also keeps within 4 KiB of the range that was
  asked for. A delete may also release a stripe that it has emptied.
- A read of a missing drive finds nothing, and an unplugged drive's bytes don't change until it's
  itself plugged in, failed or rebuilt.
- If `plug_in_drive` is refused, no drive changes. If it succeeds, no message joins the list of lost
  ones, though that list leaves out damage that hasn't been found yet. All of its traffic counts as
  repair.
- `unplugged_drives` lists just the drives that have been unplugged, and not since plugged in,
  failed or rebuilt, lowest first.
- A scrub drops and moves nothing, and returns just those of its stripes' messages that are then
  listed as lost, lowest first. All of its traffic counts under `scrubs`: one read of each byte on
  the drives that are there, and one write of each byte that it says it corrected.

The rest are about a store in which no byte has ever been damaged. Correcting the damage doesn't
bring them back. In such a store, no call fails with `BeyondRepair`, and a scrub corrects nothing.

**Reading**
- A live message that isn't lost reads back exactly, whatever other puts, deletes, consolidations,
  failures, unpluggings, returns, drops, rebuilds and scrubs have come since it was put. So does any
  range with no lost byte.
- A get or a delete fails with `TooManyMissing` just when a byte that it's asked about is lost, and
  then changes nothing. That can only happen with the message's own drive and at least two others
  missing. A get never returns wrong bytes, however many are missing.
- A drive that's there, including one that was rebuilt or plugged back in, holds just what it would
  if no drive had ever been missing, with zeros in place of the dropped messages.

**Plugging in**
- Plugging a drive in never costs a message that could be read just before, and a refusal changes
  nothing.
- An unplugged drive can always be plugged in if no message is lost. Otherwise it's refused just
  when the store's record of what it missed calls for a lost message.
- That record isn't proved to call for no more than the drive needs. So it's only tested that a
  delete never keeps a drive out, and that three or more unplugged drives can return, even when
  they've missed nothing.

**Lost messages**
- `lost_messages` lists just the lost messages, each once and lowest first.
- `drop_lost` removes just those, returns that list, and changes nothing if it's empty. Afterward
  none is lost. Every other message keeps its id, place and bytes, and the same drives are missing.
  Only a delete or a drop ever removes a message, and `delete` refuses one that's lost.
- `drop_lost_for` gives up all of the lost messages of the stripes for which plugging the drive in
  would be refused, and no others.
- `drop_lost` writes only inside the lost messages' byte ranges of their stripes' columns, and reads
  only inside those of messages that share an offset with one. It adds only to the repair traffic,
  and may also release a stripe that it has emptied.
- Rebuilding a missing drive is refused just while some message is lost, and then changes nothing.
- Whatever drives have failed, after `drop_lost` each missing drive can be rebuilt. Once they all
  are, every message that could be read before the drop reads back with any two drives missing.

**Storing and deleting**
- `put` is refused only if the message is too large or more than two drives are missing. A put, a
  delete or a consolidation that's refused changes nothing.
- A message lies whole in one data column, and never on top of another. A stripe's columns are all
  on different drives. A put or a delete doesn't move any other message.
- After every call, P and Q are the sums of the data columns, and each byte of those that isn't in a
  live message is zero. So after a deletion or a drop, parity is as if that space held zeros. A
  released stripe keeps no bytes. An unplugged drive catches up with all of that when it's back.
- A deleted or dropped message's id finds nothing, and is never given out again.
- Unless a message's drive is missing, a get or a delete fetches no other data column. Nor does a
  put. Consolidation fetches only the messages that it moves, and the parity of their new places.

**Consolidation**
- It's refused just when a drive is missing. It takes only closed stripes that are below the
  threshold, each once, emptiest first, with ties by number, and no more than `max_stripes`.
- It empties every such stripe that's under half full, unless emptier ones used up `max_stripes`. So
  at the default threshold, it passes over none. With a higher one, it may judge that a fuller
  stripe isn't worth emptying, and then leaves it for the next call. That judgment is only tested.
- After each message that it moves, every message has its bytes in a stripe whose parity is right.

**Reports**
- The parts of `space()` add up to the size of the stripes in use. Its counts of messages and
  stripes, and its live, free and parity bytes, are right, and so `wasted_bytes()` is too.
- Puts, gets, deletes and consolidation count exactly the bytes that they need to read and write,
  leaving out missing drives. For a part read, that's its chunks. Only a rebuild, a plugging in, a
  drop, or a get or a delete of a message on a missing drive, adds to the repair traffic. No proof
  or test rules out an extra access that's never counted, if it keeps to the rules above.

**Panics.** No index, sum or conversion in the package can fail, even with damage. It has one call
of `panic`, for a count that passes 2^63. The proofs don't cover running out of memory, or the limit
of 2^32 - 1 entries in the Map of live messages. An argument that's out of its range, such as a
`below_percent` of 101 or a `Layout` with no columns, panics in the caller's own code.

## What's only tested
- That a safe message is recovered, that damage never spreads, and that none is left after a scrub,
  a drop and the rebuilds. So is that a scrub's passes come to an end.
- With damage: that `get_range` returns the right bytes, that a read corrects the drive, that a drop
  leaves zeros, which stripes consolidation passes over, and each drive's count in a scrub. So is
  that a message that was found beyond repair stays listed until it's recovered or given up.
- That a drive can be plugged in after `drop_lost_for`, and so that the steps after a failure end,
  and give up mail only where a drive missed a put or a drop. With damage, that the call gives up
  nothing for a drive that could be plugged in.
- That plugging in costs no message when there's damage. That no more offsets are recorded for an
  unplugged drive than it has missed, and so that drives can always come back in the reverse of the
  order that they left in, if there's no damage and none has failed since the first was unplugged.
- How much repair traffic there is, and so that a repair skips the bytes that hold no message, and
  that a rebuild reads only what matches live messages.
- Which column and stripe a message goes to, that a stripe is reclaimed when its last message is
  deleted or dropped, and whether a stripe that's at least half full is worth emptying.
- How the waste divides into deleted and unfilled bytes, `messages_moved`, the `drive` of a
  `Location`, and what each failure holds.
- That the arithmetic is RAID 6's. The proofs need only that P and Q can be solved for a lost
  column.

tests/model.tests takes the store and a slow, plain version through generated steps, with columns of
up to 3,200 bytes, and any number of drives failed or unplugged. After each step it compares every
byte of every drive, both reports and the lost messages. At the end, and after each consolidation
that moves anything, it reads every message with each pair of drives missing. test/millions.stet
checks two million messages through failures, rebuilds, deletion and consolidation, and puts,
deletes and reads ranges while two drives are missing. test/third_failure.stet takes 100,000 through
the steps after a third failure, and test/outage.stet through the unplugging of three drives.
test/failure_in_outage.stet fails a drive while two others are unplugged, after deletes or puts.

tests/damage_model.tests adds random damage. After each call, it checks that every safe message
reads back, and that no byte has become wrong, but for parity beside a message that a drop has just
found beyond repair. Each round ends with the steps after a failure, and compares every byte. It
also reads every message before and after each plugging in, whether or not it's safe.
test/silent_damage.stet rebuilds and scrubs 100,000 messages with 10,000 damaged bytes.
test/widespread_damage.stet scatters as many over every drive, and times scrubs of stores in which
every message is damaged.

slow/importing.sh, which the gate doesn't run, adds the package to a new project, and releases and
runs a program that makes every call.
