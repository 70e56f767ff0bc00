# stripes

This Stet package stores millions of small messages, such as mail, so that they survive the failure
of any two drives. It protects them with shared parity, as RAID 6 does, but keeps each message whole
on one drive. So reading a message takes one drive, and rebuilding or deleting it takes only the
same byte range of the others. It also finds and corrects bytes that have gone bad quietly. The
drives are simulated in memory, and nothing is saved to disk.

It's proved that in a store that has never been damaged, every message reads back exactly with any
two drives missing. Recovering from damage is only tested. [What's proved](#whats-proved) and
[What's only tested](#whats-only-tested) have the details.

## Getting started
Make a project, and add this folder to it.

```sh
stet new mailer tool empty
cd mailer
stet add PATH/TO/THIS/FOLDER mail/stripes
```

Put this in src/main.stet, and run it with `stet run src/main.stet`.

```stet
import mail/stripes { Store }

fn main() {
  var store = Store.new()
  lunch = store.put("Lunch at noon?")
  spam = store.put("You may have won a prize")
  _ = store.delete(spam)

  // The first message is on drive 0, and drive 8 has some of the parity that protects it.
  store.fail_drive(0)
  store.fail_drive(8)
  if store.get(lunch) is some(message) { Console.print(message.utf8_lossy()) }
  Console.print("{store.traffic.repair.bytes_read} bytes fetched for the repair")

  for drive in store.missing_drives() { store.rebuild_drive(drive) }
  Console.print("{store.space().wasted_bytes()} bytes wasted")
}
```

It prints these lines.

```text
Lunch at noon?
14 bytes fetched for the repair
24 bytes wasted
```

A longer example goes on to take the wasted space back. To see it, run `stet run demo/main.stet` in
this folder.

## How it works
A **stripe** has one **column** of bytes on each drive. Two of its columns, P and Q, hold parity,
and the others hold messages. New messages go to the one **open** stripe, until one doesn't fit.
That stripe is then **closed**, and another is opened. Deleting a message leaves a hole, and a
closed stripe is **released** for reuse once it's empty. **Consolidation** empties thinly filled
stripes, by moving their messages.

A drive is **missing** if it has **failed**, which destroys its bytes, or is **unplugged**, which
keeps them. **Damage** is a wrong byte on a drive, which the store only finds by reading it. A
**scrub** reads every byte, and corrects what it can.

A message is **lost** in either of two cases.
- It has a **lost byte**. That's one whose drive is missing, while at least two other missing
  columns of its stripe hold parity, or a live message's byte, at the same offset. It takes three
  missing drives, and plugging one back in may save it.
- A call has found it **beyond repair**, because damage kept it from being read. It's then
  **listed** as that, until a whole get or a scrub recovers it, or it's deleted or dropped.

To **drop** a lost message is to give it up for good. The store never does that unless you ask.

## The calls
| Call | What it does | Fails with |
|-|-|-|
| `Store.new(layout)` | Makes an empty store. The layout can be left out. | |
| `put(bytes)` | Stores a message with its parity, and returns its id. It's refused with more than two drives missing. | `TooLarge`, `TooManyMissing` |
| `get(id)` | Returns a message, checked, and works it out from the other drives if its own is missing or damaged. | `TooManyMissing`, `BeyondRepair` |
| `get_range(id, start, end)` | Does the same for part of a message. | `OutOfRange`, `TooManyMissing`, `BeyondRepair` |
| `delete(id)` | Zeroes a message and folds it out of the parity. Returns whether there was one. | `TooManyMissing`, `BeyondRepair` |
| `consolidate(below_percent, max_stripes)` | Empties and releases closed stripes that are under 50% full (by default), emptiest first. Ids don't change. It passes over a stripe with a message that's beyond repair. | `DriveMissing` |
| `fail_drive(drive)` | Destroys a drive and all that it held. | `NoSuchDrive` |
| `rebuild_drive(drive)` | Replaces a missing drive, and works out what it held. It's refused while any message is lost, or if it finds one beyond repair. | `NoSuchDrive`, `TooManyMissing`, `BeyondRepair` |
| `unplug_drive(drive)` | Makes a drive missing, and keeps its bytes. It does nothing to one that's missing already. | `NoSuchDrive` |
| `plug_in_drive(drive)` | Brings an unplugged drive back, and writes just the changes that it missed. It's refused for a failed drive, or one that's [kept out](#unplugged-drives). | `NoSuchDrive`, `DriveMissing`, `TooManyMissing`, `BeyondRepair` |
| `damage(stripe, column, offset, mask)` | Simulates damage, by XORing one byte with the mask. | `NoSuchByte`, `DriveMissing` |
| `scrub(stripe)` | Scrubs one stripe, or by default all. Returns the bytes `corrected` on each drive, and those stripes' `lost` messages. | |
| `lost_messages()` | Returns the ids of the lost messages, lowest first, without causing traffic. | |
| `drop_lost()` | Drops all of those, which are then as if deleted, and returns their ids. | |
| `drop_lost_for(drive)` | Does the same for just the stripes that keep an unplugged drive out. It gives up nothing for a drive that isn't unplugged, or could be plugged in. | `NoSuchDrive` |
| `space()` | Reports live, deleted, unfilled, free and parity bytes. Its `wasted_bytes()` is the deleted and the unfilled, and its `total_bytes()` is all of them. | |
| `traffic` | Has the bytes read and written for puts, gets, deletes, consolidation, repair and scrubs. | |
| `size_of(id)`, `locate(id)`, `missing_drives()`, `unplugged_drives()`, `peek(stripe, column)` | Look at the store without causing traffic. Drives come lowest first. | |

An id that's unknown or deleted finds none. NOTES.md has the finer rules.

A `Layout` has 1 to 255 `data_columns` (8 by default), and a `column_size` below 4 GiB (256 KiB by
default), which is also the largest message's size. A store's is `store.layout`. Drives, stripes and
columns are numbered from 0.

| Helper on `Layout` | What it returns |
|-|-|
| `drive_count()` | The number of drives, which is two more than the data columns. |
| `p_column()`, `q_column()` | The numbers of the parity columns, which are the last two. |
| `stripe_capacity()` | The bytes of messages that one stripe can hold. |
| `drive_of(stripe, column)` | The drive that holds a column. Each stripe starts one drive further on. |
| `column_on(stripe, drive)` | The column that a drive holds. It panics if there's no such drive. |

## After a failure
Follow these steps to get back to a store that survives any two failures.

1. Plug in each unplugged drive that you can. If one is refused, try it again after the others.
2. Call `scrub()`, which corrects what it can, and says which mail is lost. If it corrects anything
   while a drive is still unplugged, start again.
3. Save any parts of that mail that you want. `get_range` fails with `TooManyMissing` for a range
   with a lost byte, and with `BeyondRepair` for one that touches a 4 KiB chunk that it can't
   correct.
4. If a drive is still unplugged, call `drop_lost_for` with it, and start again. Of several drives,
   take the last one out, if you know it.
5. Once every unplugged drive is back, call `drop_lost()`.
6. Rebuild each missing drive. Puts work again once only two are missing, and consolidation once
   none is. No damage is then left on any drive.

```stet
fn recover(edit store: Store) {
  loop {
    waiting = store.unplugged_drives()
    for drive in waiting { store.plug_in_drive(drive) catch _ {} }
    if store.unplugged_drives() != waiting { continue }
    corrected = store.scrub().corrected.sum()
    refused = waiting.first() else break
    if corrected > 0 { continue }
    for id in store.drop_lost_for(refused) { Console.print("message {Int(id)} is lost") }
  }

  for id in store.drop_lost() { Console.print("message {Int(id)} is lost") }
  for drive in store.missing_drives() { store.rebuild_drive(drive) }
}
```

If another drive goes missing before you've finished, or a rebuild is refused, start again. With no
damage and at most two failed drives, these steps give up mail only in stripes where an unplugged
drive missed a put or a drop.

**Why the steps plug in and scrub first.** A drop can't be undone, even by plugging in a drive that
had the message. `drop_lost` gives up a listed message without trying it again, even if it would now
read back. And with damage, a drop while a drive is unplugged can ruin a message that wasn't listed.
Plugging in and scrubbing first corrects what can be corrected, and takes it off the list.

## Unplugged drives
The store carries on without an unplugged drive, and records in memory what the drive has missed.
Plugging it in writes just those bytes, as repair traffic. It isn't checked, so it comes back with
its damage. A deleted message's bytes stay in memory for each unplugged drive whose parity still has
them, until that's plugged in, failed or rebuilt, or the stripe is released.

Plugging in never costs a message that could be read just before. But a drive is **kept out** if a
put or a drop that it missed depends on a live message that can't be read. That may be for want of
another drive, so bring back the last one out first, or try each again once another is in.

## Damage
Each 4 KiB **chunk** of a message has a 64-bit CRC, which is kept in memory, and not on the drives.
A get fetches and checks the whole chunks that it touches, even if they were worked out from other
drives, and corrects the message's own drive if that was wrong. Only a scrub checks parity, empty
space and messages that nobody reads, so run one now and then. A put or a move doesn't check the
parity of its new place, so it's also worth scrubbing before you consolidate.

**The limit.** A message is **safe** if its own drive has its bytes undamaged, or if at most two
columns of its stripe, counting its own, are missing or damaged within its byte range. With no drive
missing, it's also safe if no offset in its range has more than one damaged column. Past that limit,
it may be recovered, or found beyond repair.

**The odds.** One bad byte in a chunk is always found. Worse damage is overlooked about once in 2^64
chunks that have it. A correction tries up to 257 guesses, so it takes a wrong one at most about
once in 2^56. Each drive that has been plugged back in can add a guess, which at worst makes that
about 2^55. A CRC doesn't stop someone who sets out to forge it.

**The exception.** If a chunk has a lost byte, `get_range` returns the rest of that chunk unchecked,
so those bytes may be wrong.

**What to watch for.**
- Past the limit, a read that works may stop working after a scrub, after a put, or after a drive is
  unplugged and plugged back in.
- With drives missing, and damage that nobody has found, a put can succeed and never be readable.
- Once drives have been plugged back in, correcting a huge message is slow. With a bad byte in each
  chunk of a 64 MiB message, a get took 1.6 s, against 0.08 s if none had been unplugged.

## What's proved
These hold for every layout, and for every call that returns. The claims are in stripes.stet and
core/proofs/stripes.stet, and proved.stet follows a message through any run of calls.

### With no damage
These are about a store in which no byte has ever been damaged. Correcting the damage doesn't bring
them back.

- **Reading.** A live message that isn't lost reads back exactly, whatever calls have come since it
  was put, and so does any range with no lost byte. No message is lost unless more than two drives
  are missing. A get never returns wrong bytes, nothing is beyond repair, and a scrub corrects
  nothing.
- **Storing.** A put is refused only if the message is too large, or more than two drives are
  missing. A message lies whole in one data column, and never on top of another, and a stripe's
  columns are on different drives. A put or a delete moves no other message.
- **Deleting.** After a delete or a drop, the message's space holds zeros, the parity is as if it
  always had, and its id finds nothing ever again. No other call removes a message. A released
  stripe keeps no bytes. An unplugged drive catches up with all of that when it's back.
- **Consolidating.** It's refused just when a drive is missing. It takes only closed stripes that
  are below the threshold, emptiest first, and no more than `max_stripes`. Within that number, it
  takes each of those that's under half full. After each move, every message has its bytes in a
  stripe whose parity is right.
- **Dropping.** `lost_messages` returns just the lost messages, and `drop_lost` removes just those,
  after which none is lost. `drop_lost_for` removes just those of the stripes that keep the drive
  out. Every other message keeps its id, place and bytes.
- **Rebuilding.** A missing drive's rebuild is refused just while some message is lost. Whatever
  drives have failed, after `drop_lost` and their rebuilds, every message that could be read before
  the drop reads back with any two drives missing.
- **Plugging in.** It never costs a message that could be read just before. An unplugged drive is
  refused just when the store's record of what it missed calls for a lost message. A drive that was
  plugged in or rebuilt holds just what it would if no drive had ever been missing, with zeros in
  place of the dropped messages.
- **Refusals.** A put, get, delete, consolidation, rebuild or plugging in that's refused changes
  nothing.
- **What's touched.** Unless a message's drive is missing, a get or a delete fetches no other data
  column, and a put never does. Consolidation fetches only the messages that it moves, and the
  parity of their new places. `drop_lost` writes only at the lost messages' offsets, and reads only
  at those of messages that share an offset with one. It may also release a stripe that it empties.
- **Reports.** The parts of `space()` add up to the size of the stripes in use. Its counts, and its
  live, free, parity and wasted bytes, are right. Puts, gets, deletes and consolidation count
  exactly the bytes that they need to read and write, leaving out missing drives. Only a rebuild, a
  plugging in, a drop, or a get or a delete of a message on a missing drive, adds to the repair
  traffic. No proof or test rules out an extra access that's never counted, if it keeps to the rules
  above.

### Whatever is damaged
These limit the harm that a call can do. None says that a damaged store can still read a message, or
that a listed message really can't be read.

- `get` only returns bytes that have the size and the checksums of the message that was put. That's
  checked on every call. What's proved is that no path skips the check, and that the checksums are
  the right ones.
- A get or a delete fails with `TooManyMissing` just when a byte that it's asked about is lost. One
  that fails with `BeyondRepair` leaves its message among the lost ones, and a `get` that succeeds
  doesn't.
- A get or a delete corrects only its own message, and reads and writes only at that message's
  offsets of its stripe. `get_range` also reads only within 4 KiB of its range. A delete may release
  a stripe that it empties.
- A drop removes just the messages that it returns, and each of those was lost. `drop_lost` takes
  all that were, and `drop_lost_for` only ones in a stripe where the drive's record calls for a lost
  message. A missing drive isn't rebuilt while any is lost.
- No put or move makes a message share an offset of a stripe with one that's then listed.
- A read of a missing drive finds nothing. A drive stays unplugged, and its bytes don't change,
  until it's itself plugged in, failed or rebuilt.
- If `plug_in_drive` is refused, no drive changes. If it succeeds, no message joins the lost ones,
  though those leave out damage that hasn't been found yet. All of its traffic counts as repair.
- A scrub drops and moves nothing, and returns just those of its stripes' messages that are then
  lost. All of its traffic counts under `scrubs`: one read of each byte on the drives that are
  there, and one write of each byte that it says it corrected.
- No index, sum or conversion in the package can fail. It has one call of `panic`, for a count that
  passes 2^63. The proofs don't cover running out of memory, or the limit of 2^32 - 1 live messages.
  An argument that's out of its range, such as a `below_percent` of 101, panics in the caller's
  code.

## What's only tested
- Recovery from damage is only tested. The tests check that a safe message reads back, whole or in
  part, that a read corrects its drive, that damage never spreads, and that none is left after the
  steps above. They also check that a scrub ends, and its count for each drive.
- With damage, it's only tested that a drop leaves zeros, which stripes consolidation passes over,
  that a message stays listed until it's recovered or given up, that plugging in costs no message,
  and that `drop_lost_for` gives up nothing for a drive that could be plugged in.
- An unplugged drive's record isn't proved to call for no more than the drive needs. So it's only
  tested that a delete never keeps a drive out, and that with no damage or new failure, three or
  more drives can come back in the reverse of the order that they left in.
- It's only tested that a drive can be plugged in after `drop_lost_for`, and so that the steps after
  a failure end, and give up mail only where a drive missed a put or a drop.
- It's only tested where a message goes, that a stripe is reclaimed with its last message, and
  whether a stripe that's at least half full is worth emptying.
- The amount of repair traffic is only tested. So are the split of the waste into deleted and
  unfilled bytes, `messages_moved`, the `drive` of a `Location`, and what each failure holds.
- It's only tested that the arithmetic is RAID 6's. The proofs need only that P and Q can be solved
  for a missing column.

To check it all, run `stet prove --thorough`, and then `stet test --thorough --scripts`.
tests/model.tests takes the store and a slow, plain version through generated steps, and compares
every byte and both reports after each. tests/damage_model.tests adds random damage. The scripts in
test/ take 100,000 to 2 million messages through failures, outages and damage. slow/importing.sh,
which has to be run by hand, runs this page's examples in a new project, and releases a program that
makes every call.

## Speed and memory
test/millions.stet measured these times for one message, on one core, with the default layout.
Packing left under 0.2% of the data columns unfilled.

| | 2 million messages, averaging 330 bytes | 1 million, averaging 2.5 KB |
|-|-|-|
| Put | 0.4 µs | 1.4 µs |
| Get, in random order | 0.8 µs | 1.3 µs |
| Get from one of two missing drives | 3.2 µs | 5.4 µs |
| Rebuild it on one of two missing drives | 1.5 µs | 4.6 µs |
| Delete | 1.0 µs | 2.1 µs |
| Move by consolidation | 0.6 µs | 1.9 µs |

- A scrub covers about 2 GB of drives a second, and is slower where there's much damage. With the
  first byte of each of 100,000 small messages damaged, it took 0.1 s, and 7 s in the widest layout.
- Each call of `consolidate` sorts all of the thin stripes, so give `max_stripes` a batch's worth.
  Emptying 40,000 small stripes took 0.7 s in one call, and 51 s one at a time.
- With three drives failed under 500,000 messages averaging 3 KB, finding the lost ones took 0.1 s,
  dropping them 0.5 s, and the rebuilds 0.8 s. That's slower the more drives are missing. With all
  257 of the widest layout gone, finding 250,000 took 5 s, and scrubbing or dropping them 10 s.
- Under a million such messages, plugging in three drives took 0.03 s after 18,000 puts and deletes.
  Very tall columns make an outage slow: scattered deletes in one of 400 MB took 10 µs each.

The checksums take 8 bytes for each message, and up to 8 more for each 4 KiB of a column, until the
stripe is emptied. Besides the deleted messages, an unplugged drive's record takes about 16 bytes
for each stretch that it has missed. While they work, a scrub holds a copy of one stripe,
consolidation holds one stripe's messages, and plugging in holds all of the bytes that it will
write. A scrub, a drop, a rebuild or a plugging in also needs up to four times a column's size.
