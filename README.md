# stripes

A Stet package that packs small messages of uneven size into shared parity stripes, on simulated
drives in memory. A stripe has a column on each drive: some for data, and two for parity, as in
RAID 6. Each message lies whole in one column, so reading it takes one drive, and rebuilding or
deleting it takes only the same byte range of the others. Any two drives can be missing.

## Using it
Add it to your project with `stet add PATH/TO/THIS/FOLDER mail/stripes`.

```stet
import mail/stripes { Store }

fn main() {
  var store = Store.new()
  lunch = store.put("Lunch at noon?")
  spam = store.put("You may have won a prize")
  _ = store.delete(spam)

  // The first message is on drive 0, and its stripe's first parity column is on drive 8.
  store.fail_drive(0)
  store.fail_drive(8)
  if store.get(lunch) is some(message) { Console.print(message.utf8_lossy()) }
  Console.print("{store.traffic.repair.bytes_read} bytes fetched for the repair")  // 14
  Console.print("{store.space().wasted_bytes()} bytes wasted")                     // 24
}
```

demo/main.stet goes on to rebuild drives and consolidate. Build it with
`stet build demo/main.stet -o tmp/demo`, and run `tmp/demo`.

| Call | What it does | Fails with |
|-|-|-|
| `Store.new(layout)` | Makes an empty store. A `Layout` has 1 to 255 `data_columns` (8 by default), and a `column_size` below 4 GiB (256 KiB), which is also the largest message. | |
| `put(bytes)` | Stores a message with its parity, and returns its id. | `TooLarge`, `TooManyMissing` |
| `get(id)` | Returns a message, and works it out from the other drives if its own is missing. | `TooManyMissing` |
| `get_range(id, start, end)` | Does the same for part of a message. | `OutOfRange`, `TooManyMissing` |
| `delete(id)` | Zeroes a message and folds it out of the parity. Returns whether there was one. | `TooManyMissing` |
| `consolidate(below_percent, max_stripes)` | Moves the messages out of stripes that are under 50% full (by default), emptiest first, and releases those stripes. Ids don't change. | `DriveMissing` |
| `fail_drive(drive)` | Destroys a drive and all that it held. | `NoSuchDrive` |
| `lost_messages()` | Returns the ids of the messages that are beyond repair, lowest first, without causing traffic. | |
| `drop_lost()` | Gives up all of those, which are then as if deleted, and returns the same list. | |
| `rebuild_drive(drive)` | Replaces a missing drive, and works out what it held. It's refused while any message is lost. | `NoSuchDrive`, `TooManyMissing` |
| `space()` | Reports live, deleted, unfilled, free and parity bytes. Its `wasted_bytes()` is the deleted and the unfilled. | |
| `traffic` | Has the bytes read and written for puts, gets, deletes, consolidation and repair. | |
| `size_of(id)`, `locate(id)`, `missing_drives()`, `peek(stripe, column)` | Look at the store without causing traffic. | |

An id that's unknown or deleted finds none. NOTES.md has the finer rules.

## After a third failure
With more than two drives missing, puts are refused, and some messages may be lost. A byte of a live
message is lost if its drive is missing, and at least two other missing columns of its stripe hold
parity, or a live message's byte, at the same offset. A message is lost if any of its bytes is.
Every other message can still be read and deleted.

1. Call `lost_messages()` to see which mail is gone.
2. Save any parts of it that you want. `get_range` returns any range that has no lost byte, and
   fails with `TooManyMissing` for the others.
3. Call `drop_lost()`. That can't be undone, and no other call gives up a lost message.
4. Rebuild each missing drive. Puts work again once only two are missing, and consolidation once
   none is.

```stet
for id in store.lost_messages() { Console.print("message {Int(id)} is lost") }
_ = store.drop_lost()
for drive in store.missing_drives() { store.rebuild_drive(drive) }
```

If another drive fails before you've finished, start again from the first step.

## Speed
test/millions.stet measured these on one core, with the default layout. They're times for one
message.

| | 2 million messages, averaging 330 bytes | 1 million, averaging 2.5 KB |
|-|-|-|
| Put | 0.3 µs | 1.1 µs |
| Get, in random order | 0.3 µs | 0.7 µs |
| Get from one of two missing drives | 1.9 µs | 4.5 µs |
| Delete | 0.7 µs | 1.6 µs |
| Move by consolidation | 0.5 µs | 1.4 µs |

Packing left under 0.2% of the data columns unfilled.

Each call of `consolidate` sorts all of the thin stripes, so give `max_stripes` a batch's worth when
there are many. Emptying 40,000 small stripes took 0.7 s in one call, and 51 s one at a time.

test/third_failure.stet fails three drives under 500,000 live messages averaging 3 KB, when it's
given 1000000. Listing the 78,000 that were lost took 0.1 s, dropping them 0.5 s, and the three
rebuilds 0.5 s. While more than two drives are missing, each rebuild and each `lost_messages` looks
at every message, and takes longer the more are missing. With all 257 drives of the widest layout
gone, listing 250,000 messages took 7 s, and dropping them 14 s.

## What's proved
These hold for every layout, and for every call that returns. The claims are on `Store` and its
methods in stripes.stet, and in core/proofs/stripes.stet. proved.stet follows a message through any
run of calls, and a store through its recovery.

**Reading**
- A live message that isn't lost reads back exactly, whatever other puts, deletes, consolidations,
  failures, drops and rebuilds have come since it was put. So does any range with no lost byte.
- A get or a delete fails with `TooManyMissing` just when a byte that it's asked about is lost, and
  then changes nothing. That takes the message's own drive and at least two others. A get never
  returns wrong bytes, however many are missing.
- A drive that's there, including one that was rebuilt, holds just what it would if no drive had
  ever failed, with zeros in place of the dropped messages.

**Lost messages**
- `lost_messages` lists just the lost messages, each once and lowest first.
- `drop_lost` removes just those, returns that list, and changes nothing if it's empty. Afterward
  none is lost. Every other message keeps its id, place and bytes, and the same drives are missing.
  Only `delete` and `drop_lost` ever remove a message, and `delete` refuses one that's lost.
- `drop_lost` reads and writes only inside the lost messages' byte ranges of their stripes' columns,
  and adds only to the repair traffic. It may also release a stripe that it has emptied.
- Rebuilding a missing drive is refused just while some message is lost, and then changes nothing.
- Whatever drives have failed, after `drop_lost` each missing drive can be rebuilt. Every message
  that could be read before then reads back with any two drives missing.

**Storing and deleting**
- `put` is refused only if the message is too large or more than two drives are missing. A put, a
  delete or a consolidation that's refused changes nothing.
- A message lies whole in one data column, and never on top of another. A stripe's columns are all
  on different drives. A put or a delete doesn't move any other message.
- After every call, P and Q are the sums of the data columns, and each byte of those that isn't in a
  live message is zero. So after a deletion or a drop, parity is as if that space held zeros. A
  released stripe keeps no bytes.
- A deleted or dropped message's id finds nothing, and is never given out again.
- A get or a delete reads and writes only inside the message's own byte range of its stripe's
  columns. For `get_range`, that's the range that was asked for. A delete may also release a stripe
  that it has emptied.
- Unless a message's drive is missing, a get or a delete fetches no other data column. Nor does a
  put. Consolidation fetches only the messages that it moves, and the parity of their new places.

**Consolidation**
- It's refused just when a drive is missing. It takes only closed stripes that are below the
  threshold, each once, emptiest first, with ties by number, and no more than `max_stripes`.
- It empties every such stripe that's under half full, unless emptier ones used up `max_stripes`. So
  at the default threshold, it passes over none. With a higher one, it may judge that a fuller
  stripe isn't worth emptying, and then leaves it for the next call. That judgment is only tested.
- After each message that it moves, every message has its bytes in a stripe whose parity is right.

**Reports**
- The parts of `space()` add up to the size of the stripes in use. Its counts of messages and
  stripes, and its live, free and parity bytes, are right, and so `wasted_bytes()` is too.
- Puts, gets, deletes and consolidation count exactly the bytes that they need to read and write,
  leaving out missing drives. Only a rebuild, a drop, or a get or a delete of a message on a missing
  drive, adds to the repair traffic. No proof or test rules out an extra access that's never
  counted, if it keeps to the rules above.

**Panics.** No index, sum or conversion in the package can fail. It has one call of `panic`, for a
count that passes 2^63. The proofs don't cover running out of memory, or the limit of 2^32 - 1
entries in the Map of live messages. An argument that's out of its range, such as a `below_percent`
of 101 or a `Layout` with no columns, panics in the caller's own code.

## What's only tested
- How much repair traffic there is, and so that a repair skips the bytes that hold no message, and
  that a rebuild reads only what matches live messages.
- Which column and stripe a message goes to, that a stripe is reclaimed when its last message is
  deleted or dropped, and whether a stripe that's at least half full is worth emptying.
- How the waste divides into deleted and unfilled bytes, `messages_moved`, the `drive` of a
  `Location`, and what each failure holds.
- That the arithmetic is RAID 6's. The proofs need only that P and Q can be solved for a lost
  column.

tests/model.tests takes the store and a slow, plain version through generated steps, with columns of
up to 3,200 bytes, and any number of drives missing. After each step it compares every byte of every
drive, both reports and the lost messages. At the end, and after each consolidation that moves
anything, it reads every message with each pair of drives missing. test/millions.stet checks two
million messages through failures, rebuilds, deletion and consolidation, and puts, deletes and reads
ranges while two drives are missing. test/third_failure.stet takes 100,000 through the steps after a
third failure. slow/importing.sh, which the gate doesn't run, adds the package to a new project, and
releases and runs a program that makes every call.
