# stripes

A Stet package that packs small messages of uneven size into shared parity stripes, on simulated
drives in memory. A stripe has a column on each drive: some for data, and two for parity, as in
RAID 6. Each message lies whole in one column, so reading it takes one drive, and rebuilding or
deleting it takes only the same byte range of the others. Any two drives can be missing.

## Using it
Add it to your project with `stet add PATH/TO/THIS/FOLDER mail/stripes`.

```stet
import mail/stripes { Store }

fn main() {
  var store = Store.new()
  lunch = store.put("Lunch at noon?")
  spam = store.put("You may have won a prize")
  _ = store.delete(spam)

  // The first message is on drive 0, and its stripe's first parity column is on drive 8.
  store.fail_drive(0)
  store.fail_drive(8)
  if store.get(lunch) is some(message) { Console.print(message.utf8_lossy()) }
  Console.print("{store.traffic.repair.bytes_read} bytes fetched for the repair")  // 14
  Console.print("{store.space().wasted_bytes()} bytes wasted")                     // 24
}
```

demo/main.stet goes on to rebuild drives and consolidate. Build it with
`stet build demo/main.stet -o tmp/demo`, and run `tmp/demo`.

| Call | What it does | Fails with |
|-|-|-|
| `Store.new(layout)` | Makes an empty store. A `Layout` has 1 to 255 `data_columns` (8 by default), and a `column_size` below 4 GiB (256 KiB), which is also the largest message. | |
| `put(bytes)` | Stores a message with its parity, and returns its id. | `TooLarge`, `TooManyMissing` |
| `get(id)` | Returns a message, and works it out from the other drives if its own is missing. | `TooManyMissing` |
| `get_range(id, start, end)` | Does the same for part of a message. | `OutOfRange`, `TooManyMissing` |
| `delete(id)` | Zeroes a message and folds it out of the parity. Returns whether there was one. | `TooManyMissing` |
| `consolidate(below_percent, max_stripes)` | Moves the messages out of stripes that are under 50% full (by default), emptiest first, and releases those stripes. Ids don't change. | `DriveMissing` |
| `fail_drive(drive)` | Destroys a drive and all that it held. | `NoSuchDrive` |
| `rebuild_drive(drive)` | Replaces a missing drive, and works out what it held. | `NoSuchDrive`, `TooManyMissing` |
| `space()` | Reports live, deleted, unfilled, free and parity bytes. Its `wasted_bytes()` is the deleted and the unfilled. | |
| `traffic` | Has the bytes read and written for puts, gets, deletes, consolidation and repair. | |
| `size_of(id)`, `locate(id)`, `missing_drives()`, `peek(stripe, column)` | Look at the store without causing traffic. | |

An id that's unknown or deleted finds none. NOTES.md has the finer rules.

## Speed
test/millions.stet measured these on one core, with the default layout. They're times for one
message.

| | 2 million messages, averaging 330 bytes | 1 million, averaging 2.5 KB |
|-|-|-|
| Put | 0.3 µs | 1.1 µs |
| Get, in random order | 0.3 µs | 0.7 µs |
| Get from one of two missing drives | 1.9 µs | 4.5 µs |
| Delete | 0.7 µs | 1.6 µs |
| Move by consolidation | 0.5 µs | 1.4 µs |

Packing left under 0.2% of the data columns unfilled.

## What's proved
These hold for every call that returns. That no call panics is only tested.

- The formula for a lost byte gives that byte back, in a stripe of any width, and needs nothing
  that's lost. There's such a formula whenever at most two columns are lost (proved.stet and
  core/parity.stet).
- A stripe's columns are all on different drives.
- The packer hands out space that's inside one column, and that it hasn't handed out before. It
  refuses only when no column has room.
- Given how full the stripes are, consolidation's candidates are just those below the threshold,
  emptiest first.
- `put` is refused only if the message is too large or more than two drives are missing, and a
  refusal changes nothing.
- After a `delete` succeeds, the store has no record of that id. No other message's recorded place
  or size has changed.

## What's only tested
Everything that moves bytes: keeping the parity up to date, applying the formula to the drives, and
so reading back with two drives missing, leaving parity as if a deleted message were zeros, and
keeping messages protected while they're moved. So are the rest of consolidation's choices, which
bytes a repair fetches, and the reports of space and traffic.

tests/model.tests takes the store and a slow, plain version through generated steps. It compares
every byte of every drive after each step, and reads every message with each pair of drives missing.
test/millions.stet checks two million messages through failures, deletion and consolidation.
