// A program that uses the package. It stores some mail, reads it with two drives missing, rebuilds
// them, deletes most of the mail, and takes back the space.
import stripes { Layout, Store }

const mail: List<Text> = [
  "Lunch at noon?",
  "Your parcel is on its way.",
  "Thanks!",
  "The minutes are attached.",
  "Running late",
  "You may have won a prize",
  "Your code is 482913.",
  "Last chance: the sale ends today",
  "See you on Friday.",
  "Can you call me back?",
  "We've updated our terms.",
  "Happy birthday!",
]

fn main() {
  // The stripes are tiny, so that a dozen messages need several. There are five drives.
  var store = Store.new(Layout { data_columns: 3, column_size: 32 })
  ids = mail.map(text => store.put(text))
  print_space("Stored", store)

  // The first message is on drive 0.
  store.fail_drive(0)
  store.fail_drive(1)
  if store.get(ids[0]) is some(message) {
    Console.print("With drives {store.missing_drives()} missing: {message.utf8_lossy()}")
    Console.print("  Its {message.size} bytes took {store.traffic.repair.bytes_read} to work out.")
  }

  for drive in store.missing_drives() { store.rebuild_drive(drive) }
  repair = store.traffic.repair
  Console.print(
    "Rebuilt: repairs have read {repair.bytes_read} bytes and written {repair.bytes_written}"
  )

  for i, id in ids {
    if i % 4 != 0 { _ = store.delete(id) }
  }

  print_space("Deleted", store)
  done = store.consolidate()
  Console.print("Moved {done.messages_moved} messages out of stripes {done.emptied}")
  print_space("Consolidated", store)

  // A message keeps its id when it's moved.
  for id in ids {
    if store.get(id) is some(message) { Console.print("  {Int(id)}: {message.utf8_lossy()}") }
  }
}

fn print_space(heading: Str, store: Store) {
  space = store.space()
  contents = "{space.messages} messages in {space.stripes.with_noun("stripe", "stripes")}"
  Console.print(
    "{heading}: {contents}, {space.live_bytes} bytes live, {space.wasted_bytes()} wasted"
  )
}
