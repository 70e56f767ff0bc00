// Packs small messages into shared parity stripes on simulated drives.
//
// A stripe has one column on each drive: some data columns, and two of parity. Each message lies
// whole in one data column. New messages go to the one open stripe, which is closed when a message
// doesn't fit in it.

pub module

import ./core/consolidation { Fill }
import ./core/consolidation
import ./core/drives { Drives }
import ./core/drives
import ./core/layout { Place, Span }
import ./core/layout
import ./core/packer { Packer }
import ./core/protection
import ./core/repair
import ./core/stripe { Stripe }
import ./core/stripe

// How many data columns a stripe has, and their size, which is also the largest message's.
pub type Layout = layout.Layout
pub type DataColumnCount = layout.DataColumnCount
pub type ColumnSize = layout.ColumnSize

pub type Percent = consolidation.Percent
pub type Transfer = drives.Transfer

// A store never gives out the same id twice. `Int(id)` and `MessageId(n)` convert one.
pub type MessageId = stripe.MessageId

// A message has to fit in one column.
pub data TooLarge { size: Size, column_size: Size }

TooLarge is Shown {
  fn text(self) -> Text {
    "a message of {@size} bytes is larger than the column_size of {@column_size}"
  }
}

// The range that was asked for isn't inside the message, which has `size` bytes.
pub data OutOfRange { size: Size }

OutOfRange is Shown {
  fn text(self) -> Text { "the range isn't inside the message's {@size} bytes" }
}

// More than two drives are missing, and the parity can't make up for them.
pub data TooManyMissing {}

TooManyMissing is Shown {
  fn text(self) -> Text { "more than two drives are missing" }
}

// Consolidation waits until this drive has been rebuilt.
pub data DriveMissing { drive: Int }

DriveMissing is Shown {
  fn text(self) -> Text { "drive {@drive} has to be rebuilt first" }
}

pub data NoSuchDrive { drive: Int }

NoSuchDrive is Shown {
  fn text(self) -> Text { "there's no drive {@drive}" }
}

// Where a message is now.
pub data Location { stripe: Size, column: Size, drive: Size, offset: Size, size: Size }

// The bytes that have gone to and from the drives, by what they were for.
pub data Traffic {
  puts: Transfer = Transfer {},
  gets: Transfer = Transfer {},
  deletes: Transfer = Transfer {},
  consolidation: Transfer = Transfer {},
  repair: Transfer = Transfer {},  // Working out what a missing drive held, for any reason.
}

// What the stripes in use hold. Each byte of theirs is counted once, with all drives present.
pub data Space {
  messages: Int = 0,
  stripes: Int = 0,
  live_bytes: Int = 0,
  deleted_bytes: Int = 0,   // Left by deleted messages.
  unfilled_bytes: Int = 0,  // Left at the ends of columns when their stripe was closed.
  free_bytes: Int = 0,      // Still available in the open stripe.
  parity_bytes: Int = 0,
}

// The bytes of data columns that hold no message, and can't be given to a new one.
pub fn Space.wasted_bytes(self) -> Int { @deleted_bytes + @unfilled_bytes }

pub fn Space.total_bytes(self) -> Int {
  @live_bytes + @wasted_bytes() + @free_bytes + @parity_bytes
}

// What one call of `consolidate` did. `emptied` has the stripes' numbers, in the order taken.
pub data Consolidation { emptied: List<Size> = [], messages_moved: Int = 0, bytes_moved: Int = 0 }

type OpenStripe { number: Size, packer: Packer }

// Each stripe has two parity columns.
const tolerated_failures = 2

pub type Store {
  pub readonly layout: Layout,
  pub readonly traffic: Traffic = Traffic {},
  drives: Drives,
  stripes: List<Stripe?> = [],
  vacant: List<Size> = [],  // The numbers of stripes that were released, to be used again.
  open: OpenStripe? = none,
  places: Map<MessageId, Place?> = Map(),  // An empty message has no place.
  next_id: MessageId = 1,
}

pub fn Store.new(layout: Layout = Layout {}) -> Store {
  Store { layout, drives: Drives.new(layout) }
}

// Stores a message, which is protected by the time that this returns.
pub fn Store.put(edit self, message: [u8]) -> MessageId fails TooLarge | TooManyMissing {
  claim fails == (message.size > @layout.column_size or old @drives.missing_count() > 2)
  claim if fails { identical(self, old self) }
  claim if succeeds {
    result == old @next_id and @next_id > result and @size_of(result) == message.size
  }

  if message.size > @layout.column_size {
    fail TooLarge { size: message.size, column_size: @layout.column_size }
  }

  if @drives.missing_count() > tolerated_failures { fail TooManyMissing {} }
  id = @next_id
  @next_id += 1
  if message.is_empty() {
    @places[id] = none
    return id
  }

  place = @take_place(id, message.size)
  protection.write(edit @drives, place, message, edit @traffic.puts)
  @places[id] = place
  id
}

// Returns a message's size without touching a drive, or none if there's no such message.
pub fn Store.size_of(self, id: MessageId) -> Size? {
  place = (try @places.get(id)) else return 0
  place.span.size()
}

// Returns a message, or none if there's no such message.
pub fn Store.get(edit self, id: MessageId) -> List<u8>? fails TooManyMissing {
  place = (try @places.get(id)) else return []
  @read(place)
}

// Returns a message's bytes from start up to end, and fetches only those.
pub fn Store.get_range(edit self, id: MessageId, start: Int, end: Int) -> List<u8>?
    fails OutOfRange | TooManyMissing {
  size = try @size_of(id)
  if not 0 <= start <= end <= size { fail OutOfRange { size } }
  if start == end { return [] }
  place = @places[id] else panic("only an empty message has no place")
  span = Span { start: place.span.start + u32(start), end: place.span.start + u32(end) }
  @read(Place { ..place, span })
}

// Zeroes a message and folds its bytes out of the parity. Returns false if there's no such message.
pub fn Store.delete(edit self, id: MessageId) -> Bool fails TooManyMissing {
  claim if succeeds {
    result == ((old self).size_of(id) is not none) and @size_of(id) is none
  }

  claim every other: MessageId {
    if other != id or fails {
      @locate(other) == (old self).locate(other) and @size_of(other) == (old self).size_of(other)
    }
  }

  place_if_any = @places.get(id) else return false
  if place_if_any is some(place) { @erase(id, place) }
  @places.swap_remove(id)
  true
}

// Moves the messages of thin stripes to the open one, and releases those stripes. Ids don't change.
//
// A stripe is eligible if it's closed when the call begins, its live messages fill less than
// below_percent of it, and moving them would use up less room than it gives back. The emptiest go
// first, up to max_stripes of them. It's refused while a drive is missing, since each copy would be
// written without its full protection.
pub fn Store.consolidate(
  edit self,
  below_percent: Percent = 50,
  max_stripes: Size? = none,
) -> Consolidation fails DriveMissing {
  if @missing_drives().first() is some(drive) { fail DriveMissing { drive } }

  var done = Consolidation {}
  for thin in consolidation.thin_stripes(
    @closed_fills(),
    @layout.stripe_capacity(),
    below_percent,
  ) {
    if done.emptied.size == max_stripes { break }
    residents = @stripe(thin.stripe).residents()
    open = @open else panic("a stripe is closed only by opening another")
    sizes = residents.map(resident => resident.span.size())
    if not consolidation.is_worth_emptying(open.packer, sizes) { continue }

    for resident in residents { @move(resident.id) }
    @release_stripe(thin.stripe)
    done.emptied.push(thin.stripe)
    done.messages_moved += residents.size
    done.bytes_moved += thin.live_bytes
  }

  done
}

// Simulates a drive's failure, which destroys all that it held. It may be missing already.
pub fn Store.fail_drive(edit self, drive: Int) fails NoSuchDrive {
  if not 0 <= drive < @layout.drive_count() { fail NoSuchDrive { drive } }
  @drives.destroy(drive)
}

// Replaces a missing drive, and works out all that it held. Does nothing if it isn't missing.
pub fn Store.rebuild_drive(edit self, drive: Int) fails NoSuchDrive | TooManyMissing {
  if not 0 <= drive < @layout.drive_count() { fail NoSuchDrive { drive } }
  if not @drives.is_missing(drive) { return }
  if @drives.missing_count() > tolerated_failures { fail TooManyMissing {} }

  // The drive counts as missing until it's complete, so that nothing is worked out from its blanks.
  var regions = List.filled(@stripes.size, List<u8>())
  for number, slot in @stripes {
    stripe = slot else continue
    column = @layout.column_on(number, drive)
    regions[number] = repair.recover_column(@drives, stripe, number, column, edit @traffic.repair)
  }

  @drives.install(drive, regions, edit @traffic.repair)
}

pub fn Store.missing_drives(self) -> List<Int> {
  List.filled_by(@layout.drive_count(), drive => drive).filter(drive => @drives.is_missing(drive))
}

// Takes time in proportion to the number of stripes, and touches no drive.
pub fn Store.space(self) -> Space {
  var space = Space { messages: @places.size }
  for number, slot in @stripes {
    stripe = slot else continue
    space.stripes += 1
    space.live_bytes += stripe.live_bytes
    space.deleted_bytes += stripe.deleted_bytes
    space.parity_bytes += 2 * Int(@layout.column_size)
    unused = @layout.stripe_capacity() - stripe.live_bytes - stripe.deleted_bytes
    if @is_open(number) { space.free_bytes += unused } else { space.unfilled_bytes += unused }
  }

  space
}

// Returns none if there's no such message, or if it's empty, since that takes no space.
pub fn Store.locate(self, id: MessageId) -> Location? {
  Place { stripe, column, span } = try (try @places.get(id))
  drive = @layout.drive_of(stripe, column)
  Location { stripe, column, drive, offset: span.start, size: span.size() }
}

// Shows what the drive holds for a column, without counting as traffic. P and Q are the last two
// columns. Returns none if there's no such column, or its drive is missing.
pub fn Store.peek(self, stripe: Int, column: Int) -> [u8]? {
  if @stripes.get(stripe) is not some(some(_)) or not 0 <= column < @layout.drive_count() {
    return none
  }

  @drives.region(stripe, column)
}

fn Store.stripe(self, number: Size) -> edit Stripe {
  @stripes[number] else panic("a stripe isn't used after its release")
}

fn Store.is_open(self, stripe: Size) -> Bool { @open?.number == stripe }

fn Store.read(edit self, place: Place) -> List<u8> {
  bytes = @drives.read(place.stripe, place.column, place.span, edit @traffic.gets)
  if bytes is some(found) { copy found } else { @recover(place) }
}

fn Store.recover(edit self, place: Place) -> List<u8> {
  stripe = @stripes[place.stripe] else panic("a message's stripe is in use")
  repair.recover(@drives, stripe, place, edit @traffic.repair) else fail TooManyMissing {}
}

fn Store.erase(edit self, id: MessageId, place: Place) {
  @drives.prefetch(place.stripe, @layout.p_column(), place.span)
  @drives.prefetch(place.stripe, @layout.q_column(), place.span)
  bytes = @drives.read(place.stripe, place.column, place.span, edit @traffic.deletes)
  message = if bytes is some(found) { copy found } else { @recover(place) }
  protection.erase(edit @drives, place, message, edit @traffic.deletes)
  @stripe(place.stripe).remove(id, place.column, place.span)
  if @stripe(place.stripe).live_bytes == 0 { @reclaim(place.stripe) }
}

fn Store.closed_fills(self) -> List<Fill> {
  var fills = List<Fill>()
  for number, slot in @stripes {
    if slot is some(stripe) and not @is_open(number) {
      fills.push(Fill { stripe: number, live_bytes: stripe.live_bytes })
    }
  }

  fills
}

// Points a message's id at a new copy, once that's protected. The old stripe isn't changed, so its
// parity still covers the messages that haven't moved yet, and it's then released as a whole.
fn Store.move(edit self, id: MessageId) {
  from = @places[id] else panic("a message in a stripe has a place")
  message = copy (@drives.read(from.stripe, from.column, from.span, edit @traffic.consolidation)
    else panic("no drive is missing during consolidation"))
  to = @take_place(id, message.size)
  protection.write(edit @drives, to, message, edit @traffic.consolidation)
  @places[id] = to
}

// Finds space for a message in the open stripe, or else closes that and opens another.
fn Store.take_place(edit self, id: MessageId, size: Size) -> Place {
  place = @take_open_place(size) else {
    @open = OpenStripe.new(@allocate_stripe(), @layout)
    @take_open_place(size) else panic("a message fits in an empty column")
  }

  @stripe(place.stripe).add(id, place.column, place.span)
  place
}

fn Store.take_open_place(edit self, size: Size) -> Place? {
  edit open = try @open
  spot = try open.packer.place(size)
  span = Span { start: u32(spot.offset), end: u32(spot.offset + size) }
  Place { stripe: open.number, column: spot.column, span }
}

fn Store.allocate_stripe(edit self) -> Size {
  number = @vacant.pop() else @stripes.size
  @stripes.grow_to(number + 1, none)
  @stripes[number] = Stripe.new(@layout.data_columns)
  @drives.allocate(number)
  number
}

// Takes back the space of a stripe whose messages have all been deleted. The open stripe is all
// zeros by then, so it just starts over. Otherwise each put and delete in turn would cost a whole
// stripe.
fn Store.reclaim(edit self, number: Size) {
  if not @is_open(number) { return @release_stripe(number) }
  @stripes[number] = Stripe.new(@layout.data_columns)
  @open = OpenStripe.new(number, @layout)
}

fn Store.release_stripe(edit self, number: Size) {
  @drives.release(number)
  @stripes[number] = none
  @vacant.push(number)
}

fn OpenStripe.new(number: Size, layout: Layout) -> OpenStripe {
  OpenStripe { number, packer: Packer.new(layout.data_columns, layout.column_size) }
}
