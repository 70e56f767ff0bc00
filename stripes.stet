// Packs small messages into shared parity stripes on simulated drives.
//
// A stripe has one column on each drive: some data columns, and two of parity. Each message lies
// whole in one data column. New messages go to the one open stripe, which is closed when a message
// doesn't fit in it, or would lie beside one that's beyond repair.

pub module

must only panic explicitly

part core/terms/stripes, core/proofs/stripes

import ./core/checksum { are_alike }
import ./core/checksum
import ./core/consolidation
import ./core/count { plus }
import ./core/drives { Drives }
import ./core/drives
import ./core/kept_out
import ./core/layout { Place, Span }
import ./core/layout
import ./core/parity
import ./core/pool { Pool }
import ./core/pool as pools
import ./core/protection
import ./core/stripe { Resident, Stripe }
import ./core/stripe as records
import ./core/transfer
import ./core/unplugged { OutageRecord }

// How many data columns a stripe has, and their size, which is also the largest message's.
pub type Layout = layout.Layout
pub type DataColumnCount = layout.DataColumnCount
pub type ColumnSize = layout.ColumnSize

pub type Percent = consolidation.Percent
pub type Transfer = transfer.Transfer

// A store never gives out the same id twice. `Int(id)` and `MessageId(n)` convert one.
pub type MessageId = records.MessageId

// A message has to fit in one column.
pub data TooLarge { size: Size, column_size: Size }

TooLarge is Shown {
  fn text(self) -> Text {
    "a message of {@size} bytes is larger than the column_size of {@column_size}"
  }
}

// The range that was asked for isn't inside the message, which has `size` bytes.
pub data OutOfRange { size: Size }

OutOfRange is Shown {
  fn text(self) -> Text { "the range isn't inside the message's {@size} bytes" }
}

// More than two drives are missing, and the parity can't make up for them.
pub data TooManyMissing {}

TooManyMissing is Shown {
  fn text(self) -> Text { "more than two drives are missing" }
}

// This message is damaged, and too much else is missing or damaged to recover it. It's listed among
// the lost messages.
pub data BeyondRepair { id: MessageId }

BeyondRepair is Shown {
  fn text(self) -> Text { "message {Int(@id)} is damaged beyond repair" }
}

// The call needs this drive, and has to wait until it has been rebuilt, or plugged back in.
pub data DriveMissing { drive: Int }

DriveMissing is Shown {
  fn text(self) -> Text {
    "drive {@drive} is missing: plug it in if it's only unplugged, or else rebuild it"
  }
}

pub data NoSuchDrive { drive: Int }

NoSuchDrive is Shown {
  fn text(self) -> Text { "there's no drive {@drive}" }
}

// The stripe isn't in use, or doesn't have that column or offset.
pub data NoSuchByte { stripe: Int, column: Int, offset: Int }

NoSuchByte is Shown {
  fn text(self) -> Text {
    "there's no byte at offset {@offset} of column {@column} in stripe {@stripe}"
  }
}

// Where a message is now.
pub data Location { stripe: Size, column: Size, drive: Size, offset: Size, size: Size }

// The bytes that have gone to and from the drives, by what they were for.
pub data Traffic {
  puts: Transfer = Transfer {},
  gets: Transfer = Transfer {},
  deletes: Transfer = Transfer {},
  consolidation: Transfer = Transfer {},
  repair: Transfer = Transfer {},  // Working out missing or damaged bytes, and correcting them.
  scrubs: Transfer = Transfer {},  // All that a scrub reads and writes.
}

// What the stripes in use hold. Each byte of theirs is counted once, with all drives present.
pub data Space {
  messages: Int = 0,
  stripes: Int = 0,
  live_bytes: Int = 0,
  deleted_bytes: Int = 0,   // Left by deleted messages.
  unfilled_bytes: Int = 0,  // Left at the ends of columns when their stripe was closed.
  free_bytes: Int = 0,      // Still available in the open stripe.
  parity_bytes: Int = 0,
}

// The bytes of data columns that hold no message, and can't be given to a new one.
pub fn Space.wasted_bytes(self) -> Int { plus(@deleted_bytes, @unfilled_bytes) }

pub fn Space.total_bytes(self) -> Int {
  claim @adds_up_to(result)

  plus(plus(@live_bytes, @wasted_bytes()), plus(@free_bytes, @parity_bytes))
}

// What one call of `consolidate` did. `emptied` has the stripes' numbers, in the order taken.
pub data Consolidation { emptied: List<Size> = [], messages_moved: Int = 0, bytes_moved: Int = 0 }

// What one call of `scrub` did. `corrected` has a count of bytes for each drive, by its number.
// `lost` has the ids of the scrubbed stripes' lost messages, lowest first.
pub data Scrub { corrected: List<Int>, lost: List<MessageId> }

// An empty message has no place.
type Places = Map<MessageId, Place?>

// Each stripe has two parity columns.
const tolerated_failures = 2

pub type Store {
  pub readonly layout: Layout,
  pub readonly traffic: Traffic = Traffic {},
  pool: Pool,
  places: Places = Map(),
  next_id: MessageId = 1,
}
  claim @pool.drives.layout == @layout
  claim every id, _ in @places { id < @next_id }
  // The pool has each message where `places` says, and has no others.
  claim are_all_held(@pool, @places) and are_all_located(@pool, @places, -1)
  claim @pool.live_bytes() == total_size(@places)
  // These also bind any method that's added later.
  claim every pub method { @layout == old @layout and @next_id >= old @next_id }
  claim every pub method except [fail_drive, unplug_drive, plug_in_drive, rebuild_drive] {
    @pool.drives.has_same_bays((old @pool).drives)
  }
  claim every pub method except [damage] { @is_undamaged() == (old self).is_undamaged() }
  claim every pub method except [peek] { Store.peek never called }
  claim every pub method except [plug_in_drive] { Drives.plug_in never called }
  claim every pub method except [put, delete, drop_lost, drop_lost_for] {
    every id: MessageId { @message(id) == (old self).message(id) }
  }

// Only `peek` looks at a drive's bytes without counting them. A scrub's `write_back` compares with
// those that it has just counted.
claim never uses Drives.region except [Drives.read, Drives.prefetch, Drives.write_back, Store.peek]

// An unplugged drive's bytes are private to its records, which give them up only in this way.
claim never uses OutageRecord.plug_in except [Drives.plug_in]

// A message only gets a place from `Pool.add`, which keeps it clear of those that are beyond
// repair.
claim never uses Stripe.add except [Pool.add]

pub fn Store.new(layout: Layout = Layout {}) -> Store {
  claim result.layout == layout and result.missing_count() == 0 and result.traffic == Traffic {}
  claim result.is_undamaged() and every id: MessageId { result.message(id) is none }

  Store { layout, pool: Pool.new(layout) }
}

// Stores a message with its parity, on the drives that are there. Until any missing ones are back,
// it has no more protection than older messages do. The parity that it's added to isn't checked, so
// with drives missing, damage that nobody has found can leave it unreadable from the start.
pub fn Store.put(edit self, message: [u8]) -> MessageId fails TooLarge | TooManyMissing {
  claim fails == (message.size > @layout.column_size or (old self).missing_count() > 2)
  claim if fails { identical(self, old self) }
  claim if succeeds {
    result == old @next_id and @next_id > result and @size_of(result) == message.size
  }

  claim if succeeds {
    (old self).message(result) is none and @message(result) == message
  }

  claim if succeeds {
    every other: MessageId { other == result or @keeps(old self, other) }
  }

  claim if succeeds and @places.get(result) is some(some(place)) { (old @pool).is_clear(place) }
  claim @traffic == Traffic { ..old @traffic, puts: @traffic.puts }
  claim if succeeds {
    @traffic.puts.is_up_by(
      old @traffic.puts,
      @parity_bytes(result),
      @own_bytes(result) + @parity_bytes(result),
    )
  }

  claim never uses Drives.read

  if message.size > @layout.column_size {
    fail TooLarge { size: message.size, column_size: @layout.column_size }
  }

  if @pool.drives.missing_count() > tolerated_failures { fail TooManyMissing {} }
  id = @next_id
  @next_id = MessageId(plus(Int(id), 1))
  if message.is_empty() {
    @places[id] = none
    return id
  }

  place = @pool.add(id, message, proof_only(message), edit @traffic.puts)
  @places[id] = place
  proof pools.bytes_are(@pool, place, message)
  proof others_are_kept(old @pool, @pool, old @places, @places, id)
  id
}

// Returns a message's size without touching a drive, or none if there's no such message.
pub fn Store.size_of(self, id: MessageId) -> Size? {
  claim result == @message(id)?.size

  place = (try @places.get(id)) else return 0
  place.span.size()
}

// Returns a message, or none if there's no such message. It's checked, and corrected if it's
// damaged.
pub fn Store.get(edit self, id: MessageId) -> List<u8>? fails TooManyMissing | BeyondRepair {
  claim fails TooManyMissing == (old self).has_lost_byte(id)
  claim if fails TooManyMissing(_) {
    identical(self, old self) and @needs_repair(id) and @missing_count() > 2
  }

  claim if fails BeyondRepair(_) { not @is_undamaged() }
  claim @is_lost(id) == fails and @keeps_other_losses(old self, id)
  claim if succeeds and @is_undamaged() { result == @message(id) }
  claim if succeeds { (result is none) == (@message(id) is none) }
  claim if succeeds and result is some(bytes) and @message(id) is some(message) {
    are_alike(bytes, message)
  }

  claim @is_corrected_from(old self)
  claim @traffic.is_after_get(old @traffic, @own_bytes(id), @may_repair(id))
  claim before Drives.correct(_, stripe, column, span) {
    (old self).may_correct(id, stripe, column, span)
  }

  claim before Drives.read(_, _, column, _, _) { (old self).needs_column(id, column) }
  claim before Drives.read(_, stripe, _, span, _) { (old self).is_its_span(id, stripe, span) }
  claim Drives.write never called and Drives.zero never called and Drives.fold never called

  place = (try @places.get(id)) else return []
  @read(id, place, place.span)
}

// Returns a message's bytes from start up to end. It fetches and checks only the 4 KiB chunks that
// they're in. If the rest of such a chunk has a lost byte, its part comes back unchecked.
pub fn Store.get_range(edit self, id: MessageId, start: Int, end: Int) -> List<u8>?
    fails OutOfRange | TooManyMissing | BeyondRepair {
  claim fails OutOfRange
    == (@message(id) is some(message) and not 0 <= start <= end <= message.size)
  claim fails TooManyMissing == (old self).is_lost_between(id, start, end)
  claim if fails BeyondRepair(_) {
    not @is_undamaged() and @is_lost(id)
  } else if fails {
    identical(self, old self)
  }

  claim @keeps_other_losses(old self, id)
  claim if fails TooManyMissing(_) { @needs_repair(id) and @missing_count() > 2 }
  claim if succeeds and @is_undamaged() {
    if @message(id) is some(message) { result == message[start..end] } else { result is none }
  }

  claim @is_corrected_from(old self)
  claim @traffic.is_after_get(
    old @traffic,
    if @own_bytes(id) > 0 { @chunk_bytes(id, start, end) } else { 0 },
    @may_repair(id),
  )
  claim before Drives.correct(_, stripe, column, span) {
    (old self).may_correct(id, stripe, column, span)
  }

  claim before Drives.read(_, _, column, _, _) { (old self).needs_column(id, column) }
  claim before Drives.read(_, stripe, _, span, _) {
    (old self).is_within(id, start - 4096, end + 4096, stripe, span)
  }

  claim Drives.write never called and Drives.zero never called and Drives.fold never called

  size = try @size_of(id)
  if not 0 <= start <= end <= size { fail OutOfRange { size } }
  if start == end { return [] }
  place = @places[id] else never
  proof pools.a_message_is_in_a_column(@pool, id, place)
  span = Span { start: place.span.start + u32(start), end: place.span.start + u32(end) }
  @read(id, place, span)
}

// Zeroes a message and folds its true bytes out of the parity. Returns false if there's no such
// message.
pub fn Store.delete(edit self, id: MessageId) -> Bool fails TooManyMissing | BeyondRepair {
  spec touched = (old self).own_bytes(id) + (old self).parity_bytes(id)
  claim if succeeds {
    result == ((old self).size_of(id) is not none) and @size_of(id) is none
  }

  claim every other: MessageId {
    if other != id or fails {
      @locate(other) == (old self).locate(other) and @size_of(other) == (old self).size_of(other)
    }
  }

  claim fails TooManyMissing == (old self).has_lost_byte(id)
  claim if fails TooManyMissing(_) {
    @needs_repair(id) and @missing_count() > 2 and identical(self, old self)
  }

  claim if fails BeyondRepair(_) {
    not @is_undamaged() and @is_lost(id) and @is_corrected_from(old self)
  }

  claim if succeeds { @message(id) is none }
  claim every other: MessageId { other == id or @keeps(old self, other) }

  claim @traffic == Traffic { ..old @traffic, deletes: @traffic.deletes, repair: @traffic.repair }
  claim if succeeds {
    @traffic.deletes.is_up_by(old @traffic.deletes, touched, touched)
  }

  claim (old self).may_repair(id) or @traffic.repair == old @traffic.repair
  claim before Drives.correct(_, stripe, column, span) {
    (old self).may_correct(id, stripe, column, span)
  }

  claim before Drives.read(_, _, column, _, _) { (old self).needs_column(id, column) }
  claim before Drives.read(_, stripe, _, span, _) { (old self).is_its_span(id, stripe, span) }

  claim before Drives.zero(_, stripe, _, span, _) { (old self).is_its_span(id, stripe, span) }
  claim before Drives.fold(_, stripe, _, span) { (old self).is_its_span(id, stripe, span) }
  claim never uses Drives.write

  place_if_any = @places.get(id) else return false
  if place_if_any is some(place) {
    is_removed = @pool.remove(id, place, edit @traffic.deletes, edit @traffic.repair)
    if not is_removed {
      // This saves a long search.
      proof pools.corrections_lose_nothing(old @pool, @pool)
      if @pool.finds_lost_byte(place) { fail TooManyMissing {} }
      fail BeyondRepair { id }
    }
  }

  @places.swap_remove(id)
  proof others_are_kept(old @pool, @pool, old @places, @places, id)
  true
}

// Moves the messages of thin stripes to the open one, and releases those stripes. Ids don't change.
//
// A stripe is eligible if it's closed when the call begins, its live messages fill less than
// below_percent of it, and moving them would use up less room than it gives back. The emptiest go
// first, up to max_stripes of them. Each is judged once, at its turn, since judging the emptier
// ones again after each move can take quadratic time. It's refused while a drive is missing, since
// each copy would be written without its full protection. A stripe with a message that's beyond
// repair is passed over.
//
// Each call sorts all of the thin stripes, however small max_stripes is.
pub fn Store.consolidate(
  edit self,
  below_percent: Percent = 50,
  max_stripes: Size? = none,
) -> Consolidation fails DriveMissing {
  spec before = old @pool
  claim fails == ((old self).missing_count() > 0)
  claim if fails { identical(self, old self) }
  claim every id: MessageId { @message(id) == (old self).message(id) }
  claim @pool.has_same_drives(before) and @next_id == old @next_id

  // It takes only thin stripes, each once and emptiest first, and no more than it may.
  claim if succeeds {
    every number in result.emptied { before.is_thin(number, below_percent) }
  }

  claim if succeeds { before.is_emptiest_first(result.emptied) }
  claim if succeeds and max_stripes is some(limit) { result.emptied.size <= limit }

  // That's the order in which it works, and not only the order that it reports.
  claim before Store.try_to_empty(_, number) {
    before.is_thin(number, below_percent)
      and every Store.try_to_empty(_, earlier) returned _ { before.goes_before(earlier, number) }
  }

  // Each stripe that it reports was emptied.
  claim if succeeds {
    every number in result.emptied { Store.try_to_empty(number: number) returned some(_) }
  }

  // With no damage, a thin stripe stays only if emptier ones used up max_stripes, or if it's at
  // least half full and wasn't worth emptying.
  claim if succeeds and @is_undamaged() {
    every number: Size {
      if before.is_thin(number, below_percent) and not result.emptied.has(number) {
        (not before.is_thin(number, 50) and Store.try_to_empty(number: number) returned none)
          or (result.emptied.size == max_stripes
            and every taken in result.emptied { before.goes_before(taken, number) })
      }
    }
  }

  claim if succeeds {
    result.bytes_moved == result.emptied.sum(number => before.live_bytes_in(number))
  }

  claim if succeeds and @is_undamaged() {
    @traffic.is_after_moving(old @traffic, result.bytes_moved)
  }

  claim @traffic.is_after_consolidating(old @traffic)
  claim never uses Drives.read except [Pool.read_all]

  if @missing_drives().first() is some(drive) { fail DriveMissing { drive } }

  var done = Consolidation {}
  thin = @pool.thin_stripes(below_percent)
  for turn, number in thin {
    invariant every k in turn..thin.size {
      @pool.is_closed(thin[k]) and @pool.live_bytes_in(thin[k]) == before.live_bytes_in(thin[k])
    }

    invariant every taken in done.emptied {
      before.is_thin(taken, below_percent)
        and every k in turn..thin.size { before.goes_before(taken, thin[k]) }
    }

    invariant every k in 0..turn {
      done.emptied.has(thin[k])
        or not @is_undamaged()
        or (not before.is_thin(thin[k], 50) and Store.try_to_empty(number: thin[k]) returned none)
    }

    if done.emptied.size == max_stripes { break }
    moved = @try_to_empty(number) else continue
    done.emptied.push(number)
    done.messages_moved = plus(done.messages_moved, moved.messages)
    done.bytes_moved = plus(done.bytes_moved, moved.bytes)
  }

  done
}

// Simulates a drive's failure, which destroys all that it held. It may be missing already.
pub fn Store.fail_drive(edit self, drive: Int) fails NoSuchDrive {
  claim fails == not 0 <= drive < @layout.drive_count()
  claim every other: Int {
    @is_missing(other) == ((old self).is_missing(other) or (succeeds and other == drive))
  }

  claim every other: Int {
    @is_unplugged(other) == ((old self).is_unplugged(other) and other != drive)
  }

  claim @pool.drives.spares_unplugged((old @pool).drives, drive)
  claim @missing_count() <= (old self).missing_count() + 1
  claim every id: MessageId { @keeps(old self, id) }
  claim @traffic == old @traffic

  if not 0 <= drive < @layout.drive_count() { fail NoSuchDrive { drive } }
  @pool.fail_drive(drive)
}

// Makes a drive missing, without destroying its bytes. Does nothing if it's missing already.
pub fn Store.unplug_drive(edit self, drive: Int) fails NoSuchDrive {
  claim fails == not 0 <= drive < @layout.drive_count()
  claim if fails or (old self).is_missing(drive) {
    identical(self, old self)
  } else {
    @is_missing(drive) and @is_unplugged(drive)
  }

  claim @keeps_other_drives(old self, drive)
    and @pool.drives.spares_unplugged((old @pool).drives, drive)
  claim every id: MessageId { @keeps(old self, id) }
  claim @traffic == old @traffic

  if not 0 <= drive < @layout.drive_count() { fail NoSuchDrive { drive } }
  if not @pool.drives.is_missing(drive) { @pool.unplug_drive(drive) }
}

// Makes an unplugged drive present again, and brings it up to date with the changes that it missed.
// Does nothing if it isn't missing. It's refused if the drive has failed, or if a put or a drop
// that it missed would take a message that can't be read. The drive then stays as it is.
pub fn Store.plug_in_drive(edit self, drive: Int)
    fails NoSuchDrive | DriveMissing | TooManyMissing | BeyondRepair {
  claim fails NoSuchDrive == not 0 <= drive < @layout.drive_count()
  claim fails DriveMissing == ((old self).is_missing(drive) and not (old self).is_unplugged(drive))
  claim fails TooManyMissing == (old @pool).needs_lost_bytes(drive)
  claim if fails TooManyMissing(_) { not @has_no_lost_bytes() }
  claim if fails BeyondRepair(_) {
    not @is_undamaged() and @is_corrected_from(old self)
  } else if fails or not (old self).is_missing(drive) {
    identical(self, old self)
  }

  claim if fails {
    identical(@pool.drives, (old @pool).drives) and Drives.plug_in never called
  }

  claim before Drives.plug_in(_, number) { number == drive }
  claim if succeeds { not @is_missing(drive) and not @is_unplugged(drive) }
  claim @keeps_other_drives(old self, drive)
    and @pool.drives.spares_unplugged((old @pool).drives, drive)
  claim every id: MessageId { @keeps(old self, id) }
  claim if succeeds {
    every id: MessageId { (old self).is_lost(id) or not @is_lost(id) }
  }

  claim @traffic == Traffic { ..old @traffic, repair: @traffic.repair }

  if not 0 <= drive < @layout.drive_count() { fail NoSuchDrive { drive } }
  if not @pool.drives.is_missing(drive) { return }
  if not @pool.drives.is_unplugged(drive) { fail DriveMissing { drive } }
  if kept_out.by_lost_bytes(@pool, drive) { fail TooManyMissing {} }
  if @pool.plug_in_drive(drive, edit @traffic.repair) is some(id) { fail BeyondRepair { id } }
}

// Simulates silent damage, by XORing one byte of a drive with a mask. The store isn't told, and can
// only find out by reading it. P and Q are the last two columns.
pub fn Store.damage(edit self, stripe: Int, column: Int, offset: Int, mask: u8)
    fails NoSuchByte | DriveMissing {
  claim fails
    == not ((old @pool).is_in_use(stripe)
      and 0 <= column < @layout.drive_count()
      and 0 <= offset < @layout.column_size
      and not (old self).is_missing(@layout.drive_of(stripe, column)))
  claim if fails { identical(self, old self) }
  claim identical(self, Store { ..old self, pool: @pool }) and @pool.has_same_contents(old @pool)

  if @pool.stripes.get(stripe) is not some(some(_))
      or not 0 <= column < @layout.drive_count()
      or not 0 <= offset < @layout.column_size {
    fail NoSuchByte { stripe, column, offset }
  }

  drive = @layout.drive_of(stripe, column)
  if @pool.drives.is_missing(drive) { fail DriveMissing { drive } }
  @pool.damage(stripe, column, offset, mask)
}

// Returns the ids of the lost messages, lowest first. It touches no drive.
//
// A message is lost if a call has found it beyond repair, or if any of its bytes is lost. A byte is
// lost if its drive is missing, and at least two other missing columns of its stripe hold parity,
// or a live message's byte, at that offset.
pub fn Store.lost_messages(self) -> List<MessageId> {
  claim every id: MessageId { result.has(id) == @is_lost(id) }
  claim every j in 0..result.size {
    every i in 0..j { result[i] < result[j] }
  }

  claim result.is_empty() or @missing_count() > 2 or not @is_undamaged()
  claim never uses Drives.read

  prove every id: MessageId { @missing_count() > 2 or not @has_lost_byte(id) } by {
    a_loss_takes_three_drives(self, id)
  }

  if @pool.drives.missing_count() <= tolerated_failures and @pool.beyond_repair.is_empty() {
    return []
  }

  var lost = List<MessageId>()
  for id, place_if_any in @places {
    invariant every other: MessageId {
      lost.has(other) == (@is_lost(other) and not _rest.has(other))
    }

    invariant every j in 0..lost.size {
      every i in 0..j { lost[i] != lost[j] }
    }

    if place_if_any is some(place) and @pool.is_lost(id, place) { lost.push(id) }
  }

  lost.sort()
  lost
}

// Gives up all of the lost messages, which are then as if deleted, and returns their ids, lowest
// first. The missing drives stay missing, but can then be rebuilt. Any other message that it finds
// beyond repair isn't dropped, and is lost from then on.
pub fn Store.drop_lost(edit self) -> List<MessageId> {
  claim result == (old self).lost_messages()
  claim if result.is_empty() { identical(self, old self) }
  claim @has_no_lost_bytes() and (@has_lost_nothing() or not @is_undamaged())
  claim every id: MessageId {
    if (old self).is_lost(id) { @message(id) is none } else { @keeps(old self, id) }
  }

  claim @traffic == Traffic { ..old @traffic, repair: @traffic.repair }
  claim before Drives.read(_, stripe, _, span, _) {
    (old @pool).is_beside_a_lost_message(stripe, span)
  }

  claim before Drives.write(_, stripe, _, span) { (old self).is_in_a_lost_message(stripe, span) }
  claim before Drives.zero(_, stripe, _, span, _) { (old self).is_in_a_lost_message(stripe, span) }
  claim before Drives.correct { not (old self).is_undamaged() }
  claim Drives.fold never called

  lost = @lost_messages()
  if lost.is_empty() { return lost }
  numbers: List<Size> = List.filled_by(@pool.stripes.size, number => number)
  prove every number in 0..numbers.size { numbers.has(number) }

  @give_up(lost, numbers)
  lost
}

// Gives up the lost messages of just the stripes that keep an unplugged drive out, as `drop_lost`
// would, and returns their ids, lowest first. Any other drive has no such stripes.
pub fn Store.drop_lost_for(edit self, drive: Int) -> List<MessageId> fails NoSuchDrive {
  claim fails == not 0 <= drive < @layout.drive_count()
  claim if not (old self).is_unplugged(drive) { identical(self, old self) }
  claim if succeeds {
    every id: MessageId {
      if result.has(id) or @is_undamaged() { result.has(id) == (old self).is_in_the_way(id, drive) }
    }
  }

  claim if succeeds {
    result.is_sorted() and every id: MessageId {
      if result.has(id) { @message(id) is none } else { @keeps(old self, id) }
    }
  }

  claim @traffic == Traffic { ..old @traffic, repair: @traffic.repair }

  if not 0 <= drive < @layout.drive_count() { fail NoSuchDrive { drive } }
  if not @pool.drives.is_unplugged(drive) { return [] }
  numbers = kept_out.by_stripes(@pool, drive, edit @traffic.repair)
  lost = @lost_messages_in_each(numbers)
  @give_up(lost, numbers)
  lost
}

// Replaces a missing drive, and works out all that it held. Does nothing if it isn't missing. It's
// refused while any message is lost, or if it finds one beyond repair.
pub fn Store.rebuild_drive(edit self, drive: Int)
    fails NoSuchDrive | TooManyMissing | BeyondRepair {
  claim fails NoSuchDrive == not 0 <= drive < @layout.drive_count()
  claim fails TooManyMissing
    == ((old self).is_missing(drive) and not (old self).has_no_lost_bytes())
  claim if (old self).is_missing(drive) and not (old self).has_lost_nothing() {
    fails and identical(self, old self)
  }

  claim if fails TooManyMissing(_) { @missing_count() > 2 }
  claim if fails BeyondRepair(_) { not @is_undamaged() } else if fails { identical(self, old self) }
  claim if (old self).has_lost_nothing() and succeeds { @has_lost_nothing() }
  claim @pool.drives.spares_unplugged((old @pool).drives, if succeeds { drive } else { -1 })
  claim every other: Int {
    @is_missing(other) == ((old self).is_missing(other) and (fails or other != drive))
      and @is_unplugged(other) == ((old self).is_unplugged(other) and (fails or other != drive))
  }

  claim every id: MessageId { @keeps(old self, id) }
  claim @traffic == Traffic { ..old @traffic, repair: @traffic.repair }

  if not 0 <= drive < @layout.drive_count() { fail NoSuchDrive { drive } }
  if not @pool.drives.is_missing(drive) { return }
  lost = @lost_messages()
  if lost.any(id => @finds_lost_byte(id)) { fail TooManyMissing {} }
  if lost.first() is some(id) { fail BeyondRepair { id } }
  if @pool.rebuild_drive(drive, edit @traffic.repair) is some(id) { fail BeyondRepair { id } }
}

// Checks every byte of a stripe, or of all of them, on the drives that are there, and corrects what
// it can. It never drops or moves a message, and does nothing for a stripe that isn't in use.
pub fn Store.scrub(edit self, stripe: Int? = none) -> Scrub {
  claim @is_corrected_from(old self) and result.corrected.size == @layout.drive_count()
  claim if @is_undamaged() { result.corrected.all(bytes => bytes == 0) }
  claim every id: MessageId {
    result.lost.has(id) == (@is_lost(id) and (stripe is none or @locate(id)?.stripe == stripe))
  }

  claim result.lost.is_sorted()
  claim @traffic == Traffic { ..old @traffic, scrubs: @traffic.scrubs }
  claim @traffic.scrubs.is_up_by(
    old @traffic.scrubs,
    if stripe is some(number) {
      (old @pool).bytes_to_scrub(number)
    } else {
      range_list(0, @pool.stripes.size).sum(number => (old @pool).bytes_to_scrub(number))
    },
    result.corrected.sum(),
  )

  var corrected = List.filled(@layout.drive_count(), 0)
  if stripe is some(number) {
    if not 0 <= number < @pool.stripes.size { return Scrub { corrected, lost: [] } }
    @pool.scrub(number, edit corrected, edit @traffic.scrubs)
    return Scrub { corrected, lost: @lost_messages_in(number) }
  }

  for number in 0..@pool.stripes.size { @pool.scrub(number, edit corrected, edit @traffic.scrubs) }

  Scrub { corrected, lost: @lost_messages() }
}

pub fn Store.missing_drives(self) -> List<Int> {
  claim every drive: Int { result.has(drive) == @is_missing(drive) }
  claim result.size == @missing_count()

  List
    .filled_by(@layout.drive_count(), drive => drive)
    .filter(drive => @pool.drives.is_missing(drive))
}

// Returns the drives that are unplugged, lowest first. They're among the missing ones.
pub fn Store.unplugged_drives(self) -> List<Int> {
  claim every drive: Int { result.has(drive) == @is_unplugged(drive) }
  claim result.is_sorted()

  List
    .filled_by(@layout.drive_count(), drive => drive)
    .filter(drive => @pool.drives.is_unplugged(drive))
}

// Takes time in proportion to the number of stripes, and touches no drive.
pub fn Store.space(self) -> Space {
  spec stripe_size = @layout.drive_count() * @layout.column_size
  claim result.messages == @places.size and result.live_bytes == total_size(@places)
  claim result.stripes == @pool.stripes.count(slot => slot is not none)
  claim result.free_bytes == @pool.room()
    and result.parity_bytes == result.stripes * 2 * @layout.column_size
  claim result.deleted_bytes >= 0 and result.unfilled_bytes >= 0
  claim result.adds_up_to(result.stripes * stripe_size)

  var space = Space { messages: @places.size }
  for number, slot in @pool.stripes {
    spec done = @pool.stripes[..number]

    invariant space.live_bytes
      == done.sum(each => if each is some(stripe) { Int(stripe.live_bytes) } else { 0 })
    invariant space.free_bytes == if @pool.is_open_below(number) { @pool.room() } else { 0 }

    stripe = slot else continue
    proof pools.what_a_stripe_has_left(@pool, number)
    space.stripes += 1
    space.live_bytes = plus(space.live_bytes, stripe.live_bytes)
    space.deleted_bytes = plus(space.deleted_bytes, stripe.deleted_bytes)
    space.parity_bytes = plus(space.parity_bytes, 2 * Int(@layout.column_size))
    unused = @layout.stripe_capacity() - stripe.live_bytes - stripe.deleted_bytes
    if @pool.is_open(number) {
      space.free_bytes = plus(space.free_bytes, unused)
    } else {
      space.unfilled_bytes = plus(space.unfilled_bytes, unused)
    }
  }

  space
}

// Returns none if there's no such message, or if it's empty, since that takes no space.
pub fn Store.locate(self, id: MessageId) -> Location? {
  Place { stripe, column, span } = try (try @places.get(id))
  drive = @layout.drive_of(stripe, column)
  Location { stripe, column, drive, offset: span.start, size: span.size() }
}

// Shows what the drive holds for a column, without counting as traffic. P and Q are the last two
// columns. Returns none if there's no such column, or its drive is missing.
pub fn Store.peek(self, stripe: Int, column: Int) -> [u8]? {
  claim if result is some(bytes) and @is_undamaged() {
    @columns(stripe).get(column) is some(held) and bytes == held
  }

  claim (result is not none)
    == (@pool.is_in_use(stripe)
      and 0 <= column < @layout.drive_count()
      and not @is_missing(@layout.drive_of(stripe, column)))

  if @pool.stripes.get(stripe) is not some(some(_)) or not 0 <= column < @layout.drive_count() {
    return none
  }

  @pool.drives.region(stripe, column)
}

fn Store.read(edit self, id: MessageId, place: Place, wanted: Span) -> List<u8> {
  spec part = Place { ..place, span: wanted }
  spec is_there = (old @pool).drives.has(place.stripe, place.column)
  proved require @pool.holds(id, place) and wanted.size() > 0 and place.span.covers(wanted)
  claim fails TooManyMissing == (old @pool).has_lost_byte(part)
  claim if fails TooManyMissing(_) {
    identical(self, old self) and not is_there and @missing_count() > 2
  }

  claim if fails BeyondRepair(_) { not @is_undamaged() and @pool.beyond_repair.has(id) }
  claim if succeeds and wanted == place.span { not @pool.beyond_repair.has(id) }
  claim @keeps_other_losses(old self, id)
  claim if succeeds { @pool.drives.can_stand_for(result, @pool.bytes_at(part)) }
  claim if succeeds and wanted == place.span { are_alike(result, @pool.bytes_at(place)) }
  claim @is_corrected_from(old self)
  claim @traffic.is_after_get(
    old @traffic,
    if is_there { checksum.chunks_around(place.span, wanted).size() } else { 0 },
    not is_there or not @is_undamaged(),
  )
  claim before Drives.read(_, n, column, span, _) {
    (old @pool).may_read(
      Place { ..place, span: checksum.chunks_around(place.span, wanted) },
      n,
      column,
      span,
    )
  }

  claim before Drives.correct(_, n, column, span) {
    (old @pool).may_correct(place, n, column, span)
  }

  found = @pool.read(id, place, wanted, edit @traffic.gets, edit @traffic.repair)

  // This saves a long search.
  proof pools.corrections_lose_nothing(old @pool, @pool)
  found else {
    if @pool.finds_lost_byte(Place { ..place, span: wanted }) { fail TooManyMissing {} }
    fail BeyondRepair { id }
  }
}

fn Store.lost_messages_in(self, number: Size) -> List<MessageId> {
  proved require number < @pool.stripes.size
  claim every id: MessageId {
    result.has(id) == (@is_lost(id) and @locate(id)?.stripe == number)
  }

  claim result.is_sorted()

  lost = @pool.lost_in(number, @pool.beyond_repair)
  ids = lost.map(resident => resident.id)
  prove every id: MessageId {
    if @is_lost(id) and @locate(id)?.stripe == number { ids.has(id) }
  } by {
    if @places.get(id) is some(some(place)) {
      prove @pool.holds(id, place)
      prove lost.has(Resident { id, column: place.column, span: place.span })
    }
  }

  ids.sorted()
}

fn Store.lost_messages_in_each(self, numbers: [Size]) -> List<MessageId> {
  proved require every number in numbers { number < @pool.stripes.size }
  claim result.is_sorted() and every id: MessageId { result.has(id) == @is_lost_in(id, numbers) }

  var lost = List<MessageId>()
  for turn, number in numbers {
    invariant every id: MessageId { lost.has(id) == @is_lost_in(id, numbers[..turn]) }

    lost.append(@lost_messages_in(number))
  }

  lost.sorted()
}

fn Store.finds_lost_byte(self, id: MessageId) -> Bool {
  claim result == @has_lost_byte(id)

  @places.get(id) is some(some(place)) and @pool.finds_lost_byte(place)
}

// Drops the lost messages of some stripes, which are `lost`. They come off the list first, so that
// it's left with any that the drop itself finds beyond repair.
fn Store.give_up(edit self, lost: [MessageId], numbers: [Size]) {
  proved require every number in numbers { number < @pool.stripes.size }
  proved require every id: MessageId { lost.has(id) == @is_lost_in(id, numbers) }
  claim @has_dropped(old self, old @pool.beyond_repair, numbers)
  claim every id: MessageId {
    if lost.has(id) { @message(id) is none } else { @keeps(old self, id) }
  }

  claim every id: MessageId {
    @has_lost_byte(id) == ((old self).has_lost_byte(id) and not lost.has(id))
  }

  claim before Drives.read(_, stripe, _, span, _) {
    (old @pool).is_beside_a_lost_message(stripe, span)
  }

  claim before Drives.write(_, stripe, _, span) { (old self).is_in_a_lost_message(stripe, span) }
  claim before Drives.zero(_, stripe, _, span, _) { (old self).is_in_a_lost_message(stripe, span) }
  claim before Drives.correct { not (old self).is_undamaged() }

  listed = @pool.unlist(lost)
  for turn, number in numbers {
    invariant @has_dropped(old self, listed, numbers[..turn])

    @drop_lost_in(number, listed)
  }
}

fn Store.drop_lost_in(edit self, number: Size, listed: Set<MessageId>) {
  proved require number < @pool.stripes.size and (listed.is_empty() or not @is_undamaged())
  claim @has_dropped(old self, listed, [number])
  claim before Drives.read(_, stripe, _, span, _) {
    (old @pool).is_beside_a_lost_message(stripe, span)
  }

  claim before Drives.write(_, stripe, _, span) {
    (old @pool).is_in_a_lost_message(listed, stripe, span)
  }

  claim before Drives.correct { not (old self).is_undamaged() }
  claim before Drives.zero(_, stripe, _, span, _) {
    (old @pool).is_in_a_lost_message(listed, stripe, span)
  }

  dropped = @pool.drop_lost_in(number, listed, edit @traffic.repair)
  forget(edit @places, number, dropped)
  prove every id: MessageId {
    if (old @places).get(id) is some(some(place))
        and place.stripe == number
        and (old @pool).is_lost_given(listed, id, place) {
      not @places.has(id)
    } else {
      @places.get(id) == (old @places).get(id)
    }
  } by {
    if (old @places).get(id) is some(some(place)) and place.stripe == number {
      prove (old @pool).holds(id, place)
      prove dropped.has(Resident { id, column: place.column, span: place.span })
        == (old @pool).is_lost_given(listed, id, place)
    }
  }
}

// Removes the ids of messages that a stripe no longer holds.
fn forget(edit places: Places, number: Size, residents: [Resident]) {
  proved require records.is_in_order(residents)
  proved require every resident in residents {
    resident.span.size() > 0
      and places.get(resident.id) is some(some(place))
      and place == resident.place_in(number)
  }

  claim every id: MessageId {
    if any resident in residents { resident.id == id } {
      not places.has(id)
    } else {
      places.get(id) == (old places).get(id)
    }
  }

  claim total_size(places)
    == total_size(old places) - residents.sum(resident => resident.span.size())

  for resident in residents { places.swap_remove(resident.id) }
}

data Moved { messages: Size, bytes: Size }

// Moves a closed stripe's messages and releases it, unless that wouldn't give any room back, or one
// of them is beyond repair.
fn Store.try_to_empty(edit self, number: Size) -> Moved? {
  proved require @pool.is_closed(number) and @missing_count() == 0
  claim if result is not none or @is_undamaged() {
    (result is not none) == (old @pool).is_worth_moving((old @pool).residents(number))
  }

  claim if (old @pool).is_thin(number, 50) and @is_undamaged() { result is not none }
  claim if result is some(moved) {
    moved.bytes == (old @pool).live_bytes_in(number) and not @pool.is_in_use(number)
  } else {
    @is_corrected_from(old self)
  }

  claim every id: MessageId { @message(id) == (old self).message(id) }
  claim @pool.has_same_drives(old @pool) and @next_id == old @next_id
  claim every other: Int {
    if other != number and (old @pool).is_closed(other) {
      @pool.is_closed(other) and @pool.live_bytes_in(other) == (old @pool).live_bytes_in(other)
    }
  }

  claim if @is_undamaged() { @traffic.is_after_moving(old @traffic, result?.bytes else 0) }
  claim @traffic.is_after_consolidating(old @traffic)

  residents = @pool.residents(number)
  if not @pool.is_worth_moving(residents) { return none }
  if residents.any(resident => @pool.beyond_repair.has(resident.id)) { return none }

  // None of them may move unless all can, so they're all read first.
  messages =
    try @pool.read_all(number, residents, edit @traffic.consolidation, edit @traffic.repair)
  stripe = @pool.stripes[number] else never
  bytes = stripe.live_bytes
  move_all(edit @pool, edit @places, number, residents, messages, edit @traffic.consolidation)
  spec copied = @pool
  @pool.release(number)
  proof others_are_kept(copied, @pool, @places, @places, @next_id)
  Moved { messages: residents.size, bytes }
}

fn move_all(
  edit pool: Pool,
  edit places: Places,
  number: Size,
  residents: [Resident],
  messages: [List<u8>],
  edit meter: Transfer,
) {
  spec moved = residents.sum(resident => resident.span.size())
  proved require pool.is_closed(number) and pool.drives.missing_count() == 0
  proved require are_all_held(pool, places) and are_all_located(pool, places, -1)
  proved require pool.has_residents(number, residents)
    and pool.has_read(number, residents, messages)
  claim has_only_moved(old pool, pool, old places, places, number)
  claim every _, place_if_any in places {
    if place_if_any is some(place) { place.stripe != number }
  }

  claim pool.live_bytes() == (old pool).live_bytes() + moved
  claim meter.is_up_by(old meter, 2 * moved, 3 * moved)

  for turn, resident in residents {
    invariant has_only_moved(old pool, pool, old places, places, number)
    invariant every k in turn..residents.size {
      places.get(residents[k].id) is some(some(place)) and place == residents[k].place_in(number)
    }

    invariant every k in 0..turn {
      places.get(residents[k].id) is some(some(place)) and place.stripe != number
    }

    move(edit pool, edit places, resident.id, resident.place_in(number), messages[turn], edit meter)
  }

  prove every id, place_if_any in places {
    if place_if_any is some(place) { place.stripe != number }
  } by {
    if place_if_any is some(place) and place.stripe == number { prove (old pool).holds(id, place) }
  }
}

// Points a message's id at a new copy, once that's protected. The old stripe isn't changed, so its
// parity still covers the messages that haven't moved yet, and it's then released as a whole.
fn move(
  edit pool: Pool,
  edit places: Places,
  id: MessageId,
  from: Place,
  message: [u8],
  edit meter: Transfer,
) {
  require message.size == from.span.size()
  proved require pool.is_closed(from.stripe) and pool.drives.missing_count() == 0
  proved require are_all_held(pool, places) and are_all_located(pool, places, from.stripe)
  proved require places.get(id) is some(some(place)) and place == from
  proved require pool.is_checked(from, message)
  claim has_only_moved(old pool, pool, old places, places, from.stripe)
  claim places.get(id) is some(some(place))
    and place.stripe != from.stripe
    and (old pool).is_clear(place)
  claim every other: MessageId { other == id or places.get(other) == (old places).get(other) }
  claim pool.live_bytes() == (old pool).live_bytes() + from.span.size()
  claim meter.is_up_by(old meter, 2 * from.span.size(), 3 * from.span.size())

  to = pool.add(id, message, proof_only(pool.bytes_at(from)), edit meter)
  proof drives.none_missing(pool.drives)
  places[id] = to
  proof others_are_kept(old pool, pool, old places, places, id)
}
