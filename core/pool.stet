// The stripes and the drives that they're on. New messages go to the one open stripe, which is
// closed when a message doesn't fit in it, or would lie beside one that's beyond repair.
part pool/outages, pool/losing, terms/pool, proofs/pool

import ./checking { Flaw }
import ./checking
import ./checksum { are_alike }
import ./checksum
import ./consolidation { Fill, Percent }
import ./consolidation
import ./drives { Drives }
import ./drives as drive_laws
import ./dropping
import ./layout { Layout, Place, Span, column_at }
import ./loss
import ./packer { Packer }
import ./parity
import ./protection { is_at, is_blank, changed_bytes, parity_bytes }
import ./protection
import ./rebuilding
import ./repair { is_fetched, is_sound }
import ./repair
import ./scrubbing
import ./shortfall { Shortfall }
import ./stripe as records
import ./stripe { MessageId, Resident, Stripe }
import ./transfer { Transfer }

type OpenStripe { number: Size, packer: Packer }

pub type Pool {
  pub readonly drives: Drives,
  pub readonly stripes: List<Stripe?> = [],
  vacant: List<Size> = [],  // The numbers of stripes that were released, to be used again.
  open: OpenStripe? = none,
  pub readonly beyond_repair: Set<MessageId> = Set(),  // As of the last call that checked each.
}
  claim @beyond_repair.is_empty() or not @drives.is_undamaged()
  // A stripe that's in use has the right parity, and one that was released has no bytes left.
  claim @drives.stripe_count() == @stripes.size
  claim every number, slot in @stripes {
    if slot is some(stripe) {
      is_sound(@drives, stripe, number)
    } else {
      @drives.is_released(number)
    }
  }
  // A number is only used again after its release, and only once.
  claim every number in @vacant { number < @stripes.size and @stripes[number] is none }
  claim every j in 0..@vacant.size {
    every i in 0..j { @vacant[i] != @vacant[j] }
  }
  // From the first message on, one stripe is open, and its packer knows how full it is.
  claim if @open is some(open) {
    @stripes.get(open.number) is some(some(stripe))
      and is_packing(open.packer, stripe, @drives.layout)
  } else {
    @stripes.size == 0
  }

pub fn Pool.new(layout: Layout) -> Pool {
  claim result.drives.layout == layout
    and result.drives.missing_count() == 0
    and result.drives.is_undamaged()
    and result.stripes.size == 0

  Pool { drives: Drives.new(layout) }
}

pub fn Pool.is_open(self, number: Size) -> Bool { @open?.number == number }

// Stores a message with its parity and its checksums. `meant` is its true bytes.
pub fn Pool.add(
  edit self,
  id: MessageId,
  message: [u8],
  meant: ProofOnly<List<u8>>,
  edit meter: Transfer,
) -> Place {
  require 0 < message.size <= @drives.layout.column_size
  proved require @drives.can_stand_for(message, meant) and are_alike(message, meant)
  claim @has_added(old self, id, result, meant) and (old self).is_clear(result)
  claim meter.is_up_by(old meter, parity_bytes(@drives, result), changed_bytes(@drives, result))

  if not @can_add_to_open(message.size) { @open_stripe() }
  @add_to_open(id, message, meant, edit meter)
}

// Returns part or all of a message, checked and corrected, or none if it has a lost byte or is
// beyond repair. All but a plain fetch from its own drive is counted in `repairs`.
pub fn Pool.read(
  edit self,
  id: MessageId,
  place: Place,
  wanted: Span,
  edit meter: Transfer,
  edit repairs: Transfer,
) -> List<u8>? {
  spec part = Place { ..place, span: wanted }
  spec is_there = (old @drives).has(place.stripe, place.column)
  proved require @holds(id, place) and wanted.size() > 0 and place.span.covers(wanted)
  claim @is_corrected_from(old self)
  claim if (old self).has_lost_byte(part) {
    result is none and identical(self, old self) and meter == old meter and repairs == old repairs
  }

  claim if @drives.is_undamaged() { (result is none) == @has_lost_byte(part) }
  claim every other: MessageId {
    @beyond_repair.has(other)
      == if other != id or @has_lost_byte(part) {
        (old @beyond_repair).has(other)
      } else {
        result is none or (wanted != place.span and (old @beyond_repair).has(id))
      }
  }

  claim if result is some(bytes) { @drives.can_stand_for(bytes, @bytes_at(part)) }
  claim if result is some(bytes) and wanted == place.span { are_alike(bytes, @bytes_at(place)) }
  claim meter.is_up_by(
    old meter,
    if is_there { checksum.chunks_around(place.span, wanted).size() } else { 0 },
    0,
  )
  claim if @drives.is_undamaged() and is_there { repairs == old repairs }
  claim if @drives.is_undamaged() { repairs.bytes_written == old repairs.bytes_written }
  claim before Drives.read(_, n, column, span, _) {
    (old self).may_read(
      Place { ..place, span: checksum.chunks_around(place.span, wanted) },
      n,
      column,
      span,
    )
  }

  claim before Drives.correct(_, n, column, span) { (old self).may_correct(place, n, column, span) }

  stripe = @stripes[place.stripe] else never
  stripe.prefetch_entry(place.column, place.span.start)
  span = checking.span_to_fetch(@drives, stripe, place, wanted)
  var bytes = try @fetch(Place { ..place, span }, edit meter, edit repairs)
  resident = Resident { id, column: place.column, span: place.span }
  flawed =
    checking.check(edit bytes, edit @drives, stripe, place.stripe, resident, span, edit repairs)
  if not flawed.is_empty() {
    @beyond_repair.add(id)
    return none
  }

  proof if wanted == place.span {
    checking.a_message_that_passes_is_alike(bytes, @drives, stripe, place.stripe, resident)
  }

  if wanted == place.span and not @beyond_repair.is_empty() { @beyond_repair.swap_remove(id) }
  if span == wanted {
    bytes
  } else {
    copy bytes[wanted.start - span.start..wanted.end - span.start]
  }
}

// Reads some of a stripe's messages, or returns none at the first that's beyond repair.
pub fn Pool.read_all(
  edit self,
  number: Size,
  residents: [Resident],
  edit meter: Transfer,
  edit repairs: Transfer,
) -> List<List<u8>>? {
  proved require @drives.missing_count() == 0
  proved require every resident in residents { @holds(resident.id, resident.place_in(number)) }
  claim @is_corrected_from(old self)
  claim if result is some(messages) { @has_read(number, residents, messages) }
  claim if @drives.is_undamaged() {
    result is not none
      and meter.is_up_by(old meter, residents.sum(resident => resident.span.size()), 0)
      and repairs == old repairs
  }

  claim before Drives.read(_, n, column, span, _) {
    not (old @drives).is_undamaged()
      or (n == number and any r in residents { r.column == column and r.span.covers(span) })
  }

  proof drive_laws.none_missing(@drives)
  var messages = List<List<u8>>()
  for turn, resident in residents {
    invariant @is_corrected_from(old self)
      and (old self).has_read(number, residents[..turn], messages)
    invariant if @drives.is_undamaged() {
      meter.is_up_by(old meter, residents[..turn].sum(resident => resident.span.size()), 0)
        and repairs == old repairs
    }

    place = resident.place_in(number)
    messages.push(try @read(resident.id, place, place.span, edit meter, edit repairs))
  }

  messages
}

// Returns the bytes at a place unchecked, or none if any of them is lost.
fn Pool.fetch(self, place: Place, edit meter: Transfer, edit repairs: Transfer) -> List<u8>? {
  spec is_there = @drives.has(place.stripe, place.column)
  proved require @is_in_use(place.stripe) and place.is_inside(@drives.layout)
  proved require place.span.size() > 0
  claim (result is none) == @has_lost_byte(place)
  claim if result is some(bytes) { is_fetched(@drives, place, bytes) }
  claim meter.is_up_by(old meter, @drives.bytes_reached(place.stripe, place.column, place.span), 0)
  claim if is_there or result is none { repairs == old repairs }
  claim repairs.bytes_written == old repairs.bytes_written

  if @drives.read(place.stripe, place.column, place.span, edit meter) is some(bytes) {
    return copy bytes
  }

  stripe = @stripes[place.stripe] else never
  repair.recover(@drives, stripe, place, edit repairs)
}

// Zeroes a message and folds it out of the parity. Returns false if it can't be read.
pub fn Pool.remove(
  edit self,
  id: MessageId,
  place: Place,
  edit meter: Transfer,
  edit repairs: Transfer,
) -> Bool {
  spec is_there = (old @drives).has(place.stripe, place.column)
  proved require @holds(id, place)
  claim if @drives.is_undamaged() { result == not (old self).has_lost_byte(place) }
  claim if not result { @is_corrected_from(old self) }
  claim if (old self).has_lost_byte(place) {
    not result and identical(self, old self) and meter == old meter and repairs == old repairs
  }

  claim if result {
    (old self).has_gained(self, id, place) and not @holds(id, place) and is_blank(@drives, place)
  }

  claim if result { @live_bytes() == (old self).live_bytes() - place.span.size() }
  claim @keeps_messages(old self) and @has_same_drives(old self)
  claim if result {
    meter.is_up_by(old meter, changed_bytes(old @drives, place), changed_bytes(old @drives, place))
  }

  claim if @drives.is_undamaged() and is_there { repairs == old repairs }
  claim if @drives.is_undamaged() { repairs.bytes_written == old repairs.bytes_written }
  claim before Drives.read(_, n, column, span, _) { (old self).may_read(place, n, column, span) }
  claim before Drives.correct(_, n, column, span) { (old self).may_correct(place, n, column, span) }

  proof a_message_is_in_a_column(self, id, place)
  @drives.prefetch(place.stripe, @drives.layout.p_column(), place.span)
  @drives.prefetch(place.stripe, @drives.layout.q_column(), place.span)
  message = @read(id, place, place.span, edit meter, edit repairs) else return false
  @erase(id, place, message, edit meter)
  if @stripes[place.stripe]?.live_bytes == 0 { @reclaim(place.stripe) }
  true
}

fn Pool.erase(edit self, id: MessageId, place: Place, message: [u8], edit meter: Transfer) {
  proved require @holds(id, place) and @drives.can_stand_for(message, @bytes_at(place))
  claim (old self).has_gained(self, id, place)
    and not @holds(id, place)
    and is_blank(@drives, place)
  claim @live_bytes() == (old self).live_bytes() - place.span.size()
  claim @keeps_messages(old self) and @has_same_drives(old self)
  claim meter.is_up_by(
    old meter,
    parity_bytes(old @drives, place),
    changed_bytes(old @drives, place),
  )

  proof a_message_is_in_a_column(self, id, place)
  protection.erase(edit @drives, place, message, proof_only(@bytes_at(place)), edit meter)
  edit stripe = @stripes[place.stripe] else never
  stripe.remove(id, place.column, place.span)
  prove (old self).has_gained(self, id, place)
  prove every other: MessageId {
    every at: Place {
      if @holds(other, at) { @keeps(old self, at) }
    }
  } by {
    a_message_is_in_a_column(old self, other, at)
    messages_are_apart(old self, id, place, other, at)
  }
}

// Discards a closed stripe, with all that it holds.
pub fn Pool.release(edit self, number: Size) {
  proved require @is_closed(number)
  claim every id: MessageId {
    every place: Place {
      @holds(id, place) == ((old self).holds(id, place) and place.stripe != number)
    }
  }

  claim @keeps_messages(old self) and @has_same_drives(old self) and @drives.is_released(number)
  claim identical(@stripes, (old @stripes).with_item_at(number, none))
  claim every other: Int {
    @is_closed(other) == ((old self).is_closed(other) and other != number)
  }

  claim @live_bytes() == (old self).live_bytes() - (old self).live_bytes_in(number)

  @drives.release(number)
  @stripes[number] = none
  @vacant.push(number)
}

pub fn Pool.damage(edit self, number: Size, column: Size, offset: Size, mask: u8) {
  proved require @is_in_use(number) and column < @drives.layout.drive_count()
  proved require offset < @drives.layout.column_size and @drives.has(number, column)
  claim @has_same_contents(old self) and @drives.has_same_bays(old @drives)
  claim not @drives.is_undamaged()

  @drives.damage(number, column, offset, mask)
}

// Corrects what it can of a stripe, and lists just those of its messages that are beyond repair.
// One with a lost byte can't be checked, so it stays as it was.
pub fn Pool.scrub(edit self, number: Size, edit corrected: [Int], edit meter: Transfer) {
  proved require number < @stripes.size and corrected.size == @drives.layout.drive_count()
  claim @is_corrected_from(old self) and (not @drives.is_undamaged() or corrected == old corrected)
  claim meter.is_up_by(
    old meter,
    (old self).bytes_to_scrub(number),
    corrected.sum() - (old corrected).sum(),
  )

  stripe = @stripes[number] else return
  uncheckable = @lost_in(number, Set())
  kept = stripe.without(uncheckable)
  flaws =
    scrubbing.scrub(edit @drives, stripe, kept, number, uncheckable, edit corrected, edit meter)
  if not @beyond_repair.is_empty() {
    for resident in kept.residents() { @beyond_repair.swap_remove(resident.id) }
  }

  if not flaws.is_empty() { @beyond_repair.extend(flaws.map(flaw => flaw.resident.id)) }
}

// Returns the closed stripes that are filled below a percentage, emptiest first.
pub fn Pool.thin_stripes(self, below: Percent) -> List<Size> {
  claim every number in result { @is_thin(number, below) }
  claim every number: Size {
    if @is_thin(number, below) { result.has(number) }
  }

  claim @is_emptiest_first(result)

  thin = consolidation.thin_stripes(@closed_fills(), @drives.layout.stripe_capacity(), below)
  prove every number: Size {
    if @is_thin(number, below) {
      any fill in thin { fill.stripe == number }
    }
  } by {
    if @stripes[number] is some(stripe) {
      prove thin.has(Fill { stripe: number, live_bytes: stripe.live_bytes })
    }
  }

  thin.map(fill => fill.stripe)
}

fn Pool.closed_fills(self) -> List<Fill> {
  claim every fill in result {
    @is_closed(fill.stripe) and fill.live_bytes == @live_bytes_in(fill.stripe)
  }

  claim every fill: Fill {
    if @is_closed(fill.stripe) and fill.live_bytes == @live_bytes_in(fill.stripe) {
      result.has(fill)
    }
  }

  claim consolidation.is_by_number(result)

  var fills = List<Fill>()
  for number, slot in @stripes {
    if slot is some(stripe) and not @is_open(number) {
      fills.push(Fill { stripe: number, live_bytes: stripe.live_bytes })
    }
  }

  fills
}

pub fn Pool.residents(self, number: Size) -> List<Resident> {
  proved require @is_in_use(number)
  claim @has_residents(number, result)
  claim every resident in result { resident.span.end <= @drives.layout.column_size }
  claim result.sum(resident => resident.span.size()) == @live_bytes_in(number)

  stripe = @stripes[number] else never
  stripe.residents()
}

// Whether moving a closed stripe's messages would use up less room than it gives back.
pub fn Pool.is_worth_moving(self, residents: [Resident]) -> Bool {
  proved require @stripes.size > 0
  proved require every resident in residents { resident.span.end <= @drives.layout.column_size }
  claim if 2 * residents.sum(resident => resident.span.size()) < @drives.layout.stripe_capacity() {
    result
  }

  open = @open else never
  consolidation.is_worth_emptying(open.packer, residents.map(resident => resident.span.size()))
}

// Whether the open stripe has a place for a message. Beside one that's beyond repair, the parity
// couldn't protect it.
fn Pool.can_add_to_open(self, size: Size) -> Bool {
  claim result == @has_clear_room(size)

  open = @open else return false
  spot = open.packer.spot_for(size) else return false
  if @beyond_repair.is_empty() { return true }
  stripe = @stripes[open.number] else never
  span = Span { start: u32(spot.offset), end: u32(spot.offset + size) }
  neighbors = stripe.residents_at(span)
  prove every resident in neighbors {
    @holds(resident.id, resident.place_in(open.number)) and resident.span.overlaps(span)
  }

  not neighbors.any(resident => @beyond_repair.has(resident.id))
}

fn Pool.add_to_open(
  edit self,
  id: MessageId,
  message: [u8],
  meant: ProofOnly<List<u8>>,
  edit meter: Transfer,
) -> Place {
  proved require message.size > 0 and @has_clear_room(message.size)
  proved require @drives.can_stand_for(message, meant) and are_alike(message, meant)
  claim @has_added(old self, id, result, meant) and (old self).is_clear(result)
  claim meter.is_up_by(old meter, parity_bytes(@drives, result), changed_bytes(@drives, result))

  edit open = @open else never
  spot = open.packer.place(message.size) else never
  span = Span { start: u32(spot.offset), end: u32(spot.offset + message.size) }
  place = Place { stripe: open.number, column: spot.column, span }
  edit stripe = @stripes[open.number] else never
  stripe.add(id, spot.column, span, message, meant)
  protection.write(edit @drives, place, message, meant, edit meter)
  place
}

// Closes the open stripe, if there is one, and opens an empty one.
fn Pool.open_stripe(edit self) {
  claim @has_same_messages(old self)
    and @has_same_drives(old self)
    and @keeps_closed_stripes(old self)
  claim every size in 0..=Int(@drives.layout.column_size) { @has_clear_room(size) }

  number = @vacant.pop() else @stripes.size
  @stripes.grow_to(number + 1, none)
  @stripes[number] = Stripe.new(@drives.layout.data_columns)
  @drives.allocate(number)
  proof parity.zeros_have_parity(@drives.columns(number), @drives.layout.data_columns)
  @open = OpenStripe.new(number, @drives.layout)
  prove @open is some(open) and open.packer.filled[0] == 0
}

// Takes back the space of a stripe whose messages have all been deleted. The open stripe is all
// zeros by then, so it just starts over. Otherwise each put and delete in turn would cost a whole
// stripe.
fn Pool.reclaim(edit self, number: Size) {
  proved require @stripes.get(number) is some(some(stripe)) and stripe.live_bytes == 0
  claim @has_same_messages(old self) and @has_same_drives(old self)
  claim @drives.is_released(number) or identical(@drives, old @drives)
  claim @keeps_lost_bytes(old self) and @stripes.size == old @stripes.size

  proof if @stripes[number] is some(stripe) { records.no_live_bytes_means_vacant(stripe) }
  if not @is_open(number) { return @release(number) }
  @stripes[number] = Stripe.new(@drives.layout.data_columns)
  @open = OpenStripe.new(number, @drives.layout)
}

fn OpenStripe.new(number: Size, layout: Layout) -> OpenStripe {
  OpenStripe { number, packer: Packer.new(layout.data_columns, layout.column_size) }
}
