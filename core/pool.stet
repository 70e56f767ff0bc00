// The stripes and the drives that they're on. New messages go to the one open stripe, which is
// closed when a message doesn't fit in it.
import ./consolidation { Fill }
import ./consolidation
import ./drives { Drives, Transfer }
import ./layout { Layout, Place, Span }
import ./packer { Packer }
import ./protection
import ./repair
import ./stripe { MessageId, Resident, Stripe }

type OpenStripe { number: Size, packer: Packer }

pub type Pool {
  pub readonly drives: Drives,
  pub readonly stripes: List<Stripe?> = [],
  vacant: List<Size> = [],  // The numbers of stripes that were released, to be used again.
  open: OpenStripe? = none,
}

pub fn Pool.new(layout: Layout) -> Pool { Pool { drives: Drives.new(layout) } }

pub fn Pool.is_open(self, number: Size) -> Bool { @open?.number == number }

// Stores a message with its parity.
pub fn Pool.add(edit self, id: MessageId, message: [u8], edit meter: Transfer) -> Place {
  place = @take_open_place(id, message.size) else {
    @open_stripe()
    @take_open_place(id, message.size) else panic("a message fits in an empty column")
  }

  protection.write(edit @drives, place, message, edit meter)
  place
}

// Returns the bytes at a place, or none if too many drives are missing. If they have to be worked
// out from the other drives, that's counted in `repairs`.
pub fn Pool.read(self, place: Place, edit meter: Transfer, edit repairs: Transfer) -> List<u8>? {
  if @drives.read(place.stripe, place.column, place.span, edit meter) is some(bytes) {
    return copy bytes
  }

  stripe = @stripes[place.stripe] else panic("a message's stripe is in use")
  repair.recover(@drives, stripe, place, edit repairs)
}

// Zeroes a message and folds it out of the parity. Returns false if too many drives are missing.
pub fn Pool.remove(
  edit self,
  id: MessageId,
  place: Place,
  edit meter: Transfer,
  edit repairs: Transfer,
) -> Bool {
  @drives.prefetch(place.stripe, @drives.layout.p_column(), place.span)
  @drives.prefetch(place.stripe, @drives.layout.q_column(), place.span)
  message = @read(place, edit meter, edit repairs) else return false
  protection.erase(edit @drives, place, message, edit meter)
  edit stripe = @stripes[place.stripe] else panic("a message's stripe is in use")
  stripe.remove(id, place.column, place.span)
  if stripe.live_bytes == 0 { @reclaim(place.stripe) }
  true
}

// Discards a closed stripe, with all that it holds.
pub fn Pool.release(edit self, number: Size) {
  @drives.release(number)
  @stripes[number] = none
  @vacant.push(number)
}

pub fn Pool.fail_drive(edit self, drive: Size) { @drives.destroy(drive) }

pub fn Pool.rebuild_drive(edit self, drive: Size, edit meter: Transfer) {
  // The drive counts as missing until it's complete, so that nothing is worked out from its blanks.
  var regions = List.filled(@stripes.size, List<u8>())
  for number, slot in @stripes {
    stripe = slot else continue
    column = @drives.layout.column_on(number, drive)
    regions[number] = repair.recover_column(@drives, stripe, number, column, edit meter)
  }

  @drives.install(drive, regions, edit meter)
}

pub fn Pool.closed_fills(self) -> List<Fill> {
  var fills = List<Fill>()
  for number, slot in @stripes {
    if slot is some(stripe) and not @is_open(number) {
      fills.push(Fill { stripe: number, live_bytes: stripe.live_bytes })
    }
  }

  fills
}

pub fn Pool.residents(self, number: Size) -> List<Resident> {
  stripe = @stripes[number] else panic("a stripe isn't used after its release")
  stripe.residents()
}

// Whether moving a closed stripe's messages would use up less room than it gives back.
pub fn Pool.is_worth_moving(self, residents: [Resident]) -> Bool {
  open = @open else panic("a stripe is closed only by opening another")
  consolidation.is_worth_emptying(open.packer, residents.map(resident => resident.span.size()))
}

// Gives a message space in the open stripe, if it fits there.
fn Pool.take_open_place(edit self, id: MessageId, size: Size) -> Place? {
  edit open = try @open
  spot = try open.packer.place(size)
  span = Span { start: u32(spot.offset), end: u32(spot.offset + size) }
  edit stripe = @stripes[open.number] else panic("the open stripe is in use")
  stripe.add(id, spot.column, span)
  Place { stripe: open.number, column: spot.column, span }
}

// Closes the open stripe, if there is one, and opens an empty one.
fn Pool.open_stripe(edit self) {
  number = @vacant.pop() else @stripes.size
  @stripes.grow_to(number + 1, none)
  @stripes[number] = Stripe.new(@drives.layout.data_columns)
  @drives.allocate(number)
  @open = OpenStripe.new(number, @drives.layout)
}

// Takes back the space of a stripe whose messages have all been deleted. The open stripe is all
// zeros by then, so it just starts over. Otherwise each put and delete in turn would cost a whole
// stripe.
fn Pool.reclaim(edit self, number: Size) {
  if not @is_open(number) { return @release(number) }
  @stripes[number] = Stripe.new(@drives.layout.data_columns)
  @open = OpenStripe.new(number, @drives.layout)
}

fn OpenStripe.new(number: Size, layout: Layout) -> OpenStripe {
  OpenStripe { number, packer: Packer.new(layout.data_columns, layout.column_size) }
}
