// Decides what keeps an unplugged drive out, which is any message that it needs and that can't be
// read. It needs each one whose share its record lacks.
//
// A message with a lost byte is known to be unreadable. One that's only listed as beyond repair
// may have become readable since, so it's read again. `Pool.plug_in_drive` does that as it works,
// and so may also find damage that wasn't known here.
import ./checking
import ./layout { Place }
import ./pool { Pool }
import ./stripe { MessageId, Resident }
import ./transfer { Transfer }

// Whether a drive needs a message that has a lost byte. This touches no drive.
pub fn by_lost_bytes(pool: Pool, drive: Size) -> Bool {
  proved require drive < pool.drives.layout.drive_count() and pool.drives.is_unplugged(drive)
  claim result == pool.needs_lost_bytes(drive)

  for number in 0..pool.stripes.size {
    invariant every id: MessageId {
      every place: Place {
        if place.stripe < number and pool.holds(id, place) and pool.is_needed_by(drive, place) {
          not pool.has_lost_byte(place)
        }
      }
    }

    if not lost_and_needed(pool, drive, number, Set()).is_empty() { return true }
  }

  false
}

// Returns the stripes in which a drive needs a lost message that still can't be read.
pub fn by_stripes(pool: Pool, drive: Size, edit meter: Transfer) -> List<Size> {
  proved require drive < pool.drives.layout.drive_count() and pool.drives.is_unplugged(drive)
  claim every number in result { number < pool.stripes.size }
  claim every number: Size {
    if result.has(number) or pool.drives.is_undamaged() {
      result.has(number) == pool.needs_a_lost_message_in(drive, number)
    }
  }

  var numbers = List<Size>()
  for number in 0..pool.stripes.size {
    invariant every earlier in numbers { earlier < number }
    invariant every earlier in 0..number {
      if numbers.has(earlier) or pool.drives.is_undamaged() {
        numbers.has(earlier) == pool.needs_a_lost_message_in(drive, earlier)
      }
    }

    needed = lost_and_needed(pool, drive, number, pool.beyond_repair)
    if not can_read_all(pool, number, needed, edit meter) { numbers.push(number) }
  }

  numbers
}

// Returns a stripe's messages that a drive needs, and that are `listed` or have a lost byte.
fn lost_and_needed(
  pool: Pool,
  drive: Size,
  number: Size,
  listed: Set<MessageId>,
) -> List<Resident> {
  proved require drive < pool.drives.layout.drive_count() and pool.drives.is_unplugged(drive)
  proved require number < pool.stripes.size
  claim every resident in result {
    place = resident.place_in(number)
    pool.holds(resident.id, place)
      and pool.is_lost_given(listed, resident.id, place)
      and pool.is_needed_by(drive, place)
  }

  claim every id: MessageId {
    every place: Place {
      if place.stripe == number
          and pool.holds(id, place)
          and pool.is_lost_given(listed, id, place)
          and pool.is_needed_by(drive, place) {
        result.has(Resident { id, column: place.column, span: place.span })
      }
    }
  }

  if pool.drives.stale(drive, number).spans.is_empty() { return [] }
  column = pool.drives.layout.column_on(number, drive)
  shortfall = pool.drives.shortfall(drive, number)
  pool.lost_in(number, listed).filter(resident => {
    resident.place_in(number).affects(pool.drives.layout, column)
      and shortfall.overlaps(resident.column, resident.span)
  })
}

// Whether some lost messages can be read now. If any has a lost byte, none is fetched.
fn can_read_all(pool: Pool, number: Size, lost: [Resident], edit meter: Transfer) -> Bool {
  proved require every resident in lost {
    pool.holds(resident.id, resident.place_in(number))
      and pool.is_lost_given(pool.beyond_repair, resident.id, resident.place_in(number))
  }

  claim if lost.is_empty() or pool.drives.is_undamaged() { result == lost.is_empty() }

  if lost.any(resident => pool.finds_lost_byte(resident.place_in(number))) { return false }
  lost.all(resident => {
    stripe = pool.stripes[number] else never
    checking.can_recover(pool.drives, stripe, number, resident, edit meter)
  })
}
