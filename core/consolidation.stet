// Decides which stripes consolidation empties, and in what order.
import ./packer { Packer }
import ./packer

pub type Percent = Int where 0 <= it <= 100

// How full a closed stripe is.
pub data Fill { stripe: Size, live_bytes: Size }

pub spec fn goes_before(a: Fill, b: Fill) -> Bool {
  a.live_bytes < b.live_bytes or (a.live_bytes == b.live_bytes and a.stripe < b.stripe)
}

pub spec fn is_by_number(fills: [Fill]) -> Bool {
  every j in 0..fills.size {
    every i in 0..j { fills[i].stripe < fills[j].stripe }
  }
}

// Returns the stripes that are filled below a percentage of their capacity, emptiest first.
pub fn thin_stripes(fills: [Fill], capacity: Size, below: Percent) -> List<Fill> {
  claim every fill in result { fills.has(fill) and fill.live_bytes * 100 < capacity * below }
  claim every fill in fills {
    if fill.live_bytes * 100 < capacity * below { result.has(fill) }
  }

  claim every i in 1..result.size { result[i - 1].live_bytes <= result[i].live_bytes }

  // If the stripes come in the order of their numbers, none is returned twice, and ties keep that
  // order.
  claim if is_by_number(fills) {
    every j in 0..result.size {
      every i in 0..j { goes_before(result[i], result[j]) }
    }
  }

  fills.filter(fill => fill.live_bytes * 100 < capacity * below).sorted_by(fill => fill.live_bytes)
}

// Whether moving a stripe's messages, which have these sizes, would use up less room than the
// stripe gives back. Room that's left behind in the open stripe when it closes counts as used up.
// Without this test, messages that pack badly, such as those of just over half a column, would be
// moved from one thin stripe to another forever.
pub fn is_worth_emptying(open: Packer, sizes: [Size]) -> Bool {
  proved require open.filled.size > 0 and every size in sizes { size <= open.column_size }

  // It always is if they'd all fit in one column of the open stripe.
  claim if any bytes in open.filled { bytes + sizes.sum() <= open.column_size } { result }

  // Or if they fill under half a stripe, since one that overflows with them is over half full.
  spec is_under_half = 2 * sizes.sum() < open.capacity()
  claim if is_under_half { result }

  var trial = copy open, has_overflowed = false
  for at, size in sizes {
    invariant trial.filled.size == open.filled.size and trial.column_size == open.column_size
    invariant has_overflowed or trial.filled.sum() == open.filled.sum() + sizes[..at].sum()
    invariant if has_overflowed and is_under_half {
      trial.filled.sum() <= sizes[..at].sum()
        and 2 * (open.filled.sum() + sizes[..at].sum() - trial.filled.sum()) > open.capacity()
    }

    invariant every column, bytes in open.filled {
      if bytes + sizes.sum() <= open.column_size {
        not has_overflowed and trial.filled[column] <= bytes + sizes[..at].sum()
      }
    }

    proof if is_under_half { packer.is_over_half_full_if_it_refuses(trial, size) }
    if trial.place(size) is not none { continue }
    if has_overflowed { return false }
    has_overflowed = true
    trial = Packer.new(open.filled.size, open.column_size)
    _ = trial.place(size) else never
  }

  // If one stripe was opened for the one that's released, it has to have more room than the last.
  not has_overflowed or trial.room() > open.room()
}
