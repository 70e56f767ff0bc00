// Chooses where in a stripe each message goes. A column fills from its start, and the space of a
// deleted message isn't used again until its whole stripe is empty.
import ./layout { Offset }
import ./parity { DataColumn }

pub data Spot { column: DataColumn, offset: Size }

// `filled` has the number of bytes that have been handed out in each data column.
pub type Packer { pub readonly column_size: Offset, pub readonly filled: List<Size> }
  where filled.size <= 255
  claim every bytes in @filled { bytes <= @column_size }
  claim is_tight(@filled, @column_size)

// Whether no two columns that are in use would fit in one.
spec fn is_tight(filled: [Size], column_size: Int) -> Bool {
  every j in 0..filled.size {
    every i in 0..j {
      filled[i] == 0 or filled[j] == 0 or filled[i] + filled[j] > column_size
    }
  }
}

pub spec fn Packer.capacity(self) -> Int { @filled.size * @column_size }

pub fn Packer.new(data_columns: Size, column_size: Offset) -> Packer {
  require data_columns <= 255
  claim result.column_size == column_size and result.filled.size == data_columns
  claim every bytes in result.filled { bytes == 0 }

  Packer { column_size, filled: List.filled(data_columns, 0) }
}

// Takes the space that `spot_for` finds.
pub fn Packer.place(edit self, size: Size) -> Spot? {
  claim result?.offset == (old self).spot_for(size)?.offset

  // It's refused only if no column has room, and otherwise lies inside one column.
  claim (result is none) == (old @filled).all(bytes => bytes + size > @column_size)
  claim if result is some(spot) { spot.offset + size <= @column_size }

  // It gets space that was never handed out, and that won't be again.
  claim @filled.size == old @filled.size and @column_size == old @column_size
  claim if result is some(spot) {
    spot.offset == (old @filled)[spot.column] and @filled[spot.column] == spot.offset + size
  }

  claim every column, bytes in old @filled {
    @filled[column] == bytes or (result is some(spot) and spot.column == column)
  }

  claim @filled.sum() == (old @filled).sum() + if result is none { 0 } else { size }

  spot = try @spot_for(size)
  @filled[spot.column] += size
  spot
}

// Finds space in the fullest column that has enough, which keeps the others for large messages.
pub fn Packer.spot_for(self, size: Size) -> Spot? {
  claim if result is some(spot) {
    @filled.get(spot.column) == spot.offset and spot.offset + size <= @column_size
  }

  claim every bytes in @filled {
    bytes + size > @column_size or (result is some(spot) and spot.offset >= bytes)
  }

  var best: Spot? = none
  for column, offset in @filled {
    if offset + size > @column_size { continue }
    if best is some(spot) and spot.offset >= offset { continue }
    best = Spot { column, offset }
  }

  best
}

// The bytes that haven't been handed out, in all of the columns.
pub fn Packer.room(self) -> Int {
  claim result == @capacity() - @filled.sum()

  @filled.sum(bytes => @column_size - bytes)
}

// A message of under half a stripe is only refused by a stripe that's over half full.
pub proof fn is_over_half_full_if_it_refuses(packer: Packer, size: Size) {
  require size <= packer.column_size and 2 * size < packer.capacity()
  claim if packer.filled.all(bytes => bytes + size > packer.column_size) {
    2 * packer.filled.sum() > packer.capacity()
  }

  if packer.filled.size > 1 and packer.filled.all(bytes => bytes > 0) {
    tight_columns_are_over_half_full(packer.filled[1..], packer.filled[0], packer.column_size)
  }
}

// Of any two columns, one is over half full. Each step sets that one aside, until a pair is left.
proof fn tight_columns_are_over_half_full(others: [Size], bytes: Size, column_size: Int) {
  require others.size > 0 and is_tight(others, column_size)
  require every other in others { other > 0 and bytes + other > column_size }
  claim 2 * (others.sum() + bytes) > (others.size + 1) * column_size

  if others.size > 1 {
    last = others[others.size - 1]
    tight_columns_are_over_half_full(others[..others.size - 1], min(bytes, last), column_size)
  }
}
