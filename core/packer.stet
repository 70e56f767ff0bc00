// Chooses where in a stripe each message goes. A column fills from its start, and the space of a
// deleted message isn't used again until its whole stripe is empty.
import ./layout { Offset }
import ./parity { DataColumn }

pub data Spot { column: DataColumn, offset: Size }

// `filled` has the number of bytes that have been handed out in each data column.
pub type Packer { pub readonly column_size: Offset, pub readonly filled: List<Size> }
  where filled.size <= 255
  claim every bytes in @filled { bytes <= @column_size }

pub fn Packer.new(data_columns: Size, column_size: Offset) -> Packer {
  require data_columns <= 255
  claim result.column_size == column_size and result.filled.size == data_columns
  claim every bytes in result.filled { bytes == 0 }

  Packer { column_size, filled: List.filled(data_columns, 0) }
}

// Takes space in the fullest column that has enough, which keeps the others for large messages.
pub fn Packer.place(edit self, size: Size) -> Spot? {
  // It's refused only if no column has room, and otherwise lies inside one column.
  claim (result is none) == (old @filled).all(bytes => bytes + size > @column_size)
  claim if result is some(spot) { spot.offset + size <= @column_size }

  // It gets space that was never handed out, and that won't be again.
  claim @filled.size == old @filled.size and @column_size == old @column_size
  claim if result is some(spot) {
    spot.offset == (old @filled)[spot.column] and @filled[spot.column] == spot.offset + size
  }

  claim every column, bytes in old @filled {
    @filled[column] == bytes or (result is some(spot) and spot.column == column)
  }

  var best: Spot? = none
  for column, offset in @filled {
    if offset + size > @column_size { continue }
    if best is some(spot) and spot.offset >= offset { continue }
    best = Spot { column, offset }
  }

  spot = try best
  @filled[spot.column] += size
  spot
}

// The bytes that haven't been handed out, in all of the columns.
pub fn Packer.room(self) -> Int { @filled.sum(bytes => @column_size - bytes) }
