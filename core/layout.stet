// The shape of a stripe, and which drive each of its columns is on.
import ./parity { DataColumn }

// Q can tell at most 255 data columns apart.
pub type DataColumnCount = Int where 1 <= it <= 255

// An offset or a size inside a column. These are kept in 32 bits, since each message has several.
pub type Offset = u32
pub type ColumnSize = Offset where it > 0

// A stripe has a column on every drive. Its data columns are numbered from 0, and P and Q follow.
pub data Layout { data_columns: DataColumnCount = 8, column_size: ColumnSize = 256 * 1024 }

pub fn Layout.drive_count(self) -> Size { @data_columns + 2 }
pub fn Layout.p_column(self) -> Size { @data_columns }
pub fn Layout.q_column(self) -> Size { @data_columns + 1 }

// The bytes of messages that one stripe can hold.
pub fn Layout.stripe_capacity(self) -> Size { @data_columns * Int(@column_size) }

// Each stripe starts one drive further on, so that the drives share the work of updating parity.
pub fn Layout.drive_of(self, stripe: Size, column: Size) -> Size {
  claim result < @drive_count()

  (stripe + column) % @drive_count()
}

pub fn Layout.column_on(self, stripe: Size, drive: Size) -> Size {
  require drive < @drive_count()
  claim result < @drive_count() and @drive_of(stripe, result) == drive
  claim result == column_at(self, stripe, drive)

  (drive - stripe).floor_mod(@drive_count())
}

pub spec fn column_at(layout: Layout, stripe: Int, drive: Int) -> Int {
  opaque

  claim 0 <= result < layout.drive_count()

  (drive - stripe).floor_mod(layout.drive_count())
}

pub proof fn column_at_undoes_drive_of(layout: Layout, stripe: Size, column: Size) {
  require column < layout.drive_count()
  claim every drive in 0..layout.drive_count() {
    (column_at(layout, stripe, drive) == column) == (drive == layout.drive_of(stripe, column))
  }
}

// Losing a drive costs a stripe only one of its columns.
pub proof fn columns_are_on_different_drives(layout: Layout, stripe: Size, a: Size, b: Size) {
  require a < b < layout.drive_count()
  claim layout.drive_of(stripe, a) != layout.drive_of(stripe, b)
}

// The bytes of a column from start up to end.
pub data Span { start: Offset, end: Offset } where start <= end

pub fn Span.size(self) -> Size { @end - @start }
pub spec fn Span.has(self, at: Int) -> Bool { @start <= at < @end }
pub fn Span.covers(self, part: Span) -> Bool { @start <= part.start and part.end <= @end }

pub spec fn Span.overlaps(self, other: Span) -> Bool {
  max(@start, other.start) < min(@end, other.end)
}

pub fn Span.whole_column(layout: Layout) -> Span { Span { start: 0, end: layout.column_size } }

// Where a message's bytes are.
pub data Place { stripe: Size, column: DataColumn, span: Span }

// Whether a place is inside one data column.
pub spec fn Place.is_inside(self, layout: Layout) -> Bool {
  @column < layout.data_columns and @span.end <= layout.column_size
}

// Whether a column of its stripe changes with the bytes at a place. That's its own, P and Q.
pub fn Place.affects(self, layout: Layout, column: Size) -> Bool {
  column == @column or column >= layout.data_columns
}
