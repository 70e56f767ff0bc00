// Simulated drives, which are addressed by stripe and column. Each access is counted in a Transfer
// that the caller passes, so no traffic can go unreported. A change to a missing drive is skipped,
// and lives on in the stripe's other columns.
import ./field
import ./layout { Layout, Span }

pub data Transfer { bytes_read: Int = 0, bytes_written: Int = 0 }

// A drive has a region for each stripe, by its number.
type Drive { regions: List<List<u8>> = [] }

pub type Drives { pub readonly layout: Layout, drives: List<Drive?> }

pub fn Drives.new(layout: Layout) -> Drives {
  Drives { layout, drives: List.filled(layout.drive_count(), some(Drive {})) }
}

pub fn Drives.destroy(edit self, drive: Size) { @drives[drive] = none }

// Replaces a missing drive with one that has been written with these regions.
pub fn Drives.install(edit self, drive: Size, take regions: List<List<u8>>, edit meter: Transfer) {
  meter.bytes_written += regions.sum(region => Int(region.size))
  @drives[drive] = Drive { regions }
}

pub fn Drives.is_missing(self, drive: Size) -> Bool { @drives[drive] is none }
pub fn Drives.missing_count(self) -> Int { @drives.count(drive => drive is none) }

// Whether a column's drive is there.
pub fn Drives.has(self, stripe: Size, column: Size) -> Bool {
  not @is_missing(@layout.drive_of(stripe, column))
}

// Gives a stripe a region of zeros on each drive. The parity of zeros is zeros.
pub fn Drives.allocate(edit self, stripe: Size) {
  for edit bay in @drives {
    edit drive = bay else continue
    drive.regions.grow_to(stripe + 1, [])
    drive.regions[stripe] = List.filled(@layout.column_size, 0)
  }
}

// Discards a stripe's regions, as a trim command does. That moves no bytes.
pub fn Drives.release(edit self, stripe: Size) {
  for edit bay in @drives {
    if edit bay is some(drive) { drive.regions[stripe] = [] }
  }
}

pub fn Drives.region(self, stripe: Size, column: Size) -> edit [u8]? {
  edit drive = try @drives[@layout.drive_of(stripe, column)]
  drive.regions[stripe][..]
}

// Says that a span is about to be used, so that the waits for several columns' memory overlap.
pub fn Drives.prefetch(self, stripe: Size, column: Size, span: Span) {
  region = @region(stripe, column) else return
  for at in Int(span.start)..min(Int(span.end), Int(span.start) + 256) by 64 { region.prefetch(at) }
}

pub fn Drives.read(self, stripe: Size, column: Size, span: Span, edit meter: Transfer) -> [u8]? {
  region = try @region(stripe, column)
  meter.bytes_read += span.size()
  region[span.start..span.end]
}

pub fn Drives.write(
  edit self,
  stripe: Size,
  column: Size,
  span: Span,
  bytes: [u8],
  edit meter: Transfer,
) {
  require bytes.size == span.size()

  edit region = @region(stripe, column) else return
  meter.bytes_written += span.size()
  region[span.start..span.end].copy_from(bytes)
}

pub fn Drives.zero(edit self, stripe: Size, column: Size, span: Span, edit meter: Transfer) {
  edit region = @region(stripe, column) else return
  meter.bytes_written += span.size()
  region[span.start..span.end].fill(0)
}

// Adds factor times the bytes to a span. A real drive would have to read it and write it back.
pub fn Drives.fold(
  edit self,
  stripe: Size,
  column: Size,
  span: Span,
  factor: u8,
  bytes: [u8],
  edit meter: Transfer,
) {
  require bytes.size == span.size()

  edit region = @region(stripe, column) else return
  meter.bytes_read += span.size()
  meter.bytes_written += span.size()
  field.add_multiple(edit region[span.start..span.end], factor, bytes)
}
