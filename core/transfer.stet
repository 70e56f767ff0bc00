// A count of the bytes that have gone to and from the drives.

pub data Transfer { bytes_read: Int = 0, bytes_written: Int = 0 }

// Whether just these bytes have been counted since it was `before`.
pub spec fn Transfer.is_up_by(self, before: Transfer, read: Int, written: Int) -> Bool {
  @bytes_read == before.bytes_read + read and @bytes_written == before.bytes_written + written
}
