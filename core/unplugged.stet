// What a drive holds for a stripe while it's unplugged.

// `stored` is on the drive, so it's out of reach.
pub type Region { stored: List<u8> }

pub fn Region.new(take stored: List<u8>) -> Region { Region { stored } }
