// Packs small messages into shared parity stripes on simulated drives.

pub module
