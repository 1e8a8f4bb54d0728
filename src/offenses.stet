// A calculator's offenses, as the panel counts them and a checkpoint saves them.

// A calculator is retired when it has this many offenses that aren't forgiven.
pub type OffenseLimit = Int where it >= 1

// Each offense is in just one of these counts.
pub data Offenses { unforgiven: Size = 0, forgiven: Size = 0 }

pub fn Offenses.total(self) -> Int { @unforgiven + @forgiven }
pub fn Offenses.have_reached(self, limit: OffenseLimit) -> Bool { @unforgiven >= limit }
