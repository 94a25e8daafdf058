// What the folds measure on real paper.

// The side of the player's own square, in millimeters.
pub type PaperSize = Int where smallest_size <= it <= largest_size

pub const smallest_size = 75
pub const largest_size = 300
pub const usual_size: PaperSize = 150

pub fn read_size(entry: Str) -> PaperSize? { PaperSize.of(try entry.trim().to_int()) }
