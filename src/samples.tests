// Collections that several files of tests use. `outline_of` says how a sketch is read.

pub const sample: [u8] = embed "../sample.json"

// A bundle that's in order, and a loose letter that fits inside it.
pub const letterbook = "> Letterbook\n  3 March 1774\n  March\n  10 March 1774\nTuesday"

// A bundle that holds two others, one of which is empty.
pub const box = "+ Box\n  + Spring\n    1 March 1774\n    9 March 1774\n  + Spare\n  2 April 1774"
