// What the two ways to carry a pair's bytes, in plain.stet and resumable.stet, have in common.
//
// The stream is raw, so how it ends is all that tells a caller whether it's whole. A clean end is
// passed on only when the sender has finished. Any other ending has to be a reset.

pub const chunk_size = 64 << 10
pub const stall_limit = 1h  // how long a receiver may accept none of the bytes that wait for it

// Neither direction can go on.
pub data Broken {}
