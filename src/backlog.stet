// The latest of one side's bytes, which are kept so that they can be sent again. An offset counts
// from that side's first byte in the meeting.

// How far a resumable receiver may go back behind what its computer has acknowledged.
pub const resumable_lookback = 1 << 20

// How far a sender may get ahead of what has been acknowledged.
const window = 768 << 10

// What's kept besides the lookback. It's more than the window, so that old bytes are dropped in
// large batches.
pub const headroom = 1 << 20

pub type Backlog {
  pub readonly lookback: Size,
  kept: List<u8>,
  pub readonly oldest: Int = 0,  // the offset of the first byte that's kept
  pub readonly acknowledged: Int = 0,
  pub readonly next: Int = 0,  // the offset of the next byte for the receiver's connection
  pub readonly passed_on: Int = 0,  // the furthest that `next` has been
  pub readonly offered: Int = 0,  // the furthest that a write may have got, even one that failed
  pub readonly all: ProofOnly<List<u8>> = proof_only([]),  // every byte that was ever added
}
  claim 0 <= @oldest <= @acknowledged <= @next <= @passed_on <= @offered <= @all.size
  claim @all.size == @oldest + @kept.size and @kept == @all[@oldest..]
  claim @kept.size <= @lookback + 1_048_576
  // An offset that's good stays good, for as long as it's kept.
  claim every method {
    every offset: Int {
      if (old self).can_restart_at(offset) and offset >= @oldest { @can_restart_at(offset) }
    }
  }

pub fn Backlog.new(lookback: Size) -> Backlog {
  var kept = List<u8>()
  kept.reserve(lookback + headroom)  // Growing by doubling could take twice as much.
  Backlog { lookback, kept }
}

// How many bytes have been added in all.
pub fn Backlog.taken(self) -> Int { @oldest + @kept.size }

// How many more may be added now.
pub fn Backlog.room(self) -> Int { max(@acknowledged + window - @taken(), 0) }

pub fn Backlog.add(edit self, bytes: [u8]) {
  require bytes.size <= @room()

  claim @all == old @all + bytes

  // Nothing is dropped unless it's a whole lookback behind what has been acknowledged.
  claim @oldest == old @oldest or @oldest <= @acknowledged - @lookback

  if @kept.size + bytes.size > @lookback + headroom {
    needed_from = @acknowledged - @lookback
    @kept.remove_range(0, needed_from - @oldest)
    @oldest = needed_from
  }

  @kept.extend(bytes)
  @all = proof_only(@all + bytes)
}

pub fn Backlog.unsent(self) -> [u8] {
  claim result == @all[@next..]

  @kept[@next - @oldest..]
}

pub fn Backlog.mark_sent(edit self, count: Int) {
  require 0 <= count <= @taken() - @next

  @next += count
  @passed_on = max(@passed_on, @next)
  @offered = max(@offered, @next)
}

// Notes that a write of the unsent bytes failed, which doesn't say how many of them went out.
pub fn Backlog.mark_maybe_sent(edit self) { @offered = @taken() }

// Notes that all but the last `unacknowledged` bytes that were sent have arrived.
pub fn Backlog.acknowledge(edit self, unacknowledged: Int) {
  require unacknowledged >= 0

  @acknowledged = max(@acknowledged, @next - unacknowledged)
}

pub fn Backlog.can_restart_at(self, offset: Int) -> Bool { @oldest <= offset <= @offered }

// Starts again for a receiver that has just the bytes before `offset`.
pub fn Backlog.restart_at(edit self, offset: Int) {
  require @can_restart_at(offset)

  @next = offset
  @acknowledged = offset
  @passed_on = max(@passed_on, offset)
}
