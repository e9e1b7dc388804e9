// Keeps each address to its share of the relay's connections.
//
// The listener has a limit for each address too, which only applies once three quarters of the
// connections are in use. That one is needed since it counts every socket, even one that's being
// refused. This one is lower, so it can leave out an opener that may have closed and gone, and an
// address that has closed all of its connections has room to call again.
//
// This is edited in place, so a panic here would end the server.
must not panic

// A pair can last for any time, so on a huge relay, half of the connections would be enough to fill
// the switchboard's 250,000 meetings.
const max_share = 200_000

// What the listener calls a caller's source. It stands for one IPv4 address or one IPv6 /48.
pub type Address = u64

pub shared port Shares = Tally { admit, release }

// One connection's part of its address's share, which is given back when this is dropped.
pub unique type Seat { address: Address } cleanup Shares.release(address)

pub type Tally { share: Int, seats: Map<Address, Int> = Map() }
  claim every _, count in @seats { 0 < count <= @share }

// `room` is how many connections the relay can have.
pub fn Tally.new(room: Int) -> Tally {
  claim result.seats.is_empty()
  claim if room <= 400_000 { room <= 2 * result.share <= room + 1 } else { result.share == 200_000 }

  Tally { share: min(room.ceil_div(2), max_share) }
}

fn Tally.held(self, address: Address) -> Int { @seats.get(address) else 0 }

pub fn Tally.admit(edit self, address: Address) -> Seat? {
  // An address is refused just when it has its whole share, whatever the others have.
  claim (result is none) == ((old self).held(address) >= @share)
  claim if result is some(seat) { seat.address == address }
  claim @share == old @share and every other: Address {
    @held(other)
      == (old self).held(other) + if other == address and result is not none { 1 } else { 0 }
  }

  held = @held(address)
  if held >= @share { return none }
  @seats[address] = held + 1
  Seat { address }
}

pub fn Tally.release(edit self, address: Address) {
  claim @share == old @share and every other: Address {
    @held(other) == max((old self).held(other) - if other == address { 1 } else { 0 }, 0)
  }

  held = @held(address)
  if held > 1 { @seats[address] = held - 1 } else { _ = @seats.swap_remove(address) }
}
