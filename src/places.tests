import server/scenarios
import ./callers { call, with_relay }

with scenarios

test "there are 1,024 places, unless connections or memory are short" {
  for (connections, memory, limit, share) in [
    (15_000, 24 << 30, 1024, 256),
    (160, 24 << 30, 160, 40),
    (15_000, 1 << 30, 85, 21),
  ] {
    register = Register.new(connections, memory)
    expect register.limit == limit and register.share == share
  }
}

// These only need the relay for a socket.
test "an address gets its share of the places, until they're all taken" {
  with_relay(() => {
    socket = call("").socket.id()
    var register = Register.new(8, 1 << 30)
    for address in 0..5 {
      code = Code.new(address, 0, 0, 0)
      for n in 0..3 {
        expect register.add("{address} {n}", code, u64(address), socket) == (address < 4 and n < 2)
      }
    }

    register.end(Code.new(0, 0, 0, 0))
    expect register.has_room(0) and register.has_room(4) and not register.has_room(1)
  })
}

test "a place goes to its latest good resume" {
  with_relay(() => {
    socket = call("").socket.id()
    var register = Register.new(8, 1 << 30)
    expect register.add("key", Code.new(0, 0, 0, 0), 0, socket)
    register.record_range("key", 3, 5)
    for received in 2..=6 {
      answer = register.resume("key", Return { socket, early_bytes: [], received })
      expect (answer is :bad_offset) == (received is 2 | 6)
    }

    expect register.is_held_by("key", 3) and not register.is_held_by("key", 2)
    expect register.take_news("key") is :returned(arrival) and arrival.received == 5
    expect register.take_news("key") is :nothing
    expect register.remove("key") is :removed(_)
    expect register.take_news("key") is :given_up
  })
}
