// Handles one connection: it reads the caller's request, and plays that caller's part.
import codec
import net
import tasks
import server/config
import server/listener
import server/rate
import ./code { Code, random_code }
import ./hearing
import ./pieces { Pieces }
import ./places { Places, Return, Turn, first_turn }
import ./plain
import ./protocol { Refusal }
import ./resumable
import ./shares { Address, Seat, Shares }
import ./switchboard { Board, Party, ResumeKey, Ticket }

const code_lifetime = 10m

// These are for each address.
const wrong_guesses = rate.Rate { name: "wrong guesses", n: 1, per: 1m, burst: 10 }
const new_codes = rate.Rate { name: "new codes", n: 1, per: 1s, burst: 500 }

pub const options: listener.Options = listener.Options {
  shutdown_timeout: 4s,
  files_per_connection: 0,
  memory_per_connection: 128 << 10,
  limits: tasks.Limits { cpu: :per_slice(10s), memory: 6 << 20 },  // Two backlogs take 4 MiB.
}

pub fn handle_connection(edit connection: listener.Connection) {
  // Reading:
  // No request is read unless the caller's own address had room in its share.
  claim before listener.Connection.read_line(_, _) { is_admitted(old connection.socket) }
  claim before protocol.parse_request(request) {
    last listener.Connection.read_line returned line and line == request
  }

  // Nothing but the request is taken from a caller's bytes before they're handed over.
  claim before party_of(handed) { has_only_read_request(old connection, handed) }

  // Nor is any lost, unless in an opener's wait, about which the listener claims nothing.
  claim before party_of(handed) {
    if (old connection).has_lost_nothing() and wait_for_joiner never called {
      handed.has_lost_nothing()
    }
  }

  // Opening:
  // A connection gets at most one code, of its own address's 500 and then one a second.
  claim before Board.open(_, _) {
    Board.open never returned :opened and any rate.spend(limit, key, cost) returned true {
      cost == 1 and is_allowance(limit, 500, 1s) and is_address_of(old connection.socket, key)
    }
  }

  // It only ends a meeting that it opened. A proof can't follow a cleanup after a panic.
  claim if succeeds or fails {
    every code: Code {
      Board.end(code, _) never called or Board.open(code, _) returned :opened
    }
  }

  // Guessing:
  // A connection gets at most one guess, with its own words and its own socket.
  claim Board.join.calls.size <= 1
  claim before Board.join(code, joiner) {
    is_typed_code(code) and is_party_on(old connection.socket, joiner)
  }

  // It's charged first, to its own address, which has 10 guesses and then one a minute.
  claim before Board.join(_, _) { rate.try_charge(wrong_guesses, _, 1) returned some(_) }
  claim before rate.try_charge(limit, key, _) {
    is_allowance(limit, 10, 1m) and is_address_of(old connection.socket, key)
  }

  // Only a `join` is charged a guess, and not if there was no room for it to be resumable.
  claim before rate.try_charge(_, _, _) {
    last protocol.parse_request returned :join(_, _) and new_key never failed _
  }

  // A guess is given back just when it joined a meeting.
  claim before rate.refund(_, _) { Board.join returned true and rate.refund never called }
  claim after Board.join returned true { rate.refund(wrong_guesses) called }

  // Resuming:
  // It only takes or gives up the place whose key it brought, and from its own offset.
  claim before Places.resume(key, arrival) {
    last protocol.parse_request returned :resume(brought, received)
      and key == brought
      and arrival.received == received
      and identical(arrival.socket, old connection.socket)
  }

  claim before quit(_, key) {
    last protocol.parse_request returned :quit(brought) and key == brought
  }

  // Replying:
  // It's only sent its own reply, and none once it's in a pair, whose stream is raw.
  claim before listener.Connection.send(_, bytes) { is_own_reply(bytes) }
  claim before listener.Connection.send(_, _) { is_unpaired() }

  // A code that was drawn and found taken is near somebody's, so no later refusal holds a number.
  claim before Refusal.line(refusal) {
    if Board.open called { refusal is :busy | :expired | :shutting_down }
  }

  // Nothing else reads or writes its socket.
  claim never uses network.io except [
    listener.Connection.read_line,
    listener.Connection.send,
    listener.Connection.flush,
    listener.Connection.wait_for,
    listener.Connection.source,
    plain.both_ways,
    resumable.both_ways,
    net.reset,
  ]

  // Ending:
  // A meeting that isn't done on both sides ends in a reset, for the opener and the joiner.
  claim after plain.both_ways(code, _, _, _) returned _ {
    reset_unless_done(old connection.socket, code) called
  }

  claim resumable.both_ways never called or Board.is_done returned true or fails :aborted
  claim after Board.join(code, _) returned true {
    reset_unless_done(old connection.socket, code) called
      or has_held_place(old connection.socket, code)
  }

  var seat = Shares.admit(connection.source())
  if seat is none { fail listener.EndReason.full }

  connection.mark_idle()
  line = connection.read_line(protocol.max_line_size)
  {
    match protocol.parse_request(line) {
      :open(is_resumable) => open(edit connection, edit seat, is_resumable)
      :join(typed, is_resumable) => join(edit connection, typed, is_resumable)
      :resume(key, received) => resume(edit connection, key, received)
      :quit(key) => quit(edit connection, key)
      :counts(ticket) => {
        connection.send(protocol.counts_line(Board.counts(ticket) else fail Refusal.no_such_ticket))
      }
    }
  } catch Refusal(refusal) {
    connection.send(refusal.line())
  }
}

// These name the parts of those claims.

spec fn is_admitted(socket: net.ConnId) -> Bool {
  any listener.Connection.source(asked) returned source {
    identical(asked.socket, socket) and Shares.admit(source) returned some(_)
  }
}

spec fn has_only_read_request(at_first: listener.Connection, now: listener.Connection) -> Bool {
  last listener.Connection.read_line returned line
    and now.consumed == at_first.consumed + line + listener.line_ending(now.had_crlf)
}

// Whether `key` stands for the address that this socket's caller comes from.
spec fn is_address_of(socket: net.ConnId, key: Str) -> Bool {
  any listener.Connection.source(asked) returned source {
    identical(asked.socket, socket) and key == "{source}"
  }
}

// Whether the limit allows `at_first`, and then one in each `interval`.
spec fn is_allowance(limit: rate.Rate, at_first: Int, interval: Duration) -> Bool {
  limit.burst == at_first and limit.n == 1 and limit.per == interval and limit.multiplier is none
}

// Whether this is the code that the request's words were read as.
spec fn is_typed_code(code: Code) -> Bool {
  last protocol.parse_request returned :join(typed, _)
    and last hearing.read_code(spelled) returned heard
    and spelled == typed
    and heard == code
}

// Whether this is the party that was last made from a connection, and has this socket.
spec fn is_party_on(socket: net.ConnId, party: Party) -> Bool {
  last party_of returned own and identical(party, own) and identical(party.socket, socket)
}

// That's its own code, the counts for its ticket, the `ok` to its `quit`, or a refusal.
spec fn is_own_reply(bytes: [u8]) -> Bool {
  (last Board.open(own, _) returned :opened and bytes == "code {own.spoken()}\n".bytes)
    or (last Board.counts returned some(counts) and bytes == protocol.counts_line(counts).bytes)
    or (last Places.revoke returned :revoked(_, _) and bytes == "ok\n".bytes)
    or (last Refusal.line returned line and bytes == line.bytes)
}

spec fn is_unpaired() -> Bool {
  plain.both_ways never called
    and Board.join never returned true
    and resumable.both_ways never called
    and Places.resume never returned :resumed(_, _, _)
}

spec fn has_held_place(socket: net.ConnId, code: Code) -> Bool {
  any hold_place(held, tenure) returned _ { identical(held.id(), socket) and tenure.code == code }
}

// However the opener's connection ends, even in a panic, this is dropped, which ends the meeting.
unique type Hold { code: Code, ticket: Ticket } cleanup end_meeting(code)

fn end_meeting(code: Code) {
  // The hour for which a meeting is remembered begins when it really ends.
  claim before Board.end(_, at) { last Clock.monotonic returned now and at == now }

  Places.end(code)
  Board.end(code, Clock.monotonic())
}

fn hold_new_code(address: Address) -> Hold {
  // A meeting gets a random code as it was drawn, and a ticket that spells out 16 random bytes.
  claim before Board.open(code, ticket) {
    last random_code returned drawn
      and code == drawn
      and last Random.bytes(16) returned secret
      and codec.hex_decoded(ticket) == some(secret)
  }

  // The meeting that a Hold ends is its own.
  claim if succeeds { Board.open(result.code, result.ticket) returned :opened }

  if not rate.spend(new_codes, rate_key(address), 1) {
    fail Refusal.too_many_codes(seconds_to_wait(new_codes, address))
  }

  if not config.has_memory_for_growth() { fail Refusal.busy }
  loop {
    code = random_code()
    ticket = codec.hex(Random.bytes(16))
    match Board.open(code, ticket) {
      :opened => return Hold { code, ticket }
      :taken => {}
      :full => fail Refusal.busy
    }
  }
}

// One connection's hold on a resumable side's place.
type Tenure { code: Code, key: ResumeKey, turn: Turn }

// Draws a key for a resumable caller, if there's room for its place. Nothing may wait between this
// and `take_place`.
fn new_key(address: Address, is_resumable: Bool) -> ResumeKey? {
  claim if succeeds and is_resumable {
    result is some(key)
      and last Random.bytes(16) returned secret
      and codec.hex_decoded(key) == some(secret)
  }

  claim is_resumable or (succeeds and result is none)

  if not is_resumable { return none }
  if not Places.has_room(address) { fail Refusal.busy }
  codec.hex(Random.bytes(16))
}

// Gives a caller that has a key its place in the code's meeting.
fn take_place(connection: listener.Connection, key: ResumeKey?, code: Code) -> Tenure? {
  own = try key
  if not Places.add(own, code, connection.source(), connection.socket) {
    panic("there was room just now, and the key is random")
  }

  Tenure { code, key: own, turn: first_turn }
}

// Whether the pair is this socket's caller, and whoever joined with the code that it was given.
spec fn is_own_pair(socket: net.ConnId, code: Code, opener: Party, joiner: Party) -> Bool {
  last Board.open(opened, _) returned :opened
    and opened == code
    and is_party_on(socket, opener)
    and last Board.take_joiner(code) returned some(taken)
    and identical(joiner, taken)
}

// The opener's task runs the whole meeting, on both sockets, even once its own has been replaced.
fn open(edit connection: listener.Connection, edit seat: Seat?, is_resumable: Bool) {
  // The pair is this caller and its joiner, and they're given their own meeting's ticket.
  claim before plain.both_ways(code, opener, joiner, greeting) {
    is_own_pair(old connection.socket, code, opener, joiner)
      and last Board.open(_, ticket) returned :opened
      and greeting == "joined {ticket}\n"
  }

  claim before resumable.both_ways(code, opener, joiner, ticket) {
    is_own_pair(old connection.socket, code, opener, joiner)
      and last Board.open(_, given) returned :opened
      and given == ticket
  }

  claim plain.both_ways.calls.size + resumable.both_ways.calls.size <= 1

  key = new_key(connection.source(), is_resumable)
  hold = hold_new_code(connection.source())
  place = take_place(connection, key, hold.code)
  connection.send("code {hold.code.spoken()}\n")
  connection.flush()

  joiner = wait_for_joiner(edit connection, hold.code, edit seat)
  opener = party_of(edit connection, key)
  if place is some(tenure) {
    _ = tasks.all(
      () => {
        hold_place(opener.socket, tenure)
        seat = none
      },
      () => run_meeting(hold, opener, joiner),
    )
    abandon_socket()
  } else {
    run_meeting(hold, opener, joiner)
    reset_unless_done(connection.socket, hold.code)
  }
}

fn run_meeting(hold: Hold, opener: Party, joiner: Party) {
  if opener.key is none and joiner.key is none {
    plain.both_ways(hold.code, opener, joiner, "joined {hold.ticket}\n")
  } else {
    resumable.both_ways(hold.code, opener, joiner, hold.ticket)
  }
}

fn wait_for_joiner(edit connection: listener.Connection, code: Code, edit seat: Seat?) -> Party {
  deadline = Clock.monotonic() + code_lifetime
  loop {
    if Board.take_joiner(code) is some(joiner) { return joiner }
    now = Clock.monotonic()
    if now >= deadline { fail Refusal.expired }
    if listener.is_draining() { fail Refusal.shutting_down }

    // A shutdown doesn't end this wait, so it's short. An opener that has finished sending may
    // still be listening, so :peer_closed isn't a reason to give up. But it may just as well have
    // gone, so it no longer counts toward its address's share.
    pause = min(deadline - now, 1s)
    changes = switchboard.changes_to(code)
    woke = connection.wait_for(changes, pause, () => not Board.is_waiting(code))
    if woke is :peer_closed { seat = none }
  }
}

// Lends the joiner's socket to the opener's task, and keeps it open until the meeting is over.
fn join(edit connection: listener.Connection, typed: Pieces, is_resumable: Bool) {
  key = new_key(connection.source(), is_resumable)
  code = guess(connection.source(), typed, party_of(edit connection, key))
  if take_place(connection, key, code) is some(tenure) {
    hold_place(connection.socket, tenure)
    abandon_socket()
  } else {
    _ = switchboard.changes_to(code).wait_until(forever, () => not Board.is_joined(code))
    reset_unless_done(connection.socket, code)
  }
}

// Lends the socket to the meeting's task, in place of the one that this side had.
fn resume(edit connection: listener.Connection, key: Str, received: Int) {
  party = party_of(edit connection, key)
  arrival = Return { socket: party.socket, early_bytes: party.early_bytes, received }
  match Places.resume(key, arrival) {
    :no_such_key => fail Refusal.no_such_key
    :bad_offset => fail Refusal.bad_offset
    :resumed(code, turn, replaced) => {
      if replaced is some(socket) { net.reset(socket) }
      hold_place(connection.socket, Tenure { code, key, turn })
      abandon_socket()
    }
  }
}

fn quit(edit connection: listener.Connection, key: Str) {
  :revoked(code, turn) = Places.revoke(key) else fail Refusal.no_such_key

  // Once it has its `ok`, the caller may close its old connection, and that mustn't be read.
  wait_while_held(Tenure { code, key, turn })
  connection.send("ok\n")
}

// Keeps a resumable side's socket open for as long as it holds the place. If the meeting ended
// well, it has been closed by then, and the reset does nothing.
fn hold_place(socket: net.Conn, tenure: Tenure) {
  claim net.reset(socket) called

  wait_while_held(tenure)
  net.reset(socket)
}

fn wait_while_held(tenure: Tenure) {
  changes = switchboard.changes_to(tenure.code)
  _ = changes.wait_until(forever, () => not Places.is_held_by(tenure.key, tenure.turn))
}

// Ends a connection whose socket has already been closed or reset, even if all went well. Left to
// itself, the listener would go on accepting the caller's bytes for a moment, and after a normal
// return it would end the stream cleanly, as if it were whole.
fn abandon_socket() { fail listener.EndReason.aborted }

// Every guess is charged before it's looked at, and only one that joins a meeting is refunded. So
// an address that's out of guesses learns nothing, even about a right one.
fn guess(address: Address, typed: Pieces, take joiner: Party) -> Code {
  receipt = rate.try_charge(wrong_guesses, rate_key(address), 1)
    else fail Refusal.too_many_guesses(seconds_to_wait(wrong_guesses, address))

  code = join_by_words(typed, joiner) catch refusal {
    rate.commit(take receipt)
    fail refusal
  }

  rate.refund(wrong_guesses, take receipt)
  code
}

fn join_by_words(typed: Pieces, take joiner: Party) -> Code {
  code = hearing.read_code(typed)
  if not Board.join(code, joiner) { fail Refusal.no_such_code }
  code
}

fn seconds_to_wait(limit: rate.Rate, address: Address) -> Int {
  rate.remaining(limit, rate_key(address)).wait_ms.ceil_div(1000)
}

fn rate_key(address: Address) -> Text { "{address}" }

fn party_of(edit connection: listener.Connection, key: ResumeKey?) -> Party {
  // All that was read ahead is handed over with the socket.
  claim identical(result.socket, old connection.socket)
  claim result.early_bytes == (old connection).buffered()

  early_bytes = copy connection.buffered()
  connection.skip(early_bytes.size)
  Party { socket: connection.socket, early_bytes, key }
}

fn reset_unless_done(socket: net.Conn, code: Code) {
  claim Board.is_done(code) returned true or (net.reset(socket) called and fails :aborted)

  if Board.is_done(code) { return }
  net.reset(socket)
  abandon_socket()
}

// The listener calls this whenever a connection ends, unless handle_connection returned normally.
pub fn send_goodbye(socket: net.Conn, reason: listener.EndReason) {
  refusal: Refusal = match reason {
    :full => :busy
    :draining => :shutting_down
    :too_long => :bad_request
    :idle | :stopped(_) | :closed | :aborted => return
  }

  _ = Net.write(socket, refusal.line())
}
