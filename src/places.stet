// The places that resumable sides have in their meetings, and which connection holds each. A place
// also stands for the memory that's kept for its side, so there are only so many, and each lasts
// until its meeting ends, even if its key has been revoked.
//
// This is edited in place, so a panic here would end the server.
must not panic

import net
import ./code { Code }
import ./shares { Address }
import ./switchboard { ResumeKey, changes_to }

const max_places = 1024

// That's the backlog for a resumable side, and the one for its partner if that isn't resumable.
const memory_per_place = 3 << 20

pub shared port Places = Register {
  has_room,
  add,
  resume,
  take_news,
  record_range,
  vacate,
  revoke,
  end,
  is_held_by,
}

// Each connection to hold a place has the next turn.
pub type Turn = u64

// This is the turn of the connection that asked for the place.
pub const first_turn: Turn = 0

// A side that's back on a new connection, and has `received` of its partner's bytes.
pub data Return { socket: net.ConnId, early_bytes: List<u8>, received: Int }

type Place {
  code: Code,
  address: Address,  // who asked for it
  holder: net.ConnId?,
  is_revoked: Bool = false,  // Its side has quit or stayed away, so its key no longer works.
  turn: Turn = first_turn,
  arrival: Return? = none,  // This is only here until the meeting's task takes it.

  // The side may resume from these two offsets, and any between them.
  oldest: Int = 0,
  offered: Int = 0,
}

pub type Register { limit: Int, share: Int, places: Map<ResumeKey, Place> = Map() }
  // There are only so many places, and no address has more than a quarter of that number.
  claim @places.size <= @limit <= 1024 and 0 <= 4 * @share <= @limit
  claim every address: Address { @held(address) <= @share }
  // A meeting keeps its backlogs until it ends, so nothing else gives an address any room back.
  claim every method except [end] {
    every key, was in old @places { @places.get(key)?.address == was.address }
  }
  // Only a `resume` gives a place to another connection.
  claim every method except [resume] {
    every key, was in old @places {
      if @places.get(key) is some(place) {
        place.turn == was.turn
          and (place.holder is none or identical(place.holder, was.holder))
          and (place.arrival is none or identical(place.arrival, was.arrival))
      }
    }
  }
  // A key that has been revoked never works again.
  claim every method {
    every key, was in old @places { not was.is_revoked or not @is_live(key) }
  }
  claim every method except [add] {
    every key, place in @places { (old @places).get(key)?.code == place.code }
  }

spec fn is_same_except(key: Str, before: Register, after: Register) -> Bool {
  every other: Text {
    other == key or identical(after.places.get(other), before.places.get(other))
  }
}

// Places may take a quarter of the memory, and one address a quarter of the places. There are no
// more than there are connections, since an opener's first one is in use until its meeting ends.
pub fn Register.new(connections: Size, memory: Int) -> Register {
  require memory >= 0

  limit = min(max_places, min(connections, memory / 4 / memory_per_place))
  Register { limit, share: limit / 4 }
}

fn Register.is_live(self, key: Str) -> Bool {
  @places.get(key) is some(place) and not place.is_revoked
}

fn Register.held(self, address: Address) -> Int {
  @places.count((_, place) => place.address == address)
}

pub fn Register.has_room(self, address: Address) -> Bool {
  @places.size < @limit and @held(address) < @share
}

// Returns false if there's no room, or the key is in use.
pub fn Register.add(edit self, key: Str, code: Code, address: Address, holder: net.ConnId) -> Bool {
  claim result == ((old self).has_room(address) and not (old @places).has(key))
  claim if result { identical(@places[key], Place { code, address, holder }) }
  claim is_same_except(key, old self, self)

  if not @has_room(address) or @places.has(key) { return false }
  @places[key] = Place { code, address, holder }
  true
}

// The caller has to reset the connection that was `replaced`.
pub type Resumption =
  | resumed(code: Code, turn: Turn, replaced: net.ConnId?)
  | no_such_key
  | bad_offset

pub fn Register.resume(edit self, key: Str, take arrival: Return) -> Resumption {
  // It works just when the key is live and the offset is in range. A refusal changes nothing.
  claim (result is :no_such_key) == not (old self).is_live(key)
  claim if (old @places).get(key) is some(was) and not was.is_revoked {
    (result is :bad_offset) == not (was.oldest <= (old arrival).received <= was.offered)
  }

  claim if result is :no_such_key | :bad_offset { identical(self, old self) }

  // The caller alone then holds that key's place, and is told whose it was.
  claim if result is :resumed(code, turn, replaced) {
    was = (old @places)[key]
    code == was.code
      and turn != was.turn
      and identical(replaced, was.holder)
      and identical(@places[key].holder, some((old arrival).socket))
      and identical(@places[key].arrival, some(old arrival))
      and every asked: Turn { @is_held_by(key, asked) == (asked == turn) }
  }

  claim is_same_except(key, old self, self)

  edit place = @places.get(key) else return :no_such_key
  if place.is_revoked { return :no_such_key }
  if not (place.oldest <= arrival.received <= place.offered) { return :bad_offset }

  replaced = replace(edit place.holder, arrival.socket)
  place.turn = place.turn +% 1  // Turns are only compared with recent ones.
  place.arrival = arrival
  changes_to(place.code).wake_all()
  :resumed(place.code, place.turn, replaced)
}

pub type News = nothing | returned(Return) | given_up

pub fn Register.take_news(edit self, key: Str) -> News {
  claim match result {
    :given_up => not (old self).is_live(key)
    :nothing => (old self).is_live(key) and (old @places)[key].arrival is none
    :returned(arrival) => identical((old @places).get(key)?.arrival, some(arrival))
  }

  claim @places.get(key)?.arrival is none
  claim is_same_except(key, old self, self)

  edit place = @places.get(key) else return :given_up
  arrival = place.arrival.take()
  if place.is_revoked { return :given_up }
  :returned(arrival else return :nothing)
}

pub fn Register.record_range(edit self, key: Str, oldest: Int, offered: Int) {
  edit place = @places.get(key) else return
  place.oldest = oldest
  place.offered = offered
}

// Lets the holder go, and keeps the place.
pub fn Register.vacate(edit self, key: Str) {
  edit place = @places.get(key) else return
  place.holder = none
  changes_to(place.code).wake_all()
}

// The connection that has this turn stays until the meeting's task lets it go.
pub type Revocation = revoked(code: Code, turn: Turn) | no_such_key

pub fn Register.revoke(edit self, key: Str) -> Revocation {
  claim not @is_live(key) and (result is :no_such_key) == not (old self).is_live(key)
  claim is_same_except(key, old self, self)

  edit place = @places.get(key) else return :no_such_key
  if place.is_revoked { return :no_such_key }
  place.is_revoked = true
  changes_to(place.code).wake_all()
  :revoked(place.code, place.turn)
}

pub fn Register.end(edit self, code: Code) {
  claim every key, was in old @places {
    if was.code == code { not @places.has(key) } else { identical(@places.get(key), some(was)) }
  }

  @places.retain((_, place) => place.code != code)
  changes_to(code).wake_all()
}

pub fn Register.is_held_by(self, key: Str, turn: Turn) -> Bool {
  @places.get(key) is some(place) and place.turn == turn and place.holder is not none
}
