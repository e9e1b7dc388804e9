// The meetings that all connections share. A meeting begins when an opener is given a code. It's
// remembered for a while after it's over, so that its counts can be asked for, and so that its code
// isn't given out again soon.
//
// This is edited in place, so a panic here would end the server.
must not panic

import net
import tasks
import ./code { Code, Trio, is_near, near_codes_share_a_trio }

const max_meetings = 250_000
const remembered_for = 1h
const changed = tasks.Notify.new()

pub shared port Board = Switchboard {
  open,
  join,
  take_joiner,
  record_flow,
  end,
  forget_old,
  is_waiting,
  is_joined,
  is_done,
  counts,
}

pub type Role = opener | joiner

// A secret that only one resumable party is given, with which it can come back.
pub type ResumeKey = Text

// `early_bytes` came behind the caller's request, and have already been read from its socket.
pub data Party { socket: net.ConnId, early_bytes: List<u8>, key: ResumeKey? = none }

// A party's bytes are finished once all of them have reached the other's computer, and broken once
// the relay has given up on them.
pub type FlowState = sending | finished | broken

// What one party has sent.
pub data Flow { bytes: Int = 0, state: FlowState = :sending }

pub data Counts { from_opener: Flow, from_joiner: Flow, is_over: Bool }

// A secret that both parties are given as they're joined. The code can't do this job, since it was
// said aloud and is short enough to guess.
pub type Ticket = Text

type Stage = waiting | joined | over(at: MonotonicTime)

type Meeting {
  stage: Stage = :waiting,
  joiner: Party? = none,  // This is only here until the opener's task takes it.
  from_opener: Flow = Flow {},
  from_joiner: Flow = Flow {},
}

fn Meeting.flow(self, sender: Role) -> edit Flow {
  match sender {
    :opener => @from_opener
    :joiner => @from_joiner
  }
}

fn Meeting.is_old(self, now: MonotonicTime) -> Bool {
  @stage is :over(at) and now - at >= remembered_for
}

fn Meeting.is_done(self) -> Bool {
  @from_opener.state is :finished and @from_joiner.state is :finished
}

pub type Switchboard {
  meetings: Map<Code, Meeting> = Map(),
  tickets: Map<Ticket, Code> = Map(),
  trios: Set<Trio> = Set(),  // those of the meetings' codes, to find a near one without a search
}
  claim @meetings.size <= max_meetings
  // Any two meetings' codes differ in at least three words.
  claim every a, _ in @meetings {
    every b, _ in @meetings { a == b or not is_near(a, b) }
  }
  claim every trio: Trio {
    @trios.has(trio) == any code, _ in @meetings { code.trios().has(trio) }
  }
  // A code that has been joined, or whose meeting is over, never waits for a joiner again.
  claim every method {
    every code: Code {
      if (old @meetings).has(code) and not (old self).is_waiting(code) { not @is_waiting(code) }
    }
  }
  // A meeting's joiner can only be one who joined it with its code.
  claim every method except [join] {
    every code, meeting in @meetings {
      meeting.joiner is none or identical(meeting.joiner, (old @meetings).get(code)?.joiner)
    }
  }
  // Only its age lets a meeting be forgotten, and so frees its code.
  claim every method except [forget_old] {
    every code, _ in old @meetings { @meetings.has(code) }
  }
  // A ticket is made with its meeting, leads to no other, and lasts just as long.
  claim every _, code in @tickets { @meetings.has(code) }
  claim every method {
    every ticket, code in old @tickets {
      @tickets.get(ticket) == if @meetings.has(code) { some(code) } else { none }
    }
  }
  claim every method except [open] {
    every ticket, _ in @tickets { (old @tickets).has(ticket) }
  }
  // A meeting's counts start at nothing, and only `record_flow` changes them.
  claim every method except [record_flow] {
    every code, meeting in @meetings {
      meeting.from_opener == ((old @meetings).get(code)?.from_opener else Flow {})
        and meeting.from_joiner == ((old @meetings).get(code)?.from_joiner else Flow {})
    }
  }

pub fn Switchboard.new() -> Switchboard { Switchboard {} }

// This is woken when the code's meeting is joined or ends, and when a place in it changes hands.
pub fn changes_to(code: Code) -> tasks.Notify { changed.derive(code.number()) }

pub spec fn Switchboard.remembers(self, code: Code) -> Bool { @meetings.has(code) }

pub fn Switchboard.is_waiting(self, code: Code) -> Bool {
  @meetings.get(code) is some(meeting) and meeting.stage is :waiting
}

pub fn Switchboard.is_joined(self, code: Code) -> Bool {
  @meetings.get(code) is some(meeting) and meeting.stage is :joined
}

// Returns whether both parties have finished, and all of their bytes have arrived.
pub fn Switchboard.is_done(self, code: Code) -> Bool {
  claim result
    == (@meetings.get(code) is some(found)
      and found.from_opener.state is :finished
      and found.from_joiner.state is :finished)

  @meetings.get(code) is some(meeting) and meeting.is_done()
}

pub fn Switchboard.counts(self, ticket: Str) -> Counts? {
  // A ticket shows its own meeting's counts, and anything else shows nothing.
  claim (result is not none) == @tickets.has(ticket)
  claim if result is some(shown) {
    own = @meetings[@tickets[ticket]]
    shown.from_opener == own.from_opener
      and shown.from_joiner == own.from_joiner
      and shown.is_over == (own.stage is :over(_))
  }

  meeting = try @meetings.get(try @tickets.get(ticket))
  Counts {
    from_opener: meeting.from_opener,
    from_joiner: meeting.from_joiner,
    is_over: meeting.stage is :over(_),
  }
}

spec fn is_same_except(code: Code, before: Switchboard, after: Switchboard) -> Bool {
  every other: Code {
    other == code or identical(after.meetings.get(other), before.meetings.get(other))
  }
}

pub type Opening = opened | taken | full

pub fn Switchboard.open(edit self, code: Code, ticket: Str) -> Opening {
  // A code is never given out while it belongs to another meeting.
  claim if result is :opened { not (old @meetings).has(code) and @is_waiting(code) }
  claim if result is not :opened { identical(self, old self) }

  // It's only refused if the code, one that's near it or the ticket is in use, or there's no room.
  claim (result is :taken)
    == ((old @tickets).has(ticket) or any other, _ in old @meetings { is_near(code, other) })
  claim if result is :full { (old @meetings).size >= 250_000 }

  // The new meeting has this ticket and no other, and the other meetings are left alone.
  claim if result is :opened {
    @tickets.get(ticket) == code and every other, to in @tickets {
      other == ticket or (to != code and (old @tickets).has(other))
    }
  }

  claim is_same_except(code, old self, self)

  if @has_code_near(code) or @tickets.has(ticket) { return :taken }
  if @meetings.size >= max_meetings { return :full }
  @meetings[code] = Meeting {}
  @tickets[ticket] = code
  @trios.extend(code.trios())
  :opened
}

fn Switchboard.has_code_near(self, code: Code) -> Bool {
  claim result == any other, _ in @meetings { is_near(code, other) }

  prove every other: Code {
    is_near(code, other) == any trio in code.trios() { other.trios().has(trio) }
  } by {
    near_codes_share_a_trio(code, other)
  }

  code.trios().any(trio => @trios.has(trio))
}

// Returns false if nobody is waiting with this code.
pub fn Switchboard.join(edit self, code: Code, take joiner: Party) -> Bool {
  claim result == (old self).is_waiting(code)
  claim if result {
    @is_joined(code) and identical(@meetings[code].joiner, old joiner)
  }

  // Nobody is put into another code's meeting, or into one that already has its pair.
  claim every other: Code {
    if other != code or not result { identical(@meetings.get(other), (old @meetings).get(other)) }
  }

  edit meeting = @meetings.get(code) else return false
  if meeting.stage is not :waiting { return false }
  meeting.stage = :joined
  meeting.joiner = joiner
  changes_to(code).wake_all()
  true
}

pub fn Switchboard.take_joiner(edit self, code: Code) -> Party? {
  // It's this code's joiner, and nobody can take it a second time.
  claim identical(result, (old @meetings).get(code)?.joiner)
  claim @meetings.get(code)?.joiner is none
  claim is_same_except(code, old self, self)

  edit meeting = @meetings.get(code) else return none
  meeting.joiner.take()
}

pub fn Switchboard.record_flow(edit self, code: Code, sender: Role, flow: Flow) {
  // It changes that side's count in that meeting, and nothing else.
  claim if (old @meetings).get(code) is some(was) {
    identical(@meetings[code], match sender {
      :opener => Meeting { ..was, from_opener: flow }
      :joiner => Meeting { ..was, from_joiner: flow }
    })
  }

  claim is_same_except(code, old self, self)

  if edit @meetings.get(code) is some(meeting) { meeting.flow(sender) = flow }
}

pub fn Switchboard.end(edit self, code: Code, now: MonotonicTime) {
  claim if @meetings.get(code) is some(ended) { ended.stage == :over(now) }
  claim is_same_except(code, old self, self)

  edit meeting = @meetings.get(code) else return
  meeting.stage = :over(now)
  meeting.joiner = none
  changes_to(code).wake_all()
}

pub fn Switchboard.forget_old(edit self, now: MonotonicTime) {
  // A meeting is forgotten once it has been over for an hour, and until then it's left alone.
  claim every code, meeting in old @meetings {
    if meeting.stage is :over(at) and now - at >= 1h {
      not @meetings.has(code)
    } else {
      identical(@meetings.get(code), some(meeting))
    }
  }

  // No two meetings share a trio, so those that stay keep all of theirs.
  prove every a, _ in @meetings {
    every b, _ in @meetings {
      a == b or every trio in a.trios() { not b.trios().has(trio) }
    }
  } by {
    near_codes_share_a_trio(a, b)
  }

  for code, meeting in @meetings {
    invariant every trio: Trio {
      @trios.has(trio) == any kept, its in @meetings {
        kept.trios().has(trio) and (_rest.has(kept) or not its.is_old(now))
      }
    }

    if meeting.is_old(now) { remove_each(edit @trios, code.trios()) }
  }

  @meetings.retain((_, meeting) => not meeting.is_old(now))
  @tickets.retain((_, code) => @meetings.has(code))
}

fn remove_each(edit trios: Set<Trio>, gone: [Trio]) {
  claim every trio: Trio {
    trios.has(trio) == ((old trios).has(trio) and not gone.has(trio))
  }

  for trio in gone { trios.swap_remove(trio) }
}

// Whatever other meetings there are, and whatever their codes and tickets, the answers about one
// code or one ticket are the same. The claims of `join` and `take_joiner` say so of theirs.
pub proof fn answers_hide_other_meetings(a: Switchboard, b: Switchboard, code: Code, ticket: Str) {
  require identical(a.meetings.get(code), b.meetings.get(code))

  claim a.is_waiting(code) == b.is_waiting(code)
  claim a.is_joined(code) == b.is_joined(code)
  claim a.is_done(code) == b.is_done(code)
  claim if a.tickets.get(ticket) == code and b.tickets.get(ticket) == code {
    a.counts(ticket) == b.counts(ticket)
  }
}
