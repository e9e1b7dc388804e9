// What a ticket shows, and for how long.
import net
import server/scenarios { wait }
import ./callers { Meeting, ask, call, meet, with_relay }

with scenarios

test "the counts follow a meeting, and are kept for an hour after it" {
  with_relay(() => {
    Meeting { opener, joiner, ticket, .. } = meet()
    expect ask("counts {ticket}") == "counts opener 0 sending joiner 0 sending"

    opener.send("hello")
    opener.finish()
    expect joiner.hear() == ("hello", :finished)
    expect ask("counts {ticket}") == "counts opener 5 finished joiner 0 sending"

    joiner.send("goodbye")
    joiner.finish()
    expect opener.hear() == ("goodbye", :finished)
    for _ in 0..2 {
      expect ask("counts {ticket}") == "counts opener 5 finished joiner 7 finished"
      wait(59m)
    }

    expect ask("counts {ticket}").starts_with("error no-such-ticket ")
  })
}

test "the counts' hour begins when the meeting ends, and they're gone a minute after it" {
  with_relay(() => {
    Meeting { opener, joiner: _joiner, ticket, .. } = meet()
    wait(2h + 30s)
    net.reset(opener.socket)
    wait(1h - 1s)
    expect ask("counts {ticket}") == "counts opener 0 broken joiner 0 broken"
    wait(62s)
    expect ask("counts {ticket}").starts_with("error no-such-ticket ")
  })
}

test "the counts say which side was cut short" {
  with_relay(() => {
    Meeting { opener, joiner, ticket, .. } = meet()
    opener.send("hello")
    opener.finish()
    joiner.send("good")
    expect joiner.hear() == ("hello", :finished)
    net.reset(joiner.socket)
    expect opener.hear().1 == :reset
    expect ask("counts {ticket}") == "counts opener 5 finished joiner 4 broken"
  })
}

test "each ticket shows only its own meeting, with early bytes counted" {
  with_relay(() => {
    Meeting { opener: ann, joiner: bob, ticket: other_ticket, .. } = meet()
    ann.finish()
    bob.finish()

    opener = call("open\nabc")
    code = opener.code()
    joiner = call("join {code}\nz")
    ticket = joiner.ticket()
    expect joiner.hear() == ("abc", :open)

    expect ask("counts {ticket}") == "counts opener 3 sending joiner 1 sending"
    expect ask("counts {other_ticket}") == "counts opener 0 finished joiner 0 finished"
    expect ask("counts {ticket[1..]}").starts_with("error no-such-ticket ")
    expect ask("counts {code}").starts_with("error bad-request ")
  })
}
