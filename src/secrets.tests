// What an outsider can learn of somebody else's code and ticket. `two_worlds` doesn't compare raw
// connections, so these tests expect the same replies, byte for byte, in each of several worlds.
import net
import server/scenarios { checkpoint, wait }
import ./callers { Caller, Meeting, ask, call, meet, open, with_relay, with_word }
import ./code { Code }
import ./hearing
import ./words

with scenarios

// How far Ann's meeting has got.
type World = no_meeting | waiting | given_up | expired | joined | finished

// Where Ann has no code or ticket yet, these stand for them. `callers` keeps her sockets open.
data Secrets {
  code: Text = Code.new(1, 2, 3, 4).spoken(),
  ticket: Text = "00112233445566778899aabbccddeeff",
  callers: List<Caller> = [],
}

fn set_up(world: World) -> Secrets {
  if world is :no_meeting { return Secrets {} }

  (ann, code) = open()
  if world is :given_up { net.reset(ann.socket) }
  wait(if world is :expired { 11m } else { 1s })
  if world is :waiting | :given_up | :expired { return Secrets { code, callers: [ann] } }

  bob = call("join {code}\n")
  ticket = bob.ticket()
  callers: List<Caller> = [ann, bob]
  for caller in callers {
    caller.send("private")
    if world is :finished { caller.finish() }
  }

  Secrets { code, ticket, callers }
}

// Returns a valid code that's as close as can be: it differs here, and in its check word.
fn neighbor(code: Str, position: Int) -> Text {
  [a, b, c, d, e] = code.words().list() else panic("a code has five words")
  var near = copy (hearing.read_code([a, b, c, d, e]) catch _ { panic("it's a code") }).words
  near[position] = (near[position] + 1) % words.word_count
  Code.new(near[0], near[1], near[2], near[3]).spoken()
}

const no_such_code = "error no-such-code nobody is waiting with that code"
const no_such_ticket = "error no-such-ticket it's wrong, or its counts have been forgotten"

test "a wrong guess is told nothing about a code, however near it is" {
  with_relay(() => {
    world = each(World.all)
    secrets = set_up(world)
    code = secrets.code
    for position in 0..4 {
      expect ask("join {neighbor(code, position)}") == no_such_code
    }

    (four_words, last) = code.cut_last(' ')
    expect ask("join {four_words} {if last == "walrus" { "waffle" } else { "walrus" }}")
      == "error misheard a word is wrong or out of place, so ask for them all again"
    expect ask("join {four_words} xyzzy")
      == "error unknown-word 5 ask for that word again, or type _ in place of one word"
    expect ask("join {four_words}")
      == "error bad-request say open, join and five words, or counts and a ticket"

    // A code that's used, given up or expired looks like one that was never given out.
    for _ in 0..4 {
      expect ask("join {if world is :waiting { neighbor(code, 0) } else { code }}") == no_such_code
    }

    for guess in [code, neighbor(code, 0), "{four_words} xyzzy"] {
      expect ask("join {guess}") == "error too-many-guesses 60 wait that many seconds"
    }
  })
}

test "a wrong guess with a blank is told nothing about a code, nor the missing word" {
  with_relay(() => {
    world = each(World.all)
    secrets = set_up(world)
    for position in 0..5 {
      near = neighbor(secrets.code, position % 4)
      expect ask("join {with_word(near, position, "_")}") == no_such_code
      if world is not :waiting {
        expect ask("join {with_word(secrets.code, position, "_")}") == no_such_code
      }
    }
  })
}

test "nothing but the whole ticket shows a meeting's counts, or that there is one" {
  with_relay(() => {
    secrets = set_up(each(World.all))
    (code, ticket) = (secrets.code, secrets.ticket)
    for at in 0..ticket.size {
      wrong = if ticket[at] == '0' { "1" } else { "0" }
      expect ask("counts {ticket[..at]}{wrong}{ticket[at + 1..]}") == no_such_ticket
      if at > 0 {
        expect ask("counts {ticket[..at]}") == no_such_ticket
        expect ask("counts {ticket[at..]}") == no_such_ticket
      }
    }

    for guess in ["{ticket}0", code.replace(" ", ""), "*"] {
      expect ask("counts {guess}") == no_such_ticket
    }
  })
}

test "an outsider's own meeting shows nothing of another" {
  with_relay(() => {
    secrets = set_up(each(World.all))
    Meeting { opener, joiner, ticket, .. } = meet()
    expect ticket.size == 32 and ticket != secrets.ticket
    opener.send("mine")
    opener.finish()
    expect joiner.hear() == ("mine", :finished) and opener.hear() == ("", :open)
    expect ask("counts {ticket}") == "counts opener 4 finished joiner 0 sending"
  })
}

test "no code, ticket or carried byte is logged or printed" {
  with_relay(() => {
    since = checkpoint()
    secrets = set_up(each(World.all))
    _ = call("join {secrets.code}\n").line()
    _ = ask("counts {secrets.ticket}")
    for secret in [secrets.code, secrets.ticket, "private"] {
      expect since.places_reached(secret).is_empty()
    }
  })
}
