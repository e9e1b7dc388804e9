// Joining with slips, split words and blanks. hearing.tests tries many more lines, without a relay.
import tasks
import server/scenarios { host }
import ./callers { ask, call, guesses_left, open, open_with, with_relay, with_word }

with scenarios

test "a misheard word is refused, and the code still works" {
  with_relay(() => {
    (opener, code) = open()
    position = each(0..5)
    wrong = if code.words().get(position) == "walrus" { "waffle" } else { "walrus" }
    expect ask("join {with_word(code, position, wrong)}").starts_with("error misheard ")
    expect ask("join {with_word(code, position, "xyzzy")}")
      == "error unknown-word {position + 1} ask for that word again, or type _ in place of one word"
    expect opener.hear() == ("", :open)
    expect call("join {code}\n").ticket() == opener.ticket()
  })
}

test "a slip in every word is forgiven" {
  with_relay(() => {
    (opener, code) = open()
    typed = code.words().map(word => "{word[..2]}{word[3..]}").join(" ")
    expect call("join {typed}\n").ticket() == opener.ticket()
  })
}

test "a word may be typed as two pieces, with slips too" {
  with_relay(() => {
    (opener, code) = open_with("backpack dolphin jellyfish volcano")
    expect code == "backpack dolphin jellyfish volcano haircut"
    typed = each(
      "back pack dolphin jelly fish volcano hair cut",
      "back-pak dolfin jely fish volcano haircut",
      "back pack dol phin jelly fish vol cano hair cut",
    )
    expect call("join {typed}\n").ticket() == opener.ticket()
  })
}

test "a refused line with split words costs one guess at most, and the code still works" {
  with_relay(() => {
    (opener, code) = open_with("backpack dolphin jellyfish volcano")
    (typed, refusal, cost) = each(
      ("back pack dolphin jelly qqq volcano haircut", "unknown-word 3", 1),
      ("back pack dolphin gold fish volcano haircut", "misheard", 1),
      ("ac robat acro bat acrobat acrobat acrobat", "no-such-code", 1),
      ("b ack pack dol phin jelly fish vol cano hair cut", "bad-request", 0),
      ("backpack dolphin jellyfish volcano", "bad-request", 0),
    )
    expect ask("join {typed}").starts_with("error {refusal} ")
    expect call("join {code}\n").line() == opener.line()
    expect guesses_left() == 10 - cost
  })
}

test "an address gets ten wrong lines with split words, as with whole ones" {
  with_relay(() => {
    (_opener, code) = open_with("backpack dolphin jellyfish volcano")
    for _ in 0..10 {
      reply = call("join back pack dolphin jelly qqq volcano haircut\n").line()
      expect reply.starts_with("error unknown-word 3 ")
    }

    expect ask("join {code}").starts_with("error too-many-guesses ")
  })
}

test "a line that may be another code with one word misheard is refused, though its own is live" {
  with_relay(() => {
    (opener, code) = open_with("electric triangle pretzel volcano")
    typed = code.replace("electric triangle", "elect rec tangle")
    expect ask("join {typed}").starts_with("error misheard ")
    expect call("join {code}\n").line() == opener.line()
  })
}

test "a misheard word in three pieces doesn't lead to another live code" {
  with_relay(() => {
    // These two codes differ only in their first two words, so only one can be live.
    live = each("vacation triangle", "electric rectangle")
    (opener, code) = open_with("{live} pretzel volcano")
    expect code == "{live} pretzel volcano fireplace"

    expect ask("join elec tric rec triangle pretzel volcano fireplace")
      .starts_with("error misheard ")
    expect opener.hear() == ("", :open)
  })
}

test "a blank may stand for any one word, and the pair is like any other" {
  with_relay(() => {
    (opener, code) = open_with("walrus dolphin pretzel volcano")
    joiner = call("{each("join", "resumable join")} {with_word(code, each(0..5), "_")}\n")
    (ticket, _) = joiner.joined()
    expect opener.ticket() == ticket

    opener.send("hello")
    opener.finish()
    joiner.send("goodbye")
    joiner.finish()
    expect joiner.hear() == ("hello", :finished) and opener.hear() == ("goodbye", :finished)
    expect ask("counts {ticket}") == "counts opener 5 finished joiner 7 finished"

    expect ask("join _ dolphin pretzel volcano zigzag").starts_with("error no-such-code ")
    expect ask("join walrus dolphin pretzel volcano zigzag").starts_with("error no-such-code ")
  })
}

test "the words beside a blank may have slips, or be typed as two pieces" {
  with_relay(() => {
    (first, request) = each(
      ("walrus", "JOIN Walrus-dolfin-pretsel-_-zigzag"),
      ("walrus", "join walrus dolph_n pretzel volcano _"),
      ("walrus", "join wal rus dol phin _ vol cano zig zag"),
      ("backpack", "join back pack _ pretzel volcano bracelet"),
    )
    (opener, _) = open_with("{first} dolphin pretzel volcano")
    expect call("{request}\n").joined() == opener.joined()
    expect guesses_left() == 10
  })
}

test "a refused line with blanks leaves the code waiting" {
  with_relay(() => {
    (opener, _) = open_with("walrus dolphin pretzel volcano")
    expect ask("join walrus _ qqqqq volcano zigzag").starts_with("error unknown-word 3 ")
    expect ask("join walrus _ pretzel volcano").starts_with("error bad-request ")
    for _ in 0..20 {
      expect ask("join walrus _ _ volcano zigzag").starts_with("error bad-request ")
    }

    expect call("join walrus _ pretzel volcano zigzag\n").joined() == opener.joined()
  })
}

test "an address gets ten wrong lines with a blank, and then even a right one is refused" {
  with_relay(() => {
    (opener, _) = open_with("backpack dolphin pretzel volcano")
    for _ in 0..10 {
      expect ask("join _ dolphin pretzel volcano zigzag").starts_with("error no-such-code ")
    }

    request = "join _ dolphin pretzel volcano bracelet"
    expect ask(request).starts_with("error too-many-guesses ")
    expect host("bob").run_function(() => call("{request}\n").joined()) == opener.joined()
  })
}

test "of callers who bring one code together, with blanks in different places, one is joined" {
  with_relay(() => {
    (opener, code) = open()
    replies = simulate(
      only: [],
      () => tasks.map_index(3, place => call("join {with_word(code, place, "_")}\n").line()),
    )
    expect replies.has(opener.line())
    expect replies.count(reply => reply.starts_with("error no-such-code ")) == 2
  })
}

test "a blank and a misheard word don't lead to an opener who drew the code that they spell" {
  with_relay(() => {
    (ann, _) = open_with("walrus dolphin pretzel volcano")
    if each(false, true) { ann.reset() }
    (stranger, _) = open_with("waffle dolphin pretzel volcano")
    expect ask("join waffle dolphin pretzel volcano _").starts_with("error no-such-code ")
    expect stranger.hear() == ("", :open)
  })
}
