import net
import tasks
import server/scenarios { checkpoint, host, move_clock, send_sigterm, wait }
import ./callers { Meeting, ask, call, meet, open, open_with, with_relay, with_word }

with scenarios

test "openers that call together each get five words of their own" {
  with_relay(() => {
    codes = simulate(only: [], () => tasks.map_index(3, _ => open().1))
    expect codes.all(code => code.words().count() == 5)
    expect Set.of(codes).size == 3
  })
}

test "the codes and tickets that callers are given vary in every word and every digit" {
  with_relay(() => {
    codes = List.filled_by(300, _ => open().1.words().map(word => "{word}"))

    // 300 fair draws from 251 words give 175 different ones, give or take 5.
    for at in 0..5 { expect Set.of(codes.map(code => code[at])).size > 145 }

    wait(5m)  // This restores the address's allowance of codes.
    tickets = List.filled_by(300, _ => meet().ticket)
    expect tickets.all(ticket => ticket.size == 32)
    for at in 0..32 { expect Set.of(tickets.map(ticket => ticket[at])).size == 16 }
  })
}

test "of openers that call together and draw near codes, only one keeps its draw" {
  with_relay(() => {
    for fourth in 0..3 {
      for word in [0, 0, 0, fourth] { Random.bytes.answer_next(copy u64(word).le_bytes()) }
      Random.bytes.answer_next(List.filled(16, u8(fourth)))  // the ticket
    }

    codes = simulate(only: [], () => tasks.map_index(3, _ => open().1))
    expect codes.count(code => code.starts_with("acrobat acrobat acrobat ")) == 1
  })
}

test "a code expires after ten minutes, even if its opener has finished sending" {
  with_relay(() => {
    (opener, code) = open()
    wait(5m)
    if each(false, true) { opener.finish() }
    wait(290s)
    expect opener.hear() == ("", :open)
    wait(5s)
    expect opener.hear() == ("error expired nobody joined in time\n", :finished)
    expect ask("join {code}").starts_with("error no-such-code ")
  })
}

test "a code works for ten minutes and no longer, whenever its opener finishes sending" {
  with_relay(() => {
    (opener, code) = open()
    wait(900ms)
    if each(false, true) { opener.finish() }
    (age, reply) = each((599_900ms, "joined "), (600_100ms, "error no-such-code "))
    wait(age - 900ms)
    expect call("join {code}\n").line().starts_with(reply)
  })
}

test "a line that isn't a request is refused" {
  with_relay(() => {
    for line in [
      "",
      "hello",
      "open sesame",
      "join",
      "join a b c d",
      "join a b c d e f g h i j k",
      "x".repeat(257),
    ] {
      expect ask(line).starts_with("error bad-request ")
    }

    expect call([0xff, 0, '\n']).line().starts_with("error bad-request ")
    expect call(" OPEN \r\n").line().starts_with("code ")
  })
}

test "a request may have 256 bytes before its ending, however it's split" {
  with_relay(() => {
    (size, reply) = each((256, "code "), (257, "error bad-request "))
    line = "open".pad_end(size) + each("\n", "\r\n")
    split = each(0, 4, size, line.size - 1)
    caller = call(line[..split])
    wait(1s)
    caller.send(line[split..])
    expect caller.line().starts_with(reply)
  })
}

test "a request that's too long is refused before it ends" {
  with_relay(() => {
    caller = call("open".pad_end(256))
    expect caller.hear() == ("", :open)
    caller.send("  ")
    expect caller.line().starts_with("error bad-request ")
    expect caller.hear() == ("", :finished)
  })
}

test "bytes behind a request don't count toward its size" {
  with_relay(() => {
    (opener, code) = open()
    payload = "x".repeat(1000)
    joiner = call("{"join {code}".pad_end(256)}\r\n{payload}")
    expect joiner.line() == opener.line()
    expect opener.hear() == (payload, :open)
  })
}

test "a caller has a minute to begin its request, and may pause as long in the middle" {
  with_relay(() => {
    caller = call("")
    for piece in ["op", "en\n"] {
      wait(59_900ms)
      caller.send(piece)
    }

    expect caller.line().starts_with("code ")
  })
}

test "a caller that's silent for a minute before its request ends is hung up on" {
  with_relay(() => {
    caller = call(each("", "open"))
    wait(54_900ms)
    expect caller.hear() == ("", :open)  // This takes five seconds.
    since = checkpoint()
    expect caller.hear() == ("", :finished)
    expect checkpoint().at - since.at <= 200
  })
}

test "a request that's cut off before its ending isn't acted on" {
  with_relay(() => {
    (opener, code) = open()
    caller = call("join {code}")
    caller.finish()
    expect caller.hear() == ("", :finished) and opener.hear() == ("", :open)
  })
}

test "a shutdown tells a waiting opener, and ends within two seconds" {
  with_relay(() => {
    (opener, _) = open()
    since = checkpoint()
    send_sigterm()
    expect since.exit_codes() == [0]
    expect checkpoint().at - since.at < 2000
    expect opener.hear() == ("error shutting-down try again later\n", :finished)
  })
}

test "a shutdown tells a caller that hasn't made its request yet" {
  with_relay(() => {
    caller = call("")
    wait(1s)
    send_sigterm()
    expect caller.hear() == ("error shutting-down try again later\n", :finished)
  })
}

test "a code joins its own opener, whatever its case and hyphens" {
  with_relay(() => {
    (ann, _) = open()
    (bob, code) = open()
    joiner = call("Join {code.upper_ascii().replace(" ", "-")}\r\n")
    expect joiner.ticket() == bob.ticket()
    expect ann.hear() == ("", :open)
  })
}

test "of several callers who bring one code together, only one is joined" {
  with_relay(() => {
    (opener, code) = open()
    replies = simulate(only: [], () => tasks.map_index(3, _ => call("join {code}\n").line()))
    expect replies.count(reply => reply.starts_with("joined")) == 1
    expect replies.count(reply => reply.starts_with("error no-such-code ")) == 2
    expect replies.has(opener.line())
    expect ask("join {code}").starts_with("error no-such-code ")
  })
}

test "a join that comes just as the code expires is joined at both ends or at neither" {
  with_relay(() => {
    (opener, code) = open()
    joiner = call("join {code}")
    for _ in 0..11 {
      wait(50s)
      joiner.send(" ")  // This keeps its request from timing out.
    }

    wait(50s - 1ms)
    replies = simulate(only: [], () => {
      wait(1ms)
      joiner.send("\n")
      (opener.line(), joiner.line())
    })

    expect (replies.0.starts_with("joined ") and replies.1 == replies.0)
      or replies
        == (
          "error expired nobody joined in time",
          "error no-such-code nobody is waiting with that code",
        )
  })
}

test "a join that comes just as its opener breaks is refused or reset, and never left waiting" {
  with_relay(() => {
    (opener, code) = open()
    opener.send("half of")
    (joiner, _) = simulate(
      only: [],
      () => tasks.all(() => call("join {code}\n"), () => net.reset(opener.socket)),
    )
    (heard, ending) = joiner.hear()
    expect ending == if heard.starts_with("error no-such-code ") { :finished } else { :reset }
    expect ask("join {code}").starts_with("error no-such-code ")
  })
}

test "a misheard word is refused, and the code still works" {
  with_relay(() => {
    (opener, code) = open()
    position = each(0..5)
    wrong = if code.words().get(position) == "walrus" { "waffle" } else { "walrus" }
    expect ask("join {with_word(code, position, wrong)}").starts_with("error misheard ")
    expect ask("join {with_word(code, position, "xyzzy")}")
      == "error unknown-word {position + 1} ask for that word again, or type _ in place of one word"
    expect opener.hear() == ("", :open)
    expect call("join {code}\n").ticket() == opener.ticket()
  })
}

test "a slip in every word is forgiven" {
  with_relay(() => {
    (opener, code) = open()
    typed = code.words().map(word => "{word[..2]}{word[3..]}").join(" ")
    expect call("join {typed}\n").ticket() == opener.ticket()
  })
}

test "a word may be typed as two pieces, with slips too" {
  with_relay(() => {
    (opener, code) = open_with("backpack dolphin jellyfish volcano")
    expect code == "backpack dolphin jellyfish volcano haircut"
    typed = each(
      "back pack dolphin jelly fish volcano hair cut",
      "back-pak dolfin jely fish volcano haircut",
      "back pack dol phin jelly fish vol cano hair cut",
    )
    expect call("join {typed}\n").ticket() == opener.ticket()
  })
}

test "a refused line with split words costs one guess at most, and the code still works" {
  with_relay(() => {
    (opener, code) = open_with("backpack dolphin jellyfish volcano")
    (typed, refusal, cost) = each(
      ("back pack dolphin jelly qqq volcano haircut", "unknown-word 3", 1),
      ("back pack dolphin gold fish volcano haircut", "misheard", 1),
      ("ac robat acro bat acrobat acrobat acrobat", "no-such-code", 1),
      ("b ack pack dol phin jelly fish vol cano hair cut", "bad-request", 0),
      ("backpack dolphin jellyfish volcano", "bad-request", 0),
    )
    expect ask("join {typed}").starts_with("error {refusal} ")
    expect call("join {code}\n").line() == opener.line()
    expect guesses_left() == 10 - cost
  })
}

test "an address gets ten wrong lines with split words, as with whole ones" {
  with_relay(() => {
    (_opener, code) = open_with("backpack dolphin jellyfish volcano")
    for _ in 0..10 {
      reply = call("join back pack dolphin jelly qqq volcano haircut\n").line()
      expect reply.starts_with("error unknown-word 3 ")
    }

    expect ask("join {code}").starts_with("error too-many-guesses ")
  })
}

test "a line that may be another code with one word misheard is refused, though its own is live" {
  with_relay(() => {
    (opener, code) = open_with("electric triangle pretzel volcano")
    typed = code.replace("electric triangle", "elect rec tangle")
    expect ask("join {typed}").starts_with("error misheard ")
    expect call("join {code}\n").line() == opener.line()
  })
}

test "a misheard word in three pieces doesn't lead to another live code" {
  with_relay(() => {
    // These two codes differ only in their first two words, so only one can be live.
    live = each("vacation triangle", "electric rectangle")
    (opener, code) = open_with("{live} pretzel volcano")
    expect code == "{live} pretzel volcano fireplace"

    expect ask("join elec tric rec triangle pretzel volcano fireplace")
      .starts_with("error misheard ")
    expect opener.hear() == ("", :open)
  })
}

test "a blank may stand for any one word, and the pair is like any other" {
  with_relay(() => {
    (opener, code) = open_with("walrus dolphin pretzel volcano")
    joiner = call("{each("join", "resumable join")} {with_word(code, each(0..5), "_")}\n")
    (ticket, _) = joiner.joined()
    expect opener.ticket() == ticket

    opener.send("hello")
    opener.finish()
    joiner.send("goodbye")
    joiner.finish()
    expect joiner.hear() == ("hello", :finished) and opener.hear() == ("goodbye", :finished)
    expect ask("counts {ticket}") == "counts opener 5 finished joiner 7 finished"

    expect ask("join _ dolphin pretzel volcano zigzag").starts_with("error no-such-code ")
    expect ask("join walrus dolphin pretzel volcano zigzag").starts_with("error no-such-code ")
  })
}

test "the words beside a blank may have slips, or be typed as two pieces" {
  with_relay(() => {
    (first, request) = each(
      ("walrus", "JOIN Walrus-dolfin-pretsel-_-zigzag"),
      ("walrus", "join walrus dolph_n pretzel volcano _"),
      ("walrus", "join wal rus dol phin _ vol cano zig zag"),
      ("backpack", "join back pack _ pretzel volcano bracelet"),
    )
    (opener, _) = open_with("{first} dolphin pretzel volcano")
    expect call("{request}\n").joined() == opener.joined()
    expect guesses_left() == 10
  })
}

test "a refused line with blanks leaves the code waiting" {
  with_relay(() => {
    (opener, _) = open_with("walrus dolphin pretzel volcano")
    expect ask("join walrus _ qqqqq volcano zigzag").starts_with("error unknown-word 3 ")
    expect ask("join walrus _ pretzel volcano").starts_with("error bad-request ")
    for _ in 0..20 {
      expect ask("join walrus _ _ volcano zigzag").starts_with("error bad-request ")
    }

    expect call("join walrus _ pretzel volcano zigzag\n").joined() == opener.joined()
  })
}

test "an address gets ten wrong lines with a blank, and then even a right one is refused" {
  with_relay(() => {
    (opener, _) = open_with("backpack dolphin pretzel volcano")
    for _ in 0..10 {
      expect ask("join _ dolphin pretzel volcano zigzag").starts_with("error no-such-code ")
    }

    request = "join _ dolphin pretzel volcano bracelet"
    expect ask(request).starts_with("error too-many-guesses ")
    expect host("bob").run_function(() => call("{request}\n").joined()) == opener.joined()
  })
}

test "of callers who bring one code together, with blanks in different places, one is joined" {
  with_relay(() => {
    (opener, code) = open()
    replies = simulate(
      only: [],
      () => tasks.map_index(3, place => call("join {with_word(code, place, "_")}\n").line()),
    )
    expect replies.has(opener.line())
    expect replies.count(reply => reply.starts_with("error no-such-code ")) == 2
  })
}

test "a blank and a misheard word don't lead to an opener who drew the code that they spell" {
  with_relay(() => {
    (ann, _) = open_with("walrus dolphin pretzel volcano")
    if each(false, true) { ann.reset() }
    (stranger, _) = open_with("waffle dolphin pretzel volcano")
    expect ask("join waffle dolphin pretzel volcano _").starts_with("error no-such-code ")
    expect stranger.hear() == ("", :open)
  })
}

test "a code is withdrawn when its opener's connection breaks" {
  with_relay(() => {
    (opener, code) = open()
    net.reset(opener.socket)
    wait(100ms)
    expect ask("join {code}").starts_with("error no-such-code ")
  })
}

// This is a well-formed code, which a scene's few openers are all but sure not to have.
const unused_code = "acrobat acrobat acrobat acrobat acrobat"

fn guess_together(count: Size) -> List<Text> {
  tasks.map_index(count, _ => call("join {unused_code}\n").line())
}

test "an address gets ten wrong guesses, even at once, and then one a minute" {
  with_relay(() => {
    (opener, code) = open()
    replies = simulate(only: [], () => guess_together(12))
    expect replies.count(reply => reply.starts_with("error no-such-code ")) == 10
    expect replies.count(reply => reply.starts_with("error too-many-guesses ")) == 2

    // The right code is refused too, and isn't used up.
    expect ask("join {code}").starts_with("error too-many-guesses ")
    wait(1m)
    expect call("join {code}\n").ticket() == opener.ticket()
  })
}

test "of two guesses that race for an address's last one, only one is looked at" {
  with_relay(() => {
    _ = guess_together(9)
    replies = simulate(only: [], () => guess_together(2))
    expect replies.count(reply => reply.starts_with("error no-such-code ")) == 1
    expect replies.count(reply => reply.starts_with("error too-many-guesses ")) == 1
  })
}

test "right codes neither cost guesses nor earn more" {
  with_relay(() => {
    _ = guess_together(9)
    for _ in 0..12 { _ = meet() }
    expect ask("join xyzzy b c d e").starts_with("error unknown-word ")
    expect ask("join {unused_code}") == "error too-many-guesses 60 wait that many seconds"
  })
}

test "every kind of wrong guess costs one, and nothing else does" {
  with_relay(() => {
    (request, refusal, cost) = each(
      ("join {unused_code}", "no-such-code", 1),
      ("join acrobat acrobat acrobat acrobat walrus", "misheard", 1),
      ("join xyzzy b c d e", "unknown-word", 1),
      ("join a b c d", "bad-request", 0),
      ("join acrobat _ acrobat acrobat acrobat", "no-such-code", 1),
      ("resumable join acrobat _ acrobat acrobat acrobat", "no-such-code", 1),
      ("join walrus _ qqqqq volcano zigzag", "unknown-word 3", 1),
      ("join elect rec tangle _ volcano zigzag", "misheard", 1),
      ("join wal rus dol phin _ pret zel vol cano zigzag", "unknown-word 3", 1),
      ("join walrus _ pretzel volcano", "bad-request", 0),
      ("resumable join _ dolphin pretzel volcano _", "bad-request", 0),
      ("counts 0", "no-such-ticket", 0),
    )
    for _ in 0..3 {
      expect call("{request}\n").line().starts_with("error {refusal} ")
    }

    expect guesses_left() == 10 - 3 * cost
  })
}

// Guesses wrongly until it's refused, and returns how many guesses were looked at.
fn guesses_left() -> Int {
  guess_together(12).count(reply => reply.starts_with("error no-such-code "))
}

test "guessing all the time earns one guess a minute, and waiting saves up only ten" {
  with_relay(() => {
    expect guesses_left() == 10
    for _ in 0..10 {
      wait(59s)
      expect guesses_left() == 0
      wait(1s)
      expect guesses_left() == 1
    }

    wait(24h)
    expect guesses_left() == 10
  })
}

test "neither a new code, a right guess nor a change of date restores any guesses" {
  with_relay(() => {
    _ = guess_together(9)
    _ = meet()
    move_clock(24h)
    expect guesses_left() == 1
  })
}

test "a guesser that resets its connection at once is still charged" {
  with_relay(() => {
    for _ in 0..4 {
      guesser = call("join {unused_code}\n")
      wait(10ms)
      net.reset(guesser.socket)
    }

    expect guesses_left() == 6
  })
}

test "addresses that guess at once each have their own ten" {
  with_relay(() => {
    (opener, code) = open()
    guessers = [host("eve"), host("mallory")]
    left =
      simulate(only: [], () => tasks.map(guessers, guesser => guesser.run_function(guesses_left)))
    expect left == [10, 10]
    expect host("bob").run_function(() => call("join {code}\n").line()) == opener.line()
  })
}

test "an address gets 500 codes, and then one a second" {
  with_relay(() => {
    for _ in 0..500 { net.reset(open().0.socket) }
    expect ask("open") == "error too-many-codes 1 wait that many seconds"
    _ = host("bob").run_function(() => open().1)
    wait(1s)
    _ = open()
    expect ask("open") == "error too-many-codes 1 wait that many seconds"
  })
}

test "the counts follow a meeting, and are kept for an hour after it" {
  with_relay(() => {
    Meeting { opener, joiner, ticket, .. } = meet()
    expect ask("counts {ticket}") == "counts opener 0 sending joiner 0 sending"

    opener.send("hello")
    opener.finish()
    expect joiner.hear() == ("hello", :finished)
    expect ask("counts {ticket}") == "counts opener 5 finished joiner 0 sending"

    joiner.send("goodbye")
    joiner.finish()
    expect opener.hear() == ("goodbye", :finished)
    for _ in 0..2 {
      expect ask("counts {ticket}") == "counts opener 5 finished joiner 7 finished"
      wait(59m)
    }

    expect ask("counts {ticket}").starts_with("error no-such-ticket ")
  })
}

test "the counts' hour begins when the meeting ends, and they're gone a minute after it" {
  with_relay(() => {
    Meeting { opener, joiner: _joiner, ticket, .. } = meet()
    wait(2h + 30s)
    net.reset(opener.socket)
    wait(1h - 1s)
    expect ask("counts {ticket}") == "counts opener 0 broken joiner 0 broken"
    wait(62s)
    expect ask("counts {ticket}").starts_with("error no-such-ticket ")
  })
}

test "the counts say which side was cut short" {
  with_relay(() => {
    Meeting { opener, joiner, ticket, .. } = meet()
    opener.send("hello")
    opener.finish()
    joiner.send("good")
    expect joiner.hear() == ("hello", :finished)
    net.reset(joiner.socket)
    expect opener.hear().1 == :reset
    expect ask("counts {ticket}") == "counts opener 5 finished joiner 4 broken"
  })
}

test "each ticket shows only its own meeting, with early bytes counted" {
  with_relay(() => {
    Meeting { opener: ann, joiner: bob, ticket: other_ticket, .. } = meet()
    ann.finish()
    bob.finish()

    opener = call("open\nabc")
    code = opener.code()
    joiner = call("join {code}\nz")
    ticket = joiner.ticket()
    expect joiner.hear() == ("abc", :open)

    expect ask("counts {ticket}") == "counts opener 3 sending joiner 1 sending"
    expect ask("counts {other_ticket}") == "counts opener 0 finished joiner 0 finished"
    expect ask("counts {ticket[1..]}").starts_with("error no-such-ticket ")
    expect ask("counts {code}").starts_with("error bad-request ")
  })
}
