// How many wrong guesses and new codes an address gets.
import net
import tasks
import server/scenarios { host, move_clock, wait }
import ./callers { ask, call, guess_together, guesses_left, meet, open, unused_code, with_relay }

with scenarios

test "an address gets ten wrong guesses, even at once, and then one a minute" {
  with_relay(() => {
    (opener, code) = open()
    replies = simulate(only: [], () => guess_together(12))
    expect replies.count(reply => reply.starts_with("error no-such-code ")) == 10
    expect replies.count(reply => reply.starts_with("error too-many-guesses ")) == 2

    // The right code is refused too, and isn't used up.
    expect ask("join {code}").starts_with("error too-many-guesses ")
    wait(1m)
    expect call("join {code}\n").ticket() == opener.ticket()
  })
}

test "of two guesses that race for an address's last one, only one is looked at" {
  with_relay(() => {
    _ = guess_together(9)
    replies = simulate(only: [], () => guess_together(2))
    expect replies.count(reply => reply.starts_with("error no-such-code ")) == 1
    expect replies.count(reply => reply.starts_with("error too-many-guesses ")) == 1
  })
}

test "right codes neither cost guesses nor earn more" {
  with_relay(() => {
    _ = guess_together(9)
    for _ in 0..12 { _ = meet() }
    expect ask("join xyzzy b c d e").starts_with("error unknown-word ")
    expect ask("join {unused_code}") == "error too-many-guesses 60 wait that many seconds"
  })
}

test "every kind of wrong guess costs one, and nothing else does" {
  with_relay(() => {
    (request, refusal, cost) = each(
      ("join {unused_code}", "no-such-code", 1),
      ("join acrobat acrobat acrobat acrobat walrus", "misheard", 1),
      ("join xyzzy b c d e", "unknown-word", 1),
      ("join a b c d", "bad-request", 0),
      ("join acrobat _ acrobat acrobat acrobat", "no-such-code", 1),
      ("resumable join acrobat _ acrobat acrobat acrobat", "no-such-code", 1),
      ("join walrus _ qqqqq volcano zigzag", "unknown-word 3", 1),
      ("join elect rec tangle _ volcano zigzag", "misheard", 1),
      ("join wal rus dol phin _ pret zel vol cano zigzag", "unknown-word 3", 1),
      ("join walrus _ pretzel volcano", "bad-request", 0),
      ("resumable join _ dolphin pretzel volcano _", "bad-request", 0),
      ("counts 0", "no-such-ticket", 0),
    )
    for _ in 0..3 {
      expect call("{request}\n").line().starts_with("error {refusal} ")
    }

    expect guesses_left() == 10 - 3 * cost
  })
}

test "guessing all the time earns one guess a minute, and waiting saves up only ten" {
  with_relay(() => {
    expect guesses_left() == 10
    for _ in 0..10 {
      wait(59s)
      expect guesses_left() == 0
      wait(1s)
      expect guesses_left() == 1
    }

    wait(24h)
    expect guesses_left() == 10
  })
}

test "neither a new code, a right guess nor a change of date restores any guesses" {
  with_relay(() => {
    _ = guess_together(9)
    _ = meet()
    move_clock(24h)
    expect guesses_left() == 1
  })
}

test "a guesser that resets its connection at once is still charged" {
  with_relay(() => {
    for _ in 0..4 {
      guesser = call("join {unused_code}\n")
      wait(10ms)
      net.reset(guesser.socket)
    }

    expect guesses_left() == 6
  })
}

test "addresses that guess at once each have their own ten" {
  with_relay(() => {
    (opener, code) = open()
    guessers = [host("eve"), host("mallory")]
    left =
      simulate(only: [], () => tasks.map(guessers, guesser => guesser.run_function(guesses_left)))
    expect left == [10, 10]
    expect host("bob").run_function(() => call("join {code}\n").line()) == opener.line()
  })
}

test "an address gets 500 codes, and then one a second" {
  with_relay(() => {
    for _ in 0..500 { net.reset(open().0.socket) }
    expect ask("open") == "error too-many-codes 1 wait that many seconds"
    _ = host("bob").run_function(() => open().1)
    wait(1s)
    _ = open()
    expect ask("open") == "error too-many-codes 1 wait that many seconds"
  })
}
