// How codes are given out and joined, and how long they last.
import net
import tasks
import server/scenarios { wait }
import ./callers { ask, call, meet, open, with_relay }

with scenarios

test "openers that call together each get five words of their own" {
  with_relay(() => {
    codes = simulate(only: [], () => tasks.map_index(3, _ => open().1))
    expect codes.all(code => code.words().count() == 5)
    expect Set.of(codes).size == 3
  })
}

test "the codes and tickets that callers are given vary in every word and every digit" {
  with_relay(() => {
    codes = List.filled_by(300, _ => open().1.words().map(word => "{word}"))

    // 300 fair draws from 251 words give 175 different ones, give or take 5.
    for at in 0..5 { expect Set.of(codes.map(code => code[at])).size > 145 }

    wait(5m)  // This restores the address's allowance of codes.
    tickets = List.filled_by(300, _ => meet().ticket)
    expect tickets.all(ticket => ticket.size == 32)
    for at in 0..32 { expect Set.of(tickets.map(ticket => ticket[at])).size == 16 }
  })
}

test "of openers that call together and draw near codes, only one keeps its draw" {
  with_relay(() => {
    for fourth in 0..3 {
      for word in [0, 0, 0, fourth] { Random.bytes.answer_next(copy u64(word).le_bytes()) }
      Random.bytes.answer_next(List.filled(16, u8(fourth)))  // the ticket
    }

    codes = simulate(only: [], () => tasks.map_index(3, _ => open().1))
    expect codes.count(code => code.starts_with("acrobat acrobat acrobat ")) == 1
  })
}

test "a code expires after ten minutes, even if its opener has finished sending" {
  with_relay(() => {
    (opener, code) = open()
    wait(5m)
    if each(false, true) { opener.finish() }
    wait(290s)
    expect opener.hear() == ("", :open)
    wait(5s)
    expect opener.hear() == ("error expired nobody joined in time\n", :finished)
    expect ask("join {code}").starts_with("error no-such-code ")
  })
}

test "a code works for ten minutes and no longer, whenever its opener finishes sending" {
  with_relay(() => {
    (opener, code) = open()
    wait(900ms)
    if each(false, true) { opener.finish() }
    (age, reply) = each((599_900ms, "joined "), (600_100ms, "error no-such-code "))
    wait(age - 900ms)
    expect call("join {code}\n").line().starts_with(reply)
  })
}

test "a code joins its own opener, whatever its case and hyphens" {
  with_relay(() => {
    (ann, _) = open()
    (bob, code) = open()
    joiner = call("Join {code.upper_ascii().replace(" ", "-")}\r\n")
    expect joiner.ticket() == bob.ticket()
    expect ann.hear() == ("", :open)
  })
}

test "of several callers who bring one code together, only one is joined" {
  with_relay(() => {
    (opener, code) = open()
    replies = simulate(only: [], () => tasks.map_index(3, _ => call("join {code}\n").line()))
    expect replies.count(reply => reply.starts_with("joined")) == 1
    expect replies.count(reply => reply.starts_with("error no-such-code ")) == 2
    expect replies.has(opener.line())
    expect ask("join {code}").starts_with("error no-such-code ")
  })
}

test "a join that comes just as the code expires is joined at both ends or at neither" {
  with_relay(() => {
    (opener, code) = open()
    joiner = call("join {code}")
    for _ in 0..11 {
      wait(50s)
      joiner.send(" ")  // This keeps its request from timing out.
    }

    wait(50s - 1ms)
    replies = simulate(only: [], () => {
      wait(1ms)
      joiner.send("\n")
      (opener.line(), joiner.line())
    })

    expect (replies.0.starts_with("joined ") and replies.1 == replies.0)
      or replies
        == (
          "error expired nobody joined in time",
          "error no-such-code nobody is waiting with that code",
        )
  })
}

test "a join that comes just as its opener breaks is refused or reset, and never left waiting" {
  with_relay(() => {
    (opener, code) = open()
    opener.send("half of")
    (joiner, _) = simulate(
      only: [],
      () => tasks.all(() => call("join {code}\n"), () => net.reset(opener.socket)),
    )
    (heard, ending) = joiner.hear()
    expect ending == if heard.starts_with("error no-such-code ") { :finished } else { :reset }
    expect ask("join {code}").starts_with("error no-such-code ")
  })
}

test "a code is withdrawn when its opener's connection breaks" {
  with_relay(() => {
    (opener, code) = open()
    net.reset(opener.socket)
    wait(100ms)
    expect ask("join {code}").starts_with("error no-such-code ")
  })
}
