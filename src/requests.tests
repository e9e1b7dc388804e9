// A request line's form and size, and how long it may take.
import server/scenarios { checkpoint, wait }
import ./callers { ask, call, open, with_relay }

with scenarios

test "a line that isn't a request is refused" {
  with_relay(() => {
    for line in [
      "",
      "hello",
      "open sesame",
      "join",
      "join a b c d",
      "join a b c d e f g h i j k",
      "x".repeat(257),
    ] {
      expect ask(line).starts_with("error bad-request ")
    }

    expect call([0xff, 0, '\n']).line().starts_with("error bad-request ")
    expect call(" OPEN \r\n").line().starts_with("code ")
  })
}

test "a request may have 256 bytes before its ending, however it's split" {
  with_relay(() => {
    (size, reply) = each((256, "code "), (257, "error bad-request "))
    line = "open".pad_end(size) + each("\n", "\r\n")
    split = each(0, 4, size, line.size - 1)
    caller = call(line[..split])
    wait(1s)
    caller.send(line[split..])
    expect caller.line().starts_with(reply)
  })
}

test "a request that's too long is refused before it ends" {
  with_relay(() => {
    caller = call("open".pad_end(256))
    expect caller.hear() == ("", :open)
    caller.send("  ")
    expect caller.line().starts_with("error bad-request ")
    expect caller.hear() == ("", :finished)
  })
}

test "bytes behind a request don't count toward its size" {
  with_relay(() => {
    (opener, code) = open()
    payload = "x".repeat(1000)
    joiner = call("{"join {code}".pad_end(256)}\r\n{payload}")
    expect joiner.line() == opener.line()
    expect opener.hear() == (payload, :open)
  })
}

test "a caller has a minute to begin its request, and may pause as long in the middle" {
  with_relay(() => {
    caller = call("")
    for piece in ["op", "en\n"] {
      wait(59_900ms)
      caller.send(piece)
    }

    expect caller.line().starts_with("code ")
  })
}

test "a caller that's silent for a minute before its request ends is hung up on" {
  with_relay(() => {
    caller = call(each("", "open"))
    wait(54_900ms)
    expect caller.hear() == ("", :open)  // This takes five seconds.
    since = checkpoint()
    expect caller.hear() == ("", :finished)
    expect checkpoint().at - since.at <= 200
  })
}

test "a request that's cut off before its ending isn't acted on" {
  with_relay(() => {
    (opener, code) = open()
    caller = call("join {code}")
    caller.finish()
    expect caller.hear() == ("", :finished) and opener.hear() == ("", :open)
  })
}
