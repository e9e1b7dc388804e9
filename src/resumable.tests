import server/scenarios { host }
import ./callers { Meeting, ask, meet, resume, with_relay }

with scenarios

test "a side picks up where it broke, from another address" {
  with_relay(() => {
    Meeting { a, b, ticket, a_key, .. } = meet(true, false)
    a.send("hello")
    b.send("abcdef")
    expect a.hear() == ("abcdef", :open) and b.hear() == ("hello", :open)
    a.reset()
    b.send("gh")
    expect ask("counts {ticket}") == "counts opener 5 sending joiner 6 sending"

    back = host("ann").run_function(() => resume(a_key, 4, 5))
    expect back.hear() == ("efgh", :open)
    back.send(" world")
    back.finish()
    b.finish()
    expect b.hear() == (" world", :finished) and back.hear() == ("", :finished)
    expect ask("counts {ticket}") == "counts opener 11 finished joiner 8 finished"
    expect ask("resume {a_key} 8").starts_with("error no-such-key ")
  })
}

test "both sides may be away at once" {
  with_relay(() => {
    Meeting { a, b, ticket, a_key, b_key } = meet(true, true)
    expect a_key != b_key
    a.send("one")
    b.send("three")
    expect a.hear() == ("three", :open) and b.hear() == ("one", :open)
    a.reset()
    b.reset()

    b_again = resume(b_key, 3, 5)
    b_again.send("!")
    b_again.finish()
    a_again = resume(a_key, 5, 3)
    expect a_again.hear() == ("!", :finished)
    a_again.finish()
    expect b_again.hear() == ("", :finished)
    expect ask("counts {ticket}") == "counts opener 3 finished joiner 6 finished"
  })
}
