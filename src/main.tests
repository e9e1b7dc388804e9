import tasks
import server/scenarios { checkpoint, send_sigterm, wait }
import ./callers { ask, call, open, with_relay }

with scenarios

test "openers that call together each get five words of their own" {
  with_relay(() => {
    codes = simulate(only: [], () => tasks.map_index(3, _ => open().1))
    expect codes.all(code => code.words().count() == 5)
    expect Set.of(codes).size == 3
  })
}

test "a code expires after ten minutes, even if its opener has finished sending" {
  with_relay(() => {
    (opener, _) = open()
    wait(5m)
    if each(false, true) { opener.finish() }
    wait(290s)
    expect opener.hear() == ("", :open)
    wait(5s)
    expect opener.hear() == ("error expired nobody joined in time\n", :finished)
  })
}

test "a line that isn't a request is refused" {
  with_relay(() => {
    for line in ["", "hello", "open sesame", "x".repeat(257)] {
      expect ask(line).starts_with("error bad-request ")
    }

    expect call([0xff, 0, '\n']).line().starts_with("error bad-request ")
    expect call(" OPEN \r\n").line().starts_with("code ")
  })
}

test "a shutdown tells a waiting opener, and ends within two seconds" {
  with_relay(() => {
    (opener, _) = open()
    since = checkpoint()
    send_sigterm()
    expect since.exit_codes() == [0]
    expect checkpoint().at - since.at < 2000
    expect opener.hear() == ("error shutting-down try again later\n", :finished)
  })
}
