// What callers are told when the relay shuts down. test/starting.py has the ways that it starts.
import server/scenarios { checkpoint, send_sigterm, wait }
import ./callers { call, open, with_relay }

with scenarios

test "a shutdown tells a waiting opener, and ends within two seconds" {
  with_relay(() => {
    (opener, _) = open()
    since = checkpoint()
    send_sigterm()
    expect since.exit_codes() == [0]
    expect checkpoint().at - since.at < 2000
    expect opener.hear() == ("error shutting-down try again later\n", :finished)
  })
}

test "a shutdown tells a caller that hasn't made its request yet" {
  with_relay(() => {
    caller = call("")
    wait(1s)
    send_sigterm()
    expect caller.hear() == ("error shutting-down try again later\n", :finished)
  })
}
