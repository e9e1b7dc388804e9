// meet --listen HOST:PORT
//
// A relay that joins two callers by a code of words, and carries bytes between them.

import cli
import net
import tasks
import server/listener
import ./switchboard { Board, Switchboard }
import ./talk

data Options is cli.Cli {
  listen: net.Address,  // where callers connect
}

// The exit code is 2 for a bad option, and 1 for any other failure.
fn main() {
  Options { listen: address } = cli.read<Options>("meet")
  with Board = Switchboard.new() {
    has_listened = listener.serve(
      address.host,
      address.port,
      talk.options,
      port => Console.line("listening on {address.line_with_port(port)}"),
      connection => talk.handle_connection(edit connection),
      talk.send_goodbye,
      background: forget_old_meetings,
    )
    if not has_listened { tasks.quit(1) }
  }
}

fn forget_old_meetings() {
  while tasks.sleep(1m) is :woke { Board.forget_old(Clock.monotonic()) }
}
