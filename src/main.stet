// meet --listen HOST:PORT
//
// A relay that joins two callers by a code of words, and carries bytes between them.

import cli
import net
import runtime
import tasks
import server/listener
import ./code { Code }
import ./places { Places, Register }
import ./plain
import ./protocol
import ./resumable
import ./shares { Shares, Tally }
import ./switchboard { Board, Switchboard }
import ./talk

data Options is cli.Cli {
  listen: net.Address,  // where callers connect
}

// The exit code is 2 for a bad option, and 1 for any other failure.
fn main() { serve(talk.options) }

pub fn serve(options: listener.Options) {
  Options { listen: address } = cli.read<Options>("meet")
  room = options.effective_max_connections()
  memory = runtime.read(:memory_limit) else Int.max_value()
  with Board = Switchboard.new(), Shares = Tally.new(room), Places = Register.new(room, memory) {
    has_listened = listener.serve(
      address.host,
      address.port,
      // Left unset, this would let a local or private address take every connection.
      listener.Options { ..options, max_per_address: room / 2 },
      port => Console.line("listening on {address.line_with_port(port)}"),
      connection => talk.handle_connection(edit connection),
      talk.send_goodbye,
      background: forget_old_meetings,
    )
    if not has_listened { tasks.quit(1) }
  }
}

fn forget_old_meetings() {
  // The switchboard's hour is only a real one if it's told the real time.
  claim before Board.forget_old(now) { last Clock.monotonic returned real and now == real }

  while tasks.sleep(1m) is :woke { Board.forget_old(Clock.monotonic()) }
}

// A connection only asks about its own meeting, or the one whose ticket it brought. Those answers
// don't depend on other meetings (`switchboard.answers_hide_other_meetings`), so it has nothing of
// theirs to give away.
claim before Board.is_waiting(code) inside talk.handle_connection { is_own(code) }
claim before Board.is_joined(code) inside talk.handle_connection { is_own(code) }
claim before Board.is_done(code) inside talk.handle_connection { is_own(code) }
claim before Board.take_joiner(code) inside talk.handle_connection { is_own(code) }
claim before Board.record_flow(code, _, _) inside talk.handle_connection { is_own(code) }

claim before Board.counts(ticket) inside talk.handle_connection {
  last protocol.parse_request returned :counts(brought) and brought == ticket
}

// Whether this connection opened or joined the code's meeting.
spec fn is_own(code: Code) -> Bool {
  Switchboard.open(_, code) returned :opened or Switchboard.join(_, code) returned true
}

// Opening and joining are under `handle_connection`'s claims, and ending and forgetting answer
// nothing. Before you add an operation here, give it a rule above and a place in that lemma.
claim never uses Board.open except [talk.handle_connection]
claim never uses Board.join except [talk.handle_connection]

claim never uses Board except [
  Board.is_waiting,
  Board.is_joined,
  Board.is_done,
  Board.take_joiner,
  Board.record_flow,
  Board.counts,
  Board.open,
  Board.join,
  talk.end_meeting,
  Board.forget_old,
]

// These have their rules on one function each, so nothing else may call them.
claim never uses Board.open except [talk.hold_new_code]
claim never uses plain.both_ways except [talk.open]
claim never uses resumable.both_ways except [talk.open]
claim never uses plain.one_way except [plain.both_ways]
claim never uses Board.record_flow except [plain.one_way, resumable.both_ways]
claim never uses Places.end except [resumable.both_ways, talk.end_meeting]
claim never uses Board.forget_old except [forget_old_meetings]
