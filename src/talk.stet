// Handles one connection: it reads the caller's request, and plays that caller's part.
import net
import tasks
import server/listener
import ./code { Code, random_code }
import ./protocol { Refusal }
import ./switchboard { Board }

const code_lifetime = 10m

pub const options: listener.Options = listener.Options {
  shutdown_timeout: 4s,
  files_per_connection: 0,
  memory_per_connection: 128 << 10,
  limits: tasks.Limits { cpu: :per_slice(10s), memory: 2 << 20 },
}

pub fn handle_connection(edit connection: listener.Connection) {
  connection.mark_idle()
  line = connection.read_line(protocol.max_line_size)
  {
    match protocol.parse_request(line) {
      :open => open(edit connection)
    }
  } catch Refusal(refusal) {
    connection.send(refusal.line())
  }
}

// However the opener's connection ends, even in a panic, this is dropped, which ends the meeting.
unique type Hold { code: Code } cleanup Board.end(code)

fn hold_new_code() -> Hold {
  loop {
    code = random_code()
    if Board.open(code) { return Hold { code } }
  }
}

fn open(edit connection: listener.Connection) {
  hold = hold_new_code()
  connection.send("code {hold.code.spoken()}\n")
  connection.flush()
  deadline = Clock.monotonic() + code_lifetime
  nothing = tasks.Notify.new()
  loop {
    if Clock.monotonic() >= deadline { fail Refusal.expired }
    if listener.is_draining() { fail Refusal.shutting_down }

    // A shutdown doesn't end this wait, so it's short. An opener that has finished sending may
    // still be listening, so :peer_closed isn't a reason to give up.
    _ = connection.wait_for(nothing, 1s, () => false)
  }
}

// The listener calls this whenever a connection ends, unless handle_connection returned normally.
pub fn send_goodbye(socket: net.Conn, reason: listener.EndReason) {
  refusal: Refusal = match reason {
    :full => :busy
    :draining => :shutting_down
    :too_long => :bad_request
    :idle | :stopped(_) | :closed | :aborted => return
  }

  _ = Net.write(socket, refusal.line())
}
