// Callers for scenes, which run the real main on a simulated network and clock. They use plain
// sockets, since a scene's named connections can't finish sending and keep listening.
import net
import random
import tasks
import server/listener
import server/scenarios
import ./main
import ./talk
import ./words

// This is the address of `scenarios.main_host()`, which other simulated machines can call too.
const relay_address: net.Host = "10.0.0.1"

pub fn with_relay(scene: fn()) {
  scenarios.run(main.main, settings: ["--listen", "0.0.0.0:8090"], scene)
}

// The same, but with room for only so many connections.
pub fn with_small_relay(max_connections: Int, scene: fn()) {
  scenarios.run(() => small_main(max_connections), settings: ["--listen", "0.0.0.0:8090"], scene)
}

fn small_main(max_connections: Int) -> u8 {
  main.serve(listener.Options { ..talk.options, max_connections })
  0
}

pub fn noise(seed: Int, size: Size) -> List<u8> {
  var rng = random.new(seed)
  rng.bytes(size)
}

pub type Caller { pub socket: net.Conn }

pub type Ending = open | finished | reset

// Connects to the relay, and sends the first bytes.
pub fn call(bytes: [u8]) -> Caller {
  socket = net.connect(relay_address, scenarios.port) catch e { panic("couldn't connect: {e}") }
  caller = Caller { socket }
  caller.send(bytes)
  caller
}

pub fn Caller.send(self, bytes: [u8]) { expect Net.write(@socket, bytes) is :sent }

pub fn Caller.finish(self) { Net.shutdown(@socket) }

// Reads one line, and none of what follows it.
pub fn Caller.line(self) -> Text {
  var line = List<u8>()
  while not line.ends_with("\n") {
    expect tasks.limit_waits(30s, () => Net.read(@socket, edit line, 1)) is :ok(_)
  }

  line.utf8_lossy().trim_suffix("\n")
}

// Reads until the connection ends, or has been quiet for five seconds.
pub fn Caller.bytes(self) -> (List<u8>, Ending) {
  var bytes = List<u8>()
  loop {
    match tasks.limit_waits(5s, () => Net.read(@socket, edit bytes, 1 << 16)) {
      :ok(_) => {}
      :closed => return (bytes, :finished)
      :malformed => return (bytes, :reset)
      :timed_out | :canceled => return (bytes, :open)
    }
  }
}

pub fn Caller.hear(self) -> (Text, Ending) {
  (bytes, ending) = @bytes()
  (bytes.utf8_lossy(), ending)
}

// Makes a request that gets one line in reply, after which the relay hangs up.
pub fn ask(request: Str) -> Text {
  caller = call("{request}\n")
  reply = caller.line()
  expect caller.hear() == ("", :finished)
  reply
}

// Returns a waiting opener and its code.
pub fn open() -> (Caller, Text) {
  opener = call("open\n")
  line = opener.line()
  code: Text = line.strip_prefix("code ") else panic("expected a code, but got {line}")
  (opener, code)
}

// The same, but the relay draws these four words.
pub fn open_with(four_words: Str) -> (Caller, Text) {
  for spelling in four_words.words() {
    word = words.recognize(spelling) else panic("{spelling} isn't a word")
    Random.bytes.answer_next(copy u64(word).le_bytes())
  }

  open()
}

pub fn with_word(code: Str, position: Int, word: Str) -> Text {
  var spoken = code.words().map(each => "{each}")
  spoken[position] = word
  spoken.join(" ")
}

// Returns an opener and a joiner who have both been told that they're joined.
pub fn pair() -> (Caller, Caller) {
  (opener, joiner, _) = pair_with_ticket()
  (opener, joiner)
}

pub fn pair_with_ticket() -> (Caller, Caller, Text) {
  (opener, code) = open()
  joiner = call("join {code}\n")
  line = opener.line()
  expect joiner.line() == line
  ticket: Text = line.strip_prefix("joined ") else panic("expected a ticket, but got {line}")
  (opener, joiner, ticket)
}

// A opened and B joined. A side that isn't resumable has an empty key.
pub data Meeting { a: Caller, b: Caller, ticket: Text, a_key: Text, b_key: Text }

pub fn meet(is_a_resumable: Bool, is_b_resumable: Bool) -> Meeting {
  a = call(if is_a_resumable { "resumable open\n" } else { "open\n" })
  code = a.line().trim_prefix("code ")
  b = call(if is_b_resumable { "resumable join {code}\n" } else { "join {code}\n" })
  (ticket, a_key) = a.joined()
  (b_ticket, b_key) = b.joined()
  expect ticket == b_ticket
  expect a_key.size == if is_a_resumable { 32 } else { 0 }
  expect b_key.size == if is_b_resumable { 32 } else { 0 }
  Meeting { a, b, ticket, a_key, b_key }
}

// Reads a `joined` line, and returns its ticket and its key.
pub fn Caller.joined(self) -> (Text, Text) {
  line = @line()
  match line.split(' ').list() {
    ["joined", ticket] => (ticket, "")
    ["joined", ticket, key] => (ticket, key)
    else => panic("expected to be joined, but got {line}")
  }
}

// Resets the connection, and gives the relay time to see that.
pub fn Caller.reset(self) {
  net.reset(@socket)
  scenarios.wait(1s)
}

// Resumes, and checks how many of the caller's bytes the relay has taken.
pub fn resume(key: Str, received: Int, taken: Int) -> Caller {
  caller = call("resume {key} {received}\n")
  expect caller.line() == "resumed {taken}"
  caller
}
