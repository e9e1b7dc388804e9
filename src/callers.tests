// Callers for scenes, which run the real main on a simulated network and clock. They use plain
// sockets, since a scene's named connections can't finish sending and keep listening.
import net
import tasks
import server/listener
import server/scenarios
import ./main
import ./talk
import ./words

// This is the address of `scenarios.main_host()`, which other simulated machines can call too.
const relay_address: net.Host = "10.0.0.1"

pub fn with_relay(scene: fn()) {
  scenarios.run(main.main, settings: ["--listen", "0.0.0.0:8090"], scene)
}

// The same, but with room for only so many connections.
pub fn with_small_relay(max_connections: Int, scene: fn()) {
  scenarios.run(() => small_main(max_connections), settings: ["--listen", "0.0.0.0:8090"], scene)
}

fn small_main(max_connections: Int) -> u8 {
  main.serve(listener.Options { ..talk.options, max_connections })
  0
}

pub type Caller { pub socket: net.Conn }

pub type Ending = open | finished | reset

// Connects to the relay, and sends the first bytes.
pub fn call(bytes: [u8]) -> Caller {
  socket = net.connect(relay_address, scenarios.port) catch e { panic("couldn't connect: {e}") }
  caller = Caller { socket }
  caller.send(bytes)
  caller
}

pub fn Caller.send(self, bytes: [u8]) { expect Net.write(@socket, bytes) is :sent }

pub fn Caller.finish(self) { Net.shutdown(@socket) }

// Reads one line, and none of what follows it.
pub fn Caller.line(self) -> Text {
  var line = List<u8>()
  while not line.ends_with("\n") {
    expect tasks.limit_waits(30s, () => Net.read(@socket, edit line, 1)) is :ok(_)
  }

  line.utf8_lossy().trim_suffix("\n")
}

// Reads until the connection ends, or has been quiet for five seconds.
pub fn Caller.bytes(self) -> (List<u8>, Ending) {
  var bytes = List<u8>()
  loop {
    match tasks.limit_waits(5s, () => Net.read(@socket, edit bytes, 1 << 16)) {
      :ok(_) => {}
      :closed => return (bytes, :finished)
      :malformed => return (bytes, :reset)
      :timed_out | :canceled => return (bytes, :open)
    }
  }
}

pub fn Caller.hear(self) -> (Text, Ending) {
  (bytes, ending) = @bytes()
  (bytes.utf8_lossy(), ending)
}

// Makes a request that gets one line in reply, after which the relay hangs up.
pub fn ask(request: Str) -> Text {
  caller = call("{request}\n")
  reply = caller.line()
  expect caller.hear() == ("", :finished)
  reply
}

// Returns a waiting opener and its code.
pub fn open() -> (Caller, Text) {
  opener = call("open\n")
  line = opener.line()
  code: Text = line.strip_prefix("code ") else panic("expected a code, but got {line}")
  (opener, code)
}

// The same, but the relay draws these four words.
pub fn open_with(four_words: Str) -> (Caller, Text) {
  for spelling in four_words.words() {
    word = words.recognize(spelling) else panic("{spelling} isn't a word")
    Random.bytes.answer_next(copy u64(word).le_bytes())
  }

  open()
}

// Returns an opener and a joiner who have both been told that they're joined.
pub fn pair() -> (Caller, Caller) {
  (opener, joiner, _) = pair_with_ticket()
  (opener, joiner)
}

pub fn pair_with_ticket() -> (Caller, Caller, Text) {
  (opener, code) = open()
  joiner = call("join {code}\n")
  line = opener.line()
  expect joiner.line() == line
  ticket: Text = line.strip_prefix("joined ") else panic("expected a ticket, but got {line}")
  (opener, joiner, ticket)
}
