// Callers for scenes, which run the real main on a simulated network and clock. They use plain
// sockets, since a scene's named connections can't finish sending and keep listening.
import net
import random
import tasks
import server/listener
import server/scenarios
import ./main
import ./talk
import ./words

// This is the address of `scenarios.main_host()`, which other simulated machines can call too.
const relay_address: net.Host = "10.0.0.1"

pub const busy = "error busy try again later"

pub fn with_relay(scene: fn()) {
  scenarios.run(main.main, settings: ["--listen", "0.0.0.0:8090"], scene)
}

// The same, but with room for only so many connections.
pub fn with_small_relay(max_connections: Int, scene: fn()) {
  scenarios.run(() => small_main(max_connections), settings: ["--listen", "0.0.0.0:8090"], scene)
}

fn small_main(max_connections: Int) -> u8 {
  main.serve(listener.Options { ..talk.options, max_connections })
  0
}

pub fn noise(seed: Int, size: Size) -> List<u8> {
  var rng = random.new(seed)
  rng.bytes(size)
}

pub type Caller { pub socket: net.Conn }

pub type Ending = open | finished | reset

// Connects to the relay, and sends the first bytes.
pub fn call(bytes: [u8]) -> Caller {
  socket = net.connect(relay_address, scenarios.port) catch e { panic("couldn't connect: {e}") }
  caller = Caller { socket }
  caller.send(bytes)
  caller
}

pub fn Caller.send(self, bytes: [u8]) { expect Net.write(@socket, bytes) is :sent }

pub fn Caller.finish(self) { Net.shutdown(@socket) }

// Reads one line, and none of what follows it.
pub fn Caller.line(self) -> Text {
  var line = List<u8>()
  while not line.ends_with("\n") {
    expect tasks.limit_waits(30s, () => Net.read(@socket, edit line, 1)) is :ok(_)
  }

  line.utf8_lossy().trim_suffix("\n")
}

// Reads until the connection ends, or has been quiet for five seconds.
pub fn Caller.bytes(self) -> (List<u8>, Ending) {
  var bytes = List<u8>()
  loop {
    match tasks.limit_waits(5s, () => Net.read(@socket, edit bytes, 1 << 16)) {
      :ok(_) => {}
      :closed => return (bytes, :finished)
      :malformed => return (bytes, :reset)
      :timed_out | :canceled => return (bytes, :open)
    }
  }
}

pub fn Caller.hear(self) -> (Text, Ending) {
  (bytes, ending) = @bytes()
  (bytes.utf8_lossy(), ending)
}

// Makes a request that gets one line in reply, after which the relay hangs up.
pub fn ask(request: Str) -> Text {
  caller = call("{request}\n")
  reply = caller.line()
  expect caller.hear() == ("", :finished)
  reply
}

// Reads a `code` line, and returns its words.
pub fn Caller.code(self) -> Text {
  line = @line()
  line.strip_prefix("code ") else panic("expected a code, but got {line}")
}

// Returns a waiting opener and its code.
pub fn open() -> (Caller, Text) {
  opener = call("open\n")
  code = opener.code()
  (opener, code)
}

// The same, but the relay draws these four words.
pub fn open_with(four_words: Str) -> (Caller, Text) {
  for spelling in four_words.words() {
    word = words.recognize(spelling) else panic("{spelling} isn't a word")
    Random.bytes.answer_next(copy u64(word).le_bytes())
  }

  open()
}

pub fn with_word(code: Str, position: Int, word: Str) -> Text {
  var spoken = code.words().map(each => "{each}")
  spoken[position] = word
  spoken.join(" ")
}

pub table Kind | prefix: Str  | key_size: Int {
  plain        | ""           | 0
  resumable    | "resumable " | 32
}

// A plain side has an empty key. A caller that a scene doesn't keep is closed.
pub data Meeting {
  opener: Caller,
  joiner: Caller,
  ticket: Text,
  opener_key: Text,
  joiner_key: Text,
}

// Returns an opener and a joiner who have both been told that they're joined.
pub fn meet(opening: Kind = :plain, joining: Kind = :plain) -> Meeting {
  opener = call("{opening.prefix}open\n")
  joiner = call("{joining.prefix}join {opener.code()}\n")
  (ticket, opener_key) = opener.joined()
  (joiner_ticket, joiner_key) = joiner.joined()
  expect ticket == joiner_ticket
  expect opener_key.size == opening.key_size and joiner_key.size == joining.key_size
  Meeting { opener, joiner, ticket, opener_key, joiner_key }
}

// Reads a `joined` line, and returns its ticket and its key.
pub fn Caller.joined(self) -> (Text, Text) {
  line = @line()
  match line.split(' ').list() {
    ["joined", ticket] => (ticket, "")
    ["joined", ticket, key] if key != "" => (ticket, key)
    else => panic("expected to be joined, but got {line}")
  }
}

// The same, for a plain side, which is given no key.
pub fn Caller.ticket(self) -> Text {
  (ticket, key) = @joined()
  expect key == ""
  ticket
}

// Resets the connection, and gives the relay time to see that.
pub fn Caller.reset(self) {
  net.reset(@socket)
  scenarios.wait(1s)
}

// Reads a `resumed` line, and returns how many of the caller's bytes the relay has taken.
pub fn Caller.resumed(self) -> Int {
  line = @line()
  line.strip_prefix("resumed ")?.to_int() else panic("expected to have resumed, but got {line}")
}

// Resumes, and checks how many of the caller's bytes the relay has taken.
pub fn resume(key: Str, received: Int, taken: Int) -> Caller {
  caller = call("resume {key} {received}\n")
  expect caller.line() == "resumed {taken}"
  caller
}

// This is a well-formed code, which a scene's few openers are all but sure not to have.
pub const unused_code = "acrobat acrobat acrobat acrobat acrobat"

pub fn guess_together(count: Size) -> List<Text> {
  tasks.map_index(count, _ => call("join {unused_code}\n").line())
}

// Guesses wrongly until it's refused, and returns how many guesses were looked at.
pub fn guesses_left() -> Int {
  guess_together(12).count(reply => reply.starts_with("error no-such-code "))
}
