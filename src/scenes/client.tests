// What a client does in a scene. Each connection has a name, and is opened when it's first used.
import server/scenarios {
  close, kill, power_loss, set_disk_fault, start, write_bytes, write_bytes_until,
}
import ../helpers { apply, checksum }

pub fn token_of(owner: Str) -> Text { "{owner}-0123456789abcdef" }

// Sends text on the named connection, which stays open, and returns what arrives.
pub fn send(connection: Str, text: Str) -> Text {
  write_bytes(connection, text, 10s).bytes().utf8_lossy()
}

// The same, but it reads on through pauses until the replies are the wanted ones, or time is up.
pub fn send_until(connection: Str, text: Str, wanted: Str) -> Text {
  write_bytes_until(connection, text, 10s, reply => reply.bytes() == wanted).bytes().utf8_lossy()
}

// The same, but it returns all that arrives in that time.
pub fn send_and_listen(connection: Str, text: Str, time: Duration) -> Text {
  write_bytes_until(connection, text, time, _ => false).bytes().utf8_lossy()
}

pub fn sign_in(connection: Str, owner: Str = "ann") {
  expect send(connection, "AUTH {token_of(owner)}\n") == "OK\n"
}

// Replaces a connection that a crash has broken.
pub fn sign_in_again(connection: Str) {
  close(connection)
  sign_in(connection)
}

pub type Crash = kill | power_loss

// The server comes back on a disk that works.
pub fn restart_after(crash: Crash) {
  match crash {
    :kill => kill()
    :power_loss => power_loss()
  }

  set_disk_fault(:ok)
  start([])
}

pub fn put(connection: Str, key: Str, body: Str) {
  expect send(connection, "PUT {key} {body.size}\n{body}\n") == "OK\n"
}

// Sends each request in turn, and checks its reply.
pub fn expect_replies(connection: Str, exchanges: [(Text, Text)]) {
  for (request, reply) in exchanges {
    expect (request, send(connection, "{request}\n")) == (request, "{reply}\n")
  }
}

// Checks that the request gets this error and nothing more, and that the server hangs up.
pub fn expect_closed_with(error: Str, connection: Str, request: Str) {
  reply = write_bytes(connection, "{request}\n", 1s)
  expect (request, reply.bytes().utf8_lossy(), reply.is_closed()) == (request, "{error}\n", true)
  close(connection)
}

pub fn framed(bytes: Str) -> Text { "OK {bytes.size}\n{bytes}" }

// Returns the lines of a listing, without their times.
pub fn listing(connection: Str, request: Str) -> List<Text> {
  reply = send(connection, request)
  lines = reply.lines()
  expect lines[0] == "OK {lines.size - 1}"
  lines[1..].map(line => line.words().filter(word => not word.starts_with("time=")).join(" "))
}

// Downloads every part in the manifest, and returns the records that they add up to.
pub fn restore(connection: Str, id: Int) -> Map<Text, Text> {
  var copied = Map<Text, Text>()
  for line in listing(connection, "MANIFEST {id}\n") {
    ["part", number, ..] = line.words().list()[..] else continue
    reply = send(connection, "FETCH {id} {number}\n")
    part = reply.cut('\n').1 else panic("no reply")
    expect line.contains(" bytes={part.size} ") and line.ends_with(checksum(part))
    _ = apply(edit copied, part)
  }

  copied
}

pub fn records(pairs: [(Text, Text)]) -> Map<Text, Text> { Map.of_pairs(pairs) }
