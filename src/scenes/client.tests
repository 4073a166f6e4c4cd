// What a client does in a scene. Each connection has a name, and is opened when it's first used.
import server/scenarios { write_bytes }
import ../helpers { apply, checksum }

pub fn token_of(owner: Str) -> Text { "{owner}-0123456789abcdef" }

// Sends text on the named connection, which stays open, and returns what arrives.
pub fn send(connection: Str, text: Str) -> Text {
  write_bytes(connection, text, 10s).bytes().utf8_lossy()
}

pub fn sign_in(connection: Str, owner: Str = "ann") {
  expect send(connection, "AUTH {token_of(owner)}\n") == "OK\n"
}

pub fn put(connection: Str, key: Str, body: Str) {
  expect send(connection, "PUT {key} {body.size}\n{body}\n") == "OK\n"
}

// Sends each request in turn, and checks its reply.
pub fn expect_replies(connection: Str, exchanges: [(Text, Text)]) {
  for (request, reply) in exchanges {
    expect (request, send(connection, "{request}\n")) == (request, "{reply}\n")
  }
}

pub fn framed(bytes: Str) -> Text { "OK {bytes.size}\n{bytes}" }

// Returns the lines of a listing, without their times.
pub fn listing(connection: Str, request: Str) -> List<Text> {
  reply = send(connection, request)
  lines = reply.lines()
  expect lines[0] == "OK {lines.size - 1}"
  lines[1..].map(line => line.words().filter(word => not word.starts_with("time=")).join(" "))
}

// Downloads every part in the manifest, and returns the records that they add up to.
pub fn restore(connection: Str, id: Int) -> Map<Text, Text> {
  var copied = Map<Text, Text>()
  for line in listing(connection, "MANIFEST {id}\n") {
    ["part", number, ..] = line.words().list()[..] else continue
    reply = send(connection, "FETCH {id} {number}\n")
    part = reply.cut('\n').1 else panic("no reply")
    expect line.contains(" bytes={part.size} ") and line.ends_with(checksum(part))
    _ = apply(edit copied, part)
  }

  copied
}

pub fn records(pairs: [(Text, Text)]) -> Map<Text, Text> { Map.of_pairs(pairs) }
