// The bodies of records. Each is filed under the revision that wrote it.
part of state

// A body is saved in chunks, since the store holds up everything else while it writes a large row.
pub const chunk_size = 512 << 10

data Chunk { bytes: List<u8> }

// The last chunk is never full, so even an empty body has one.
fn chunk_count(version: Version) -> Int { version.size / chunk_size + 1 }

pub fn State.body(self, owner: Str, version: Version) -> List<u8> {
  claim @stored_body(owner, version) == result

  var bytes = List<u8>()
  bytes.reserve(version.size)
  for index in 0..chunk_count(version) { bytes.extend(@chunk(owner, version, index).bytes) }
  bytes
}

// A body's bytes from `start` to the end of the chunk that it's in.
pub fn State.body_from(self, owner: Str, version: Version, start: Int) -> List<u8> {
  require 0 <= start <= version.size
  claim start + result.size <= version.size
  claim if @stored_body(owner, version) is some(whole) {
    start + result.size <= whole.size and result == whole[start..start + result.size]
  }

  copy @chunk(owner, version, start / chunk_size).bytes[start % chunk_size..]
}

fn State.chunk(self, owner: Str, version: Version, index: Int) -> Chunk {
  chunk =
    @bodies.get((owner, version.written, index)) else panic("a version that's kept has a body")
  if chunk.bytes.size != min(version.size - index * chunk_size, chunk_size) {
    panic("only a body's last chunk isn't full")
  }

  chunk
}

fn State.save_body(edit self, owner: Str, version: Version, bytes: [u8]) {
  claim if bytes.size == version.size { @stored_body(owner, version) == bytes }
  claim identical(self, State { ..old self, bodies: @bodies })
  claim every written: Revision {
    written == version.written or @has_same_chunks(old self, owner, written)
  }

  claim @changes_only(old self, owner)

  for index in 0..chunk_count(version) {
    invariant joined_chunks(@bodies, owner, version.written, index)
      == bytes.first_items(index * chunk_size)

    chunk = Chunk { bytes: bytes[index * chunk_size..].first_items(chunk_size) }
    @bodies.insert((owner, version.written, index), chunk)
  }
}

fn State.remove_body(edit self, owner: Str, version: Version) {
  claim identical(self, State { ..old self, bodies: @bodies })
  claim every written: Revision {
    written == version.written or @has_same_chunks(old self, owner, written)
  }

  claim @changes_only(old self, owner)

  for index in 0..chunk_count(version) { @bodies.remove((owner, version.written, index)) }
}
