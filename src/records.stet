// What a record is made of. The limits are part of the types, so they're checked once, where a
// request is read.

const max_key_size = 256
pub const max_body_size = 4 << 20

pub type RecordKey = Text where is_key(it)
pub type KeyPrefix = RecordKey  // It's written as a key is.
pub type BodySize = Int where 0 <= it <= max_body_size
pub type Checksum = [u8; 32]  // A SHA-256 digest.

pub const lowest_key: RecordKey = "!"

// A key has no spaces or control characters, so it can stand as a word in a line.
fn is_key(text: Str) -> Bool {
  1 <= text.size <= max_key_size and text.bytes.all(c => c is '!'..='~')
}

pub proof fn no_key_is_lower(key: RecordKey) { claim key >= lowest_key }

// The running code's one test of whether a key is under a prefix.
pub fn has_prefix(key: RecordKey, prefix: KeyPrefix?) -> Bool {
  claim result == is_under(key, prefix)

  key.starts_with(prefix else return true)
}

// The keys under a prefix are next to each other, from the prefix itself on. So a walk through
// those from `start` on can begin at this key, and stop at the first that lacks the prefix.
pub fn first_key_to_visit(start: RecordKey, prefix: KeyPrefix?) -> RecordKey {
  if prefix is some(lowest) and lowest > start { lowest } else { start }
}

// Whether the key begins with the prefix, byte for byte. With no prefix, every key is under it.
pub spec fn is_under(key: RecordKey, prefix: KeyPrefix?) -> Bool {
  wanted = prefix else return true
  wanted.size <= key.size and every i in 0..wanted.size { key[i] == wanted[i] }
}

pub proof fn keys_under_are_adjacent(prefix: KeyPrefix) {
  claim every key: RecordKey { key.starts_with(prefix) == is_under(key, prefix) }
  claim every key: RecordKey {
    if is_under(key, prefix) { key >= prefix }
  }

  claim every key: RecordKey, later: RecordKey {
    if prefix <= key <= later and is_under(later, prefix) { is_under(key, prefix) }
  }
}
