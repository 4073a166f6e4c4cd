// Parses a line into a request. README.md lists the commands.
import codec
import ./export { ExportId, PartNumber }
import ./planner { PartLimit }
import ./records { BodySize, Checksum, KeyPrefix, RecordKey }

pub const max_line_size = 1_024

pub type Request =
  | put(key: RecordKey, size: BodySize)
  | get(key: RecordKey)
  | delete(key: RecordKey)
  | export(part_limit: PartLimit, prefix: KeyPrefix?)
  | exports
  | manifest(id: ExportId)
  | fetch(id: ExportId, number: PartNumber, offset: Int)
  | close(id: ExportId)
  | drop(id: ExportId)
  | got(id: ExportId, number: PartNumber, checksum: Checksum)
  | pending(id: ExportId)
  | leave(id: ExportId)
  | stay
  | erase(id: ExportId)

// The client sent something that isn't a request.
pub data Malformed {}

// Returns the token in a connection's first line.
pub fn parse_sign_in(line: [u8]) -> Text? { Text(try (try line.utf8()).strip_prefix("AUTH ")) }

pub fn parse(line: [u8]) -> Request? {
  match (try line.utf8()).split(' ').list()[..] {
    ["PUT", key, size] => :put(try RecordKey.of(key), try BodySize.of(try parse_number(size)))
    ["GET", key] => :get(try RecordKey.of(key))
    ["DELETE", key] => :delete(try RecordKey.of(key))
    ["EXPORT", limit] => :export(try PartLimit.of(try parse_number(limit)), none)
    ["EXPORT", limit, prefix] =>
      :export(try PartLimit.of(try parse_number(limit)), try KeyPrefix.of(prefix))
    ["EXPORTS"] => :exports
    ["MANIFEST", id] => :manifest(try parse_number(id))
    ["FETCH", id, part] => :fetch(try parse_number(id), try parse_number(part), 0)
    ["FETCH", id, part, offset] =>
      :fetch(try parse_number(id), try parse_number(part), try parse_number(offset))
    ["CLOSE", id] => :close(try parse_number(id))
    ["DROP", id] => :drop(try parse_number(id))
    ["GOT", id, part, checksum] =>
      :got(try parse_number(id), try parse_number(part), try parse_checksum(checksum))
    ["PENDING", id] => :pending(try parse_number(id))
    ["LEAVE", id] => :leave(try parse_number(id))
    ["STAY"] => :stay
    ["ERASE", id] => :erase(try parse_number(id))
    else => none
  }
}

fn parse_number(word: Str) -> Int? { word.parse_digits(10) }

fn parse_checksum(word: Str) -> Checksum? {
  if word.size != 64 or word != word.lower_ascii() { return none }
  var checksum: Checksum = [0; 32]
  checksum.copy_from(try codec.from_hex(word))
  checksum
}
