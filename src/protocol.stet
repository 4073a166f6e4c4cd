// Parses a line into a request. README.md lists the commands.
import ./planner { PartLimit }
import ./records { BodySize, RecordKey }

pub const max_line_size = 1_024

pub type Request =
  | put(key: RecordKey, size: BodySize)
  | get(key: RecordKey)
  | delete(key: RecordKey)
  | export(part_limit: PartLimit)
  | exports

// Returns the token in a connection's first line.
pub fn parse_sign_in(line: [u8]) -> Text? { Text(try (try line.utf8()).strip_prefix("AUTH ")) }

pub fn parse(line: [u8]) -> Request? {
  match (try line.utf8()).split(' ').list()[..] {
    ["PUT", key, size] => :put(try RecordKey.of(key), try BodySize.of(try size.parse_digits(10)))
    ["GET", key] => :get(try RecordKey.of(key))
    ["DELETE", key] => :delete(try RecordKey.of(key))
    ["EXPORT", limit] => :export(try PartLimit.of(try limit.parse_digits(10)))
    ["EXPORTS"] => :exports
    else => none
  }
}
