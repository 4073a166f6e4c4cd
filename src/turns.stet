// Limits the memory that one account holds for bodies, by having its large PUTs and GETs take
// turns. If memory ran short, the listener would cut off every account's slow clients.
import server/listener { EndReason }
import server/slots

// A body of at most this size doesn't wait, since each connection may hold that much.
pub const small_size = 128 << 10

// For each account and direction.
const max_bytes_in_transit = 16 << 20

// Each has its own turns, so a client can send what it's still receiving.
pub type Direction = upload | download

// Waits for as long as it takes, since each transfer that has a turn either ends or times out.
pub fn run<R, E>(owner: Str, direction: Direction, size: Size, transfer: fn() -> R fails E) -> R {
  if size <= small_size { return transfer() }
  key = "{direction.name} {owner}"
  slots.run_when_free_by_size(key, size, max_bytes_in_transit, forever, transfer)
    else fail EndReason.draining
}
