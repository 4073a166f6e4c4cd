// The two ways to change the stored data. Each returns once the change is on disk.
import server/rules
import server/saved_state { Edit }
import ./state { database, State }

// A change that writes anything fails if the disk is full.
pub inline fn run<T: Copy + Owned, E: Copy + Owned>(change: Edit<State, T, E>) -> T {
  database.change(rules.no_caller(), change)
}

// This uses the space that the store sets aside, so it's only for the changes that free some, or
// that let a customer do so.
pub inline fn run_even_if_full<T: Copy + Owned, E: Copy + Owned>(change: Edit<State, T, E>) -> T {
  run((state, tx) => {
    tx.allow_when_full()
    change(edit state, edit tx)
  })
}
