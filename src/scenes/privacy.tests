// No reply gives away anything about another account.
import server/scenarios { wait }
import ../main { with_server }
import ./client { send, sign_in }
import ./samples { adds_a }

with scenarios

type Few = Int where 1 <= it <= 2  // So that different accounts often use the same keys and IDs.

type Action =
  | put(key: Few, copies: Few)
  | delete(key: Few)
  | export(hundreds: Few)
  | export_under(prefix: Few)
  | close(id: Few)
  | drop(id: Few)
  | use_up_exports
  | got(id: Few, number: Few)
  | leave(id: Few)
  | stay

data Turn { own: Action, neighbors: Action }
type Turns = List<Turn> where it.size <= 8

// Each of these functions uses the connection that has the account's name.
fn act(owner: Str, action: Action, word: Str) -> Text {
  reply = send(owner, match action {
    :put(key, copies) => "PUT {key} {copies * word.size}\n{word.repeat(copies)}\n"
    :delete(key) => "DELETE {key}\n"
    :export(hundreds) => "EXPORT {hundreds}00\n"
    :export_under(prefix) => "EXPORT 100 {prefix}\n"
    :close(id) => "CLOSE {id}\n"
    :drop(id) => "DROP {id}\n"
    :use_up_exports => "EXPORT 1\n".repeat(9)
    :got(id, number) => "GOT {id} {number} {listed_checksum(owner, id, number)}\n"
    :leave(id) => "LEAVE {id}\n"
    :stay => "STAY\n"
  })

  if action is :drop(_) { wait(2s) }  // for the sweep
  reply
}

// If there's no such part, it's some other part's.
fn listed_checksum(owner: Str, id: Int, number: Int) -> Text {
  manifest = send(owner, "MANIFEST {id}\n")
  line = manifest.lines().first_where(it => it.starts_with("part {number} ")) else return adds_a
  line.last_bytes(64)
}

// The replies to every request that only reads, without their times.
fn look_around(owner: Str) -> Text {
  var requests = "EXPORTS\n"
  for few in 1..=2 {
    requests.add("GET {few}\nMANIFEST {few}\nFETCH {few} 1 80\nPENDING {few}\n")
    for number in 1..=4 { requests.add("FETCH {few} {number}\n") }
  }

  send(owner, requests).words().filter(word => not word.starts_with("time=")).join(" ")
}

// Plays the same actions in two accounts. The first has the server to itself, and the second has
// other accounts' rows on both sides of its own.
fn expect_neighbors_are_unseen(turns: [Turn]) {
  with_server(() => {
    sign_in("an", "an")
    alone = turns.map(turn => (act("an", turn.own, "mine"), look_around("an")))

    for owner in ["ann", "anna"] { sign_in(owner, owner) }
    for at, turn in turns {
      expect act("anna", turn.neighbors, "secret") != ""
      expect (act("ann", turn.own, "mine"), look_around("ann")) == alone[at]
    }

    if alone.last() is some((_, seen)) { expect look_around("an") == seen }
  })
}

test "no reply depends on what other accounts do" (turns: Turns) {
  expect_neighbors_are_unseen(turns)
}

test "no reply in an export's life depends on how far a neighbor's has got" {
  life: List<Action> = [
    :put(1, 1),
    :put(2, 2),
    :export(1),
    :delete(1),
    :close(1),
    :got(1, 2),
    :leave(1),
    :use_up_exports,
    :stay,
    :drop(1),
    :delete(1),
  ]

  lead = each(0, 2, 5, 7, 10)
  expect_neighbors_are_unseen(List.filled_by(life.size, at => {
    Turn { own: life[at], neighbors: life[(at + lead) % life.size] }
  }))
}
