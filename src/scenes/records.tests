// Writing and reading records.
import server/scenarios { close }
import ../main { with_server }
import ./client { put, restart_after, send, sign_in }

with scenarios

test "a record reads back as it was last written, even after a power failure" {
  with_server(() => {
    sign_in("before")
    put("before", "note", "first")
    put("before", "note", "two\nlines")
    put("before", "empty", "")
    put("before", "other", "gone")
    expect send("before", "DELETE other\nDELETE other\n") == "OK\nERR missing\n"

    restart_after(:power_loss)
    sign_in("after")
    expect send("after", "GET note\nGET empty\nGET other\n")
      == "OK 9\ntwo\nlines\nOK 0\n\nERR missing\n"
  })
}

test "each account has its own records" {
  with_server(() => {
    sign_in("ann", "ann")
    sign_in("anna", "anna")
    put("ann", "note", "mine")
    expect send("anna", "GET note\nDELETE note\n") == "ERR missing\nERR missing\n"
    put("anna", "note", "hers")
    expect send("ann", "GET note\n") == "OK 4\nmine\n"
  })
}

test "a body that's cut off isn't saved" {
  with_server(() => {
    sign_in("writer")
    expect send("writer", "PUT note 5\nhal") == ""
    close("writer")
    sign_in("reader")
    expect send("reader", "GET note\n") == "ERR missing\n"
  })
}

test "a line may end with a carriage return, but one within a body's size is part of the body" {
  with_server(() => {
    sign_in("ann")
    expect send("ann", "PUT a 1\r\nx\r\nGET a\r\n") == "OK\nOK 1\nx\n"
    expect send("ann", "PUT b 2\nx\r\nGET b\n") == "OK\nOK 2\nx\r\n"
  })
}
