const now = Moment.epoch()

test "an account can have eight exports, whatever other accounts have" {
  var state = State.new()
  for id in 1..=8 { expect begin(edit state, "ann", 100, now) == id }
  expect begin(edit state, "ann", 100, now) fails :quota
  expect begin(edit state, "anna", 50, now) == 1
  expect list(state, "anna") == ["1 open time=1970-01-01T00:00:00.000Z limit=50"]
}
