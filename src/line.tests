import ./samples { call, slowest, ten_hours }

// Returns who talks in a waking of up to a minute. A reading of 110 pays for the check-ins, and one
// of 230 for the reserve too.
fn talkers(reading: Int, calls: [Call]) -> List<Text> {
  var budget = Budget(ten_hours, reading, 10, slowest, none)
  choose(calls, 60, edit budget).chosen.map(chosen => chosen.caller)
}

test "urgent callers go first, and otherwise it's first come, first served" {
  calls = [
    call("a", :routine, 10),
    call("b", :urgent, 10),
    call("c", :routine, 10),
    call("d", :urgent, 10),
  ]
  expect talkers(1000, calls) == ["b", "d", "a", "c"]
}

test "only an urgent caller gets the reserve, and nobody gets the check-ins' charge" {
  calls = [call("a", :routine, 10), call("b", :urgent, 10)]
  expect talkers(270, calls) == ["b", "a"]
  expect talkers(269, calls) == ["b"]
  expect talkers(130, calls) == ["b"]
  expect talkers(129, calls) == []
}

test "a routine caller doesn't go ahead of an urgent one who didn't fit" {
  calls = [call("a", :routine, 10), call("b", :urgent, 40), call("c", :urgent, 40)]
  expect talkers(1000, calls) == ["b"]
}

test "a short call slips past one that doesn't fit, until that has missed three wakings" {
  wakings_missed = each(0..5)
  long = Call { ..call("a", :routine, 30), wakings_missed }
  expected: List<Text> = if wakings_missed < 3 { ["b"] } else { [] }
  expect talkers(270, [long, call("b", :routine, 10)]) == expected
}
