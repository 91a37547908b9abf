import ./samples { call, slowest, ten_hours }

// Returns who talks in a waking of up to a minute. A reading of 110 pays for the check-ins, and one
// of 230 for the reserve too.
fn talkers(reading: Int, calls: [Call]) -> List<Text> {
  var budget = Budget(ten_hours, reading, 10, slowest, none)
  choose(calls, 60, edit budget).chosen.map(chosen => chosen.caller)
}

test "urgent callers go first, and otherwise it's first come, first served" {
  calls = [
    call("a", :routine, 10),
    call("b", :urgent, 10),
    call("c", :routine, 10),
    call("d", :urgent, 10),
  ]
  expect talkers(1000, calls) == ["b", "d", "a", "c"]
}

test "only an urgent caller gets the reserve, and nobody gets the check-ins' charge" {
  calls = [call("a", :routine, 10), call("b", :urgent, 10)]
  expect talkers(270, calls) == ["b", "a"]
  expect talkers(269, calls) == ["b"]
  expect talkers(130, calls) == ["b"]
  expect talkers(129, calls) == []
}

test "a routine caller doesn't go ahead of an urgent one who didn't fit" {
  calls = [call("a", :routine, 10), call("b", :urgent, 40), call("c", :urgent, 40)]
  expect talkers(1000, calls) == ["b"]
}

test "a call that has been counted needs no shares, but needs its place, room and spare charge" {
  // With 999 check-ins to come, a spare charge of 120 has released one second.
  again = Call { ..call("a", :routine, 30), is_counted: true }
  (spare, ahead, expected) = each(
    (120, call("b", :routine, 1), "b a"),
    (120, call("b", :routine, 2), "a"),
    (120, Call { ..call("b", :routine, 2), wakings_missed: 3 }, ""),
    (120, call("b", :urgent, 31), "b"),
    (62, call("b", :urgent, 1), "b a"),
    (61, call("b", :urgent, 1), "b"),
  )
  var budget = Budget(ten_hours, 10_000 + 120 + spare, 999, slowest, none)
  expect choose([ahead, again], 60, edit budget).chosen.map(one => one.caller).join(" ") == expected
}

test "a short call slips past one that doesn't fit, until that has missed three wakings" {
  wakings_missed = each(0..5)
  long = Call { ..call("a", :routine, 30), wakings_missed }
  expected: List<Text> = if wakings_missed < 3 { ["b"] } else { [] }
  expect talkers(270, [long, call("b", :routine, 10)]) == expected
}
