import ./samples { call }

fn three_turns() -> Turns {
  Turns([call("a", :urgent, 10), call("b", :routine, 20), call("c", :routine, 30)])
}

fn span(starts_in_ms: Int, lasts_ms: Int) -> Span { Span { starts_in_ms, lasts_ms } }

test "each turn begins as the one before it ends" {
  turns = three_turns()
  expect turns.ends_ms() == 60_000
  expect turns.span_of("a", 9999) == span(0, 1) and turns.span_of("b", 9999) == span(1, 20_000)
  expect turns.span_of("a", 10_000) is none and turns.span_of("b", 10_000) == span(0, 20_000)
  expect turns.span_of("c", 60_000) is none and turns.span_of("d", 0) is none
}

test "a turn runs out just as the next is under way, and a time before the first is its start" {
  (now_ms, over, talking, age_ms) = each(
    (-5000, "", "a", 0),
    (9999, "", "a", 9999),
    (10_000, "a", "b", 0),
    (59_999, "a b", "c", 29_999),
  )
  turns = three_turns()
  expect turns.run_out(now_ms).map(one => one.caller).join(" ") == over
  expect turns.under_way(now_ms)?.call.caller == talking
  ages = turns.ages_ms(now_ms)
  expect ages.keys().last() == talking and ages.get(talking) == age_ms
}

test "after a hang-up, the next turn begins at once" {
  var turns = three_turns()
  turns.remove(15_000, it => it.caller == "b")
  expect turns.span_of("b", 15_000) is none and turns.span_of("c", 15_000) == span(0, 30_000)
  expect turns.ends_ms() == 45_000
}

test "canceling a later turn leaves the current one as it was" {
  var turns = three_turns()
  turns.remove(4000, it => it.caller == "b")
  expect turns.span_of("a", 4000) == span(0, 6000)
  expect turns.span_of("c", 4000) == span(6000, 30_000)
}

test "hanging up after a turn changes nothing that's still to come" {
  var turns = three_turns()
  turns.remove(10_000, it => it.caller == "a")
  expect turns == three_turns().from(10_000)
}

test "dropping the time that has passed moves no turn" (first: u16, wait: u16) {
  now_ms = Int(first) + wait
  for caller in ["a", "b", "c"] {
    expect three_turns().from(first).span_of(caller, now_ms)
      == three_turns().span_of(caller, now_ms)
  }
}
