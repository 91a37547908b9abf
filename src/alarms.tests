fn at(time: Duration) -> MonotonicTime { MonotonicTime.distant_past() + time }

const north = Duty.catch_up("north")
const west = Duty.catch_up("west")

test "alarms ring in order, at the time that each was last set for" {
  var clock = AlarmClock()
  clock.set(north, at(1s))
  clock.set(west, at(2s))
  clock.set(north, at(2s))
  expect clock.earliest() == at(2s) and clock.take_due(at(2s - 1ms)) is none
  expect clock.take_due(at(2s)) == west and clock.take_due(at(2s)) == north
  expect clock.take_due(at(2s)) is none
}

test "an alarm keeps its beat however late it's taken, until it's cleared" {
  var clock = AlarmClock()
  clock.start(north, at(0s))
  (taken, next) = each((200ms, 1s), (1s, 2s), (5500ms, 6s))
  expect clock.take_due(at(taken)) == north
  clock.start(north, at(taken))
  expect clock.earliest() == at(next)
  clock.clear(north)
  expect clock.earliest() is none
}
