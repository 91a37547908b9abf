// What the relay has to do when nobody sends it anything. None of this is saved, since it all
// follows from the sheds' records.
import sorted { SortedMap }
import tasks
import ./shed { OrderTurn }
import ./units { Name }

pub type Duty = catch_up(shed: Name) | speak(shed: Name, turn: OrderTurn)

// An alarm rings this often, until it's set again or cleared. That repeats an order's words, and
// retries a change that couldn't be saved.
const period = 1s

const changed = tasks.Notify.new()

pub shared port Alarms = AlarmClock { set, start, clear, earliest, take_due }

// The number tells apart alarms that are set for the same time.
type Slot = (MonotonicTime, Int)

pub type AlarmClock {
  queue: SortedMap<Slot, Duty> = SortedMap(),
  slots: Map<Duty, Slot> = Map(),
  next_number: Int = 0,
}

pub fn AlarmClock.new() -> AlarmClock { AlarmClock {} }

pub fn AlarmClock.set(edit self, duty: Duty, at: MonotonicTime) {
  @clear(duty)
  slot = (at, @next_number)
  @next_number += 1
  @slots[duty] = slot
  _ = @queue.put(slot, duty)
  changed.wake_all()
}

// An alarm that's already going keeps its beat.
pub fn AlarmClock.start(edit self, duty: Duty, now: MonotonicTime) {
  if not @slots.has(duty) { @set(duty, now) }
}

pub fn AlarmClock.clear(edit self, duty: Duty) {
  if @slots.swap_remove(duty) is some(slot) { _ = @queue.remove(slot) }
}

pub fn AlarmClock.earliest(self) -> MonotonicTime? { @queue.first()?.key.0 }

// The next ring is timed from when this one was due, so lateness doesn't add up. Any that have been
// missed altogether are skipped.
pub fn AlarmClock.take_due(edit self, now: MonotonicTime) -> Duty? {
  first = try @queue.first()
  (at, duty) = (first.key.0, copy first.value)
  if at > now { return none }
  @set(duty, at + period * ((now - at).ms() / period.ms() + 1))
  duty
}

pub fn next_duty() -> tasks.Next<Duty> {
  loop {
    now = Clock.monotonic()
    if Alarms.take_due(now) is some(duty) { return :ok(duty) }
    wait = Alarms.earliest().map(at => at - now) else forever
    if changed.wait(wait) is :canceled | :malformed { return :done }
  }
}
