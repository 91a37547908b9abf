// All that the relay knows about one shed, and the rules for changing it.
import server/store
import ./budget { Budget }
import ./drift { Drift }
import ./line { Ending, Line, Wish }
import ./schedule { Forecast, Period }
import ./terms { Terms }
import ./units { Charge, ClockReading, Name, Serial }

// What a controller says when it checks in. `charge` is its battery's reading as it woke, and
// `clock` is the time at which it sent this copy.
pub data Report { waking: Serial, charge: Charge, clock: ClockReading }

// The latest time that the controller woke.
pub data Waking {
  number: Serial,
  at: Moment,           // when its check-in first arrived
  clock: ClockReading,  // the controller's clock at that moment
  budget: Budget,       // what's left once this waking has been paid for
  period_ms: Period,
}

// An order to fall asleep and to wake again, at these readings of the controller's own clock. So
// it means the same however late it arrives, and however often.
pub data SleepOrder { waking: Serial, from: Int, until: Int }

// What a caller can expect of a shed.
pub data Outlook { forecast: Forecast, drift: Drift, budget: Budget }

pub type Standing = waiting(place: Int, outlook: Outlook?) | ended(Ending)

pub type Shed {
  pub readonly drift: Drift = Drift {},
  pub readonly waking: Waking? = none,
  pub readonly line: Line = Line(),
}

pub Shed is store.Row, Equal

pub fn Shed.new() -> Shed { Shed {} }

// ## The controller

pub fn Shed.is_new_waking(self, number: Serial) -> Bool {
  claim result == (if @waking is some(latest) { number > latest.number } else { true })

  latest = @waking else return true
  number > latest.number
}

pub fn Shed.check_in(edit self, terms: Terms, report: Report, now: Moment) {
  // A repeated or late check-in changes nothing at all.
  claim if not (old self).is_new_waking(report.waking) { identical(self, old self) }

  // From now on, this check-in and all earlier ones count as repeats.
  claim @waking is some(latest) and latest.number >= report.waking

  if not @is_new_waking(report.waking) { return }

  if @waking is some(last) {
    @drift.learn(now.ms() - last.at.ms(), report.clock - last.clock)
  }

  check_ins_left = schedule.check_ins_left(terms, now)
  budget = Budget(terms, report.charge, check_ins_left, @waking?.budget)
  period_ms = schedule.ms_to_next_waking(terms, budget.charge, now)
  @waking = Waking { number: report.waking, at: now, clock: report.clock, budget, period_ms }
}

pub fn Shed.sleep_order(self) -> SleepOrder? {
  waking = try @waking
  SleepOrder {
    waking: waking.number,
    from: waking.clock,
    until: waking.clock + @drift.on_clock(waking.period_ms),
  }
}

// ## Callers

// A repeated or late request changes nothing.
pub fn Shed.call(edit self, caller: Name, wish: Wish) {
  if @line.is_new(caller, wish.number) { @line.join(caller, wish) }
}

// Ends this call and any earlier one, even if the hang-up has overtaken the call on its way here.
pub fn Shed.hang_up(edit self, caller: Name, number: Serial) {
  if @line.latest_number(caller) is some(latest) and number < latest { return }
  @line.leave(caller, number)
}

pub fn Shed.standing(self, terms: Terms, caller: Name, number: Serial, now: Moment) -> Standing {
  if @line.latest_number(caller) != number { return :ended(:over) }
  if @line.place_of(caller) is some(place) { return :waiting(place, @outlook(terms, now)) }
  :ended(@line.ending(caller))
}

// Returns none if the controller has never checked in.
pub fn Shed.outlook(self, terms: Terms, now: Moment) -> Outlook? {
  waking = try @waking
  due = waking.at + Duration.from_ms(waking.period_ms)
  Outlook { forecast: schedule.forecast(terms, due, now), drift: @drift, budget: waking.budget }
}
