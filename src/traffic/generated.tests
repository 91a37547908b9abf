// Generates traffic of several kinds, for player.tests to compare with the model.
import random
import server/scenarios { checkpoint }
import ../main { with_relay }
import ../model { Request }
import ./player { Age, Numbering, Person, Site, Step, Traffic, play_traffic }

with scenarios

type Steps = List<Step> where it.size <= 30

// Both sheds are awake, with different callers on the floor, and others to come or left waiting.
const busy_start: List<Step> = [
  :call(:ann, :north, false, 20),
  :call(:bo, :north, false, 30),
  :call(:cy, :north, false, 20),
  :call(:bo, :west, false, 20),
  :call(:ann, :west, false, 20),
  :call(:ed, :west, true, 10),
  :wake(:north),
  :wake(:west),
]

test "everybody hears just what the model says, whatever is replayed or forged" (steps: Steps) {
  play_traffic(busy_start + steps + [:talk(:north, false), :talk(:west, false)])
}

// Each copy may come from Eve, and may come just after a restart.
type Ages = List<(Bool, Bool, Age)> where it.size <= 6

test "words go to whoever sent the latest clock, in whatever order copies arrive" (ages: Ages) {
  play_traffic(
    busy_start + ages.flat_map(((is_from_eve, has_restarted, age)) => {
      gap = if has_restarted { Step.restart } else { :pause(2) }
      [gap, :check_in_again(:north, is_from_eve, age), :talk(:north, false)]
    })
  )
}

// Everybody was last heard just in time for these wakings.
test "only silence in the line makes a caller absent, however a turn is lost" (steps: Steps) {
  calls = busy_start.filter(step => step is not :wake(_))
  wakings: List<Step> = [:wake(:north), :wake(:west)]
  play_traffic(calls + [:pause(60), :pause(35)] + wakings + [:pause(6)] + steps + wakings)
}

fn random_step(edit rng: random.Rng) -> Step {
  (site, person) = (Site.all[rng.below(2)], Person.all[rng.below(5)])
  match rng.below(22) {
    0..=2 => :wake(site)
    3..=8 => :call(person, site, rng.below(2) == 0, 1 + rng.below(50))
    9 => :hang_up(person, site, rng.below(4) == 0)
    10..=11 => :talk(site, rng.below(4) == 0)
    12..=13 => :repeat(u8(rng.below(20)))
    14..=15 => :replay(u8(rng.below(60)))
    16 => :forge(u8(rng.below(20)), person)
    17..=18 => :pause(1 + rng.below(30))
    19..=20 => :check_in_again(
      site,
      rng.below(2) == 0,
      1 + rng.below(2) * rng.below([30, 150][rng.below(2)]),
    )
    else => :restart
  }
}

// Generated lists are mostly short, and seldom keep a call waiting through several wakings.
test "the model agrees through a long run" (seed: u32) {
  var rng = random.new(seed)
  play_traffic(List.filled_by(150, _ => random_step(edit rng)))
}

// Three urgent callers compete for one shed's minute, so turns are often short, and time given up.
fn crowded_step(edit rng: random.Rng) -> Step {
  person = Person.all[rng.below(5)]
  match rng.below(20) {
    0..=2 => :wake(:north)
    3..=11 => :call(person, :north, rng.below(8) > 0, 1 + rng.below(60))
    12..=14 => :hang_up(person, :north, false)
    15 => :talk(:north, false)
    16 => :repeat(u8(rng.below(5)))
    else => :pause(1 + rng.below(40))
  }
}

test "the model agrees on who gets the time that urgent callers compete for" (seed: u32) {
  var rng = random.new(seed)
  play_traffic(List.filled_by(100, _ => crowded_step(edit rng)))
}

// Most calls are orders, and many of those expire in the line or in their turns.
fn ordering_step(edit rng: random.Rng) -> Step {
  (site, person) = (if rng.below(5) == 0 { Site.west } else { :north }, Person.all[rng.below(5)])
  match rng.below(20) {
    0..=5 => {
      lasts = u8(rng.below([3, 30, 256][rng.below(3)]))
      :leave(person, site, rng.below(2) == 0, 1 + rng.below([5, 40][rng.below(2)]), lasts)
    }
    6..=8 => :ask(person, site, rng.below(8) == 0)
    9..=10 => :wake(site)
    11 => :hang_up(person, site, false)
    else => random_step(edit rng)
  }
}

test "the model agrees on when orders are sent, and on how they end" (seed: u32) {
  var rng = random.new(seed)
  play_traffic(List.filled_by(100, _ => ordering_step(edit rng)))
}

test "the model agrees on two orders that expire just a moment apart" {
  gap_ms = each(0..=6)
  with_relay(() => {
    var traffic = Traffic()
    traffic.play(:call(:di, :north, false, 30))
    first = checkpoint().at + 10_000
    for (caller, until) in [("ann", first), ("bo", first + gap_ms)] {
      traffic.send(:north, caller, :leave(1, false, 5, until, "vent 40"))
    }

    steps: List<Step> = [
      :call(:cy, :north, false, 5),
      :wake(:north),
      :pause(10),
      :ask(:cy, :north, false),
    ]
    for step in steps { traffic.play(step) }
  })
}

// Short orders last for many wakings, and are seldom answered or replaced.
fn fading_step(edit rng: random.Rng) -> Step {
  person = Person.all[rng.below(5)]
  match rng.below(20) {
    0..=2 => :leave(person, :north, rng.below(2) == 0, 1 + rng.below(3), 255)
    3 => :call(person, :north, rng.below(2) == 0, 1 + rng.below(60))
    4..=8 => :wake(:north)
    9..=13 => :pause(1 + rng.below(8))
    14..=16 => :ask(person, :north, false)
    17 => :hang_up(person, :north, false)
    else => random_step(edit rng)
  }
}

test "the model agrees on how often orders are tried, and on who gives way to them" (seed: u32) {
  var rng = random.new(seed)
  play_traffic(List.filled_by(100, _ => fading_step(edit rng)))
}

// Half of the requests ask for anything at all, mostly under numbers that have been used.
fn wishful_step(edit rng: random.Rng) -> Step {
  if rng.below(2) == 0 { return ordering_step(edit rng) }
  (person, numbering) = (Person.all[rng.below(5)], Numbering.all[rng.below(3)])
  lasts = [none, some(u8(0)), some(u8(200))][rng.below(3)]
  :ask_for_anything(person, :north, numbering, rng.below(2) == 0, u8(rng.below(120)), lasts)
}

test "the model agrees on which requests are refused, and which are repeats" (seed: u32) {
  var rng = random.new(seed)
  play_traffic(List.filled_by(100, _ => wishful_step(edit rng)))
}

// The controller restarts every second or two, so most turns are cut off.
fn browning_out_step(edit rng: random.Rng) -> Step {
  match rng.below(10) {
    0..=1 => :leave(Person.all[rng.below(5)], :north, rng.below(3) == 0, 1 + rng.below(20), 255)
    2..=5 => :wake(:north)
    6 => :pause(1 + rng.below(2))
    else => fading_step(edit rng)
  }
}

test "the model agrees on how often orders are tried, if wakings cut their turns off" (seed: u32) {
  var rng = random.new(seed)
  play_traffic(List.filled_by(100, _ => browning_out_step(edit rng)))
}
