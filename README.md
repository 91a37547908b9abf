# Calling a Sleeping Shed
A UDP relay that holds callers until a battery-powered controller wakes, then fits their conversations into the little awake time it can afford.

At each check-in it learns how fast the controller's clock runs, sets aside the charge for every check-in through the end of storage, gives turns to the callers that the rest can pay for, and tells the controller when to sleep and for how long. NOTES.md has the finer rules, and two open questions.

## Running it
    stet build
    tmp/main --listen 127.0.0.1:7700 --config example.json --data data

In another bash, play both a caller and a controller:

```bash
exec 3<>/dev/udp/127.0.0.1/7700 4<>/dev/udp/127.0.0.1/7700
say() { echo "$2 $3 $(printf %s "$2 $3" | openssl dgst -sha256 -hmac "change-me-$2-key" -r | cut -c1-64)" >&$1; }
hear() { dd bs=1200 count=1 status=none <&$1 | sed 's/ [0-9a-f]*$//'; }

say 3 ann 'CALL north 1 routine 30';  hear 3   # @ann WAITING north 1 1 unheard
say 4 north 'CHECKIN 1 19000000 0';   hear 4   # @north SLEEP 1 30000 …
hear 3                                         # @ann TURN north 1 0 30000
say 3 ann 'SAY north 1 1 vent 40';    hear 4   # @north HEAR 1 ann 1 1 vent 40
say 4 north 'REPLY ann 1 1 done';     hear 3   # @ann ANSWER north 1 1 done
say 3 ann 'HANGUP north 1';           hear 3   # @ann ENDED north 1 over
hear 4                                         # @north SLEEP 1 …, sooner than before
```

## The config
example.json shows every field. Names are up to 32 lower-case letters, digits and dashes. Give each shed and caller its own random `key`, of at least 16 characters. Restart the relay after an edit.

| A shed's field | Meaning |
|-|-|
| `storage_ends` | The battery has to last until this time |
| `interval_seconds` | The time between check-ins, from 10 seconds to a day |
| `max_awake_seconds` | The most talk at one waking, which is under half of the interval |
| `check_in_cost` | The charge for one check-in, its retries and the sleep after it, from 1 to 1,000,000 |
| `cost_per_second` | The charge for a second of talk, in the same range |
| `emergency_reserve` | The charge that only urgent callers may use |

Charge is in any unit, such as microamp-hours, that the controller also uses. Round the costs up. The relay's promises are only as good as these figures and the battery's readings, and they need its own clock to be right and the controller's to be within a tenth of the true rate.

A controller times its talk by its own clock, which may slow down at any time. So talk is priced as if that clock had just become a tenth slow: a ninth more than `cost_per_second` for a clock that has kept true time, and at most two ninths more. What isn't really spent is back in the next reading. Allow for that margin in `emergency_reserve`.

## The protocol
A datagram to the relay is `NAME WORDS TAG`, and one from it is `@NAME WORDS TAG` and a newline. TAG is the HMAC-SHA-256, in hex, of everything before its space, under NAME's key. A datagram with a bad tag gets no reply. Numbers have up to 15 digits, times are in milliseconds unless they say otherwise, and TEXT is up to 1,000 bytes of UTF-8. **Any request may be repeated, and should be until it's answered.**

Datagrams aren't encrypted. Someone who can record them can read them, and by replaying a current one can divert its sender's replies until that sender is next heard.

### A controller
| It sends | It gets |
|-|-|
| `CHECKIN WAKING CHARGE CLOCK` | `SLEEP WAKING AT FOR`: fall asleep when your clock reads AT, for FOR by that clock |
| | `STALE WAKING LATEST`: that number is old. If it's your current one, go on from LATEST + 1 |
| | `HEAR WAKING CALLER CALL SEQUENCE TEXT`: a caller's words |
| `REPLY CALLER CALL SEQUENCE TEXT` | Nothing |

- WAKING goes up at each waking, even across a battery change. CHARGE is the battery's reading as it woke, and CLOCK is its own clock as it sends this copy.
- Ignore anything for another waking. Of several `SLEEP`s, obey the one with the earliest AT. They all have the same AT + FOR. If none comes, sleep for the usual interval.
- While awake, repeat the check-in after a few seconds of silence. That recovers from a lost `SLEEP`, or a restart of the relay.
- Remember each caller's latest CALL and SEQUENCE. Reply to a repeat without acting on it again, and ignore anything older.

### A caller
| It sends | It gets |
|-|-|
| `STATUS SHED` | `SHED SHED OUTLOOK` |
| `CALL SHED CALL routine SECONDS`, or `urgent` | How the call stands |
| `SAY SHED CALL SEQUENCE TEXT` | `ANSWER SHED CALL SEQUENCE TEXT`, or out of turn, how the call stands |
| `HANGUP SHED CALL` | How the call stands |

| How a call stands | Meaning |
|-|-|
| `WAITING SHED CALL PLACE OUTLOOK` | It's in the line, where the first place is 1 |
| `TURN SHED CALL STARTS_IN LASTS` | It has a turn. Nothing more is sent when that starts or runs out |
| `ENDED SHED CALL WHY` | It's `over`, its caller was `absent`, the `battery` can't afford it, or under a new config it's `too_long` or `not_allowed` |

- CALL goes up with each new call, so the Unix time will do. SEQUENCE goes up with each new remark.
- Repeat a waiting `CALL` every 30 seconds to keep its place, and every second or two once the shed is due. The relay also sends its standing unasked, at each waking and whenever its turn moves.
- OUTLOOK is `unheard`, or `wakes_in_ms=… missed=… drift_ppm=… charge=… urgent_seconds=… routine_seconds=…`. The last two are all the talk that the battery can still afford this season, and `missed` counts overdue check-ins.

Either side may get `REFUSED` and a reason: `malformed`, `no_such_shed`, `not_allowed` (to be urgent), `too_long`, or `try_again`.

## What's proved
These are about one shed's rules, for any readings, times and callers.
- **The battery.** A new waking is charged for one check-in and all of its turns. If anybody gets a turn, what's left pays for every check-in through the end of storage. If a routine caller does, the whole emergency reserve is left too.
- **Repeats.** A check-in whose number isn't above the latest changes nothing.
- **Urgent callers.** At a check-in, no routine caller gets a turn before an urgent one, or while an urgent one is left waiting. One who cuts in later goes ahead of all routine turns.
- **Turns.** They end within the time that was paid for, and before the next waking. A call or a hang-up never makes them end later, or changes what was charged. Only one caller has the floor at a time.
- **The schedule.** A waking that's less than half an interval early or late needs exactly one check-in fewer than the last, until none are left, if no slot was skipped. The next waking is never planned for more than a day and half an interval ahead.

The store also checks on every change that no waking is forgotten or charged again.

The rest is only tested. That includes that callers who fit do get their turns, the pacing of routine talk, learning the drift, turning times into a controller's clock readings, the forecast, signatures, carrying words to the right party, and surviving crashes and a bad disk. Generated seasons run against a model of a real battery and clock, and test/run.py runs the built relay with 1,000 sheds and 1,000 callers.
