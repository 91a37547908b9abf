# Calling a Sleeping Shed
This is a UDP relay that lets people talk to a device which is nearly always asleep.

A *shed* is one of a potato grower's storage buildings. Its vents are worked by a *controller*, which sleeps most of the day so that its battery lasts until the end of storage. Every so often the controller wakes and *checks in* with the relay, and that's a *waking*. The relay holds the shed's *callers* in a line until then. It gives a *turn* to each one that the battery can afford, carries their words and the answers, and tells the controller when to sleep and for how long. It also learns how fast the controller's clock runs, so that it can say when the next waking will be.

- A *call* asks for some seconds of live conversation. Any caller may call any shed, and has one call at a time at each.
- An *order* is a call with its one message attached, so its caller needn't stay. It gets up to three full turns, at separate wakings, and its answer is kept for the caller to read later.
- A caller says whether a call is *routine* or *urgent*, though only some callers may be urgent. A routine call waits for the next waking. An urgent one goes first, and can cut in while the controller is awake.

The relay divides each battery's charge into three parts. It first sets aside enough for every check-in through the end of storage, and no caller may spend that. Next comes the *emergency reserve*, which is only for urgent calls. The rest is spare. So that a talkative October leaves something for March, the spare charge is split evenly among the wakings that are left, and each waking releases its *share* to routine callers. A share that isn't used is saved up, so a long routine call may have to wait until enough have been released. Urgent calls don't wait for shares.

## Running it
Build the relay and start it from this folder. example.json has one shed, north, and one caller, ann. The relay keeps its records in the folder that `--data` names, and creates that if it's missing.

    stet build
    tmp/main --listen 127.0.0.1:7700 --config example.json --data data

Then paste this into another bash, to play both ann and north's controller. It needs `openssl`. `say` signs and sends a request, and `hear` prints the next reply, which is shown in the comment.

```bash
exec 3<>/dev/udp/127.0.0.1/7700 4<>/dev/udp/127.0.0.1/7700
say() { echo "$2 $3 $(printf %s "$2 $3" | openssl dgst -sha256 -hmac "change-me-$2-key" -r | cut -c1-64)" >&$1; }
hear() { dd bs=1200 count=1 status=none <&$1 | sed 's/ [0-9a-f]*$//'; }

say 3 ann 'CALL north 1 routine 30';  hear 3   # @ann WAITING north 1 1 unheard
say 4 north 'CHECKIN 1 19000000 0';   hear 4   # @north SLEEP 1 30000 …
hear 3                                         # @ann TURN north 1 0 30000
say 3 ann 'SAY north 1 1 vent 40';    hear 4   # @north HEAR 1 ann 1 1 vent 40
say 4 north 'REPLY ann 1 1 done';     hear 3   # @ann ANSWER north 1 1 done
say 3 ann 'HANGUP north 1';           hear 3   # @ann ENDED north 1 over
hear 4                                         # @north SLEEP 1 …, sooner than before
```

In the same bash, ann can then leave an order that's good for an hour, and ask about it later.

```bash
say 3 ann "LEAVE north 2 routine 5 $(($(date +%s) + 3600))000 vent 40"; hear 3   # @ann WAITING north 2 1 …
say 4 north 'CHECKIN 2 19000000 0';   hear 4; hear 4   # @north SLEEP 2 5000 …, @north HEAR 2 ann 2 1 vent 40
say 4 north 'REPLY ann 2 1 done';     hear 3; hear 3   # @ann TURN north 2 0 5000, @ann DONE north 2 … done
say 3 ann 'ASK north 2';              hear 3           # @ann DONE north 2 … done
```

The relay remembers the numbers of calls and wakings. To run the example again, stop the relay, remove `data` and start it again.

## The config
example.json shows every field. Names are up to 32 lower-case letters, digits and dashes. Give each shed and caller its own random `key`, of at least 16 characters. The relay won't start if two names share one. A caller can only be urgent if their `may_be_urgent` is true. Restart the relay after an edit.

| A shed's field | Meaning |
|-|-|
| `storage_ends` | The battery has to last until this time |
| `interval_seconds` | The time between check-ins, from 10 seconds to a day |
| `max_awake_seconds` | The most talk at one waking, which is under half of the interval |
| `check_in_cost` | The charge for one check-in, its retries and the sleep after it, from 1 to 1,000,000 |
| `cost_per_second` | The charge for a second of talk, in the same range |
| `emergency_reserve` | The charge that only urgent callers may use |

Charge is in any unit, such as microamp-hours, that the controller also uses. Round the costs up. The relay's promises are only as good as these figures and the battery's readings, and they need its own clock to be right and the controller's to be within a tenth of the true rate.

One reading can't tell a glitch from a fresh battery. So the shares of routine talk that a waking releases are worked out from the lower of its reading and the previous waking's, and a fresh battery's shares begin at its second waking. A high first reading, or two in a row, still gets through, and so does the first after an upgrade from a release that didn't save readings. Everything else goes by the new reading at once.

A controller times its talk by its own clock, which may slow down at any time. So talk is priced as if that clock had just become a tenth slow: a ninth more than `cost_per_second` for a clock that has kept true time, and at most two ninths more. What isn't really spent is back in the next reading. Allow for that margin in `emergency_reserve`.

## The protocol
A datagram to the relay is `NAME WORDS TAG`, and one from it is `@NAME WORDS TAG` and a newline. TAG is the HMAC-SHA-256, in hex, of everything before its space, under NAME's key. A datagram with a bad tag, or of over 1,200 bytes, gets no reply. Numbers have up to 15 digits, times are in milliseconds unless they say otherwise, and TEXT is up to 1,000 bytes of UTF-8. **Any request may be repeated, and should be until it's answered.**

A shed's WAKING and a caller's CALL numbers are never reset, even under a new key. A name that has used them up, as a faulty or stolen sender could at once, needs replacing with a new name.

Datagrams aren't encrypted. Someone who can record them can read them, and replay them. The relay takes a replay for a repeat, so one that it has already acted on changes no record. Nor does a check-in that it has already heard move the controller's address, unless the relay has restarted since. But a replay from a caller's latest call diverts that caller's replies until the caller is next heard. Rule 6 in NOTES.md lists all that a replay can do. A datagram that was lost, refused or ignored can be replayed later, and then counts as a late one.

### A controller
| It sends | It gets |
|-|-|
| `CHECKIN WAKING CHARGE CLOCK` | `SLEEP WAKING AT FOR`: fall asleep when your clock reads AT, for FOR by that clock |
| | `STALE WAKING LATEST`: that number is old, or was used before your clock was reset. If it's your current one, go on from LATEST + 1 |
| | `HEAR WAKING CALLER CALL SEQUENCE TEXT`: a caller's words |
| `REPLY CALLER CALL SEQUENCE TEXT` | Nothing |

- WAKING goes up at each waking, even across a battery change. CHARGE is the battery's reading as it woke, and CLOCK is its own clock as it sends this copy.
- **Save WAKING before you send it.** If you restart and send the same number again, you get `STALE` only if your CLOCK is more than 60,000 below that of the first copy heard. A smaller step back can't be told from a late copy, so it gets the same `SLEEP`, and keeps you awake up to a minute longer than was paid for.
- Ignore anything for another waking. Of several `SLEEP`s, obey the one with the earliest AT. They all have the same AT + FOR. If none comes, sleep for the usual interval, by your own clock.
- While awake, repeat the check-in after a few seconds of silence. That recovers from a lost `SLEEP`, or a restart of the relay. Read CLOCK afresh each time, since only a later one tells the relay of a new address.
- Remember each caller's latest CALL and SEQUENCE. Reply to a repeat without acting on it again, and ignore anything older.

### A caller
| It sends | It gets |
|-|-|
| `STATUS SHED` | `SHED SHED OUTLOOK` |
| `CALL SHED CALL routine SECONDS`, or `urgent` | How the call stands |
| `LEAVE SHED CALL routine SECONDS UNTIL TEXT`, or `urgent` | How the order stands |
| `ASK SHED CALL` | How the call or order stands. This changes nothing, and doesn't keep a call's place |
| `SAY SHED CALL SEQUENCE TEXT` | `ANSWER SHED CALL SEQUENCE TEXT`, or out of turn, how the call stands |
| `HANGUP SHED CALL` | How the call stands |

| How a call stands | Meaning |
|-|-|
| `WAITING SHED CALL PLACE OUTLOOK` | It's in the line, where the first place is 1 |
| `TURN SHED CALL STARTS_IN LASTS` | It has a turn, of that length. Nothing more is sent when that starts or runs out |
| `ENDED SHED CALL WHY` | It's `over`, its caller was `absent`, the `battery` can't afford it, or under a new config it's `too_long` or `not_allowed`. An order may also be `expired`, `cancelled` or `unconfirmed` |
| `DONE SHED CALL WHEN TEXT` | It's an order, and the controller's answer arrived at the Unix time WHEN |

- CALL goes up with each new call or order, so the Unix time in milliseconds will do. A `CALL` or `LEAVE` with the same number or an earlier one is taken for a repeat, whatever it asks for and whatever the config now allows, and gets how that number stands. SEQUENCE goes up with each new remark.
- Repeat a waiting `CALL` every 30 seconds to keep its place, and every second or two once the shed is due. The relay also sends its standing unasked, at each waking and whenever it gets a turn, or that moves or grows.
- An urgent call that's let in during a waking may get a short turn, of less than its SECONDS. Hang up if that was enough. Otherwise the call is waiting again once the turn runs out, so go back to repeating it.
- OUTLOOK is `unheard`, or `wakes_in_ms=… missed=… drift_ppm=… charge=… urgent_seconds=… routine_seconds=…`. The last two are all the talk that the battery can still afford this season, as of its last check-in, and `missed` counts overdue check-ins.

Either side may get `REFUSED` and a reason: `malformed`, `no_such_shed` or `try_again`. A new number may also be `not_allowed` (to be urgent), `too_long` or `expired` (an order whose UNTIL has come). A request about a shed that isn't in the config gets `REFUSED no_such_shed`, even if it's a repeat.

### Orders
An order is a call with its words attached, and follows the rules for calls, so a caller's new call or order replaces their old one at that shed. But it needn't be repeated once it's been acknowledged, and its caller is never absent. UNTIL is a Unix time.

- **Its turn.** The controller gets `HEAR WAKING CALLER CALL 1 TEXT` as the turn begins, and each second until it answers, the turn ends or UNTIL comes. After a restart of the relay, that resumes at the controller's next check-in. A `SAY` under an order's number is never passed on, and gets how the order stands.
- **Its answer** is the first `REPLY` with SEQUENCE 1 once a turn of it has begun, however late, so long as it's still its caller's latest. Any other reply to it is ignored. The order gives up its place and its time, and is `DONE` until its caller's next number at that shed, even after a `HANGUP`. Once that's saved, the caller is sent it, if their address is known.
- **If a full turn runs out unanswered** before UNTIL, it's `WAITING` again, unannounced, at the back of the line for its kind. Its next turn is at a later waking, and is chosen, priced and counted against the shares as a new call's would be. The controller hears the same CALL, SEQUENCE and TEXT. When its third full turn runs out, it ends. A lost or short turn isn't one of the three. Since no routine caller has a turn while an urgent call waits, those behind an unanswered urgent order lose theirs.
- **If a new waking comes during a full turn,** as when the order restarts its controller, that turn is one of the three, as if it had run out just before. That waking may choose the order again. A turn that's yet to start isn't counted.
- **Without an answer** it's `expired` at UNTIL, and gives up its place and its time, or it's `cancelled` by a `HANGUP`, or it's ended as a call would be. The first ending stays. An expiry may not be announced, so `ASK`.
- **If any turn of it had begun,** it ends as `unconfirmed` whatever the cause, since the vents may have moved. That goes for the time between its turns, too. An earlier number is `over`, which says nothing of what happened. Any other ending means that it was never sent.

### What might surprise you
- **Orders can be carried out in another sequence than they were left in, so a retry can undo a newer order.** Say that ann leaves `vent 40`, and then bo leaves `vent 0`. If hers goes unanswered and his is `DONE`, the controller hears `vent 40` at the next waking, and bo isn't told.
- **A new key doesn't cancel what the old one left, but a restart without that caller does.** So if a key is stolen, start the relay once without its caller, and then add them back with a new key.
- **An `ASK` that overtakes its `LEAVE` gets `over`, and the order can still be accepted and sent.** To stop an order that may be on its way, send `HANGUP`. If that overtakes a `LEAVE` or a `CALL`, the number is `over` for good.

## What's proved
Stet's compiler proves that these hold for any readings, times and callers, within the limits under "Where the proofs stop". The numbers are those of the rules in NOTES.md.

**The battery**
- **Check-ins come first (1, 2).** A waking is charged for one check-in and all of its turns, orders' included. If anybody gets a turn, enough is left for every check-in through the end of storage. If a routine caller does, the whole emergency reserve is left too.
- **Time awake is paid for (5).** The charge covers all the time until the controller is told to sleep, even if its clock is a tenth slow. Nothing later makes that waking longer, changes its charge or moves the next one. By its own CLOCK, no copy of a check-in is told to stay awake for more than a minute beyond that.
- **The next waking is on time (1).** If the battery can pay for every check-in, the controller is told to wake for the very next one. Even a clock that's a tenth fast doesn't add a check-in. No sleep is planned to last more than a day plus half an interval.
- **A repeat costs nothing (4).** A repeated or late check-in is never charged again or taken for a new waking. A repeated or late call or order does nothing to the line, the turns or the saved order.

**Who talks**
- **Only those who are allowed can call (2).** Only callers in the config can call, and only those with `may_be_urgent` can be urgent. When the relay starts, it first ends the saved calls that break this rule, and keeps the rest that are still running.
- **A repeat isn't refused for what it asks (12).** Only a number that the store has as new gets `not_allowed`, `too_long` or `expired`. That this counts a first copy that's still being saved, and that a repeat gets how it stands, are only tested.
- **Urgent callers go first (3).** No routine caller has a turn while an urgent call waits. At a check-in the urgent turns come first, beginning with the oldest call, and all the urgent calls get turns if there's time and charge for them all.
- **No call is lost.** At a check-in, a call gets all of its seconds or stays in the line, unless it's too long, the battery can't pay for it, its caller was found absent or it's an order whose last turn is cut off. A call, a hang-up or an order's ending never ends somebody else's call, or shortens their urgent turn.
- **A new urgent call cuts in (3).** It gets what's left of the routine turns and of its caller's own turn, up to its seconds, and waits only for other urgent turns. If that's less than it asked for, it also stays in the line.
- **A new call that gets no time joins the line.** A routine one goes to the back, and an urgent one goes behind the other urgent ones.
- **Freed time goes to urgent calls (3).** A waking isn't cut short while an urgent call still lacks time, unless that call is an order that's waiting for a later waking.

**Words and answers**
- **One caller talks at a time (6).** Turns don't overlap. A caller's words are passed on only in that caller's turn, unchanged, and only to the shed that they name. A live call's answer is addressed only to the caller that it names.
- **No sender moves another's address (6).** A datagram can change only its own sender's address. Within a waking, only a check-in with a later CLOCK moves the controller's, unless the relay has restarted.
- **Strangers are ignored (7).** A datagram without its sender's tag gets no reply and changes nothing. The tag covers the name and all of the words, and no two names can share a key. Only a shed can check in, and only as itself, and only a shed is told to sleep.

**Orders**
- **An order gets no favors (9).** Leaving an order does just what the same call would to the line, the turns and the battery.
- **It's sent only in its turn (8, 10).** An order's saved words go only to its own shed, in its own turn, before its UNTIL, and once the relay has saved that it has begun. A `SAY` under its number is never passed on.
- **Its ending can be trusted (8).** An order that's sent is never said to have `ENDED` for any reason but `unconfirmed` or `over`. Its saved words, answer and ending never change, except that a late answer turns `unconfirmed` into `DONE`. This is proved until its caller leaves another order at that shed.
- **It has three full turns at most (11).** An order is never sent once three of its full turns have been counted. The count misses no turn that has run out, or that a new waking cuts off. That those which have run out are counted before each check-in is only tested.

The relay also checks four rules each time that it saves: a waking is charged once, it's never made longer, no routine caller has a turn while an urgent one waits, and an order only moves forward. It's also proved that no change writes more than one shed. So the store's limit of 64 MiB on a change applies to each shed's record, and not to the whole site.

### Where the proofs stop
- They assume the figures and clocks described under "The config", a controller that raises WAKING when it restarts, gets its `SLEEP` and obeys it, and that the store and the HMAC work as documented.
- They cover the relay's decisions, and not the steps on either side. Reading a request and handing on its figures are only tested, and that includes saving an order's words and UNTIL as they were sent. So are picking, writing and signing the reply.
- They don't say which new calls are `REFUSED`, or who gets `try_again`. That may come for an order that's saved, so repeat it, or `ASK` how it stands.
- They don't say who holds an address. A replayed datagram has a good tag, and what else it can do is only tested.
- A turn's length is by the relay's clock. A controller whose clock is faster than was learned falls asleep before the last turn is over.
- Any request, even a repeat, may first save what time has done to the shed's orders, as when one has expired or gone unanswered. The rules for that request apply from there.
- They don't rule out a panic, which loses that one request.

## What's only tested
Nothing in this list is proved. The scenes in src/scenes/ run the whole relay on a simulated network, disk and clock, and most modules also have tests of their own.

- Tests check that routine calls get turns at all, which ones do, and in what sequence. They check how shares are released, that one high reading doesn't release too many, and that a call counts against them once.
- They check which callers are found absent, the reason that a call was ended, how a clock's drift is learned, and the forecast of the next waking.
- They check which copies of a check-in are `STALE`, and that those don't give the controller's address.
- They check which urgent call gets time that's given up, that it gets no more than its seconds, and what callers are told of their places during and after a short turn.
- They check that an order is sent at all, and on time, and that its caller is never absent. They also check when it counts as begun, which ending it gets, which reply is its answer, and who is told.
- They check that an unanswered order is tried again, from its new place and only at a later waking, and that each try counts against the shares. They also check that no turn is counted twice, and that one that's lost, short or yet to start isn't counted.
- They check that words, answers and news do arrive, at the right sockets. The tests in src/traffic/ play generated traffic for two sheds and five callers, with power failures, replays and forgeries, and compare all that each socket gets with the plain model in src/model.tests.
- They check that the battery lasts a whole season. src/season.tests runs generated seasons against a model of a real battery, with a clock that changes its rate.
- They try races, crashes and a bad disk. test/run.py also runs the built relay with 1,000 sheds and 1,000 callers, times an order at each shed, kills the relay between an order's tries, and starts it with endings to save among 70 MB of orders.
