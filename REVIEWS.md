# Reviews

## 2027-01-07, of c16747c
I ran the built relay over UDP, with example.json's figures unless others are given.

- **Requests:** strangers, cut tags, empty and oversize datagrams, odd text, the largest numbers, repeats, and extreme costs and ends of storage.
- **Traffic:** three runs of 200 seconds of random calls, orders, hang-ups and weak readings, from 5 callers at 60 sheds, with `kill -9` in two. In about 12,000 `HEAR`s, none came after its UNTIL or its order's ending, and no AT ever moved later.
- **Size:** 1,000 orders of 1,000 bytes at one shed took 7 seconds to leave and 10 to answer. Another 1,000 expired together with no delay.
- **Stored data:** each file cut short or removed, and the folder linked, shared, and swapped while in use. The relay went on, or refused and said so. A journal cut within its last change loses that change, as in a crash.

### One bug: a repeat is refused, though its order is saved and gets carried out
| Sender | Sends | Gets |
|-|-|-|
| bo | `LEAVE north 1 routine 120 UNTIL vent 40`, with UNTIL an hour away | `WAITING north 1 1 unheard` |
| north | `CHECKIN 1 19000000 0` | `SLEEP 1 120000 …`, `HEAR 1 bo 1 1 vent 40` |
| | The relay restarts, with `max_awake_seconds` 100 | |
| bo | The same `LEAVE` | **`REFUSED too_long`** |
| north | `CHECKIN 1 19000000 900` | `SLEEP 1 120000 …`, `HEAR 1 bo 1 1 vent 40` |
| north | `REPLY bo 1 1 done` | `SLEEP 1 …` |
| bo | The same `LEAVE` | **`REFUSED too_long`** |
| bo | `ASK north 1` | `DONE north 1 … done` |

The right answers are `TURN` and then `DONE`. NOTES.md says "A repeated `LEAVE` gets how its order stands", and README.md tells callers to repeat a request until it's answered. If bo's first reply was lost, all that he hears is a refusal, while the vents move.

Two more inputs get the same kind of answer:
- ann's urgent order is `DONE`, and the relay restarts with her `may_be_urgent` off. Her repeated `LEAVE` gets `REFUSED not_allowed`, where it should get `DONE`, as `ASK` does.
- With no restart, cy sends `CALL north 1 routine 5`, and then `CALL north 1 routine 500`. That gets `REFUSED too_long`, where it should get `WAITING`: "A call with the same number is taken for a repeat, whatever it asks for."

### For the owner to decide
I saw each of these. They keep to README.md and NOTES.md, but could hurt a user.

1. **A retry can undo a newer order.** ann leaves `vent 40`, and then bo leaves `vent 0`. ann's turn goes unanswered, and bo's order is `DONE`. At the next waking the controller hears `vent 40`, and bo isn't told. If it missed ann's first try, the vents end up at the older setting.
2. **One long order can shut out routine callers for days.** With readings of 400,000, ann leaves a routine order of 120 seconds that's good for 60 days. From the 4th waking, bo's 1-second call waits behind it and nobody talks until the 260th. At half an hour each, that's five days. An order's caller is never absent, so nothing frees the line.
3. **One low reading ends the waiting orders, even urgent ones.** A reading of 250,000 ended an urgent order that was good for three days as `battery`, though the next was 19,000,000. A reading of 0 also puts the shed to sleep for a day.
4. **An unanswered urgent order puts routine callers off for two wakings.** This is the open question in NOTES.md. A 1-second order took bo's 30-second turn away twice, though that had been paid for.
5. **A new key doesn't cancel what the old one left.** An order left under a stolen key is still sent after the key is changed. With the number 999999999999999, a thief also uses up the name.
6. **`over` doesn't mean that an order won't be sent.** An `ASK` that overtakes its `LEAVE` gets `ENDED north 1 over`. The order is then accepted and sent.
7. **An order can end as `unconfirmed` without being sent.** The relay restarted just before its turn, and the controller didn't check in again before UNTIL.
8. **A recorded datagram works from any address.** A copy of bo's `ASK`, sent from another socket, got how his order stood.

## 2027-01-07, of f9623d2
This is the same code, so the bug above is still open. I ran the built relay over UDP where that review hadn't, with example.json's figures unless others are given.

- **A whole season:** 240 seconds of 10-second intervals at 120 sheds, with batteries that ran down, clocks up to a tenth off, lost requests, and restarts. In about 2,500 wakings no battery went flat, no talk spent the check-ins' charge, and no shed with only routine callers spent its reserve or heard an order at more than three wakings.
- **Older data:** the builds of 21478ec, 3ee0e38 and 4a05046 were each killed in mid-turn, and this one took over their data. Calls and answers were kept, an ended order stayed ended, and an open one was tried again.
- **A busy shed:** 3,000 callers repeating every second didn't delay another shed's check-in or its 1-second order.
- **Mishaps:** the relay paused across the end of an order's turn, a caller's and a controller's sockets closed in mid-turn, and an UNTIL thousands of years away.
- **Size:** 70,000 orders across 1,000 sheds, with restarts. That found the bug.

### One bug: with many saved orders, the relay can't start again
It takes a very large site, but every request is within the limits and is accepted. There are 1,000 sheds, as in test/run.py.

1. 70 callers each leave an order at every shed, with 1,000 bytes of TEXT and UNTIL a day away. All get `WAITING`.
2. bo sends `LEAVE SHED 1 routine 5 UNTIL vent 40` for every shed, with UNTIL 20 seconds away.
3. The relay is stopped by SIGTERM, and started once that UNTIL has passed.

It should start, with bo's orders `expired` and the rest `WAITING`. NOTES.md says "An order that expires while the relay is down gives up its time when the relay starts", and the disk had 80 GB free.

Instead it exits with code 1 and **`error: a change can write at most 67108864 bytes (max_change_bytes)`**, and does so again at each try. So no shed can check in, no urgent caller gets through, and no saved order is sent. No option raises that limit, and cutting the config to one shed or one caller doesn't help.

- It also fails if the 70,000 orders were just `vent 40`, and are all `DONE` with 1,000-byte answers. Answers are kept, so a site can grow into this.
- It starts with 60 such callers, or if bo's orders expire while it's running.

### For the owner to decide
I saw each of these too. They follow from README.md and NOTES.md, but could hurt a user.

9. **An order that restarts its controller is sent without end.** Say that the vent motor browns it out before it replies. Each restart makes a lost turn, which isn't one of the three and keeps its place. bo's order was sent at 200 wakings of 200, on a tight battery, and cy's order behind it was never sent. That goes on until UNTIL, a hang-up or a weak battery.
10. **One high reading undoes the season's pacing.** With a true charge of 447,600, a routine caller who kept asking for 120 seconds got none in 48 wakings, which is a day's worth. After a single reading of 4294967295, with true ones from then on, he got 3,600 seconds in as many. That left 358 routine seconds for the other 113 days. The reserve and the check-ins' charge stayed whole.
11. **A controller that restarts without raising WAKING can be kept awake for days.** After `CHECKIN 2 19000000 864000000`, its clock resets and it sends `CHECKIN 2 19000000 40`. That gets `SLEEP 2 864000000 …`, which by its new clock is ten days away. It has broken the protocol, but gets no `STALE`, as it would for a lower number. README.md doesn't tell it to save WAKING before sending it, or to distrust an AT that's so far off.
