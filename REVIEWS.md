# Reviews

## 2027-01-07, of c16747c
I ran the built relay over UDP, with example.json's figures unless others are given.

- **Requests:** strangers, cut tags, empty and oversize datagrams, odd text, the largest numbers, repeats, and extreme costs and ends of storage.
- **Traffic:** three runs of 200 seconds of random calls, orders, hang-ups and weak readings, from 5 callers at 60 sheds, with `kill -9` in two. In about 12,000 `HEAR`s, none came after its UNTIL or its order's ending, and no AT ever moved later.
- **Size:** 1,000 orders of 1,000 bytes at one shed took 7 seconds to leave and 10 to answer. Another 1,000 expired together with no delay.
- **Stored data:** each file cut short or removed, and the folder linked, shared, and swapped while in use. The relay went on, or refused and said so. A journal cut within its last change loses that change, as in a crash.

### One bug: a repeat is refused, though its order is saved and gets carried out
| Sender | Sends | Gets |
|-|-|-|
| bo | `LEAVE north 1 routine 120 UNTIL vent 40`, with UNTIL an hour away | `WAITING north 1 1 unheard` |
| north | `CHECKIN 1 19000000 0` | `SLEEP 1 120000 …`, `HEAR 1 bo 1 1 vent 40` |
| | The relay restarts, with `max_awake_seconds` 100 | |
| bo | The same `LEAVE` | **`REFUSED too_long`** |
| north | `CHECKIN 1 19000000 900` | `SLEEP 1 120000 …`, `HEAR 1 bo 1 1 vent 40` |
| north | `REPLY bo 1 1 done` | `SLEEP 1 …` |
| bo | The same `LEAVE` | **`REFUSED too_long`** |
| bo | `ASK north 1` | `DONE north 1 … done` |

The right answers are `TURN` and then `DONE`. NOTES.md says "A repeated `LEAVE` gets how its order stands", and README.md tells callers to repeat a request until it's answered. If bo's first reply was lost, all that he hears is a refusal, while the vents move.

Two more inputs get the same kind of answer:
- ann's urgent order is `DONE`, and the relay restarts with her `may_be_urgent` off. Her repeated `LEAVE` gets `REFUSED not_allowed`, where it should get `DONE`, as `ASK` does.
- With no restart, cy sends `CALL north 1 routine 5`, and then `CALL north 1 routine 500`. That gets `REFUSED too_long`, where it should get `WAITING`: "A call with the same number is taken for a repeat, whatever it asks for."

### For the owner to decide
I saw each of these. They keep to README.md and NOTES.md, but could hurt a user.

1. **A retry can undo a newer order.** ann leaves `vent 40`, and then bo leaves `vent 0`. ann's turn goes unanswered, and bo's order is `DONE`. At the next waking the controller hears `vent 40`, and bo isn't told. If it missed ann's first try, the vents end up at the older setting.
2. **One long order can shut out routine callers for days.** With readings of 400,000, ann leaves a routine order of 120 seconds that's good for 60 days. From the 4th waking, bo's 1-second call waits behind it and nobody talks until the 260th. At half an hour each, that's five days. An order's caller is never absent, so nothing frees the line.
3. **One low reading ends the waiting orders, even urgent ones.** A reading of 250,000 ended an urgent order that was good for three days as `battery`, though the next was 19,000,000. A reading of 0 also puts the shed to sleep for a day.
4. **An unanswered urgent order puts routine callers off for two wakings.** This is the open question in NOTES.md. A 1-second order took bo's 30-second turn away twice, though that had been paid for.
5. **A new key doesn't cancel what the old one left.** An order left under a stolen key is still sent after the key is changed. With the number 999999999999999, a thief also uses up the name.
6. **`over` doesn't mean that an order won't be sent.** An `ASK` that overtakes its `LEAVE` gets `ENDED north 1 over`. The order is then accepted and sent.
7. **An order can end as `unconfirmed` without being sent.** The relay restarted just before its turn, and the controller didn't check in again before UNTIL.
8. **A recorded datagram works from any address.** A copy of bo's `ASK`, sent from another socket, got how his order stood.
