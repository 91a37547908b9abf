# Notes

## Rules that must always hold
1. No conversation, even an urgent one, spends the charge set aside for check-ins through the end of storage.
2. Only urgent callers use the emergency reserve. A routine turn, even one given again, leaves it and the check-ins' charge whole.
3. Urgent callers go first. No routine caller has a turn while an urgent call waits at that shed.
4. A repeated check-in is never charged twice or treated as a new waking, even after the relay restarts.
5. A controller is never told to stay awake for longer than its battery was charged for. Nothing that a caller does keeps it awake past the AT that it was last given, or changes what its waking was charged.
6. A caller's words reach a controller only in that caller's turn, and its answers reach only that caller. But somebody who records datagrams can still:
   - read them all;
   - replay a caller's latest call or order, to get that caller's answers and news until the caller is next heard, or to keep its place;
   - replay any request about an order, to learn how it stands, and so its saved answer;
   - have a caller's words passed on again, during that call's turn;
   - get the words meant for a controller until its next check-in with a later CLOCK, by delivering a copy of a check-in before the original, in place of a lost one, or first after the relay restarts.
7. A stranger can't check in, call or put a controller to sleep.
8. An order is sent only in its own turn, and before its UNTIL. If its caller is told that it ended for any reason but `unconfirmed` or `over`, it was never sent and never will be, even across restarts.
9. An order gets no time or charge that a live call of its kind couldn't. Each of its turns is paid for by the waking that it's in.
10. An order is only sent once the relay has saved that its turn has begun, even if it's then late or never sent.
11. An order is never sent again once three of its full turns have run out or been cut off by a new waking, even across restarts.
12. A `CALL` or `LEAVE` whose number isn't new is never refused for what it asks.

## Other rules that a user would notice
These add to README.md.

### Check-ins and clocks
- Check-ins are aimed at slots that are a whole number of intervals from the end of storage, and one counts as missed once it's a tenth of an interval late. They go on after the end, with nothing set aside, and the relay warns of that when it starts.
- A clock that seems more than a tenth fast or slow is taken to have been reset, and teaches nothing.
- A CLOCK is judged `STALE` against the first copy that was saved, and not one that got `REFUSED try_again`.

### The battery and its shares
- If a battery turns out weaker than expected, the spare charge goes first and then the reserve. A call that's more than it can afford in the rest of the season is ended at the next waking, even if it's urgent.
- A battery that can't pay for every slot skips the earliest ones, as few in a row as it can. Nobody can talk to it until its check-ins are covered again.
- A season begins with a day's shares, which also go by the lower of two readings. It begins afresh whenever more has to be set aside than at the last waking, as after a later `storage_ends`.

### The line
- Among calls of one kind it's first come, first served, except that a short call may pass one that doesn't fit, until that one has missed three wakings. An order that goes back for another try has missed none.
- A waiting caller who hasn't repeated their live `CALL` for 100 seconds when the controller wakes loses their place. A caller with a turn needn't repeat anything. One who loses a turn has 100 seconds again, and so has everyone after the relay restarts.

### Turns
- Time is freed by a hang-up, by a new call that doesn't take its caller's old turn itself, and by a call that's ended when the relay starts. Of the urgent calls that may have it, the oldest goes first, each up to its seconds, and a new turn comes after the urgent ones that there already are. The controller sleeps sooner by what's left, and the saving shows at its next check-in.
- A turn that its caller doesn't give up ends in one of three ways:
  - It *runs out*, if it's a full turn, which includes a short one that has been made up. That's so even if the relay was down or couldn't send an order in it, or if the controller slept through it because its `SLEEP` was lost or its clock is fast.
  - It's *cut off*, if it's an order's full turn that's under way at a new waking, even if the order hadn't been sent in it yet. The turn after it hasn't begun. If it was the order's third, its caller is told at that waking.
  - Otherwise it's *lost*, to an urgent call, to a new waking or because it was short. One that's paused behind an urgent call isn't under way, so a new waking doesn't cut it off. The call goes back to its old place, with its full time. It doesn't wait for shares again or use more of them, but still needs its place in the line, room in the waking and spare charge.
- When an urgent order goes back in the line, every routine caller who loses a turn is told, and that turn of a routine order hasn't begun. A late answer doesn't bring those turns back. If the relay is down or can't save at that moment, they're lost once it can, and any that have run out by then stay over.

### Orders
- A turn of an order has begun once its time has come, even if the relay was down or didn't know the controller's address. So an order that was never sent can be `unconfirmed`. A turn that was to begin at UNTIL or later never does.
- An order whose turn is interrupted by an urgent call, and goes on afterward, is sent again as it goes on.
- An order's expiry is announced to its caller only if the turns change with it. One that expires while the relay is down gives up its time when the relay starts, and not as of its UNTIL.
- Once a caller has left an order, no reply to that number or an earlier one is passed on as an `ANSWER`.

### Addresses
- After the relay restarts, the first check-in that isn't `STALE` gives the controller's address, and a repeated `CALL` or `LEAVE` gives a caller's. `ASK`, and a `SAY` under an order's number, never do.
- A repeat keeps its call's place and gives its caller's address, even if it asks for what a new call couldn't have. A new number that's refused does neither, and isn't used up.

### Saving and starting
- A check-in, a call or an order's answer that can't be saved gets `REFUSED try_again`. No turn is announced for it, and the caller's earlier call still stands.
- An order's ending, or its going back in the line, is saved before anybody is told of it, so setting the relay's clock back doesn't undo it. If it can't be saved, a request that would tell of it gets `REFUSED try_again`.
- When the relay starts, the calls that its config forbids are ended even in mid-turn. It answers nobody until that's saved, along with what became of orders while it was down. If it can't save them it doesn't start, and any sheds that it got to keep their endings.
