# Notes

## Rules that must always hold
1. No conversation, even an urgent one, spends the charge set aside for check-ins through the end of storage.
2. Only urgent callers use the emergency reserve. A routine turn, even one given again, leaves it and the check-ins' charge whole.
3. Urgent callers go first. No routine caller has a turn while an urgent call waits at that shed.
4. A repeated check-in is never charged twice or treated as a new waking, even after the relay restarts.
5. A controller is never told to stay awake for longer than its battery was charged for. Nothing that a caller does keeps it awake past the AT that it was last given, or changes what its waking was charged.
6. A caller's words reach a controller only in that caller's turn, and its answers reach only that caller. But somebody who records datagrams can still:
   - read them all;
   - replay a caller's latest call or order, to get that caller's answers and news until the caller is next heard, or to keep its place;
   - replay any request about an order, to learn how it stands, and so its saved answer;
   - have a caller's words passed on again, during that call's turn;
   - get the words meant for a controller until its next check-in with a later CLOCK, by delivering a copy of a check-in before the original, in place of a lost one, or first after the relay restarts.
7. A stranger can't check in, call or put a controller to sleep.
8. An order is sent only in its own turn, and before its UNTIL. If its caller is told that it ended for any reason but `unconfirmed` or `over`, it was never sent and never will be, even across restarts.
9. An order gets no time or charge that a live call of its kind couldn't. Each of its turns is paid for by the waking that it's in.
10. An order is only sent once the relay has saved that its turn has begun, even if it's then late or never sent.
11. An order is never sent again once three of its full turns have run out or been cut off by a new waking, even across restarts.
12. A `CALL` or `LEAVE` whose number isn't new is never refused for what it asks.

## Other rules that a user would notice
- Check-ins are aimed at slots that are a whole number of intervals from the end of storage. They go on after it, with nothing set aside, and the relay warns of that when it starts.
- A battery has three layers: check-ins at the bottom, then the emergency reserve, then spare charge. If it turns out weaker than expected, the spare charge goes first and then the reserve, and after that even urgent calls are turned away.
- A caller decides that a call is urgent, if the config allows that caller to.
- The relay believes each new reading of a battery, even a higher one, so a fresh battery needs no setup. Only the shares that a waking releases go by the lower of its reading and the previous waking's, if that's saved. That includes the day's shares that begin a new season.
- A battery that can't pay for every slot skips the earliest ones, as few in a row as it can, but never sleeps much over a day. Nobody can talk to it until its check-ins are covered again.
- Spare charge is released to routine callers in even shares over the wakings that are left, and what isn't given out as turns is saved up. A season begins afresh with a day's shares, whenever more has to be set aside than at the last waking, as after a later `storage_ends`. Urgent callers aren't paced.
- A call counts against those shares once, and an order once for each try. After losing its turn it doesn't wait for shares again or use more of them, but still needs its place in the line, room in the waking and spare charge.
- A check-in gives a call all the seconds that it asked for, or none. One that's more than the battery can afford in the rest of the season is ended at the next waking.
- Among calls of one kind it's first come, first served, except that a short call may pass one that doesn't fit, until that one has missed three wakings.
- A routine call that's placed while the controller is awake waits for the next waking. An urgent one at once takes what's left of the routine turns and of its caller's own, up to its seconds, however little that is. If nothing is left, it waits too.
- Time that a caller gives up, by hanging up or by a new call that doesn't take that time itself, goes to the urgent calls that are waiting or got less than they asked for, apart from orders that are waiting for a later waking. So does the turn of a call that's ended when the relay starts. The oldest goes first, each up to its seconds, and each is told if its address is known. A new turn comes after the urgent ones that there already are.
- A turn with less than its call asked for is a short turn. If it runs out without a hang-up, its caller has lost a turn.
- A caller who loses a turn, to an urgent one, to a restart of the controller or because it was short, goes back to their old place in the line, with their full time. An order's full turn that's under way at a new waking isn't lost, but cut off.
- Any caller may call any shed, and has one call at a time for each. A new call replaces the old one, at the back of the line.
- A waiting caller who hasn't repeated their live `CALL` for 100 seconds when the controller wakes loses their place. A caller with a turn needn't repeat anything. One who loses a turn has 100 seconds again, and so has everyone after the relay restarts.
- When the relay starts, it ends every call whose caller has left the config, and every urgent one whose caller may no longer be urgent, even in mid-turn. It answers nobody until that's saved, along with what became of orders while it was down. If it can't save them it doesn't start, and any sheds that it got to keep their endings.
- A full turn is over even if the controller slept through it, as it may if its `SLEEP` was lost or its clock is faster than was learned. Its caller sees no answer, and can call again.
- Hanging up early lets the controller sleep sooner, by what no urgent call takes. The saving shows at its next check-in.
- A clock that seems more than a tenth fast or slow is taken to have been reset, and teaches nothing.
- Within a waking, a controller's address moves only for a check-in whose CLOCK is later than any heard for that waking. Any other copy moves nothing. After the relay restarts, the first copy that isn't `STALE` gives the address.
- A CLOCK is judged `STALE` against the first copy that was saved, and not one that got `REFUSED try_again`.
- A check-in counts as missed once it's a tenth of an interval late.
- A check-in or a call that can't be saved gets `REFUSED try_again`, and no turn is announced for it. The caller's earlier call still stands.
- An order is a call with its words attached, and all of the above holds for it, except that its caller is never absent. `CALL` and `LEAVE` share their numbers, and either is taken for a repeat of the other.
- A turn of an order has begun once its time has come, even if the relay was down or didn't know the controller's address. So an order that was never sent can be `unconfirmed`. A turn that was to begin at UNTIL or later never does.
- An order whose first or second full turn runs out unanswered, before its UNTIL, goes to the back of the line as a new call that has missed no wakings. Its next turn is at a later waking, even if it's urgent. A lost or short turn isn't one of its three, but a short one that's made up is, and so is a full one that runs out while the relay is down or can't send it.
- A turn that's cut off counts as if it had run out just before, even if the order hadn't been sent in it yet, so its next try needs shares again. The turn after it hasn't begun. One that's paused behind an urgent call isn't under way, and is lost. If the third is cut off, its caller is told at that waking.
- When an urgent order goes back in the line, every routine caller who has a turn loses it, and is told. That turn of a routine order hasn't begun. A late answer doesn't bring those turns back.
- If the relay is down or can't save at that moment, the routine turns are lost once it can, and any that have run out by then stay over.
- An order whose turn is interrupted by an urgent call, and goes on afterward, is sent again as it goes on.
- An order that expires while the relay is down gives up its time when the relay starts, and not as of its UNTIL.
- An order's ending, or its going back in the line, is saved before anybody is told of it, so setting the relay's clock back doesn't undo it. If it can't be saved, a request that would tell of it gets `REFUSED try_again`, and so does a `REPLY` whose answer can't be.
- `ASK`, and a `SAY` under an order's number, don't tell the relay a caller's address. After a restart, only a repeated `LEAVE` or `CALL` does.
- A repeat keeps its call's place and gives its caller's address, even if it asks for what a new call couldn't have. A new number that's refused does neither, and isn't used up.
- Once a caller has left an order, no reply to that number or an earlier one is passed on as an `ANSWER`.
- An order's expiry is announced to its caller only if the turns change with it.
- A `HANGUP` that overtakes its `LEAVE` makes that number `over`, as it does for a call.
