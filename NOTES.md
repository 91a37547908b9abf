# Notes

## Open questions
- **May an urgent caller spend the charge set aside for check-ins?** SPEC.md only forbids that to routine callers. Here nobody may, since a controller that dies in February can't be called at all. So a battery has three layers: check-ins at the bottom, then the emergency reserve, then spare charge. If a battery turns out weaker than expected, the spare charge goes first and then the reserve, and after that even urgent calls are turned away.
- **Who decides that a call is urgent?** Here the caller does, if the grower's config allows that caller to.

## Rules that must always hold
1. No conversation spends the charge set aside for check-ins through the end of storage.
2. Only urgent callers use the emergency reserve.
3. Urgent callers go first.
4. A repeated check-in is never charged twice or treated as a new waking, even after the relay restarts.
5. A controller is never told to stay awake for longer than its battery was charged for.
6. A caller's words reach a controller only in that caller's turn, and its answers reach only that caller.
7. A stranger can't check in, call or put a controller to sleep.
