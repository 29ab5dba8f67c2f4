# Notes

## Rules that must always hold
The comments in src/ refer to these by number.

1. An operate works only while its caller holds an unexpired selection of that device, and it works once.
2. While one caller holds a device, no other can select or operate it, even through the group.
3. The current circulating between the transformers never passes its limit, whatever is opened, closed, tripped or stuck.
4. The controller never starts to raise a tap while the incoming voltage is collapsing.
5. A caller never misses a change without being told, even across a restart. Reports are numbered in order with no gaps, and following them gives what a poll would. A request that names another run gets no reports, and nor does a bare old number on a connection that hasn't been told the run.
6. Under a steady load the controller comes to rest without hunting, and rests outside its band only if it has no means left. A *means* is a move that the other rules allow, up from under the band or down from over it. So that it has nothing to take back, none of its moves takes the bus across the band or out of it, unless that evens out mismatched taps.
7. The controller never starts a raise of the group that would lower the bus. Raising all that are in service, even just one, is a raise of the group.
8. A transformer's breaker changes only by its holder's operate or by a trip, and no operate ever takes the last transformer out of service.
9. The controller never steps a transformer that's out of service, and does nothing with none in service.
10. The band changes only by an operate from the caller who holds `controller`, and then to exactly what was asked.
11. The band's low end is always under its high end, and both are from 30.00 to 36.00 kV.
12. The controller moves just when it has wanted a move the same way for 10 full seconds: never sooner, and never later. A raise or a closed capacitor is a move *up*, and a lower or an opened capacitor is a move *down*.
13. The controller never opens a capacitor in a collapse, or one that would leave the incoming voltage under 118.80 kV at that second's load and source.

## Other rules that a user would notice

### Selections
- Selecting a device that you already hold starts its 10 seconds again, so you can keep it for good. It still allows just one operate.
- A caller may hold several devices.
- Only `operate` and `cancel` need a selection. Nothing else ends one early but the end of its connection.
- Holding `group` keeps others from a transformer's breaker, but to work it you have to select that transformer too.
- Manual mode holds off the controller, but another caller can end it while you hold a transformer, unless you hold `controller` too.

### Refusals
- A band's `bad_arguments` and `bad_number` come before `not_selected`. No other device knows `band`, so it's `unknown_action` there, or `bad_arguments` with any numbers.
- `other_run` and `run_needed` come after `bad_arguments` and `bad_number`, and before `no_such_report`. Both keep the connection and its selections.
- Opening or closing a transformer is refused with the first of these that applies: `already_so`, `moving` for its own mechanism, `stuck` for a close, `last_in_service` for an open, and `circulating_limit` for a close.
- Asking for the present mode, band or state of a capacitor is `already_so`. Sticking or freeing a mechanism twice isn't refused.
- A close and a step that are refused with `circulating_limit` have the same explanation: "that could push circulating current past its limit".

### The equipment
- A group step starts all the mechanisms in service or none. A transformer that's closed during the step doesn't join it.
- A jam lasts until it's freed. It doesn't show in any point until the mechanism sticks, and doesn't stop a close before then.
- A stuck transformer whose breaker is closed counts as in service, so the other two may both be opened.
- A step that has begun goes on through a trip.
- Out of service, a transformer carries 0 A, and its tap affects no voltage. Its holder may step it with no current limit, to line it up before closing, and it can still stick.
- The transformers' reactance is 0.1 per unit with three in service, 0.15 with two and 0.3 with one.
- With none in service, `bus.kv` is 0.00, `incoming.kv` equals the source, and a group step in manual mode is `none_in_service`. The capacitors stay as they were, and `load.mw` and `load.mvar` still show what would be drawn.
- If the server is held up, the station runs as fast as it can until it has made up the seconds that it missed.

### Collapse
- The incoming voltage is read at the start, and then once a simulated second, just before the controller's turn. So `incoming.state` can lag by a second, and a shorter dip or peak is missed.
- A slide of 0.6 kV a second isn't a collapse until the line is under 118.80 kV, so the controller may raise the taps during it.
- Losing a transformer can count as a collapse, and so can picking the load up again after none was in service.
- In a collapse, a raise that has begun still finishes, and so does a stuck one that's freed. An operator may still raise taps, and open any capacitor.
- In a collapse with the bus in its band, the controller closes the first open capacitor if the bus would still be in the band, and does that before matching taps.

### The controller's moves
- The band includes both its ends, and lasts through changes of mode. Setting it moves nothing by itself.
- The line's reactive power, which decides between a tap and a capacitor, is worked out at rated voltage. It includes what the transformers absorb, which is 10 Mvar at 100 MW.
- It matches taps in the direction that the bus needs, or if it needs neither, toward the majority of three or the lower of two. If that would take a raise, it waits until any collapse is over.
- It leaves the taps alone while one in service is stuck, and doesn't match one that's out of service.
- One transformer catching up *evens out* the taps, unless it would only change which of three is a tap from the other two.
- It may raise the group if `bus.kv` would read the same. Holding back a raise doesn't mark the line as collapsing. One transformer catching up with the others, and an operator's raise, may lower the bus.

### The controller's wait
- It has one turn each simulated second. The wait begins at the first turn at which it wants a move one way, and 10 seconds later it makes the move that it wants then.
- The wait starts again only after it moves, wants nothing, wants the other way or has been in manual mode. So two capacitors in a row are 11 seconds apart, and a band that's set and set back between two turns changes nothing.
- It wants nothing while a mechanism is moving, even a capacitor in a collapse, so its next wait can begin in the second that the step ends. One that's stuck or out of service doesn't hold it up.
- Matching the taps and supporting a collapsing line have the same wait as any other move that way. So a collapse in the last second of a wait for a raise can close a capacitor at once.

### Known limits of the controller
- **It may lower the taps even if that takes a barely healthy line under 118.80 kV.** Where the capacitors supply more than the load draws, lowering a tap lowers the line a little too. Send `source 115.25` and `load 20 0`, let it settle, and set the band to 30 to 31. It opens c1, lowers to tap 2, and rests with the bus at 30.70 and the line collapsing at 118.62.
- **In a collapse it may rest over its band.** On one transformer that's stuck at tap 7.5, with all three capacitors closed, `source 112` and `load 0 0`, the bus stays at 33.98 and the line at 118.69.
- **On an overloaded line, it may rest under a band that a lower tap would reach.** Past some tap a raise lowers the bus, as with `source 200` and `load 319 7`, and it never lowers a tap to lift the bus.
- **It may rest outside a band that's narrower than one move,** even where the far side is nearer or two moves would reach it. That can be a capacitor on one transformer, or a tap in a band of under about 0.5 kV. With `load 40 10` and a band of 33.30 to 33.35, the bus rests at 33.02, though a raise would leave it at 33.40.
- **Matching the taps may take the bus out of a narrow band for good,** and in one of under about 0.15 kV it may leave one transformer a tap apart. With `load 40 10` and taps 0, 1 and 0, the bus is at 33.15. A band of 33.10 to 33.20 ends with the taps matched at 33.02. A band of 33.18 to 33.22 leaves them as they are, with 48 A circulating.
