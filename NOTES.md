# Notes

## Open questions
- **Should the controller hold back a lower that would leave the line under 118.80 kV?** Where the capacitors supply more than the load draws, lowering a tap lowers the line a little too. Send `source 115.25` and `load 20 0`, let it settle, and set the band to 30 to 31. It opens c1, which leaves 118.86 kV, and then lowers to tap 2. It rests with the bus in its band at 30.70, and the line collapsing at 118.62. I allow that, since the rules for when it may step were to stay as they are. Holding back would leave the bus over its band instead.

## Settled rules
- **The incoming voltage is "collapsing"** when it's under 90% of its rating, or has fallen by more than 5% of its rating within 10 seconds, and until neither has been so for 30 seconds. That's judged from one reading a second, so it misses a shorter dip, and a fall from a peak that lasted less than a second. A slower slide, such as 0.6 kV a second, isn't a collapse until the line is under 90%, so the controller may raise the taps during it.
- **In a collapse, the controller starts no raise of any tap.** A step that has begun still finishes, since stopping would leave it between taps, and so does a stuck one that's freed. The controller may still close capacitors, which relieve the line, and an operator may still raise taps by hand.
- **The controller opens no capacitor in a collapse,** even if the bus then rests over its band. On one transformer that's stuck at tap 7.5, with all three capacitors closed, `source 112` and `load 0 0`, it rests with the bus at 33.98 kV and the line at 118.69 kV.
- **The controller may rest outside a narrow band,** even where the far tap is nearer or two moves would reach it. With `load 40 10` and a band of 33.30 to 33.35, the bus rests at 33.02, though a raise would leave it at 33.40.
- **Matching the taps may take the bus out of a narrow band for good,** and in a very narrow one the controller may rest with one transformer a tap apart. With `load 40 10` and taps 0, 1 and 0, the bus is at 33.15. A band of 33.10 to 33.20 ends with the taps matched at 33.02. A band of 33.18 to 33.22 leaves them as they are, with 48 A circulating.
- **A caller is one TCP connection.** There's no sign-in, so anyone who can reach the port can select and operate, and can keep a device for good by selecting it again.
- **An operate that the plant refuses uses up the selection,** so that a repeated command can't take effect later by surprise.
- **Making a mechanism stick or tripping a breaker needs no selection.** Like the load and the source voltage, it's something that happens to the plant, and not a command to it. So anyone can also free a mechanism that another caller holds, which lets it move.
- **A selection doesn't hold off the controller.** Manual mode does, but another caller can end that while I hold a transformer, unless I hold `controller` too.
- **Circulating current is worked out at rated voltage,** so it depends only on the taps of those in service. Two taps from the other two reads 96 A at `source 0`, and also at `source 200`, where a real current would be about 145 A.

## Rules that must always hold
1. My operate command works only while I hold an unexpired selection of that device, and it works once.
2. While I hold a device, no other caller can select or operate it, even through the group.
3. The current circulating between the transformers never passes its limit, whatever is opened, closed, tripped or stuck.
4. The controller never starts to raise a tap while the incoming voltage is collapsing.
5. I never miss a change without being told, even across a restart: reports are numbered in order with no gaps, and following them gives me what a poll would. A request that names another run gets no reports, and nor does a bare old number on a connection that hasn't been told the run.
6. With any transformers in service, under a steady load the controller comes to rest, with the voltage in its band if it has the means. A raise that would lower the bus isn't a means, and nor is lowering a tap to lift it. Nor is a capacitor that would take the bus from under its band to over it, or the reverse, and it never switches one. The same goes for a step that would cross the band, unless it evens out mismatched taps. A capacitor that rule 13 keeps closed isn't a means either. It never hunts. A capacitor that it closes with the bus in its band leaves the bus in its band.
7. The controller never starts a raise of the group that would lower the bus. Raising all that are in service, even just one, is a raise of the group.
8. A transformer's breaker changes only by its holder's operate or by a trip, and no operate ever takes the last transformer out of service.
9. The controller never steps a transformer that's out of service, and does nothing with none in service.
10. The band changes only by an operate from the caller who holds `controller`, and then to exactly what was asked.
11. The band's low end is always under its high end, and both are from 30.00 to 36.00 kV.
12. The controller moves just when it has wanted a move the same way for 10 full seconds: never sooner, and never later. A raise or a closed capacitor is a move up, and a lower or an opened capacitor is a move down.
13. The controller never opens a capacitor that would leave the incoming voltage under 118.80 kV, at that second's load and source.

## Other rules that a user would notice
- Selecting a device that you already hold starts its 10 seconds again, and still allows just one operate.
- A caller may hold several devices, and loses them all when its connection ends.
- An operate with a misspelled device or action isn't a command to the plant, and leaves the selection in place.
- A band's `bad_arguments` and `bad_number` come before `not_selected`. No other device knows `band`, so it's `unknown_action` there, or `bad_arguments` with any numbers.
- `other_run` and `run_needed` come after `bad_arguments` and `bad_number`, and before `no_such_report`. Both keep the connection and its selections.
- A group step starts all the mechanisms in service or none. A transformer that's closed during the step doesn't join it.
- Holding `group` keeps others from a transformer's breaker, but to work it I have to select that transformer too.
- A stuck transformer whose breaker is closed counts as in service, so the other two may both be opened.
- A close and a step that are refused with `circulating_limit` have the same explanation: "that could push circulating current past its limit".
- With none in service, the capacitors stay as they were, and `load.mw` and `load.mvar` still show what would be drawn. Picking the load up again can count as a collapse, and so can losing a transformer.
- Switching a capacitor or the controller to the state that it's already in is refused. Sticking or freeing a mechanism twice isn't.
- A jam doesn't show in any point until the mechanism sticks, and doesn't stop a close before then. It lasts until it's freed.
- The line's reactive power, which decides between a tap and a capacitor, is worked out at rated voltage. It includes what the transformers absorb, which is 10 Mvar at 100 MW.
- The incoming voltage is sampled at the start, and then once a simulated second, just before the controller's turn, so `incoming.state` can lag by that long.
- The controller matches taps in the direction that the bus needs, or if it needs neither, toward the majority of three or the lower of two. If that would take a raise, it waits until any collapse is over.
- One transformer catching up evens out the taps, and so may take the bus across its band, unless it would only change which of three is a tap from the other two.
- The controller looks at the band once a simulated second, so one that's set and set back within a second doesn't restart its 10 seconds.
- The controller wants nothing while a mechanism is moving, even a capacitor in a collapse, so its next wait can begin in the second that the step ends. One that's stuck or out of service doesn't hold it up.
- Matching the taps and supporting a collapsing line have the same wait as any other move that way. So a collapse in the last second of a wait for a raise can close a capacitor at once.
- The controller may raise the group if `bus.kv` would read the same. Holding back a raise doesn't mark the line as collapsing. One transformer catching up with the others, and an operator's raise, may lower the bus.
- If the server is held up, the station runs as fast as it can until it has made up the seconds that it missed.
