# Reviews
Each describes the program at the commit that it names. The bug below has since been fixed and the questions settled, and NOTES.md has today's rules.

## 2027-01-08, at e6bc46e
**I found no bug.** I tried these on the built server:
- **The controller:** about 12,000 random settings of taps, capacitors, trips, jams, source, load and band, with bands from 0.01 to 2 kV wide. It always came to rest, never went back to a setting, and broke none of rules 3, 4, 6, 7 and 9. The voltages agreed with a separate solution of the circuit, and following the reports always gave the poll. The ticket's cases that settle end as it says.
- **Input:** odd spellings of numbers for `band`, `source`, `load` and `reports`, lines of 256 and 257 bytes, stray bytes, a line that's cut short, and an HTTP request.
- **Callers:** a stranger's operate, a repeated one, one just after expiry, 30 callers setting bands at once, one who never reads, one who's silent, and a log of 600,000 reports (19 MB).
- **The server:** held up for 11 seconds, killed and restarted, and with ticks from a microsecond to years.

### For the owner to decide
Each of these keeps to README.md and NOTES.md, but could hurt a user. To settle is to wait 300 simulated seconds.

1. **Lowering the band can make the controller collapse a healthy line, and leave it so.** Send `source 116` and `load 20 0`, and settle: the line is healthy at 121.80 kV. Set the band to 31 to 32, and settle. The controller opens c1 and c2, and rests with the bus at 31.38 and the line `collapsing` at 117.56. Two taps lower, with all three capacitors closed, the bus is at 32.00 and the line is healthy at 121.53. NOTES.md settles this only for a capacitor that's opened after matching the taps, but here the taps are matched throughout. Should it lower a tap where opening a capacitor would start a collapse?
2. **It rests outside a narrow band that two moves would reach.** With `load 40 10` and a band of 33.05 to 33.35, the bus stays at 33.02, and no point says that the controller has given up. Closing c1 and lowering the group by hand gives 33.26. This adds to the first open question in NOTES.md.
3. **Matching the taps takes the bus out of a narrow band for good.** With that load and band, and taps 0, 1 and 0, the bus is in its band at 33.15. The controller lowers t2, and rests at 33.02. In a band of 33.18 to 33.22 it leaves 48 A circulating instead. This is the second open question, and the first half of it happens even in a band that's 0.3 kV wide.

These are settled in NOTES.md or README.md, and happen as they say:
- Anyone who can connect can black out the bus with three `trip` requests, even while another caller holds a transformer.
- A blank line closes the connection, and so ends its selections.
- The current limit is at rated voltage. Taps 0, 2 and 0 read 96 A at `source 200`, where a real current would be about 145 A.
- In a collapse the bus can rest over its band (33.98 kV), and matching the taps can end with the line collapsing (118.19 kV).
- Past the peak of an overloaded line, the controller doesn't lower a tap to lift the bus. With `source 200` and `load 319 7`, it rests at tap 8 with the line collapsing, though tap 4 gives a higher bus and a healthy line.

## 2027-01-08, at 0a82e76
**I found one small bug.** The review above looked mostly at where the station comes to rest, so I tried what happens on the way, on the built server:
- **Timing:** the controller's delay, both collapse limits to 0.01 kV, a sliding source, a wavering load, and four days of the daily load in each of seven bands, on one, two and three transformers.
- **Commands in the middle of steps:** about 700,000 random steps, opens and closes, among jams, trips and changes of mode, of which 26,000 were accepted. Each reply agreed with a separate model, no refusal changed a point, and the current never passed 96 A.
- **Connections:** 3,000 at once, 20,000 in turn, a full server, a reset, a half close, slow typing, 2,000 pages asked for at once, and a bad line after good ones. A flood of five million reports held up another caller by 0.1 seconds at most.
- **Starting:** bad ticks, a port that's in use, and README.md's example.

### Bug
1. **The controller acts after 9 seconds, and not 10.**
   - **Input:** start the server, change nothing, and send `reports 0` after 90 simulated seconds.
   - **Right answer:** the bus leaves its band at second 72, so the step should start at second 82. README.md says that the controller "acts once it has wanted the same thing for 10 seconds".
   - **What it did:** `25 72 plant bus.kv 33.51` is followed by `29 81 controller t1.drive lowering`. All 23 moves of the first 1,500 seconds come after 9 seconds. So do steps in a row: with `load 40 10` and `source 150`, one ends at second 14 and the next starts at 23.
   - After a caller's change the reports do show 10, but the real wait is from 9 to 10. At the default tick with `load 40 10`, I sent `source 135` just before a tick, and `source 139` 9.25 seconds later. That dip should move nothing, but the controller closed c1, which put the bus over its band at 33.66.

### For the owner to decide
Each of these keeps to README.md and NOTES.md, but could hurt a user.

1. **A load that wavers by 1 Mvar can stop the controller altogether.** Send `source 129`, and then `load 40 0` and `load 40 1` in turn, every 5 simulated seconds. For 600 seconds the bus stays under its band, at 31.84 and 31.72, with the line healthy, and the controller never moves. With either load alone, the bus is in its band within 30 seconds. One load calls for a tap and the other for a capacitor, so it never wants "the same thing" for 10 seconds. A developer who plays back a noisy load could meet this. Should the 10 seconds run for as long as the bus stays on one side of its band?
2. **The controller raises the taps during a steady slide that's just too slow to count as a collapse.** Send `load 60 20`, wait 100 simulated seconds, and then lower the source by 0.6 kV each second. The line is still `healthy` after falling by over 9 kV in 20 seconds, and the controller starts a raise, 6 seconds before the line goes under 118.8 kV. That's as NOTES.md defines a collapse. Should a longer fall count too?

I also saw these, which need no decision:
- With t2 stuck, the controller leaves all the taps alone, as README.md says, and the daily load takes the bus from 31.12 to 33.94 kV.
- Past the peak of an overloaded line, lowering first takes the bus further over its band. From tap 6 with `source 200`, `load 331 0` and a band of 30 to 30.1, it goes from 30.11 to 30.15, and ends in the band eight taps later.
- A caller who hangs up, reconnects and selects the same device at once got `selected_by_other` 3 times in 10,000. The next try always worked.
