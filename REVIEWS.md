# Reviews

## 2027-01-08, at e6bc46e
**I found no bug.** I tried these on the built server:
- **The controller:** about 12,000 random settings of taps, capacitors, trips, jams, source, load and band, with bands from 0.01 to 2 kV wide. It always came to rest, never went back to a setting, and broke none of rules 3, 4, 6, 7 and 9. The voltages agreed with a separate solution of the circuit, and following the reports always gave the poll. The ticket's cases that settle end as it says.
- **Input:** odd spellings of numbers for `band`, `source`, `load` and `reports`, lines of 256 and 257 bytes, stray bytes, a line that's cut short, and an HTTP request.
- **Callers:** a stranger's operate, a repeated one, one just after expiry, 30 callers setting bands at once, one who never reads, one who's silent, and a log of 600,000 reports (19 MB).
- **The server:** held up for 11 seconds, killed and restarted, and with ticks from a microsecond to years.

### For the owner to decide
Each of these keeps to README.md and NOTES.md, but could hurt a user. To settle is to wait 300 simulated seconds.

1. **Lowering the band can make the controller collapse a healthy line, and leave it so.** Send `source 116` and `load 20 0`, and settle: the line is healthy at 121.80 kV. Set the band to 31 to 32, and settle. The controller opens c1 and c2, and rests with the bus at 31.38 and the line `collapsing` at 117.56. Two taps lower, with all three capacitors closed, the bus is at 32.00 and the line is healthy at 121.53. NOTES.md settles this only for a capacitor that's opened after matching the taps, but here the taps are matched throughout. Should it lower a tap where opening a capacitor would start a collapse?
2. **It rests outside a narrow band that two moves would reach.** With `load 40 10` and a band of 33.05 to 33.35, the bus stays at 33.02, and no point says that the controller has given up. Closing c1 and lowering the group by hand gives 33.26. This adds to the first open question in NOTES.md.
3. **Matching the taps takes the bus out of a narrow band for good.** With that load and band, and taps 0, 1 and 0, the bus is in its band at 33.15. The controller lowers t2, and rests at 33.02. In a band of 33.18 to 33.22 it leaves 48 A circulating instead. This is the second open question, and the first half of it happens even in a band that's 0.3 kV wide.

These are settled in NOTES.md or README.md, and happen as they say:
- Anyone who can connect can black out the bus with three `trip` requests, even while another caller holds a transformer.
- A blank line closes the connection, and so ends its selections.
- The current limit is at rated voltage. Taps 0, 2 and 0 read 96 A at `source 200`, where a real current would be about 145 A.
- In a collapse the bus can rest over its band (33.98 kV), and matching the taps can end with the line collapsing (118.19 kV).
- Past the peak of an overloaded line, the controller doesn't lower a tap to lift the bus. With `source 200` and `load 319 7`, it rests at tap 8 with the line collapsing, though tap 4 gives a higher bus and a healthy line.
