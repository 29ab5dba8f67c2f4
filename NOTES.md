# Notes

## Open questions
SPEC.md leaves these open. Each has the answer that the program gives today.

- **When is the incoming voltage "collapsing"?** When it's under 90% of its rating, or has fallen by more than 5% of its rating within 10 seconds, and until neither has been so for 30 seconds.
- **What stops in a collapse?** The controller starts no raise of any tap. A step that has begun still finishes, since stopping would leave it between taps. The controller may still close capacitors, which relieve the line, and an operator may still raise taps by hand.
- **Who is a caller?** One TCP connection. There's no sign-in, so anyone who can reach the port can select and operate.
- **Does an operate that the plant refuses use up the selection?** Yes, so that a repeated command can't take effect later by surprise.
- **Does making a mechanism stick need a selection?** No. Like the load and the source voltage, it's something that happens to the plant, and not a command to it.

## Rules that must always hold
1. My operate command works only while I hold an unexpired selection of that device, and it works once.
2. While I hold a device, no other caller can select or operate it, even through the group.
3. The current circulating between the transformers never passes its limit, even if a mechanism sticks halfway.
4. The controller never starts to raise a tap while the incoming voltage is collapsing.
5. I never miss a change without being told: reports are numbered in order with no gaps, and following them gives me what a poll would.
6. Under a steady load the controller comes to rest, with the voltage in its band if it has the means. It never hunts.
