# Parallel transformer tap changers

A simulated substation for control room software to poll and command over TCP. At the end of a long 132 kV line, three transformers and three capacitors hold a bus at 33 kV while the load changes. Callers select a device before operating it, collect numbered change reports, and can set the voltage band, make a mechanism stick halfway or trip a transformer.

    stet build
    tmp/main --listen 127.0.0.1:9000

Add `--tick 100ms` to run the station ten times as fast. Selections and timeouts stay in real time. Nothing is saved, and there's no sign-in, so listen only where you trust everyone who can connect.

In another Bash terminal, this steps the group while one mechanism sticks:

    exec 3<>/dev/tcp/127.0.0.1/9000
    printf '%s\n' 'select controller' 'operate controller manual' \
      'stick t2' 'select group' 'operate group raise' >&3
    sleep 5; echo poll >&3; head -31 <&3

If the server has just started, the poll includes:

    t1.tap 1
    t1.drive idle
    t1.circulating_amps 12
    t1.breaker closed
    t2.tap 0.5
    t2.drive stuck
    t2.circulating_amps -24

## The protocol
A request is one line of up to 256 bytes, in either case. The reply is `ok`, perhaps with `name=value` fields, or `error CODE explanation`. If it has `lines=N`, then N more lines follow. src/refusal.stet lists the codes. The connection closes after a line that's too long or doesn't begin with a command, or after a minute of silence. Its selections end with it, but a caller who reconnects at once may find its old selection still held for a moment, and should try again.

| Request | What it does |
|-|-|
| `poll` | Replies `ok lines=N time=SECONDS latest=REPORT run=NAME`, and then `POINT VALUE` for each point |
| `reports AFTER NAME`, `reports AFTER` | Replies `ok lines=N lost=COUNT latest=REPORT run=NAME`, and then up to 500 reports numbered above AFTER, as `NUMBER SECONDS CAUSE POINT VALUE` |
| `select DEVICE` | Holds the device for this connection, and replies `ok expires_ms=10000 caller=NUMBER` |
| `operate DEVICE ACTION` | Uses up the selection, and starts the action if the station allows it |
| `cancel DEVICE` | Gives up the selection |
| `stick t1`, `free t1` | Jams a transformer's mechanism, so that it stops halfway through a step, or lets it finish |
| `trip t1` | Opens a transformer's breaker at once, even the last. It needs no selection and ends none, and a step that has begun goes on |
| `load MW MVAR`, `load daily` | Fixes the load, in whole numbers from 0 to 500, or goes back to a daily curve that takes 24 minutes |
| `source KV` | Sets the voltage at the far end of the line, from 0 to 200.00 |

| Device | Actions |
|-|-|
| `t1`, `t2`, `t3` | `raise`, `lower`, and `open` or `close` for its breaker |
| `group` | `raise`, `lower`, which move those in service. Selecting it holds all three |
| `c1`, `c2`, `c3` | `close`, `open` |
| `controller` | `automatic`, as it starts, `manual`, or `band LOW HIGH`. The other devices obey callers only in manual mode, except to work a transformer's breaker or to step one that's out of service |

| Point | Values |
|-|-|
| `source.kv`, `incoming.kv`, `bus.kv` | At the line's far end, at its near end, and after the transformers |
| `incoming.state` | `healthy`, `collapsing` |
| `load.mode`, `load.mw`, `load.mvar` | `daily` or `fixed`, and what's drawn at 33 kV |
| `controller.mode` | `automatic`, `manual` |
| `controller.low_kv`, `controller.high_kv` | The ends of the band, which start at 32.50 and 33.50 |
| `t1.tap` | -8 to 8, with a half while it's between two |
| `t1.drive` | `idle`, `raising`, `lowering`, `stuck` |
| `t1.circulating_amps` | Positive for a transformer that's above the mean of those in service |
| `t1.breaker`, `c1.breaker` | `open`, `closed`. A transformer is *in service* while its breaker is closed, as it starts |

Each change of a point is a report, whose cause is `plant`, `controller` or `caller-NUMBER`. To follow the station, poll once, ask for the reports after its `latest`, and from then on for those after the last that you got. The last 100,000 are kept, and `lost` counts any that you asked for too late.

Numbers start again when the server does, so each start has a new run name, of up to 32 lowercase letters and digits. Send it with your number. Any other NAME is refused with `other_run`. Without a NAME, an AFTER above 0 is refused with `run_needed` until that connection has had an `ok` to a `poll` or a `reports`. After either refusal, poll and start again.

## The station
- **Taps** are 1.25% each, and a step takes 4 seconds. A capacitor is 5 Mvar, and switches at once.
- **Circulating current** is 72 A for each tap that a transformer is from the mean of those in service, and its limit is 100 A. A step or a close is refused if the limit could be passed, in whatever order the moving mechanisms finish or stick.
- **Opening or closing a transformer** is refused with the first of these that applies: `already_so`, `moving` for its own mechanism, `stuck` for a close, `last_in_service` for an open, and `circulating_limit` for a close.
- **Out of service,** a transformer carries 0 A, and its tap affects no voltage. Its holder may step it with no current limit, to line it up before closing, and it can still stick. The controller doesn't step it, match it or wait for it, and never works these breakers.
- **The transformers' reactance** is 0.1 per unit with three in service, 0.15 with two and 0.3 with one. With none, `bus.kv` is 0.00, `incoming.kv` equals the source, the controller does nothing, and a group step in manual mode is refused with `none_in_service`.
- **The controller** holds the bus in its band, which includes both ends. It switches a capacitor if that leaves the line less reactive power to carry, and otherwise steps the taps together. If one means has run out, it uses the other. It also brings mismatched taps back together, and leaves the taps alone while one in service is stuck.
- **It waits 10 seconds before each move.** A raise or a closed capacitor is a move *up*, and a lower or an opened capacitor is a move *down*. It has a turn each second. The wait begins at the first turn at which it wants a move one way, and 10 seconds later it makes the move that it wants then. The wait starts again only after it moves, wants nothing, wants the other way or has been in manual mode, so two capacitors in a row are 11 seconds apart.
- **The band** is set in either mode, as in `operate controller band 31.5 32.5`, and lasts through changes of mode. Both ends are in kV from 30.00 to 36.00, with LOW under HIGH. Other numbers are `bad_number`, and too few or too many are `bad_arguments`, which both leave the selection in place. The present band is `already_so`. Setting it moves nothing by itself, and the controller's 10 seconds run on if it still wants a move the same way.
- **One move can be wider than the band:** a capacitor on one transformer, or even a tap in a band of under about 0.5 kV. The controller switches no capacitor, and starts no step of the group, that would take `bus.kv` from under its band to over it, or the reverse. It uses the other means if it may, and otherwise rests outside the band. In a band of under about 0.15 kV, it can also rest with one transformer a tap from the other two. NOTES.md has examples.
- **On an overloaded line, a raise can lower the bus.** The controller starts no raise of the group that would leave `bus.kv` reading lower, and closes a capacitor instead, or rests. Try `source 200` and `load 319 7`. It never lowers a tap to lift the bus, so if the taps are already past the peak, it can rest under a band that a lower tap would reach.
- **A weak line can need its capacitors.** The controller opens none that would leave `incoming.kv` reading under 118.80. It lowers a tap instead if it may, and otherwise rests over its band. An operator may open any capacitor.
- **The incoming voltage is collapsing** if it's under 118.8 kV or has fallen by over 6.6 kV in 10 seconds, and for 30 seconds afterward. The controller then starts no raise and opens no capacitor. With the bus in its band, it closes the first open capacitor if the bus would still be in the band, and does that before matching taps. Try `source 110`, or `load 145 10` to see the controller's own steps pull the line down.

## What's proved, and what's tested
These are proved, within the limits that follow the list. The numbers are those of the rules in NOTES.md.

**Selecting and operating (1 and 2)**
- A select succeeds just when nobody else holds that equipment, and gives that caller that device for 10 seconds. Nothing else gives a selection, and nothing ends one early but its holder's operate or cancel, or the end of its connection.
- Two callers never hold the same device, or the group and one of its transformers. No caller's operate commands what another holds. A selection doesn't hold off the controller, or anyone's `trip`, `stick` or `free`.
- An operate is accepted just when that caller holds an unexpired selection of that device and the station allows the command. That device is then given that command, and no other is given any. If it's refused, the station doesn't change. Either way, the selection is over.
- The station allows a change to the other mode. In manual mode, it also allows switching a capacitor to its other state, and a step whose mechanisms are at rest, have a tap to go to and can't pass the current limit. A group step moves just those in service, and needs at least one. A step of one that's out of service needs no manual mode, and has no current limit.
- The only requests that command a device are `operate` and `trip`. In manual mode, the controller commands none.
- No two connections get the same number. Each select, cancel and operate reaches these rules with its own connection's number and a fresh reading of the clock, and is refused just if they refuse it.

**Transformers' breakers (8)**
- A breaker changes only by its holder's operate, or by a `trip` of that transformer, which always leaves it open. No operate takes the last transformer out of service.
- In either mode, the station allows opening one just when it's not moving and another is in service. It allows closing one just when it's at rest on a tap and the current limit can't be passed.

**The band (10 and 11)**
- The band changes only by an operate from the caller who holds `controller`, and then to exactly what was asked. That caller may set any valid band but the present one. Setting it changes no mode and commands no equipment, and a change of mode leaves it alone.
- Its low end is always under its high end, and both are from 30.00 to 36.00 kV.

**Mechanisms and circulating current (3)**
- Circulating current is 72 A for each tap from the mean of those in service, and 0 A out of service. It never passes 100 A, and no two in service are ever three taps apart, whatever is opened, closed, tripped, moving or stuck. This is the current at rated voltage, so above that voltage a real one could pass 100 A.
- A mechanism moves only as time passes, only toward its destination, and by at most half a tap a second. Unless it's stuck, each second brings it a second nearer to arriving. A stuck one stays put, and only a `free` request ends a jam.

**Collapse (4)**
- The incoming voltage is read at the start, and then once each simulated second. The line is marked collapsing just when one of the last 30 readings was under 118.8 kV, or over 6.6 kV below one of the ten before it.
- The controller starts no raise while it's so marked, and so none while the line is under 118.8 kV. A raise that has already begun goes on.

**Reports (5)**
- Reports are numbered from 1 with no gaps, and never change. A page holds the first 500 above AFTER that are among the last 100,000, or all of those if there are fewer, and `lost` is exactly how many it skipped.
- The points from before any change, with the reports since then applied in order, are the points after it.
- A request that names another run gets no reports, and nor does a bare number above 0 on a connection where no `poll` or `reports` has yet succeeded. Any other gets its page, unless AFTER is past the latest report.

**The controller (6, 7, 9, 12 and 13)**
- It never steps a transformer that's out of service, and does nothing with none in service. The taps, mechanisms and group below are those in service.
- It has one turn each simulated second. It moves just when it has wanted a move the same way at that turn and the ten before, with no move or spell in manual mode among them. It then makes the move that it wants in that second. No request shortens that wait, and none but a change of mode restarts it by itself.
- It opens no capacitor in a collapse, or that would leave the line under 118.80 kV.
- While the bus is under its band, the controller lowers no tap and opens no capacitor, and the reverse while it's over. Inside the band, it closes a capacitor only in a collapse, and that leaves the bus in the band. With the taps matched, it does nothing else there.
- It switches no capacitor that takes the bus from under its band to over it, or the reverse.
- With the taps matched and at rest, it starts no move that would take the bus across its band or out of it. A step that matches the taps can do either.
- In a collapse, with the bus in its band and each mechanism at rest or stuck, it chooses the first open capacitor whenever the band has room for it.
- It starts no raise of the group that would leave the bus reading lower.
- Whatever it chooses can be carried out.
- With the bus out of its band and every mechanism at rest, it chooses a move toward the band if one is left. These don't count: a raise or an opened capacitor in a collapse, an opened capacitor that would leave the line under 118.80 kV, a raise of the group that would lower the bus, and a move that would cross the band without evening out the taps.

Each of the controller's rules is about one move, judged by where it would leave the voltages at that second's load and source. They don't promise that the bus reaches its band, or that the controller's own steps keep the line out of a collapse. NOTES.md has examples of both.

The proofs begin at a parsed request and end at the values that a reply is written from. They take the circuit's voltages as given, and wouldn't see new code that replaced the whole state. These are only tested:
- Reading requests and writing replies, including which code a refusal has, that each point shows the right value, and that a poll's points and its `latest` are from one moment. Three callers' replies are compared with a plain model.
- The circuit's voltages, the daily load, and that 72 A a tap agrees with Ohm's law.
- That the station's seconds keep to `--tick` without drifting, and that a step takes 4 of them.
- That the controller matches the taps, and that where it has a choice, it picks a capacitor just when the circuit shows that it relieves the line.
- That it comes to rest and never hunts. From drawn histories, with any number in service, in narrow bands, and on weak and overloaded lines, it never returns to a setting that it has left.
- That each start has a new run name, and that replies carry it. It's 128 random bits, so a repeat is only vanishingly unlikely. A display is followed through drawn restarts and reconnections.
- Each report's time and cause, and that none repeats a point's value.
- That a connection that's stopped by a panic or a memory limit releases its selections.

The program's own code is proved not to overflow or index out of range, apart from counts such as the seconds and reports so far. Those are checked as it runs, and so is the assumption that voltages stay under 250 kV.

## The code
In src/, **talk** and **protocol** handle a connection, and **run** names this start of the server. **state** is what connections share: the **selections**, the **reports** of changed **points**, and the **station**. That has a circuit (**grid**, **demand**), equipment (**group**, **mechanism**, **breaker**, **capacitors**) and automation (**band**, **collapse**, **policy**, **controller**). **rules** has the terms that the claims about the station use.
