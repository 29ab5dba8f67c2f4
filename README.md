# Parallel transformer tap changers

A simulated substation for control room software to poll and command over TCP. At the end of a long 132 kV line, three transformers and three capacitors hold a bus at 33 kV while the load changes. Callers select a device before operating it, collect numbered change reports, and can make a mechanism stick halfway.

    stet build
    tmp/main --listen 127.0.0.1:9000

Add `--tick 100ms` to run the station ten times as fast. Selections and timeouts stay in real time. Nothing is saved, and there's no sign-in, so listen only where you trust everyone who can connect.

In another Bash terminal, this steps the group while one mechanism sticks:

    exec 3<>/dev/tcp/127.0.0.1/9000
    printf '%s\n' 'select controller' 'operate controller manual' \
      'stick t2' 'select group' 'operate group raise' >&3
    sleep 5; echo poll >&3; head -26 <&3

If the server has just started, the poll includes:

    t1.tap 1
    t1.drive idle
    t1.circulating_amps 12
    t2.tap 0.5
    t2.drive stuck
    t2.circulating_amps -24

## The protocol
A request is one line of up to 256 bytes, in either case. The reply is `ok`, perhaps with `name=value` fields, or `error CODE explanation`. If it has `lines=N`, then N more lines follow. src/refusal.stet lists the codes. The connection closes after a line that doesn't begin with a command, or a minute of silence.

| Request | What it does |
|-|-|
| `poll` | Replies `ok lines=N time=SECONDS latest=REPORT`, and then `POINT VALUE` for each point |
| `reports AFTER` | Replies `ok lines=N lost=COUNT latest=REPORT`, and then up to 500 reports numbered above AFTER, as `NUMBER SECONDS CAUSE POINT VALUE` |
| `select DEVICE` | Holds the device for this connection, and replies `ok expires_ms=10000 caller=NUMBER` |
| `operate DEVICE ACTION` | Uses up the selection, and starts the action if the station allows it |
| `cancel DEVICE` | Gives up the selection |
| `stick t1`, `free t1` | Jams a transformer's mechanism, so that it stops halfway through a step, or lets it finish |
| `load MW MVAR`, `load daily` | Fixes the load, in whole numbers from 0 to 500, or goes back to a daily curve that takes 24 minutes |
| `source KV` | Sets the voltage at the far end of the line, from 0 to 200.00 |

| Device | Actions |
|-|-|
| `t1`, `t2`, `t3`, or `group` for all three | `raise`, `lower` |
| `c1`, `c2`, `c3` | `close`, `open` |
| `controller` | `automatic`, as it starts, or `manual`. The other devices obey callers only in manual mode |

| Point | Values |
|-|-|
| `source.kv`, `incoming.kv`, `bus.kv` | At the line's far end, at its near end, and after the transformers |
| `incoming.state` | `healthy`, `collapsing` |
| `load.mode`, `load.mw`, `load.mvar` | `daily` or `fixed`, and what's drawn at 33 kV |
| `controller.mode` | `automatic`, `manual` |
| `t1.tap` | -8 to 8, with a half while it's between two |
| `t1.drive` | `idle`, `raising`, `lowering`, `stuck` |
| `t1.circulating_amps` | Positive for a transformer that's above the group's mean |
| `c1.breaker` | `open`, `closed` |

Each change of a point is a report, whose cause is `plant`, `controller` or `caller-NUMBER`. To follow the station, poll once, ask for the reports after its `latest`, and from then on for those after the last that you got. The last 100,000 are kept, and `lost` counts any that you asked for too late. Numbers start again when the server does, so poll after reconnecting.

## The station
- **Taps** are 1.25% each, and a step takes 4 seconds. A capacitor is 5 Mvar, and switches at once.
- **Circulating current** is 72 A for each tap that a transformer is from the group's mean, and its limit is 100 A. A step is refused if the limit could be passed, in whatever order the moving mechanisms finish or stick.
- **The controller** holds the bus between 32.5 and 33.5 kV, and acts once it has wanted the same thing for 10 seconds. It switches a capacitor if that leaves the line less reactive power to carry, and otherwise steps the taps together. If one means has run out, it uses the other. It also brings mismatched taps back together, and leaves the taps alone while one is stuck.
- **The incoming voltage is collapsing** if it's under 118.8 kV or has fallen by over 6.6 kV in 10 seconds, and for 30 seconds afterward. The controller then starts no raise and opens no capacitor. Try `source 110`, or `load 145 10` to see the controller's own steps pull the line down.

## What's proved, and what's tested
These are proved of the state that the connections share:
- An operate gets through just when that caller holds an unexpired selection of that device, and it ends the selection. If it's accepted, that device is given that command, and no other device is given any. If it's refused, the station doesn't change.
- No other request commands a device, and nor does the controller in manual mode.
- Only a select gives a selection. Two callers never hold the same device, or the group and one of its transformers.
- Circulating current never passes 100 A, and no two transformers are ever three taps apart, whatever is moving or stuck.
- The controller starts no raise while `incoming.state` is `collapsing`.

These are only tested:
- The circuit's voltages, that the current agrees with Ohm's law, and that safe steps are allowed.
- That the controller makes the right choices, holds the voltage and comes to rest.
- That a selection lasts 10 seconds, and that a collapse is noticed as described above. Each rule is proved by itself, but not that it's given the right times and readings.
- That reports are complete and in order.
- Reading requests and writing replies, that each request is made with its own connection's number and the current time, and that a free device can be selected.

The program's own code is proved not to overflow or index out of range, apart from counts such as the seconds and reports so far. Those are checked as it runs. So are a few stated assumptions, such as that voltages stay under 250 kV and that the controller only chooses commands that can be carried out.

## The code
In src/, **talk** and **protocol** handle a connection. **state** is what connections share: the **selections**, the **reports** of changed **points**, and the **station**. That has a circuit (**grid**, **demand**), equipment (**group**, **mechanism**, **capacitors**) and automation (**collapse**, **policy**, **controller**).
