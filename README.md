# Parallel transformer tap changers

This server simulates a substation, so that developers of control room software have something to poll and command over TCP. Callers select a device before they operate it, collect numbered reports of what changed, and can cause faults to see how their software copes.

## The station
At the end of a long 132 kV line, three transformers in parallel feed a 33 kV *bus*, which supplies the load. A transformer is *in service* while its breaker is closed.

- A **tap** is one of the fixed positions along a transformer's winding, 1.25% apart. Raising the taps normally lifts the bus's voltage, and draws more from the line. A mechanism takes 4 seconds to step from one tap to the next.
- **Circulating current** flows wastefully between transformers that are on different taps. It's 72 A for each tap that a transformer is from the mean of those in service. A step or a close is refused if it could take that past 100 A, in whatever order the mechanisms finish or stick.
- Three **capacitors** of 5 Mvar each lift both the bus and the line when they're closed. They switch at once.
- The **controller** holds the bus within a range of voltages, called its *band*. When it has wanted to move the same way for 10 seconds, it switches a capacitor if that leaves the line less reactive power to carry, and otherwise steps the taps together. If one of those has run out, it uses the other. It also brings mismatched taps back together.
- The line is **collapsing** if its incoming voltage is under 118.80 kV or has fallen by over 6.6 kV in 10 seconds, and for 30 seconds afterward. The controller then starts no raise, since that would pull the line down further.

NOTES.md has the exact rules, and the cases where the controller can't reach its band.

## Try it
Run this in Bash. It starts the server, takes manual control, and raises all three transformers while t2 sticks halfway. It then polls, collects the reports, and stops the server.

    stet build
    tmp/main --listen 127.0.0.1:9000 &
    sleep 1
    exec 3<>/dev/tcp/127.0.0.1/9000
    printf '%s\n' 'load 40 10' 'select controller' 'operate controller manual' \
      'stick t2' 'select group' 'operate group raise' >&3
    sleep 5
    printf '%s\n' 'poll' 'reports 0' >&3
    head -53 <&3
    kill $!

Here are the replies, with some lines left out. Your times and run name may differ.

    ok
    ok expires_ms=10000 caller=1
    ok
    ok
    ok expires_ms=10000 caller=1
    ok
    ok lines=25 time=6 latest=20 run=4010d85d8a19459501c9b1993d486af9
    ...
    t1.tap 1
    t1.drive idle
    t1.circulating_amps 12
    t1.breaker closed
    t2.tap 0.5
    t2.drive stuck
    t2.circulating_amps -24
    ...
    ok lines=20 lost=0 latest=20 run=4010d85d8a19459501c9b1993d486af9
    1 0 caller-1 load.mode fixed
    2 0 caller-1 controller.mode manual
    3 0 caller-1 t1.drive raising
    ...
    10 2 plant t2.drive stuck
    ...

To see a collapse, send a fresh server `source 110`, or send `load 145 10` and watch the controller's own steps cause one. Add `--tick 100ms` to run the station ten times as fast, while selections and timeouts stay in real time. The server exits with 2 for a bad option, and with 1 if it can't listen.

Nothing is saved, and there's no sign-in, so listen only where you trust everyone who can connect.

## The protocol
A *caller* is one TCP connection. A request is one line of up to 256 bytes, in upper or lower case. The reply is `ok`, perhaps with `name=value` fields, or `error CODE explanation`. If it has `lines=N`, then N more lines follow.

| Request | What it does |
|-|-|
| `poll` | Replies `ok lines=N time=SECONDS latest=REPORT run=NAME`, and then `POINT VALUE` for each point |
| `reports AFTER NAME`, `reports AFTER` | Replies `ok lines=N lost=COUNT latest=REPORT run=NAME`, and then up to 500 reports numbered above AFTER, as `NUMBER SECONDS CAUSE POINT VALUE` |
| `select DEVICE` | Holds the device for this connection, and replies `ok expires_ms=10000 caller=NUMBER` |
| `operate DEVICE ACTION` | Uses up the selection, and starts the action if the station allows it |
| `cancel DEVICE` | Gives up the selection |
| `stick t1`, `free t1` | Jams a transformer's mechanism, so that it stops halfway through a step, or lets it finish |
| `trip t1` | Opens a transformer's breaker at once, even if it's the last in service |
| `load MW MVAR`, `load daily` | Fixes the load, in whole numbers from 0 to 500, or goes back to a daily curve that takes 24 minutes |
| `source KV` | Sets the voltage at the far end of the line, from 0 to 200.00 |

| Device | Actions |
|-|-|
| `t1`, `t2`, `t3` | `raise`, `lower`, and `open` or `close` for its breaker |
| `group` | `raise`, `lower`, which move those in service. Selecting it holds all three |
| `c1`, `c2`, `c3` | `close`, `open` |
| `controller` | `automatic`, as it starts, `manual`, or `band LOW HIGH`. Both ends are in kV from 30.00 to 36.00, with LOW under HIGH |

Taps and capacitors obey callers only in manual mode. In either mode you can set the band, work a transformer's breaker, or step one that's out of service.

| Point | Values |
|-|-|
| `source.kv`, `incoming.kv`, `bus.kv` | At the line's far end, at its near end, and after the transformers |
| `incoming.state` | `healthy`, `collapsing` |
| `load.mode`, `load.mw`, `load.mvar` | `daily` or `fixed`, and what's drawn at 33 kV |
| `controller.mode` | `automatic`, `manual` |
| `controller.low_kv`, `controller.high_kv` | The ends of the band, which start at 32.50 and 33.50 |
| `t1.tap` | -8 to 8, with a half while it's between two |
| `t1.drive` | `idle`, `raising`, `lowering`, `stuck` |
| `t1.circulating_amps` | Positive for a transformer that's above the mean of those in service |
| `t1.breaker`, `c1.breaker` | `open`, `closed`. Transformers start closed, and capacitors open |

### Following the reports
Each change of a point is a report, whose cause is `plant`, `controller` or `caller-NUMBER`. To follow the station, poll once, ask for the reports after its `latest`, and from then on for those after the last that you got. The last 100,000 are kept, and `lost` counts any that you asked for too late.

Numbers start again when the server does, so each start has a new run name, of up to 32 lowercase letters and digits. Send it with your number. Any other NAME is refused with `other_run`. Without a NAME, an AFTER above 0 is refused with `run_needed` until that connection has had an `ok` to a `poll` or a `reports`. After either refusal, poll and start again.

### Errors
| What happened | Codes |
|-|-|
| The connection is closing | `server_full`, `line_too_long`, `unknown_command`, or `idle` after a minute of silence |
| The request is badly written, and any selection stays | `bad_arguments`, `bad_number`, `unknown_device`, `unknown_action` |
| The reports can't be given | `other_run`, `run_needed`, `no_such_report` |
| You don't hold the device | `selected_by_other`, `not_selected` |
| The station refused, and the selection is used up | `automatic_mode`, `already_so`, `moving`, `stuck`, `end_of_range`, `none_in_service`, `last_in_service`, `circulating_limit` |

Selections end with their connection. If you reconnect at once, your old one may still be held for a moment, so try again.

## What's proved
The compiler proves these for every input.

- **Selections.** Two callers never hold the same equipment. An operate is accepted just when its caller holds an unexpired selection and the station allows the command. It works once, and commands only that device.
- **Circulating current** never passes 100 A, whatever is moving, stuck or tripped.
- **Mechanisms** move only toward the tap that they were sent to, and a stuck one stays put until it's freed.
- **A transformer's breaker** changes only by its holder's operate or by a trip. No operate opens the last one in service.
- **The band** is always valid, and changes only to what the holder of `controller` asks for.
- **Reports** are numbered with no gaps and never change. Applying them to an earlier poll's points gives the present ones, and `lost` is exact. A request that names another run gets none.
- **A collapse** is declared just when the readings show one. The controller then starts no raise and opens no capacitor.
- **The controller's wait** is exactly 10 seconds. It does nothing in manual mode, and never steps a transformer that's out of service.
- **The controller's moves** are toward the band when the bus is outside it. With the mechanisms at rest, it chooses one whenever its rules leave one. From matched taps at rest, no move takes the bus across the band or out of it. It starts no raise of the group that would lower the bus, and opens no capacitor that would leave the line under 118.80 kV.
- **The program's own code** never overflows or indexes out of range, apart from counts such as the seconds so far. Those are checked as it runs, and so is the assumption that voltages stay under 250 kV.

The proofs have limits:
- Each of the controller's rules is about one move, at that second's load and source. They don't promise that the bus reaches its band, or that the line stays healthy. Raising the taps can collapse the line, and so can lowering them when it's barely healthy.
- The circuit's voltages are taken as given. Circulating current is worked out at rated voltage, so it reads 96 A at `source 200` where a real one would be about 145 A.
- A selection holds off only other callers' selects and operates. It doesn't stop the controller, or anyone's `trip`, `stick` or `free`.
- The proofs begin at a parsed request, and end at the values that a reply is written from. They wouldn't see new code that replaced the whole state.

## What's only tested
- Requests are read and replies are written correctly, with the right codes and the right value for each point. A poll's points and its `latest` are from one moment.
- The circuit's voltages and the daily load are right, and 72 A a tap agrees with Ohm's law.
- The station's seconds keep to `--tick`, and a step takes 4 of them.
- The controller comes to rest under a steady load, and never *hunts*, which is to go back to a setting that it has left. It matches the taps, and prefers a capacitor just when that relieves the line.
- Each report has the right time and cause, and none repeats a point's value.
- Each start has a new run name, which the replies carry. It's 128 random bits, so a repeat is possible but vanishingly unlikely.
- A connection that's stopped by a panic or a memory limit releases its selections.

## The code
| Modules in src/ | Their job |
|-|-|
| main, run, talk, protocol, refusal | Start the server, name the run, and handle each connection |
| state, selections, reports, points | Hold what the connections share |
| station, device | Put the station together, and define its commands |
| grid, demand | Solve the circuit, and vary its load |
| group, mechanism, breaker, capacitors | Simulate the equipment |
| policy, controller, way, band, collapse | Choose the controller's move, and time it |
| rules | Define the terms that the claims about the station use |

A module's tests are beside it. src/main.tests and src/scenes/ run the whole server on a simulated network, and test/run.stet runs the built one. To check a change, run `stet prove --thorough` and `stet test --thorough --scripts`.
