import ./band { Band }
import ./group { Movers }
import ./mechanism { Direction }

// A station that has stood at these settings for a while, so a drop in its source is a fall.
fn station_at(taps: [Int; 3], closed: Size) -> Station {
  var station = Station {
    group: group.at_taps(taps),
    capacitors: capacitors.with_first_closed(closed),
  }

  for _ in 0..10 { station.advance() }
  station
}

fn Station.run(edit self, seconds: Size) {
  for _ in 0..seconds {
    @advance()
    @regulate()
  }
}

fn Station.taps(self) -> List<Int> {
  Unit.all.map(unit => Int(@group.mechanism(unit).destination()))
}

fn Station.taps_in_service(self) -> Set<Int> {
  Set.of(@group.in_service().map(unit => @taps()[Int(unit)]))
}

fn Station.take_out_first(edit self, count: Size) {
  for unit in Unit.all[..count] { @disturb(:trip(unit)) }
}

// ## The wait

test "the controller waits ten seconds, and starts again if the voltage comes back" {
  var station = Station()
  station.disturb(:source(145))
  station.run(10)
  station.disturb(:source(139))
  station.run(1)
  station.disturb(:source(145))
  station.run(10)
  expect station.taps() == [0, 0, 0]
  station.run(1)
  expect station.taps() == [-1, -1, -1]
}

test "a raise that's about to begin is dropped when the line collapses" {
  var station = Station { source: 130, demand: :fixed(Load { mw: 40, mvar: 0 }) }
  station.run(10)
  var healthy = copy station
  healthy.run(1)
  expect healthy.taps() == [1, 1, 1]

  // A capacitor is a move the same way, so it takes the raise's place with no new wait.
  station.disturb(:source(105))
  station.run(1)
  expect station.capacitors.mvar() == 5
  station.run(300)
  expect station.taps() == [0, 0, 0] and station.capacitors.mvar() == 15
}

test "a capacitor for a collapsing line has the usual wait" {
  var station = station_at([8; 3], closed: 0)
  station.disturb(:source(121))
  station.disturb(:load(:fixed(Load { mw: 43, mvar: 0 })))
  station.run(10)
  expect station.watch.is_collapsing() and station.capacitors.mvar() == 0
  station.run(1)
  expect station.capacitors.breaker(:c1) is :closed
}

test "a new band starts the ten seconds again only if it changes which way the bus should go" {
  var station = Station { demand: :fixed(Load { mw: 40, mvar: 10 }) }
  station.operate(:set_band(Band { low: 31, high: 32 }))
  station.run(10)

  var same = copy station
  same.operate(:set_band(Band { low: 30, high: 31 }))
  expect same.taps() == [0, 0, 0]
  same.run(1)
  expect same.taps() == [-1, -1, -1]

  station.operate(:set_band(Band { low: 34, high: 35 }))
  station.run(10)
  expect station.taps() == [0, 0, 0] and station.capacitors.mvar() == 0
  station.run(1)
  expect station.capacitors.mvar() == 5
}

test "the wait to match the taps runs on when a new band calls for a capacitor instead" {
  var station = station_at([1, 1, 0], closed: 0)
  station.disturb(:load(:fixed(Load { mw: 40, mvar: 10 })))
  station.run(10)
  expect station.wanted_move() == :step(:one(:t3), :raise)

  station.operate(:set_band(Band { low: 34, high: 35 }))
  station.run(1)
  expect station.taps() == [1, 1, 0] and station.capacitors.mvar() == 5
}

// ## What it means to come to rest

// Rule 6, for a station whose load and source are steady.
fn Station.expect_to_come_to_rest(edit self) {
  start = @setting()
  @expect_no_hunting(seconds: 600)
  @expect_no_movement(seconds: 60)
  @expect_those_out_of_service_at(start)
  if @group.in_service().is_empty() { expect @setting() == start } else { @expect_no_means_left() }
}

data Setting { taps: List<Int>, capacitor_mvar: Int }

fn Station.setting(self) -> Setting {
  Setting { taps: @taps(), capacitor_mvar: @capacitors.mvar() }
}

// It never goes back to a setting that it has left.
fn Station.expect_no_hunting(edit self, seconds: Size) {
  var settings: List<Setting> = [@setting()]
  for _ in 0..seconds {
    @run(1)
    settings.push(@setting())
  }

  settings.dedup()
  expect Set.of(settings).size == settings.size
}

fn Station.expect_no_movement(edit self, seconds: Size) {
  equipment = (@group, @capacitors)
  for _ in 0..seconds {
    @run(1)
    expect (@group, @capacitors) == equipment
  }
}

fn Station.expect_those_out_of_service_at(self, start: Setting) {
  for at, unit in Unit.all {
    expect @group.is_in_service(unit) or @taps()[at] == start.taps[at]
  }
}

// Each move that's called for needs an excuse.
fn Station.expect_no_means_left(self) {
  Band { low, high } = @controller.band
  if @voltages().bus < low {
    @expect_excused(@excuse_not_to_close())
    @expect_excused(@excuse_not_to_raise())
  }

  if @voltages().bus > high {
    @expect_excused(@excuse_not_to_open())
    @expect_excused(@excuse_not_to_lower())
  }

  if @taps_in_service().size > 1 { @expect_excused(@excuse_not_to_match()) }

  // A collapsing line gets every capacitor that the band has room for.
  if @watch.is_collapsing() and @capacitors.mvar() < 15 {
    expect @voltages_with(more_mvar: 5).bus > high
  }
}

type Excuse =
  | none_left
  | stuck
  | weak_line
  | would_lower_bus
  | step_would_cross_band
  | capacitor_would_cross_band

fn Station.expect_excused(self, excuse: Excuse?) {
  expect excuse is not none

  // The standard band is wider than any step, and than a capacitor on two transformers or three.
  if @controller.band == band.standard {
    expect excuse != :step_would_cross_band
    expect excuse != :capacitor_would_cross_band or @group.in_service().size == 1
  }
}

fn Station.excuse_not_to_close(self) -> Excuse? {
  if @capacitors.mvar() == 15 { return :none_left }
  if @voltages_with(more_mvar: 5).bus > @controller.band.high { return :capacitor_would_cross_band }
  none
}

fn Station.excuse_not_to_open(self) -> Excuse? {
  if @capacitors.mvar() == 0 { return :none_left }

  opened = @voltages_with(more_mvar: -5)
  if opened.incoming < 118.80 { return :weak_line }
  if opened.bus < @controller.band.low { return :capacitor_would_cross_band }
  none
}

fn Station.excuse_not_to_raise(self) -> Excuse? {
  if @taps_in_service() == Set.of([8]) { return :none_left }
  if @is_stuck() { return :stuck }
  if @voltages().incoming < 118.80 { return :weak_line }
  if @is_caught_between_taps() { return :step_would_cross_band }

  raised = @bus_after_step(:together, :raise)
  if raised < @voltages().bus { return :would_lower_bus }
  if raised > @controller.band.high { return :step_would_cross_band }
  none
}

fn Station.excuse_not_to_lower(self) -> Excuse? {
  if @taps_in_service() == Set.of([-8]) { return :none_left }
  if @is_stuck() { return :stuck }
  if @is_caught_between_taps() { return :step_would_cross_band }
  if @bus_after_step(:together, :lower) < @controller.band.low { return :step_would_cross_band }
  none
}

fn Station.excuse_not_to_match(self) -> Excuse? {
  if @is_stuck() { return :stuck }
  if @voltages().incoming < 118.80 { return :weak_line }
  if @is_caught_between_taps() { return :step_would_cross_band }
  none
}

fn Station.is_stuck(self) -> Bool {
  @group.in_service().any(unit => @group.mechanism(unit).drive() is :stuck)
}

// One of three is a tap nearer the band than the others, and a second would take the bus across it.
fn Station.is_caught_between_taps(self) -> Bool {
  [lowest, middle, highest] =
    @group.in_service().sorted_by(unit => @taps()[Int(unit)]) else return false
  taps = @taps()
  if taps[Int(highest)] - taps[Int(lowest)] != 1 { return false }

  Band { low, high } = @controller.band
  if taps[Int(middle)] == taps[Int(lowest)] {
    @voltages().bus < low and @bus_after_step(:one(middle), :raise) > high
  } else {
    @voltages().bus > high and @bus_after_step(:one(middle), :lower) < low
  }
}

// Tries it on a copy, so that it shares no forecast with the policy. The copy has no jams, since
// the controller can't know of one until it sticks.
fn Station.bus_after_step(self, movers: Movers, direction: Direction) -> grid.Reading {
  var trial = copy self
  for unit in Unit.all { trial.disturb(:free(unit)) }
  trial.carry_out(:step(movers, direction))
  for _ in 0..4 { trial.advance() }
  trial.voltages().bus
}

fn Station.voltages_with(self, more_mvar: Int) -> Voltages {
  grid.solve(@source, @load(), @capacitors.mvar() + more_mvar, @group.bank())
}

// ## Where it comes to rest

test "the controller stops raising when its own steps have pulled the line down" {
  // With every capacitor closed, this leaves the line 119.2 kV at tap 6, and 118.6 kV at tap 7.
  var station = Station { demand: :fixed(Load { mw: 145, mvar: 10 }) }
  expect station.voltages().incoming > 118.80
  station.expect_to_come_to_rest()
  expect station.watch.is_collapsing() and station.voltages().bus < 32.50
  expect station.taps() == [7, 7, 7]
}

test "the controller comes to rest across the ordinary range of sources and loads" {
  var station = Station()
  station.disturb(:source(each(120, 126, 132, 139, 150)))
  station.disturb(:load(:fixed(Load { mw: each(0, 40, 100), mvar: each(0, 8, 15, 40) })))
  station.expect_to_come_to_rest()
}

// Few random runs have the line at the edge of a collapse and the bus near its band.
test "the controller comes to rest on a weak line, wherever it starts" {
  start = station_at(each([5; 3], [8; 3], [7, 7, 6], [8, 7, 7], [6, 7, 8]), closed: each(0..=3))
  for source in 116..=124 by 2 {
    for load in [Load { mw: 10, mvar: 0 }, Load { mw: 43, mvar: 0 }, Load { mw: 30, mvar: 8 }] {
      var station = Station { ..start, source: grid.Kilovolts(source), demand: :fixed(load) }
      station.expect_to_come_to_rest()
    }
  }
}

test "in a low band on a weak line, the controller opens only spare capacitors, and comes to rest" {
  var start = station_at(each([4; 3], [8; 3], [8, 7, 7]), closed: 3)
  start.take_out_first(each(0..=2))
  start.group.set_jammed(:t3, each(true, false))
  start.operate(:set_band(Band { low: 30, high: each(30.05, 31) }))
  start.disturb(:load(:fixed(Load { mw: 20, mvar: 0 })))
  for hundredths in 11_400..=12_000 by 50 {
    // A new watch, so that the drop to this source doesn't count as a collapse.
    var station = Station { ..start, source: grid.Kilovolts.units(hundredths), watch: Watch() }
    var watched = copy station
    for _ in 0..300 {
      mvar = watched.capacitors.mvar()
      watched.run(1)
      expect watched.capacitors.mvar() >= mvar or watched.voltages().incoming >= 118.80
    }

    station.expect_to_come_to_rest()
  }
}

// Steps of 0.25 kV are fine enough that some of these leave the bus just outside its band, where a
// capacitor would carry it across.
test "the controller comes to rest on one transformer, even if it's stuck" {
  var start = station_at([each(0, 7); 3], closed: each(0, 3))
  start.take_out_first(2)
  start.group.set_jammed(:t3, each(true, false))
  start.carry_out(:step(:together, :raise))
  for hundredths in 10_800..=13_300 by 25 {
    var station = Station { ..start, source: grid.Kilovolts.units(hundredths) }
    station.disturb(:load(:fixed(Load { mw: 0, mvar: 0 })))
    station.expect_to_come_to_rest()
  }
}

// NOTES.md has this as a known limit.
test "a collapse keeps the capacitors closed, though one stuck transformer leaves the bus high" {
  var station = station_at([7; 3], closed: 3)
  station.take_out_first(2)
  station.disturb(:stick(:t3))
  station.carry_out(:step(:together, :raise))
  station.disturb(:source(112))
  station.disturb(:load(:fixed(Load { mw: 0, mvar: 0 })))
  station.expect_to_come_to_rest()
  expect station.watch.is_collapsing() and station.capacitors.mvar() == 15
  expect station.voltages() == Voltages { incoming: 118.69, bus: 33.98 }
}

test "the controller comes to rest on two transformers, one or none" {
  var start = station_at(each([0; 3], [1, 2, 0], [7, 7, 8]), closed: each(0, 3))
  start.take_out_first(each(1..=3))
  for source in [115, 121, 139, 160, 200] {
    for load in [Load { mw: 0, mvar: 0 }, Load { mw: 80, mvar: 30 }, Load { mw: 290, mvar: 0 }] {
      var station = Station { ..start, source: grid.Kilovolts(source), demand: :fixed(load) }
      station.expect_to_come_to_rest()
    }
  }
}

// These widths fall between what one transformer, the group and a capacitor do to the bus.
test "the controller comes to rest in a narrow band, wherever that lies" {
  var start = station_at(each([3; 3], [3, 4, 3], [4, 4, 3], [3, 5, 3], [3, 4, 5]), closed: 1)
  start.take_out_first(each(0..=2))
  start.disturb(:source(each(123, 131)))
  start.disturb(:load(:fixed(Load { mw: 40, mvar: 10 })))
  width = each(1, 16, 30, 55)
  for low in 3000..=3600 - width by 23 {
    var station = copy start
    ends = Band { low: grid.Kilovolts.units(low), high: grid.Kilovolts.units(low + width) }
    station.operate(:set_band(ends))
    station.expect_to_come_to_rest()
  }
}

test "the controller rests, even if matching the taps on a weak line takes the bus over its band" {
  var station = station_at([8, 8, 7], closed: 2)
  station.disturb(:source(115))
  station.disturb(:load(:fixed(Load { mw: 30, mvar: 0 })))
  station.run(45)
  expect station.capacitors.mvar() == 15 and not station.watch.is_collapsing()

  station.expect_to_come_to_rest()
  expect station.taps() == [7, 7, 7] and station.capacitors.mvar() == 15
  expect station.voltages() == Voltages { incoming: 120.34, bus: 33.20 }
}

test "on an overloaded line, no move of the controller's lowers a bus that's too low" {
  source: SourceKilovolts = each(190, 200)
  mvar: grid.Power = each(0, 7, 30)
  for mw in 280..=350 by 5 {
    var station = Station { source, demand: :fixed(Load { mw, mvar }) }
    var bus = station.voltages().bus
    for _ in 0..200 {
      station.run(1)
      if station.group.mechanism(:t1).drive() is not :idle { continue }
      expect station.voltages().bus >= bus
      bus = station.voltages().bus
    }

    station.expect_to_come_to_rest()
  }
}

// Steps of 0.25 kV are 0.06 kV at the bus, so some of these stop at each edge of the band.
test "under a steady load, the controller never undoes its own move" {
  load = each(Load { mw: 0, mvar: 0 }, Load { mw: 70, mvar: 25 }, Load { mw: 145, mvar: 10 })
  for hundredths in 11_500..=15_500 by 25 {
    var station = Station { source: grid.Kilovolts.units(hundredths), demand: :fixed(load) }
    var taps = List<Int>(), mvars = List<Int>()
    for _ in 0..200 {
      station.run(1)
      taps.push(station.taps()[0].abs())
      mvars.push(station.capacitors.mvar())
    }

    expect taps.is_sorted() and mvars.is_sorted()
  }
}

type Seconds = Int where 0 <= it <= 120
type Event = by_hand(Command) | disturb(Disturbance) | wait(Seconds)

fn expect_rest_after(events: [Event]) {
  var station = Station()
  for event in events {
    match event {
      :by_hand(command) => station.carry_out(command) catch _ {}
      :disturb(disturbance) => station.disturb(disturbance)
      :wait(seconds) => station.run(seconds)
    }
  }

  station.disturb(:load(:fixed(station.load())))
  if station.controller.mode is :manual { station.operate(:set_mode(:automatic)) }
  station.expect_to_come_to_rest()
}

test "the controller comes to rest, whatever happened before" (drawn: List<Event>) {
  events = each(drawn, drawn.filter(event => event is not :by_hand(:set_band(_))))
  expect_rest_after(events)

  // Most random runs soon lose a transformer, so try this one with all three too.
  expect_rest_after(events.filter(event => {
    event is not :disturb(:trip(_)) | :by_hand(:switch_transformer(_, _))
  }))
}

// ## Choosing between taps and capacitors

// The Mvar that reach the line's near end, either way. This comes from the measured voltages and
// the power flow equation for a reactance of 0.3 per unit, so it shares nothing with the policy.
fn Station.mvar_on_line(self, capacitor_mvar: Int) -> F64 {
  voltages = grid.solve(@source, @load(), capacitor_mvar, @group.bank())
  far = F64(@source.units) / 13_200.0
  near = F64(voltages.incoming.units) / 13_200.0
  active = F64(@load().mw) / 100.0 * (F64(voltages.bus.units) / 3300.0).powi(2)
  reactive = (((far * near).powi(2) - (0.3 * active).powi(2)).sqrt() - near * near) / 0.3
  100.0 * reactive.abs()
}

// Lets the controller make one move, if it has a choice of two.
fn Station.expect_the_better_move(edit self) {
  Voltages { incoming, bus } = @voltages()
  mvar = @capacitors.mvar()
  switched = if bus < 32.50 { mvar + 5 } else { mvar - 5 }
  if incoming < 118.80 or 32.50 <= bus <= 33.50 or not (0 <= switched <= 15) { return }

  // Anything closer is a tie, since the voltages are rounded and a capacitor changes them too.
  relief = @mvar_on_line(mvar) - @mvar_on_line(switched)
  if relief.abs() < 0.25 { return }

  @run(11)
  expect @capacitors.mvar() == if relief > 0.0 { switched } else { mvar }
  expect (@taps() == [0, 0, 0]) == (relief > 0.0)
}

test "the controller switches a capacitor just when the circuit shows that it relieves the line" {
  source: SourceKilovolts = each(125, 132, 139, 150, 160)
  closed = each(0..=3)
  out_of_service = each(0..=2)
  for mw in 0..=160 by 10 {
    for mvar in 0..=25 {
      var station = Station { source, demand: :fixed(Load { mw, mvar }) }
      station.capacitors = capacitors.with_first_closed(closed)
      station.take_out_first(out_of_service)
      station.expect_the_better_move()
    }
  }
}

test "over two days, the controller uses both taps and capacitors to keep the bus within 3%" {
  var station = Station(), taps = Set<Int>(), mvars = Set<Int>()
  for _ in 0..2 * 1440 {
    station.run(1)
    expect 32.01 <= station.voltages().bus <= 33.99 and not station.watch.is_collapsing()
    expect Unit.all.all(unit => station.group.circulating_amps(unit) == 0)
    taps.add(station.taps()[0])
    mvars.add(station.capacitors.mvar())
  }

  expect taps.size > 3 and mvars == Set.of([0, 5, 10, 15])
}
