expect parse("  POLL ") == :poll
expect parse("source 118.8") == :disturb(:source(118.80))
expect parse("load daily") == :disturb(:load(:daily))
expect parse("load 500 0") == :disturb(:load(:fixed(Load { mw: 500, mvar: 0 })))
expect parse(each("poll now", "source", "load 1 2 3")) fails :bad_arguments
expect parse(each("", "hello")) fails :unknown_command
expect parse([0xff]) fails :unknown_command

test "a number that's malformed or out of range is refused" {
  number = each("-1", "501", "200.01", "1.234", "nan", "x", "99999999999999999999999")
  expect parse(each("source {number}", "load {number} 0", "load 0 {number}")) fails :bad_number
}

expect parse("select T3") == :select(:transformers(:one(:t3)))
expect parse("cancel group") == :cancel(:transformers(:together))
expect parse("select t4") fails :unknown_device
expect parse("operate t2 lower") == :operate(:step(:one(:t2), :lower))
expect parse("operate t2 close") == :operate(:switch_transformer(:t2, :closed))
expect parse(each("operate group open", "operate group close")) fails :unknown_action
expect parse("operate t2 closed") fails :unknown_action
expect parse("operate c1 raise") fails :unknown_action
expect parse("stick group") fails :unknown_device
expect parse("TRIP T2") == :disturb(:trip(:t2))
expect parse(each("trip group", "trip c1", "trip controller")) fails :unknown_device
expect parse(each("trip", "trip t1 t2")) fails :bad_arguments

expect parse("Operate Controller BAND 30 36") == :operate(:set_band(Band { low: 30, high: 36 }))
expect parse("operate t1 band") fails :unknown_action
expect parse(each("operate t1 band 31 32", "operate controller manual 31 32")) fails :bad_arguments

test "a band has two numbers from 30 to 36, in order" {
  wrong =
    each("29.99 33", "33 36.01", "34 32", "33 33.00", "low 34", "32 nan", "32.001 33", "-31 33")
  expect parse("operate controller band {wrong}") fails :bad_number
  expect parse("operate controller band {each("", "32", "x", "32 33 34")}") fails :bad_arguments
}

test "any band is read as it was written" (asked: Band) {
  expect parse("operate controller band {asked.low} {asked.high}") == :operate(:set_band(asked))
}

expect parse("reports 0") == :reports(0, none)
expect parse("reports 3 Ab1") == :reports(3, "ab1")
expect parse("reports -1") fails :bad_number

test "a page says how many reports were lost" {
  run = Run()
  expect reports_reply(Page { reports: [], lost: 3, latest: 7 }, run)
    == "ok lines=0 lost=3 latest=7 run={run.name}\n"
}
