const ann = Caller(1)
const bob = Caller(2)
const t1: Device = :transformers(:one(:t1))
const t2: Device = :transformers(:one(:t2))
const whole_group: Device = :transformers(:together)

test "a selection passes to another caller at the very moment that it expires" {
  start = Clock.monotonic()
  var selections = Selections()
  selections.select(ann, t1, start)
  expect selections.select(bob, t1, start + 10s - 1us) fails :selected_by_other
  expect selections.use_up(ann, t1, start + 10s) fails :not_selected
  selections.select(bob, t1, start + 10s)
  selections.use_up(bob, t1, start + 20s - 1us)
}

test "the group and its transformers exclude each other, but only between callers" {
  now = Clock.monotonic()
  var selections = Selections()
  selections.select(ann, t1, now)
  selections.select(bob, t2, now)
  expect selections.select(each(ann, bob), whole_group, now) fails :selected_by_other

  selections.release_all(bob)
  selections.select(ann, whole_group, now)
  expect selections.select(bob, t2, now) fails :selected_by_other
  expect selections.use_up(ann, t2, now) fails :not_selected
}

test "selecting twice doesn't earn two operations" {
  now = Clock.monotonic()
  var selections = Selections()
  for _ in 0..2 { selections.select(ann, t1, now) }
  selections.use_up(ann, t1, now)
  expect selections.use_up(ann, t1, now) fails :not_selected
}
