test "a move crosses the band only if it's outside both before and after" {
  expect standard.is_crossed(32.49, 33.51) and standard.is_crossed(33.51, 32.49)

  outside: Reading = each(32.49, 33.51)
  end: Reading = each(32.50, 33.50)
  expect not standard.is_crossed(outside, end) and not standard.is_crossed(end, outside)
  expect not standard.is_crossed(outside, outside)
}
