// Each report's time is its number, to show that the two stay together.
fn log_of(count: Size) -> Reports {
  var log = Reports()
  for number in 1..=count { log.add(number, :plant, Point { name: "a", value: "b" }) }
  log
}

fn Page.runs(self, first: Int, last: Int) -> Bool {
  @reports.map(report => (report.number, report.seconds))
    == List.filled_by(last - first + 1, i => (first + i, first + i))
}

test "reports come a page at a time, up to the latest" {
  log = log_of(501)
  expect log.after(0).runs(1, 500) and log.after(500).runs(501, 501)
  expect log.after(501) == Page { reports: [], lost: 0, latest: 501 }
  expect log.after(502) fails :no_such_report
  expect log_of(0).after(0) == Page { reports: [], lost: 0, latest: 0 }
}

test "a caller who falls behind is told how many reports were lost" {
  log = log_of(100_003)
  expect [0, 2, 3, 4].map(seen => log.after(seen).lost) == [3, 1, 0, 0]
  expect log.after(0).runs(4, 503) and log.after(3).runs(4, 503) and log.after(4).runs(5, 504)
  expect log.after(100_001).runs(100_002, 100_003)
}
