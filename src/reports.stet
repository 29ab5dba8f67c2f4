// The numbered log of changes. Reading it removes nothing, so each caller goes at its own pace.
import shared_state { Table, Visitor }
import ./points { Point }
import ./refusal { Refusal }
import ./selections { Caller }

const max_kept = 100_000
const max_per_page = 500

// Why a point changed. A mechanism that's running its course is the `plant`.
pub type Cause = plant | controller | caller(Caller)

pub data Report { number: Int, seconds: Int, cause: Cause, point: Point }

pub data Page {
  reports: List<Report>,
  lost: Int,  // How many of those asked for were too old to be kept.
  latest: Int,
}

pub type Reports {
  kept: Table<Int, Report> = Table(),  // By number. A Queue lacks the claims that the proofs need.
  pub readonly latest: Size = 0,
  pub readonly history: ProofOnly<List<Report>> = proof_only([]),  // Every report so far.
}
  // **Rule 5.** Reports are numbered from 1 with no gaps, and the last 100,000 are kept.
  claim @history.size == @latest
  claim every at, report in @history { report.number == at + 1 }
  claim every number: Int {
    if max(@latest - 100_000, 0) < number <= @latest {
      @kept.get(number) == @history[number - 1]
    } else {
      @kept.get(number) is none
    }
  }

pub fn Reports.new() -> Reports { Reports {} }

pub fn Reports.visit(edit self, edit visitor: Visitor) { @kept.visit(edit visitor) }

pub fn Reports.add(edit self, seconds: Int, cause: Cause, take point: Point) {
  claim @latest == old @latest + 1
  claim @history == old @history + [Report { number: @latest, seconds, cause, point }]

  @latest += 1
  report = Report { number: @latest, seconds, cause, point }
  @history = proof_only(@history + [report])
  @kept.put(@latest, report)
  @kept.remove(@latest - max_kept)
}

pub fn Reports.add_all(edit self, seconds: Int, cause: Cause, changed: [Point]) {
  claim @continues(old self)
  claim @points_after((old self).latest) == changed

  for point in changed { @add(seconds, cause, point) }
}

// No report of the earlier log has been changed or forgotten.
pub spec fn Reports.continues(self, earlier: Reports) -> Bool {
  @latest >= earlier.latest and @history[..earlier.latest] == earlier.history
}

pub spec fn Reports.points_after(self, seen: Size) -> [Point] {
  @history[min(seen, @latest)..].map(report => report.point)
}

// The oldest reports whose numbers are above `seen`.
pub fn Reports.after(self, seen: Size) -> Page {
  claim fails == (seen > @latest)
  claim if succeeds {
    from = seen + result.lost
    result.latest == @latest
      and result.lost == max(@latest - 100_000 - seen, 0)
      and result.reports == @history[from..min(from + 500, @latest)]
  }

  if seen > @latest { fail Refusal.no_such_report }

  lost = max(@latest - max_kept - seen, 0)
  first = seen + lost + 1
  var reports = List<Report>()
  for number in first..min(first + max_per_page, @latest + 1) { reports.push(@kept.at(number)) }

  Page { reports, lost, latest: @latest }
}
