// The numbered log of changes. Reading it removes nothing, so each caller goes at its own pace.
import shared_state { Queue, Visitor }
import ./points { Point }
import ./refusal { Refusal }
import ./selections { Caller }

const max_kept = 100_000
const max_per_page = 500

// Why a point changed. A mechanism that's running its course is the `plant`.
pub type Cause = plant | controller | caller(Caller)

pub data Report { number: Int, seconds: Int, cause: Cause, point: Point }

pub data Page {
  reports: List<Report>,
  lost: Int,  // How many of those asked for were too old to be kept.
  latest: Int,
}

pub type Reports { kept: Queue<Report> = Queue(), pub readonly latest: Size = 0 }

pub fn Reports.new() -> Reports { Reports {} }

pub fn Reports.visit(edit self, edit visitor: Visitor) { @kept.visit(edit visitor) }

pub fn Reports.add(edit self, seconds: Int, cause: Cause, take point: Point) {
  claim @latest == old @latest + 1

  @latest += 1
  @kept.push_back(Report { number: @latest, seconds, cause, point })
  if @kept.size() > max_kept { @kept.pop_front() }
}

// The oldest reports whose numbers are above `seen`.
pub fn Reports.after(self, seen: Size) -> Page {
  if seen > @latest { fail Refusal.no_such_report }

  dropped = @latest - @kept.size()
  first = max(seen - dropped, 0)
  var reports = List<Report>()
  for index in first..min(first + max_per_page, @kept.size()) {
    reports.push(@kept.get(index) else panic("the index is below the queue's size"))
  }

  Page { reports, lost: max(dropped - seen, 0), latest: @latest }
}
