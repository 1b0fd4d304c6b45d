// What the surveys found out about one seedling.
import time
import ./seedling { Status }

pub type Date = time.Date where 1900 <= it.year <= 2099, "must be from 1900 to 2099"

pub data Finding { date: Date, status: Status }

pub fn Finding.text(self) -> Text { "{@date} {@status.name}" }

// A change copies every seedling several times. So the copies share their findings, and a seedling
// without any only has an empty pointer.
pub type History { shared_findings: Frozen<List<Finding>>? = none }
  // The findings are oldest first, with at most one for each date.
  claim if @shared_findings is some(findings) {
    not findings.value.is_empty() and every later in 0..findings.value.size {
      every earlier in 0..later { findings.value[earlier].date < findings.value[later].date }
    }
  }

pub fn History.new() -> History { History {} }

// Takes the findings in any order. Returns none if two have one date.
pub fn History.from_findings(take findings: List<Finding>) -> History? {
  claim if result is some(history) { is_permutation(history.findings(), old findings) }

  if findings.is_empty() { return History {} }
  findings.sort_by(each => each.date)
  for at in 1..findings.size {
    if findings[at - 1].date == findings[at].date { return none }
  }

  History { shared_findings: Frozen.of(findings) }
}

pub fn History.findings(self) -> [Finding] {
  if @shared_findings is some(findings) { findings.value } else { [] }
}

pub spec fn History.has(self, finding: Finding) -> Bool { @findings().has(finding) }

// Whether it's the latest finding on or before the date.
pub spec fn History.ends_with(self, finding: Finding, date: Date) -> Bool {
  @has(finding) and finding.date <= date and every other in @findings() {
    other == finding or other.date < finding.date or other.date > date
  }
}

pub fn History.latest(self) -> Finding? {
  claim if result is some(latest) {
    @has(latest) and every other in @findings() { other == latest or other.date < latest.date }
  } else {
    @findings().is_empty()
  }

  @findings().last()
}

pub fn History.latest_by(self, date: Date) -> Finding? {
  claim if result is some(latest) {
    @ends_with(latest, date)
  } else {
    every each in @findings() { each.date > date }
  }

  @findings().last_where(each => each.date <= date)
}

// It's the earlier history, with just that status for the date, and all its other findings.
pub spec fn History.follows(self, was: History, date: Date, status: Status?) -> Bool {
  every each: Finding {
    @has(each) == if each.date == date { status == each.status } else { was.has(each) }
  }
}

// Replaces the finding for that date. With no status, it's withdrawn.
pub fn History.record(edit self, date: Date, status: Status?) {
  claim @follows(old self, date, status)

  var findings = @findings().filter(each => each.date < date)
  if status is some(seen) { findings.push(Finding { date, status: seen }) }
  findings += @findings().filter(each => each.date > date)
  @shared_findings = if findings.is_empty() { none } else { Frozen.of(findings) }
}

// A history keeps no trace of the order in which two dates were recorded.
//
// Nothing calls this. It's only here so that its claim is proved, and it can't be a `proof fn`
// because `record` edits the history.
pub fn order_is_forgotten(history: History, a: (Date, Status?), b: (Date, Status?)) -> Bool {
  require a.0 != b.0

  claim result

  var first = copy history, second = copy history
  first.record(a.0, a.1)
  first.record(b.0, b.1)
  second.record(b.0, b.1)
  second.record(a.0, a.1)
  proof same_members_sorted(first.findings(), second.findings(), (x, y) => x.date < y.date)
  first == second
}
