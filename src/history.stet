// What the surveys found out about one seedling.
import time
import ./seedling { Status }

pub type Date = time.Date where 1900 <= it.year <= 2099, "must be from 1900 to 2099"

pub data Finding { date: Date, status: Status }

pub fn Finding.text(self) -> Text { "{@date} {@status.name}" }

// A change copies every seedling several times. So the copies share their findings, and a seedling
// without any only has an empty pointer.
pub type History { shared_findings: Frozen<List<Finding>>? = none }
  // The findings are oldest first, with at most one for each date.
  claim if @shared_findings is some(findings) {
    not findings.value.is_empty() and every later in 0..findings.value.size {
      every earlier in 0..later { findings.value[earlier].date < findings.value[later].date }
    }
  }

pub fn History.new() -> History { History {} }

pub fn History.findings(self) -> [Finding] {
  if @shared_findings is some(findings) { findings.value } else { [] }
}

pub fn History.latest(self) -> Finding? { @findings().last() }

// The latest finding on or before the date.
pub fn History.latest_by(self, date: Date) -> Finding? {
  @findings().last_where(each => each.date <= date)
}

pub fn History.has_date(self, date: Date) -> Bool { @findings().any(each => each.date == date) }

// Replaces the finding for that date. With no status, it's withdrawn.
pub fn History.record(edit self, date: Date, status: Status?) {
  var findings = @findings().filter(each => each.date < date)
  if status is some(seen) { findings.push(Finding { date, status: seen }) }
  findings += @findings().filter(each => each.date > date)
  @shared_findings = if findings.is_empty() { none } else { Frozen.of(findings) }
}
