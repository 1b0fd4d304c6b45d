// The two reports of survival. `Totals` goes by each seedling's present status, and `Survival` by
// what was seen between two dates. Both are given just the seedlings in the rectangle.
import ./geometry { Rectangle }
import ./history { Date, Finding, History }
import ./register { Register }
import ./seedling { Seedling, Status }

type Percent = Decimal(1)

// Survival is rounded down, so that 100.0% means that none has died.
fn percent(alive: Int, all: Int) -> Percent {
  require 0 <= alive <= all and all > 0

  Percent.from_ratio(alive * 100, all, :down) else panic("it's at most 100")
}

pub data Totals { alive: Size, dead: Size }

pub fn Totals.of(seedlings: [Seedling]) -> Totals {
  claim result.alive == seedlings.count(each => each.status() == :alive)
  claim result.dead == seedlings.count(each => each.status() == :dead)

  // No seedling is left out or counted twice.
  claim result.alive + result.dead == seedlings.size

  Totals {
    alive: seedlings.count(each => each.status() == :alive),
    dead: seedlings.count(each => each.status() == :dead),
  }
}

pub proof fn totals_count_the_rectangle(register: Register, area: Rectangle, totals: Totals) {
  require totals == Totals.of(register.within(area))

  claim totals.alive == register.by_tag.values().count(each => each.counts_as(:alive, area))
  claim totals.dead == register.by_tag.values().count(each => each.counts_as(:dead, area))

  // No seedling in the area is left out or counted twice, even on its edge.
  claim totals.alive + totals.dead == register.by_tag.values().count(each => {
    area.west <= each.position.x <= area.east and area.south <= each.position.y <= area.north
  })
}

pub fn Totals.summary(self) -> Text {
  planted = @alive + @dead
  counts = "{planted} planted, {@alive} alive, {@dead} dead"
  if planted == 0 { return counts }
  "{counts}, {percent(@alive, planted)}% survival"
}

expect Totals { alive: 0, dead: 0 }.summary() == "0 planted, 0 alive, 0 dead"
expect Totals { alive: 2, dead: 1 }.summary() == "3 planted, 2 alive, 1 dead, 66.6% survival"
expect Totals { alive: 9999, dead: 1 }.summary().ends_with("99.9% survival")

// A period includes both of its dates.
pub data Period { from: Date, to: Date } where from <= to

pub type Verdict = alive | dead | dead_earlier | unchecked

// Crews don't revisit the dead, so only that finding still counts in a later period.
pub fn Period.verdict(self, history: History) -> Verdict {
  claim every latest: Finding {
    if history.ends_with(latest, @to) {
      (result == :alive) == (latest.date >= @from and latest.status == :alive)
        and (result == :dead) == (latest.date >= @from and latest.status == :dead)
        and (result == :dead_earlier) == (latest.date < @from and latest.status == :dead)
    }
  }

  // Nothing is said of a seedling that nobody had seen.
  claim result == :unchecked or any each in history.findings() { each.date <= @to }

  latest = history.latest_by(@to) else return :unchecked
  match latest.status {
    :alive => if latest.date >= @from { :alive } else { :unchecked }
    :dead => if latest.date >= @from { :dead } else { :dead_earlier }
  }
}

pub proof fn a_later_survey_is_ignored(
  period: Period,
  was: History,
  now: History,
  date: Date,
  status: Status?,
) {
  require now.follows(was, date, status), date > period.to

  claim period.verdict(now) == period.verdict(was)
}

pub fn Period.unchecked(self, take seedlings: List<Seedling>) -> List<Seedling> {
  claim result == (old seedlings).filter(each => @verdict(each.history) == :unchecked)

  seedlings.retain(each => @verdict(each.history) == :unchecked)
  seedlings
}

pub data Survival { alive: Size, dead: Size, dead_earlier: Size, unchecked: Size }

pub fn Survival.during(period: Period, seedlings: [Seedling]) -> Survival {
  claim result.alive == seedlings.count(each => period.verdict(each.history) == :alive)
  claim result.dead == seedlings.count(each => period.verdict(each.history) == :dead)
  claim result.dead_earlier
    == seedlings.count(each => period.verdict(each.history) == :dead_earlier)

  // No seedling is left out or counted twice.
  claim result.alive + result.dead + result.dead_earlier + result.unchecked == seedlings.size

  // A funder is never told of more living seedlings than were seen alive between the dates.
  claim result.alive <= seedlings.count(each => {
    each.history.findings()
      .any(seen => seen.status == :alive and period.from <= seen.date <= period.to)
  })

  Survival {
    alive: seedlings.count(each => period.verdict(each.history) == :alive),
    dead: seedlings.count(each => period.verdict(each.history) == :dead),
    dead_earlier: seedlings.count(each => period.verdict(each.history) == :dead_earlier),
    unchecked: seedlings.count(each => period.verdict(each.history) == :unchecked),
  }
}

pub fn Survival.summary(self) -> Text {
  known = @alive + @dead + @dead_earlier
  counts = "{known + @unchecked} planted, {@alive} alive, {@dead} dead, "
    + "{@dead_earlier} dead earlier, {@unchecked} unchecked"
  if @alive + @dead == 0 { return counts }
  "{counts}, {percent(@alive, known)}% survival"
}

expect Survival { alive: 0, dead: 0, dead_earlier: 1, unchecked: 2 }.summary()
  == "3 planted, 0 alive, 0 dead, 1 dead earlier, 2 unchecked"

expect Survival { alive: 0, dead: 100, dead_earlier: 0, unchecked: 55_596 }.summary()
  == "55696 planted, 0 alive, 100 dead, 0 dead earlier, 55596 unchecked, 0.0% survival"

expect Survival { alive: 2, dead: 0, dead_earlier: 1, unchecked: 9 }.summary()
  .ends_with("66.6% survival")
