// Survival as it was seen between two dates.
import ./history { Date, History }
import ./seedling { Seedling }

// A period includes both of its dates.
pub data Period { from: Date, to: Date } where from <= to

pub type Verdict = alive | dead | dead_earlier | unchecked

// Crews don't revisit the dead, so only that finding still counts in a later period.
pub fn Period.verdict(self, history: History) -> Verdict {
  latest = history.latest_by(@to) else return :unchecked
  match latest.status {
    :alive => if latest.date >= @from { :alive } else { :unchecked }
    :dead => if latest.date >= @from { :dead } else { :dead_earlier }
  }
}

pub fn Period.unchecked(self, take seedlings: List<Seedling>) -> List<Seedling> {
  seedlings.retain(each => @verdict(each.history) == :unchecked)
  seedlings
}

pub data Survival { alive: Size, dead: Size, dead_earlier: Size, unchecked: Size }

pub fn Survival.during(period: Period, seedlings: [Seedling]) -> Survival {
  Survival {
    alive: seedlings.count(each => period.verdict(each.history) == :alive),
    dead: seedlings.count(each => period.verdict(each.history) == :dead),
    dead_earlier: seedlings.count(each => period.verdict(each.history) == :dead_earlier),
    unchecked: seedlings.count(each => period.verdict(each.history) == :unchecked),
  }
}

pub fn Survival.summary(self) -> Text {
  known = @alive + @dead + @dead_earlier
  counts = "{known + @unchecked} planted, {@alive} alive, {@dead} dead, "
    + "{@dead_earlier} dead earlier, {@unchecked} unchecked"
  if @alive + @dead == 0 { return counts }
  "{counts}, {seedling.percent(@alive, known)}% survival"
}

expect Survival { alive: 0, dead: 0, dead_earlier: 1, unchecked: 2 }.summary()
  == "3 planted, 0 alive, 0 dead, 1 dead earlier, 2 unchecked"

expect Survival { alive: 0, dead: 100, dead_earlier: 0, unchecked: 55_596 }.summary()
  == "55696 planted, 0 alive, 100 dead, 0 dead earlier, 55596 unchecked, 0.0% survival"

expect Survival { alive: 2, dead: 0, dead_earlier: 1, unchecked: 9 }.summary()
  .ends_with("66.6% survival")
