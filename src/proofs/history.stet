// Why the tallies count each replay once, and why the two shares are in order.
part of history

// The years of the first `count` year types.
spec fn History.years_before(self, count: Int, years: [Int]) -> [Int] {
  years.filter(year => @year_types.get(year) is some(year_type) and Int(year_type) < count)
}

proof fn one_more_type(history: History, years: [Int], year_type: YearType, date: Date) {
  spec before = history.years_before(Int(year_type), years)
  spec added = years.filter(year => history.year_types.get(year) == year_type)
  spec after = history.years_before(Int(year_type) + 1, years)
  claim after.size == before.size + added.size
  claim after.count(year => history.was_damaged(year, date))
    == before.count(year => history.was_damaged(year, date))
      + added.count(year => history.was_damaged(year, date))
  claim after.count(year => history.was_spared(year, date))
    == before.count(year => history.was_spared(year, date))
      + added.count(year => history.was_spared(year, date))

  if years.size > 0 {
    one_more_type(history, years[..years.size - 1], year_type, date)
  }
}

proof fn counts_agree<T: Exact>(
  verdicts: [Verdict],
  items: [T],
  was_damaged: fn(T) -> Bool,
  was_spared: fn(T) -> Bool,
) {
  require verdicts.size == items.size
  require every at, verdict in verdicts {
    (verdict is :damaged(_)) == was_damaged(items[at])
      and (verdict is :spared) == was_spared(items[at])
  }

  claim verdicts.count(verdict => verdict is :damaged(_)) == items.count(was_damaged)
  claim verdicts.count(verdict => verdict is :spared) == items.count(was_spared)

  last = items.size - 1
  if last >= 0 {
    counts_agree(verdicts[..last], items[..last], was_damaged, was_spared)
  }
}

proof fn shares_are_in_order(history: History, date: Date, weights: Outlook) {
  spec least = [history.least(:dry, date), history.least(:normal, date), history.least(:wet, date)]
  spec most = [history.most(:dry, date), history.most(:normal, date), history.most(:wet, date)]
  claim if history.has_years_for(weights) {
    weights.weighted(most[0], most[1], most[2])
      .is_between(weights.weighted(least[0], least[1], least[2]), ratio.of(1, 1))
  }

  if history.has_years_for(weights) {
    prove every year_type: YearType {
      history.least(year_type, date).numerator <= history.most(year_type, date).numerator
    }

    outlook.weighted_keeps_order(weights, least, most)
    outlook.weighted_is_between(weights, most[0], most[1], most[2], ratio.of(0, 1), ratio.of(1, 1))
  }
}
