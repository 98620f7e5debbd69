// How a manager shrinks an allotment that goes unused, and where that leads in later seasons.
import json { Json }
import ./permits { Days }

pub type Percent = Int where 0 <= it <= 100
pub type ReviewSeasons = Int where 1 <= it <= 20

// After each season the manager takes the best use in the last `review_seasons`. If that's under
// `keep_percent` of the allotment, the allotment falls to that use plus `headroom_percent` of it,
// rounded up to a whole day.
pub data Rule is Json {
  keep_percent: Percent,
  headroom_percent: Percent = 0,
  review_seasons: ReviewSeasons = 1,
}

pub const never_shrinks = Rule { keep_percent: 0 }

// Whether `next` is what the rule makes of an allotment. Only one number is.
pub spec fn Rule.gives(self, allotment: Int, best_use: Int, next: Int) -> Bool {
  if best_use * 100 >= allotment * @keep_percent { return next == allotment }

  // It's the least number of days that covers the use and its headroom, if we had that many.
  covered = best_use * (100 + @headroom_percent)
  next <= allotment and (next - 1) * 100 < covered and (next == allotment or next * 100 >= covered)
}

pub fn Rule.next_allotment(self, allotment: Days, best_use: Size) -> Days {
  claim min(best_use, allotment) <= result <= allotment
  claim every next: Int { @gives(allotment, best_use, next) == (next == result) }

  if best_use * 100 >= allotment * @keep_percent { return allotment }
  min((best_use * (100 + @headroom_percent)).ceil_div(100), allotment)
}

pub proof fn more_use_never_costs_days(rule: Rule, allotment: Days, less: Size, more: Size) {
  require less <= more
  claim rule.next_allotment(allotment, less) <= rule.next_allotment(allotment, more)
}

// Returns the least use that keeps the whole allotment.
pub fn Rule.use_to_keep(self, allotment: Days) -> Int {
  if allotment == 0 { return 0 }
  by_share = (allotment * @keep_percent).ceil_div(100)
  by_headroom = (allotment - 1) * 100 / (100 + @headroom_percent) + 1
  min(by_share, by_headroom)
}

pub proof fn use_to_keep_is_exact(rule: Rule, allotment: Days, use: Size) {
  claim (rule.next_allotment(allotment, use) == allotment) == (use >= rule.use_to_keep(allotment))
}

// Returns the best of the seasons that are under review. `uses` ends with the latest.
pub fn Rule.best_use(self, uses: [Size]) -> Size {
  require not uses.is_empty()
  claim every i in max(uses.size - @review_seasons, 0)..uses.size { uses[i] <= result }
  claim any i in max(uses.size - @review_seasons, 0)..uses.size { uses[i] == result }

  uses.last_items(@review_seasons).max() else panic("there's at least one season")
}

// Returns the fewest days that the latest season needs, on top of its use, to keep the allotment.
pub fn Rule.more_days_to_keep(self, allotment: Days, uses: [Size]) -> Size {
  require not uses.is_empty()
  claim every more: Size {
    best = max(@best_use(uses), uses[uses.size - 1] + more)
    @gives(allotment, best, allotment) == (more >= result)
  }

  needed = @use_to_keep(allotment)
  if @best_use(uses) >= needed { 0 } else { needed - uses[uses.size - 1] }
}

// What's already on record for a later season.
pub data Known { granted: Days? = none, use: Size = 0 }

// `projected` is what the rule gives, and `allotment` is that unless the manager has granted one.
pub data Outlook { projected: Days, allotment: Days, use: Size }

// Returns an outlook for each of the `later` seasons. `allotment` is this season's, and `uses` has
// the use in each season up to this one. It supposes that business stays as it is this season, as
// far as each allotment allows, unless more than that is already on record.
pub fn Rule.forecast(self, allotment: Days, uses: [Size], later: [Known]) -> List<Outlook> {
  require not uses.is_empty()
  claim result.size == later.size
  claim is_fair(result, allotment, uses[uses.size - 1])
  claim every i, outlook in result {
    outlook.allotment == (later[i].granted else outlook.projected)
      and outlook.use == max(later[i].use, min(uses[uses.size - 1], outlook.allotment))
  }

  claim every i in 0..result.size { @is_followed(allotment, uses, result, i) }

  demand = uses[uses.size - 1]
  var outlooks = List<Outlook>(), history = copy uses, last_allotment = allotment
  for known in later {
    invariant last_allotment == (outlooks.last()?.allotment else allotment)
    invariant history[history.size - 1] == (outlooks.last()?.use else demand)
    invariant history.size == uses.size + outlooks.size
    invariant every i in 0..history.size { history[i] == use_at(uses, outlooks, i) }
    invariant every i in 0..outlooks.size { @is_followed(allotment, uses, outlooks, i) }

    projected = @next_allotment(last_allotment, @best_use(history))
    last_allotment = known.granted else projected
    use = max(known.use, min(demand, last_allotment))
    history.push(use)
    outlooks.push(Outlook { projected, allotment: last_allotment, use })
  }

  outlooks
}

// The use in a season, counting through `uses` and then on through `outlooks`.
pub spec fn use_at(uses: [Size], outlooks: [Outlook], at: Int) -> Int {
  if at < uses.size { uses.get(at) else 0 } else { outlooks.get(at - uses.size)?.use else 0 }
}

// Whether an outlook is what the rule gives, for the best of the seasons just before it.
pub spec fn Rule.is_followed(
  self,
  allotment: Int,
  uses: [Size],
  outlooks: [Outlook],
  i: Int,
) -> Bool {
  outlook = outlooks.get(i) else return false
  last_allotment = if outlooks.get(i - 1) is some(last) { Int(last.allotment) } else { allotment }
  (first, end) = (max(uses.size + i - @review_seasons, 0), uses.size + i)
  every best in first..end {
    if every other in first..end {
      use_at(uses, outlooks, other) <= use_at(uses, outlooks, best)
    } {
      @gives(last_allotment, use_at(uses, outlooks, best), outlook.projected)
    }
  }
}

// No projection promises more days than the season before had, or cuts below what it used.
spec fn is_fair(outlooks: [Outlook], allotment: Int, use: Int) -> Bool {
  every i, outlook in outlooks {
    last_allotment = if i == 0 { allotment } else { Int(outlooks[i - 1].allotment) }
    used = if i == 0 { use } else { Int(outlooks[i - 1].use) }
    min(used, last_allotment) <= outlook.projected <= last_allotment
  }
}
