// What a permit's allotment would become in later seasons, going by the use that's on record.
import json { Json }
import time
import ./ids { PermitId }
import ./permits { Permit, Season }
import ./state { State }
import ./underuse { Known, Outlook, Rule, use_at }

// `charged` supposes that every booked trip goes as planned, and `landed` that none of them goes.
// Neither counts an unsold seat.
pub type Counting = charged | landed

pub data LaterSeason is Json { year: Int, projected: Int, granted: Int?, assumed_use: Int }

pub data Projection is Json {
  permit: Text,
  allotment: Int,
  use: Int,
  more_days_to_keep: Int,
  later: List<LaterSeason>,
}

// Returns none if the permit has no allotment for that season.
pub fn project(
  state: State,
  season: Season,
  permit: Permit,
  last_year: time.Year,
  counting: Counting,
) -> Projection? {
  require season.year <= last_year
  spec facts = Facts {
    state,
    season,
    counting,
    rule: permit.underuse else Rule { keep_percent: 0 },
  }

  claim result?.allotment == state.seasons.row(season)?.allotment
  claim if result is some(shown) {
    shown.permit == season.permit
      and shown.use == facts.recorded_use(season.year)
      and facts.is_shortfall(shown)
      and shown.later.size == last_year - season.year
      and every i in 0..shown.later.size { facts.is_projected(shown, i) }
  }

  allotment = (try state.seasons.get(season)).allotment
  rule = permit.underuse else underuse.never_shrinks

  first_reviewed = max(season.year - rule.review_seasons + 1, 0)
  uses =
    seasons(season.permit, first_reviewed, season.year).map(each => use_in(state, each, counting))
  later = seasons(season.permit, season.year + 1, last_year).map(each => {
    Known { granted: state.seasons.get(each)?.allotment, use: use_in(state, each, counting) }
  })

  outlooks = rule.forecast(allotment, uses, later)
  shown = Projection {
    permit: season.permit,
    allotment,
    use: use_in(state, season, counting),
    more_days_to_keep: rule.more_days_to_keep(allotment, uses),
    later: List.filled_by(later.size, i => LaterSeason {
      year: season.year + 1 + i,
      projected: outlooks[i].projected,
      granted: later[i].granted,
      assumed_use: outlooks[i].use,
    }),
  }

  // The rule's claims go by positions in `uses` and `outlooks`, and these steps turn them into
  // years.
  prove every at in 0..uses.size { uses[at] == facts.recorded_use(first_reviewed + at) }
  prove every at in 0..uses.size + outlooks.size {
    use_at(uses, outlooks, at) == facts.use(shown, first_reviewed + at)
  }

  prove every best: Int {
    if facts.is_best(shown, season.year, best) { facts.use(shown, best) == rule.best_use(uses) }
  } by {
    prove if first_reviewed <= best <= season.year {
      uses[best - first_reviewed] == facts.use(shown, best)
    }
  }

  prove every i in 0..outlooks.size { facts.is_projected(shown, i) } by {
    prove rule.is_followed(allotment, uses, outlooks, i)
    prove later[i].use == facts.recorded_use(season.year + 1 + i)
    prove every best: Int {
      if facts.is_best(shown, season.year + i, best) {
        rule.gives(
          if i == 0 { allotment } else { outlooks[i - 1].allotment },
          facts.use(shown, best),
          outlooks[i].projected,
        )
      }
    }
  }

  shown
}

fn seasons(permit: PermitId, first: time.Year, last: time.Year) -> List<Season> {
  List.filled_by(last - first + 1, i => Season { permit, year: first + i })
}

fn use_in(state: State, season: Season, counting: Counting) -> Size {
  match counting {
    :charged => state.ledger.used(season)
    :landed => state.ledger.landed(season)
  }
}

// All that a projection is worked out from. Its methods say what that has to show, year by year.
spec data Facts { state: State, season: Season, counting: Counting, rule: Rule }

spec fn Facts.recorded_use(self, year: Int) -> Int {
  if not 0 <= year <= 9999 { return 0 }
  season = Season { permit: @season.permit, year }
  match @counting {
    :charged => @state.ledger.used_count(season)
    :landed => @state.ledger.landed_count(season)
  }
}

// A year's use is the ledger's up to the season asked about, and after that it's as assumed.
spec fn Facts.use(self, shown: Projection, year: Int) -> Int {
  shown.later.get(year - @season.year - 1)?.assumed_use else @recorded_use(year)
}

// Whether `best` used the most of the years that are reviewed once `last` is over.
spec fn Facts.is_best(self, shown: Projection, last: Int, best: Int) -> Bool {
  first = max(last - @rule.review_seasons + 1, 0)
  first <= best <= last and every year in first..last + 1 { @use(shown, year) <= @use(shown, best) }
}

// Using `more_days_to_keep` more days this season keeps the allotment, and using fewer doesn't.
spec fn Facts.is_shortfall(self, shown: Projection) -> Bool {
  shown.more_days_to_keep >= 0 and every best: Int, more: Size {
    if @is_best(shown, @season.year, best) {
      @rule.gives(shown.allotment, max(@use(shown, best), shown.use + more), shown.allotment)
        == (more >= shown.more_days_to_keep)
    }
  }
}

// A later season is what the rule gives for the allotment before it and the best use under review.
spec fn Facts.is_projected(self, shown: Projection, i: Int) -> Bool {
  LaterSeason { year, projected, granted, assumed_use } = shown.later.get(i) else return false
  last = shown.later.get(i - 1)
  last_allotment = last?.granted else last?.projected else shown.allotment
  year == @season.year + 1 + i
    and 0 <= year <= 9999
    and granted == @state.seasons.row(Season { permit: @season.permit, year })?.allotment
    and assumed_use == max(@recorded_use(year), min(shown.use, granted else projected))
    and every best: Int {
      if @is_best(shown, year - 1, best) {
        @rule.gives(last_allotment, @use(shown, best), projected)
      }
    }
}
