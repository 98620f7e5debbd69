import server/scenarios { TestClient }
import ../bodies { log_of, plan, terms }
import ../itinerary { Landing, Landings }
import ../samples { july, lunch }
import ../scenes {
  entry_for, open_for_business, path_of, projection_of, set_park_rule, with_server,
}

with scenarios

// Books one client on the park for this many days of a year.
fn book_days(guide: TestClient, year: Int, days: Int) -> Text {
  landings: Landings =
    List.filled_by(days, i => Landing { date: july(i + 1, year), permit: "park" })
  path_of(guide.post("/trips", plan(["ann"], landings)))
}

fn later_allotments(shown: Projection) -> List<Int> { shown.later.map(season => season.projected) }

test "the owner sees next year's allotment fall when weather cuts a trip short" {
  with_server(() => {
    (owner, gus) = open_for_business(allotment: 10)
    set_park_rule(owner, `{"keep_percent":70,"headroom_percent":25}`)
    trip = book_days(gus, 2027, 7)
    expect later_allotments(projection_of(owner, "park", "?years=1")) == [10]
    expect later_allotments(projection_of(owner, "park", "?years=1&counting=landed")) == [0]

    expect gus.put("{trip}/log", log_of([lunch("park", 1), lunch("park", 2)])).status() == 200
    expect entry_for(owner.get("/seasons/2027/projection?years=1"), "park")
      == `{"permit":"park","allotment":10,"use":2,"more_days_to_keep":5,"later":[{"year":2028,"projected":3,"assumed_use":2}]}`

    // The forest has no rule, so it keeps days that were never used.
    expect later_allotments(projection_of(owner, "forest", "?years=1")) == [10]
    expect gus.get("/seasons/2027/projection").status() == 403
  })
}

test "a projection looks back over the review, and ahead to what's been granted" {
  with_server(() => {
    (owner, gus) = open_for_business(allotment: 10)
    set_park_rule(owner, `{"keep_percent":90,"review_seasons":3}`)
    for (year, days) in [(2025, 9), (2026, 6), (2027, 4)] {
      expect owner.put("/permits/park/seasons/{year}", terms(10, 4)).status() < 300
      _ = book_days(gus, year, days)
    }

    shown = projection_of(owner, "park")
    expect later_allotments(shown) == [10, 6, 4, 4, 4]
    expect shown.more_days_to_keep == 0

    expect owner.put("/permits/park/seasons/2028", terms(8, 4)).status() == 201
    _ = book_days(gus, 2028, 8)
    with_grant = projection_of(owner, "park")
    expect later_allotments(with_grant) == [10, 8, 8, 8, 4]
    expect with_grant.later[0].granted == 8
  })
}

test "a projection works to the ends of the calendar, and leaves out permits with no allotment" {
  with_server(() => {
    (owner, _) = open_for_business(allotment: 10)
    set_park_rule(owner, `{"keep_percent":90,"review_seasons":20}`)
    for year in [0, 9998] {
      expect owner.put("/permits/park/seasons/{year}", terms(10, 4)).status() == 201
      expect owner.get("/seasons/{year}/projection?years=1").int_at("permits.size") == 1
    }

    expect owner.get("/seasons/9998/projection?years=2").status() == 400
  })
}
