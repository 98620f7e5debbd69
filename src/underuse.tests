const rule = Rule { keep_percent: 70, headroom_percent: 15 }

test "an allotment is kept at its threshold, and cut a day below it" {
  expect rule.use_to_keep(100) == 70
  expect rule.next_allotment(100, 70) == 100
  expect rule.next_allotment(100, 69) == 80  // 79.35, rounded up
  expect rule.next_allotment(100, 0) == 0
  expect rule.next_allotment(100, 140) == 100
  expect rule.next_allotment(0, 3) == 0
}

test "enough headroom keeps an allotment below its threshold" {
  generous = Rule { keep_percent: 100, headroom_percent: 25 }
  expect generous.use_to_keep(100) == 80
  expect generous.next_allotment(100, 80) == 100 and generous.next_allotment(100, 79) == 99
}

fn allotments(outlooks: [Outlook]) -> List<Int> { outlooks.map(outlook => Int(outlook.allotment)) }

test "a good season protects a permit only until it drops out of review" {
  three_years = Rule { ..rule, review_seasons: 3 }
  later = List.filled(4, Known {})
  expect allotments(three_years.forecast(100, [10, 90, 60, 40], later)) == [100, 69, 46, 46]
}

test "a later season's grant and bookings take the place of the guesses" {
  later = [Known { granted: 30 }, Known { granted: 200, use: 150 }, Known {}]
  expect rule.forecast(100, [40], later) == [
    Outlook { projected: 46, allotment: 30, use: 30 },
    Outlook { projected: 30, allotment: 200, use: 150 },
    Outlook { projected: 200, allotment: 200, use: 40 },
  ]
}
