fn day(number: Int) -> Moment { Moment.epoch() + 24h * number }

// Each release is a sheet, a bidder and a day.
fn contest(bidders: List<Text>, releases: [(Str, Str, Int)]) -> Contest {
  holdings =
    releases.map(((sheet_id, bidder_id, on)) => Holding { sheet_id, bidder_id, since: day(on) })
  arrivals = bidders.map(bidder_id => Arrival { bidder_id, at: day(0) })
  Contest { bidders, holdings, corrections: [], arrivals, minimum_days: 5 }
}

// Returns the contest as it would be if these releases were made at `now`.
fn Contest.after(self, releases: [Gap], now: Moment) -> Contest {
  added =
    releases.map(gap => Holding { sheet_id: gap.sheet_id, bidder_id: gap.bidder_id, since: now })
  Contest { ..self, holdings: @holdings + added }
}

test "two bidders with as many sheets as each other can still be uneven" {
  crossed = contest(["a", "b"], [("engines", "a", 0), ("lease", "b", 1)])
  expect crossed.gaps()
    == [Gap { sheet_id: "engines", bidder_id: "b" }, Gap { sheet_id: "lease", bidder_id: "a" }]
  expect not crossed.may_close(day(100))
  expect crossed.earliest_close(day(100)) == day(105)
}

test "the days count from the latest release, wherever it comes in the list" {
  even = contest(
    ["a", "b"],
    [("engines", "a", 1), ("engines", "b", 3), ("lease", "a", 2), ("lease", "b", 2)],
  )
  expect even.earliest_close(day(each(3, 50))) == day(8)
  expect not even.may_close(day(8) - 1ms) and even.may_close(day(8))
}

test "what only a withdrawn bidder was told neither leaves a gap nor delays the close" {
  rest = contest(["a"], [("engines", "a", 1), ("engines", "gone", 2), ("lease", "gone", 4)])
  expect rest.gaps().is_empty() and rest.earliest_close(day(4)) == day(6)
}

test "there's no date until a remaining bidder has a sheet" {
  unstarted = each(contest([], []), contest(["a"], []), contest(["a"], [("lease", "gone", 0)]))
  expect unstarted.earliest_close(day(9)) is none and not unstarted.may_close(day(9))
}

test "a clock that's set back doesn't bring the close forward" {
  uneven = contest(["a", "b"], [("engines", "a", 10)])
  expect uneven.earliest_close(day(2)) == day(15)
  expect not uneven.after(uneven.gaps(), day(2)).may_close(day(14))
}

test "a correction of a correction is owed, whichever of them is listed first" {
  told = contest(["a"], [("engines", "a", 0), ("third", "gone", 1), ("second", "gone", 1)])
  chain: List<Correction> = [
    Correction { sheet_id: "second", original_id: "engines" },
    Correction { sheet_id: "third", original_id: "second" },
    Correction { sheet_id: "new lease", original_id: "lease" },
  ]
  corrected = Contest { ..told, corrections: each(copy chain, chain.reversed()) }
  expect corrected.gaps().map(gap => gap.sheet_id) == ["second", "third"]
}

type Few = Int where 0 <= it <= 3

test "no gap is listed twice, and the date is met if all arrive and are evened out now" (
  releases: List<(Few, Few, Few)>,
  corrected: List<(Few, Few)>,
  arrived_on: (Few?, Few?, Few?),
  today: Few,
  cut_off: Few?,
  day_to_ask_start: Few?,
) {
  holdings = releases.map(((sheet, bidder, on)) => {
    Holding { sheet_id: "{sheet}", bidder_id: "{bidder}", since: day(on) }
  })

  corrections = corrected.map(((sheet, original)) => Correction {
    sheet_id: "{sheet}",
    original_id: "{original}",
  })

  var arrivals = List<Arrival>()
  for bidder, arrived in [arrived_on.0, arrived_on.1, arrived_on.2] {
    if arrived is some(on) {
      arrivals.push(Arrival { bidder_id: "{bidder}", at: day(on) })
    }
  }

  drawn = Contest {
    bidders: ["0", "1", "2"],
    holdings,
    corrections,
    arrivals,
    minimum_days: 2,
    cut_off: cut_off.map(it => day(2 * it)),
    day_to_ask_start: day_to_ask_start.map(it => day(2 * it)),
  }

  expect Set.of(drawn.gaps()).size == drawn.gaps().size

  date = drawn.earliest_close(day(today)) else return
  var evened = drawn.after(drawn.gaps(), day(today))
  evened.arrivals += drawn.absent().map(bidder_id => Arrival { bidder_id, at: day(today) })
  expect evened.may_close(date) and not evened.may_close(date - 1ms)
}
