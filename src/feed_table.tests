import ./helpers { standard_table }

test "a row ends just below its weight" {
  rates = standard_table()
  expect rates.feed_rate(4.999) == 6 and rates.feed_rate(5) == 4
  expect rates.feed_rate(30) == 2.5 and rates.feed_rate(500) == 2.5
}

test "growth follows each row in turn, and stops at the end of the table" {
  rates = standard_table()
  expect rates.weight_after(4, 0) == 4
  expect rates.weight_after(4, 15) == 6
  expect rates.weight_after(4, 1_000_000_000) == 30
  expect rates.weight_after(35, 10) == 35
}

type Step = Int where 1 <= it <= 3_000
type Pace = Int where 0 <= it <= 1_000

test "growth matches a count of the days" (rows: List<(Step, Pace)>, from: Step, days: u8) {
  var bands = List<Band>(), top = 0
  for (step, pace) in rows.first_items(20) {
    top += step
    bands.push(Band {
      below_g: Grams.units(top),
      feed_percent: 1,
      growth_g_per_day: Grams.units(pace),
    })
  }

  if bands.is_empty() { return }
  var weight = Grams.units(from)
  for _ in 0..days {
    band = bands.first_where(band => weight < band.below_g) else break
    weight = min(weight + band.growth_g_per_day, Grams.units(top))
  }

  expect FeedTable { bands }.weight_after(Grams.units(from), days) == weight
}
