import ./appetite
import ./crop { Finding }
import ./helpers { standard_table }
import ./ration
import ./shares
import ./trays

const start = Moment.epoch()
const stocked = Crop("north", 100_000, 10, start)

fn eating(intake: appetite.Intake) -> Crop {
  finding = Finding { counts_from: start, weighing: stocked.last_weighing, appetite: 100, intake }
  Crop { ..stocked, intake, finding }
}

fn after_days(crop: Crop, days: Int) -> Report {
  feed = Ledger(500_000).with_unused(40_000, 10_000) else panic("that much was issued")
  report_on(crop, standard_table(), feed, Caught {}, start + 24h * days)
}

test "feed that was given is divided by what the survivors have gained" {
  report = after_days(eating(90), 25)
  expect report.growth.estimated_weight_g == 15 and report.growth.g_per_week == 1.4
  expect report.likely == Stock {
    survival_percent: 90,
    count: 90_000,
    biomass_kg: 1_350,
    gained_kg: 350,
    feed_kg_per_kg_gained: 1.29,
  }
}

test "a hungry pond doesn't hold more shrimp than were stocked" {
  expect after_days(eating(130), 25).likely?.count == 100_000
}

test "what can't be known yet is left empty" {
  expect after_days(stocked, 0).growth.g_per_week is none
  expect after_days(stocked, 25).likely is none
  expect after_days(eating(100), 0).likely is some(Stock { feed_kg_per_kg_gained: none, .. })
}

test "a pond that has lost weight has no feed ratio" {
  likely = after_days(eating(50), 25).likely else panic("the trays were tested")
  expect likely.gained_kg == -250 and likely.feed_kg_per_kg_gained is none
}

test "any crop can be reported on at any time" (crop: Crop, given_g: Size, now: Moment) {
  report = report_on(crop, standard_table(), Ledger(given_g), Caught {}, now)
  expect (report.likely?.survival_percent else 0) <= 100
}

test "without catches, survival is the part of the stocking that's thought alive, however small" (
  count: crop.ShrimpCount,
  intake: appetite.Intake,
) {
  likely = after_days(Crop { ..eating(intake), stocked: count }, 0).likely else panic("it's tested")
  expect likely.survival_percent == min(Percent(intake), 100)
  expect likely.count == count * likely.survival_percent.units / 100_00
}

test "however many catches there are, each comes off the likely count and none is taken for dead" (
  anywhere: crop.ShrimpCount,
  intake: appetite.Intake,
  catches: List<crop.ShrimpCount>,
) {
  var thinned = Crop { ..eating(intake), stocked: each(anywhere, 7, 100_000_000) }
  first = after_days(thinned, 0).likely else panic("the trays were tested")
  for drawn in catches {
    thinned = thinned.after_partial_catch(drawn % thinned.head_count(), standard_table(), start)
    likely = after_days(thinned, 0).likely else panic("the trays were tested")
    expect likely.count == max(first.count - thinned.taken, 0)
    expect likely.survival_percent.units
      == max(first.survival_percent.units, thinned.taken * 100_00 / thinned.stocked)
  }
}

type UnusedGrams = Int where 0 <= it <= 500
type LittleLeft = Int where 1 <= it <= 10

// Leftovers this small don't move the ration, so every meal is the same.
test "survival settles at the share of the table's feed that the pond really eats" (
  appetite: appetite.Appetite,
  returned_per_10_kg: UnusedGrams,
  spilled_per_10_kg: UnusedGrams,
  left: LittleLeft,
) {
  table_g = 10_000
  var crop = Crop { ..stocked, appetite }
  issued_g = ration.ration_g(crop, standard_table(), shares.whole_day / 4, start)
  feed = Ledger(issued_g)
      .with_unused(issued_g * returned_per_10_kg / 10_000, issued_g * spilled_per_10_kg / 10_000)
    else panic("that much was issued")

  check = trays.Check {
    at: start,
    by: "hal",
    left_percent: [left],
    timing: :on_time,
    change_percent: 0,
  }

  for _ in 0..80 {
    crop = crop.after_trays(check, trays.Portion { feed }, standard_table())
  }

  eaten_g = min(feed.given_g * (100 - left) / 100, table_g)
  likely = after_days(crop, 0).likely else panic("the trays were tested")

  // The average is rounded down at each meal, which loses under a tenth of a percent in all.
  expect (likely.count - 100_000 * eaten_g / table_g).abs() <= 100
}

test "actual survival is rounded down, and holds the most that a catch can come to" {
  (count, caught, survival) =
    each((3, 2, Percent(66.66)), (1, 50_000_000_000_000, Percent(5_000_000_000_000_000)))
  emptied = Crop { ..stocked, stocked: crop.ShrimpCount(count) }.after_final_catch(0.001, start)
  report = report_on(emptied, standard_table(), Ledger(0), Caught { count: caught }, start)
  expect report.actual?.survival_percent == survival
}
