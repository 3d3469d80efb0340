import ./feed_table { Band }
import ./helpers { meals_at, standard_plan, standard_table }
import ./shares { full_share }

const start = Moment.epoch()

test "a ration is the table's share of the pond's weight, split among the meals" {
  crop = Crop("north", 100_000, 10, start)
  expect ration_g(crop, standard_table(), full_share(standard_plan().meals), start) == 10_000
  expect ration_g(crop, standard_table(), full_share(meals_at(["06:00"])), start) == 40_000
  expect ration_g(crop, standard_table(), full_share(meals_at(["06:00"])), start + 24h) == 40_800
  expect ration_g(crop, standard_table(), full_share(meals_at(["06:00"])), start - 48h) == 40_000
}

test "appetite scales the ration" {
  crop = Crop { ..Crop("north", 100_000, 10, start), appetite: 87.5 }
  expect ration_g(crop, standard_table(), full_share(standard_plan().meals), start) == 8_750
}

test "the smallest and the largest crop get a ration" {
  once = full_share(meals_at(["06:00"]))
  expect ration_g(Crop("north", 1, 0.001, start), standard_table(), once, start) == 1

  most = FeedTable { bands: [Band { below_g: 500, feed_percent: 100, growth_g_per_day: 5 }] }
  largest = Crop { ..Crop("north", 100_000_000, 500, start), appetite: 200 }
  expect ration_g(largest, most, once, start) == 100_000_000_000
}
