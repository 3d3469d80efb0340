fn catch_of(total_kg: CatchWeight, mean_weight_g: ShrimpWeight) -> Catch {
  Catch { crop: "c", at: Moment.epoch(), by: "mia", total_kg, mean_weight_g }
}

test "a partial catch is odd over three quarters of the likely count" {
  expect not catch_of(750, 10).is_odd_as_partial(100_000, 10)
  expect catch_of(750.01, 10).is_odd_as_partial(100_000, 10)
}

test "a final catch is odd over the head count" {
  expect not catch_of(1_000, 10).is_odd_as_final(100_000, 10)
  expect catch_of(1_000.01, 10).is_odd_as_final(100_000, 10)
}

test "either is odd if its mean is over twice the estimate, or under half" {
  means: List<ShrimpWeight> = [4.999, 5, 20, 20.001]
  hauls = means.map(mean => catch_of(1, mean))
  expect hauls.map(haul => haul.is_odd_as_partial(100_000, 10)) == [true, false, false, true]
  expect hauls.map(haul => haul.is_odd_as_final(100_000, 10)) == [true, false, false, true]
}
