// A pond that keeps emptying its trays gets back to the table's ration quickly.
import server/scenarios { Reply, TestClient }
import ./helpers { meal_at, open_steady_farm, with_server }

with scenarios

// The first meal's trays are nearly full, and the next four meals' are empty.
fn begin_recovery(hand: TestClient) {
  expect meal_at(hand, "07:00", 80).int_at("feed.issued_g") == 10_000
  meals = ["11:00", "15:00", "19:00", "07:00"].map(at => meal_at(hand, at, 0))
  expect meals.map(grams_and_change) == [(5_000, 5), (5_250, 5), (5_512, 5), (5_787, 5)]
}

fn grams_and_change(feeding: Reply) -> (Int, Int) {
  (feeding.int_at("feed.issued_g"), feeding.int_at("trays.change_percent"))
}

test "from the fifth empty test in a row, appetite rises by a fifth until it's back at 100%" {
  with_server(() => {
    (_, hal, _) = open_steady_farm()
    begin_recovery(hal)
    meals = ["11:00", "15:00", "19:00", "07:00", "11:00"].map(at => meal_at(hal, at, 0))
    expect meals.map(grams_and_change)
      == [(6_076, 20), (7_291, 20), (8_749, 14), (10_000, 5), (10_500, 5)]
  })
}

test "a late check doesn't count toward the run, and ends it only if it finds feed" {
  (left_percent, last_g) = each((0, 7_291), (5, 6_379))
  with_server(() => {
    (_, hal, _) = open_steady_farm()
    begin_recovery(hal)
    expect grams_and_change(meal_at(hal, "11:00", left_percent, lifted_after: 160m)) == (6_076, 0)
    expect meal_at(hal, "15:00", 0).int_at("feed.issued_g") == 6_076
    expect meal_at(hal, "19:00", 0).int_at("feed.issued_g") == last_g
  })
}
