// Accounting for feed that was returned or spilled.
import server/scenarios { wait }
import ../helpers { add_hand, feed, log_in, open_farm, put_unused, stock, test_water, with_server }

with scenarios

test "returned and spilled feed comes off what was given, and the crop's totals follow" {
  with_server(() => {
    (mia, hal) = open_farm()
    crop = stock(mia)
    _ = test_water(hal, 6)
    first = feed(hal).text_at("id")
    expect put_unused(hal, first, 700, 50).json_at("feed")
      == `{"issued_g":10000,"given_g":9250,"returned_g":700,"spilled_g":50}`
    expect put_unused(hal, first, 10_000, 1).text_at("error") == "more_than_issued"
    expect put_unused(hal, first, 1 << 56, 1 << 56).text_at("error") == "more_than_issued"
    expect put_unused(hal, first, -1, 0).status() == 400

    wait(6h)
    _ = test_water(hal, 6)
    _ = put_unused(hal, feed(hal).text_at("id"), 9_000, 1_000)
    expect hal.get("/crops/{crop}").json_at("feed")
      == `{"issued_g":20000,"given_g":9250,"returned_g":9700,"spilled_g":1050}`
  })
}

test "once the oxygen falls, feed can be brought back, but no more can be given" {
  with_server(() => {
    (mia, hal) = open_farm()
    _ = stock(mia)
    _ = test_water(hal, 6)
    id = feed(hal).text_at("id")
    _ = test_water(hal, 2)
    expect put_unused(hal, id, 8_000, 0).int_at("feed.given_g") == 2_000
    expect put_unused(hal, id, 7_000, 1_000).int_at("feed.given_g") == 2_000
    expect put_unused(hal, id, 6_999, 1_000).text_at("error") == "low_oxygen"

    _ = test_water(hal, 6, confirmed: true)
    expect put_unused(hal, id, 800, 0).int_at("feed.given_g") == 9_200
  })
}

test "a manager can account for a hand's feed, and another hand can't" {
  with_server(() => {
    (mia, hal) = open_farm()
    _ = add_hand(mia, "ida")
    _ = stock(mia)
    _ = test_water(hal, 6)
    id = feed(hal).text_at("id")
    expect put_unused(log_in("ida"), id, 0, 100).status() == 403
    expect put_unused(mia, id, 0, 100).status() == 200
  })
}
