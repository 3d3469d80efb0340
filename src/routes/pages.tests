import json
import server/scenarios { TestClient }
import ../helpers { harvest, meal_at, net_sample, open_steady_farm, stock, with_server }

with scenarios

// `oldest_first` has the JSON of one `field` of each of the list's three items.
fn expect_two_pages(client: TestClient, owner: Str, list: Str, field: Str, oldest_first: [Text]) {
  path = "{owner}/{list}"
  newest = client.get("{path}?limit=2")
  expect newest.int_at("{list}.size") == 2
  expect newest.json_at("{list}.0.{field}") == oldest_first[2]
  expect newest.json_at("{list}.1.{field}") == oldest_first[1]

  rest = client.get("{path}?limit=2&from={newest.text_at("next")}")
  expect rest.int_at("{list}.size") == 1 and rest.json_at("next") == "null"
  expect rest.json_at("{list}.0.{field}") == oldest_first[0]

  expect [200, 0, 201].map(limit => client.get("{path}?limit={limit}").status()) == [200, 400, 400]
  expect client.get("{owner}-unknown/{list}").status() == 404
}

test "crops, feedings and samples are listed in pages, newest first" {
  with_server(() => {
    (mia, hal, first) = open_steady_farm()
    var crops: List<Text> = [first]
    for i in 0..2 {
      expect harvest(mia, crops[i]).status() == 200
      crops.push(stock(mia))
    }

    feedings = ["07:00", "11:00", "15:00"].map(at => meal_at(hal, at).json_at("id"))
    samples = [900, 1_000, 1_100].map(total_g => net_sample(hal, 100, total_g).json_at("total_g"))
    expect_two_pages(hal, "/ponds/north", "crops", "id", crops.map(id => json.quote(id)))
    expect_two_pages(hal, "/crops/{crops[2]}", "feedings", "id", feedings)
    expect_two_pages(hal, "/crops/{crops[2]}", "samples", "total_g", samples)
  })
}
