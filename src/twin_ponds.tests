// Rule 14 in NOTES.md: north's catch is recorded wrong and then corrected, while south's is right
// at first. Nothing that the service says of the two may differ, then or later.
import json
import server/scenarios { TestClient, kill, move_clock, start }
import ./catching { CatchWeight, Kilograms }
import ./helpers {
  correct_catch, feed, harvest, lift_trays, net_sample, no_growth_table, open_farm, partial_catch,
  serve_meal, standard_plan, stock, with_server,
}
import ./trays { Leftover }

with scenarios

const ponds = ["north", "south"]

type Grams = Int where 3 <= it <= 40
type Percent = Int where 0 <= it <= 99

// What both ponds go through.
type Event = meal(Leftover) | sample(Grams) | thin(Percent)
type Events = List<Event> where it.size <= 3

// What may come between a catch and its last correction.
type Interlude =
  | correction(Percent)
  | restart
  | a_day
  | new_table
  | refusals
  | earlier_crop_corrected

type Interludes = List<Interlude> where it.size <= 3

data Farm { manager: TestClient, crops: List<Text>, earlier_catch: Text }

fn twin_farm() -> Farm {
  (mia, _) = open_farm()
  expect mia.put("/ponds/south", json.encode(standard_plan())).status() == 200
  earlier = stock(mia)
  earlier_catch = partial_catch(mia, earlier, 100, 10).text_at("id")
  expect harvest(mia, earlier).status() == 200
  Farm { manager: mia, crops: ponds.map(pond => stock(mia, pond)), earlier_catch }
}

// South's, which is always right.
fn Farm.head_count(self) -> Int { @manager.get("/crops/{@crops[1]}").int_at("head_count") }

// That part of it, as a catch of 10 g shrimp.
fn kg_of(head_count: Int, percent: Percent) -> CatchWeight {
  Kilograms.units(10 * (head_count * percent / 100))
}

fn Farm.thin(self, crop: Str, total_kg: CatchWeight) {
  if total_kg > 0 {
    expect partial_catch(@manager, crop, total_kg, 10, confirmed: true).status() == 201
  }
}

fn Farm.follow(self, event: Event) {
  match event {
    :meal(left) => {
      move_clock(standard_plan().meals.next_meal(Clock.now()) + 1s - Clock.now())
      meals = ponds.map(pond => serve_meal(@manager, pond))
      expect meals[0].int_at("feed.issued_g") == meals[1].int_at("feed.issued_g")
      move_clock(130m)
      for meal in meals {
        expect lift_trays(@manager, meal.text_at("id"), [left]).status() == 200
      }
    }
    :sample(grams) => for pond in ponds {
      expect net_sample(@manager, 100, 100 * grams, pond, confirmed: true).status() == 201
    }
    :thin(percent) => {
      total_kg = kg_of(@head_count(), percent)
      for crop in @crops { @thin(crop, total_kg) }
    }
  }
}

fn Farm.expect_twins(self) {
  shown = @crops.map(id => {
    (crop, report) = (@manager.get("/crops/{id}"), @manager.get("/crops/{id}/report"))
    ["head_count", "appetite_percent", "needs_sample"].map(field => crop.json_at(field))
      + ["likely", "caught"].map(field => report.json_at(field))
  })

  expect shown[0] == shown[1]
}

test "a catch that's corrected in time counts as if it had been right at first" (
  first_left: Leftover,
  before: Events,
  wrong: Percent,
  interludes: Interludes,
  right: Percent,
  after: Events,
) {
  set_time_limit(120s)
  with_server(() => {
    farm = twin_farm()
    mia = farm.manager
    for event in [Event.meal(first_left)] + before { farm.follow(event) }

    head_count = farm.head_count()
    if head_count == 1 { return }  // There's none left to catch.
    wrong_kg = max(kg_of(head_count, wrong), 0.01)
    id = partial_catch(mia, farm.crops[0], wrong_kg, 10, confirmed: true).text_at("id")
    farm.thin(farm.crops[1], kg_of(head_count, right))

    for interlude in interludes {
      match interlude {
        :correction(percent) =>
          expect correct_catch(mia, id, kg_of(head_count, percent), 10).status() == 200
        :restart => {
          kill()
          start([])
        }
        :a_day => move_clock(24h)
        :new_table =>
          expect mia.put("/tables/standard", json.encode(no_growth_table())).status() == 200
        :refusals => {
          expect feed(mia).status() == 409
          expect net_sample(mia, 1, 500).status() == 409
          expect partial_catch(mia, farm.crops[0], 1_000, 10).status() == 409
          expect correct_catch(mia, id, 1_000, 10).status() == 409
        }
        :earlier_crop_corrected =>
          expect correct_catch(mia, farm.earlier_catch, 50, 10).status() == 200
      }
    }

    expect correct_catch(mia, id, kg_of(head_count, right), 10).status() == 200
    farm.expect_twins()
    for event in after + [Event.meal(0)] {
      farm.follow(event)
      farm.expect_twins()
    }
  })
}
