// Runs generated work on the server and on a plain model of one pond, and compares them after each
// step. The store's rules can't see a request, and a server that refused everything would keep
// them. This notices a wrong refusal, or a saved value that isn't the one that was sent.
import json
import server/scenarios { Reply, TestClient, kill, move_clock, start }
import ./catching { CatchWeight, Kilograms }
import ./feed_table { Band, FeedTable }
import ./helpers {
  correct_catch, correct_check, feed, final_catch, harvest, lift_trays, meals_at, net_sample,
  open_farm, partial_catch, put_unused, standard_plan, stock, test_water, with_server,
}
import ./pond { Plan }

with scenarios

table Pause    | minutes: Int {
  short        | 20
  to_trays     | 130
  past_trays   | 160
  rest_of_gap  | 230
  to_next_meal | 360
}

table Shift  | minutes: Int {
  usual      | 0
  later      | 30
  much_later | 90
}

table Left | percent: Int | change: Int {
  empty    | 0            | 5
  little   | 5            | 0
  most     | 60           | -50
}

table Unused | percent: Int {
  nothing    | 0
  some_of_it | 20
  all_of_it  | 100
}

table Shrimp | grams: Int {
  small      | 8
  as_stocked | 10
  large      | 12
  huge       | 24
}

// Each is of 10 g shrimp.
table Haul | count: Int {
  nothing  | 0
  few      | 1_237
  many     | 30_000
  most     | 80_000
}

fn Haul.total_kg(self) -> CatchWeight { Kilograms.units(10 * @count) }

type MealNumber = Int where 0 <= it < 4

type Step =
  | pause(Pause)
  | test_water(is_fit: Bool)
  | confirm_water
  | feed
  | serve_meal
  | bring_back(Unused)
  | lift_trays(Pause, Left)
  | correct_check(Left)
  | weigh(Shrimp)
  | weigh_and_confirm(Shrimp)
  | thin(Haul, is_confirmed: Bool)
  | correct_last_catch(Haul)
  | empty_and_restock(Haul)
  | move_meal(MealNumber, Shift)
  | restock
  | crash

type Steps = List<Step> where it.size <= 24

// Times are minutes from the first midnight. The server's clock runs a moment ahead of these, so
// the last minute of a window is outside it.
data Meal {
  id: Text,
  at: Int,
  issued_g: Int,
  given_g: Int,
  lifts: Int = 0,
  is_final: Bool = false,
  is_thinned: Bool = false,
}

data FairTest { at: Int, grams: Int, appetite: Int, intake: Int }
data ModelCatch { id: Text, count: Int }

data ModelCrop {
  id: Text,
  grams: Int = 10,
  appetite: Int = 100_00,
  intake: Int = 100_00,
  intake_tail: Int = 0,
  empty_run: Int = 0,
  fair_test: FairTest? = none,
  meals: List<Meal> = [],
  catches: List<ModelCatch> = [],
}

fn ModelCrop.caught(self) -> Int { @catches.sum(haul => haul.count) }
fn ModelCrop.head_count(self) -> Int { 100_000 - @caught() }

// In ten-thousandths of a shrimp.
fn ModelCrop.alive(self) -> Int {
  min(@head_count() * @intake + @head_count() * @intake_tail / 100_000_000, @head_count() * 100_00)
}

// The last final check, until there's a sample. `timely` is its last figures inside the window, or
// its first if it was late.
data OpenCheck { before: ModelCrop, at: Int, is_fair: Bool, timely: Left }

data Model {
  crop: ModelCrop,
  open_check: OpenCheck? = none,
  uncaught: ModelCrop? = none,  // as it was before its last catch, until it's fed or sampled
  now: Int = 9 * 60,
  times: List<Int> = [3 * 60, 9 * 60, 15 * 60, 21 * 60],
  reading: (Int, Bool)? = none,

  // Each is a day and a meal's number. Unlike the server, the model knows which meal was moved.
  given: Set<(Int, Int)> = Set(),
}

fn bounded(appetite: Int) -> Int { appetite.clamp(5_00, 200_00) }

fn outcome(reply: Reply) -> Text {
  if reply.status() < 300 { "ok" } else { reply.text_at("error") }
}

fn Model.water(self) -> Str {
  (at, is_fit) = @reading else return "untested"
  if @now - at >= 30 { "untested" } else if is_fit { "ok" } else { "low_oxygen" }
}

fn Model.due(self) -> (Int, Int)? {
  for day in 0..=@now / 1_440 {
    for number, at in @times {
      if 0 <= @now - (day * 1_440 + at) < 120 and not @given.has((day, number)) {
        return (day, number)
      }
    }
  }

  none
}

fn Model.feeding_outcome(self) -> Str {
  if @due() is none { return "no_meal_due" }
  awaits_trays = @crop.meals.last() is some(meal)
    and meal.given_g > 0
    and not meal.is_final
    and not meal.is_thinned
    and @now - meal.at < 150
  if awaits_trays { "trays_first" } else { @water() }
}

fn Model.pause(edit self, pause: Pause) {
  move_clock(1m * pause.minutes)
  @now += pause.minutes
}

fn Model.test_water(edit self, hand: TestClient, is_fit: Bool) {
  is_odd = is_fit and @water() == "low_oxygen"
  reply = test_water(hand, if is_fit { 4 } else { 3.99 })
  expect outcome(reply) == if is_odd { "odd_reading" } else { "ok" }
  if not is_odd { @reading = (@now, is_fit) }
}

fn Model.confirm_water(edit self, hand: TestClient) {
  expect test_water(hand, 4, confirmed: true).status() == 200
  @reading = (@now, true)
}

fn Model.feed(edit self, hand: TestClient) {
  reply = feed(hand)
  expect outcome(reply) == @feeding_outcome()
  if reply.status() != 201 { return }

  // Shrimp eat a hundredth of their weight at each meal.
  issued_g = (@crop.head_count() * @crop.grams * @crop.appetite).ceil_div(100 * 100_00)
  @uncaught = none
  @given.add(@due() else panic("it was accepted"))
  @crop.meals.push(Meal { id: reply.text_at("id"), at: @now, issued_g, given_g: issued_g })
}

fn Model.bring_back(edit self, hand: TestClient, unused: Unused) {
  water = "{@water()}"
  if @crop.meals.is_empty() { return }
  edit meal = @crop.meals[@crop.meals.size - 1]
  returned_g = meal.issued_g * unused.percent / 100
  expected = if meal.issued_g - returned_g > meal.given_g { water } else { "ok" }
  expect outcome(put_unused(hand, meal.id, returned_g, 0)) == expected
  if expected == "ok" { meal.given_g = meal.issued_g - returned_g }
}

fn Model.lift_trays(edit self, hand: TestClient, left: Left) {
  var meal = @crop.meals.last() else return
  expected = if meal.given_g == 0 {
    "nothing_given"
  } else if meal.is_final {
    "already_checked"
  } else if meal.is_thinned {
    "thinned"
  } else {
    "ok"
  }

  expect outcome(lift_trays(hand, meal.id, [left.percent])) == expected
  if expected != "ok" { return }

  meal.lifts += 1
  meal.is_final = @now - meal.at >= 120
  @crop.meals[@crop.meals.size - 1] = meal
  if not meal.is_final { return }

  is_fair = @now - meal.at < 150 and meal.lifts == 1 and meal.given_g == meal.issued_g
  @open_check = OpenCheck { before: @crop, at: @now, is_fair, timely: left }
  @count_trays(left, is_fair, @now)
}

fn Model.count_trays(edit self, left: Left, is_fair: Bool, at: Int) {
  percent = 100 + if is_fair { left.change } else { min(left.change, 0) }
  if left is not :empty { @crop.empty_run = 0 } else if is_fair { @crop.empty_run += 1 }
  hurried = if is_fair and @crop.empty_run >= 5 {
    min(@crop.appetite * 120 / 100, 100_00)
  } else {
    0
  }

  eaten = @crop.appetite * (100 - left.percent) / 100
  if is_fair and (left is not :empty or eaten > @crop.intake) {
    @crop.intake = (7 * @crop.intake + eaten) / 8
  }

  @crop.appetite = bounded(max(@crop.appetite * percent / 100, hurried))
  if is_fair {
    @crop.fair_test = FairTest {
      at,
      grams: @crop.grams,
      appetite: @crop.appetite,
      intake: @crop.intake,
    }
  } else if percent < 100 and @crop.fair_test is some(kept) {
    offered = @crop.appetite * @crop.grams / kept.grams
    @crop.fair_test = FairTest {
      ..kept,
      appetite: min(kept.appetite, bounded(min(kept.appetite * percent / 100, offered))),
    }
  }
}

fn Model.correct_check(edit self, hand: TestClient, left: Left) {
  meal = @crop.meals.last() else return
  expected = if not meal.is_final {
    "not_checked"
  } else if meal.is_thinned {
    "thinned"
  } else if @open_check is none {
    "settled"
  } else {
    "ok"
  }

  expect outcome(correct_check(hand, meal.id, [left.percent])) == expected
  if expected != "ok" { return }

  var check = @open_check else panic("it isn't settled")
  if @now - meal.at < 150 { check.timely = left }
  @open_check = check

  // Emptier trays after the window move nothing.
  @crop = ModelCrop { ..check.before, meals: @crop.meals, catches: @crop.catches }
  @count_trays(
    if left.percent < check.timely.percent { check.timely } else { left },
    check.is_fair,
    check.at,
  )
}

fn Model.weigh(edit self, hand: TestClient, grams: Int, is_confirmed: Bool) {
  is_refused = not is_confirmed and (grams > 2 * @crop.grams or 2 * grams < @crop.grams)
  reply = net_sample(hand, 100, 100 * grams, confirmed: is_confirmed)
  expect outcome(reply) == if is_refused { "odd_sample" } else { "ok" }
  if is_refused { return }

  @open_check = none
  @uncaught = none
  @crop.grams = grams
  if @crop.fair_test is some(kept) and @now - kept.at < 48 * 60 {
    @crop.appetite = bounded(kept.appetite * kept.grams / grams)
    @crop.intake = min(kept.intake * kept.grams / grams, 200_00)
    @crop.fair_test = FairTest { ..kept, at: max(kept.at, @now - 24 * 60) }
  }
}

fn Model.is_odd_catch(self, count: Int, most: Int) -> Bool {
  count > most or 10 > 2 * @crop.grams or 2 * 10 < @crop.grams
}

fn Model.thin(edit self, manager: TestClient, haul: Haul, is_confirmed: Bool) {
  was = @crop
  expected = if haul is :nothing {
    "no_shrimp"
  } else if haul.count >= was.head_count() {
    "more_than_stocked"
  } else if not is_confirmed and @is_odd_catch(haul.count, was.alive() / 100_00 * 3 / 4) {
    "odd_catch"
  } else {
    "ok"
  }

  reply = partial_catch(manager, was.id, haul.total_kg(), 10, confirmed: is_confirmed)
  expect outcome(reply) == expected
  if expected != "ok" { return }

  @crop.catches.push(ModelCatch { id: reply.text_at("id"), count: haul.count })
  for edit meal in @crop.meals { meal.is_thinned = true }
  @uncaught = was
  @cut_for_catch(was, haul)
}

fn Model.cut_for_catch(edit self, was: ModelCrop, haul: Haul) {
  if was.intake >= 100_00 or haul is :nothing { return }

  // The ration is head count times appetite, and falls in proportion to those alive.
  (alive, head_count) = (max(was.alive() - haul.count * 100_00, 0), @crop.head_count())
  (part, whole) = (alive * was.head_count(), max(was.alive(), 1) * head_count)
  @crop.appetite = bounded(was.appetite * part / whole)
  @crop.intake = alive / head_count
  @crop.intake_tail = (alive % head_count * 100_000_000).ceil_div(head_count)

  kept = was.fair_test else panic("only a fair test lowers intake")
  @crop.fair_test = FairTest {
    ..kept,
    appetite: min(kept.appetite * part / whole, @crop.appetite * was.grams / kept.grams),
    intake: (kept.intake * @crop.intake).ceil_div(max(was.intake, 1)),
  }
}

fn Model.correct_last_catch(edit self, manager: TestClient, haul: Haul) {
  last = @crop.catches.last() else return
  fits = @crop.caught() - last.count + haul.count < 100_000
  reply = correct_catch(manager, last.id, haul.total_kg(), 10)
  expect outcome(reply) == if fits { "ok" } else { "more_than_stocked" }
  if not fits { return }

  if haul.count > last.count {
    for edit meal in @crop.meals { meal.is_thinned = true }
  }

  @crop.catches[@crop.catches.size - 1].count = haul.count
  was = copy @uncaught else return
  @crop = ModelCrop { ..was, meals: @crop.meals, catches: @crop.catches }
  @cut_for_catch(was, haul)
}

fn Model.empty_and_restock(edit self, manager: TestClient, haul: Haul) {
  is_odd = @is_odd_catch(haul.count, @crop.head_count())
  reply = final_catch(manager, @crop.id, haul.total_kg(), 10)
  expect outcome(reply) == if is_odd { "odd_catch" } else { "ok" }
  if is_odd { return }

  report = manager.get("/crops/{@crop.id}/report")
  expect hundredths_at(report, "actual.survival_percent") == (@crop.caught() + haul.count) / 10
  @restock(manager)
}

fn Model.restock(edit self, manager: TestClient) {
  @crop = ModelCrop { id: stock(manager) }
  @uncaught = none
}

fn hundredths_at(reply: Reply, field: Str) -> Int? {
  reply.json_at(field).replace(".", "").to_int()
}

fn Model.move_meal(edit self, manager: TestClient, number: MealNumber, shift: Shift) {
  @times[number] = (3 + 6 * number) * 60 + shift.minutes
  times = @times.map(at => "{(at / 60).zero_pad(2)}:{(at % 60).zero_pad(2)}")
  plan = Plan { ..standard_plan(), meals: meals_at(times.map(text => text[..])) }
  expect manager.put("/ponds/north", json.encode(plan)).status() == 200
}

fn Model.take_step(edit self, step: Step, manager: TestClient, hand: TestClient) {
  match step {
    :pause(pause) => @pause(pause)
    :test_water(is_fit) => @test_water(hand, is_fit)
    :confirm_water => @confirm_water(hand)
    :feed => @feed(hand)
    :serve_meal => {
      @test_water(hand, true)
      @feed(hand)
    }
    :bring_back(unused) => @bring_back(hand, unused)
    :lift_trays(pause, left) => {
      @pause(pause)
      @lift_trays(hand, left)
    }
    :correct_check(left) => @correct_check(hand, left)
    :weigh(size) => @weigh(hand, size.grams, is_confirmed: false)
    :weigh_and_confirm(size) => @weigh(hand, size.grams, is_confirmed: true)
    :thin(haul, is_confirmed) => @thin(manager, haul, is_confirmed)
    :correct_last_catch(haul) => @correct_last_catch(manager, haul)
    :empty_and_restock(haul) => @empty_and_restock(manager, haul)
    :move_meal(number, shift) => @move_meal(manager, number, shift)
    :restock => {
      expect harvest(manager, @crop.id).status() == 200
      @restock(manager)
    }
    :crash => {
      kill()
      start([])
    }
  }
}

fn Model.expect_agreement(self, hand: TestClient) {
  crop = hand.get("/crops/{@crop.id}")
  expect crop.json_at("appetite_percent").replace(".", "") == "{@crop.appetite}"
  expect crop.json_at("estimated_weight_g") == "{@crop.grams}.000"
  expect crop.int_at("feed.issued_g") == @crop.meals.sum(meal => meal.issued_g)
  expect crop.int_at("feed.given_g") == @crop.meals.sum(meal => meal.given_g)
  expect (hand.get("/next").text_at("task") == "feed") == (@feeding_outcome() == "ok")
  expect crop.int_at("head_count") == @crop.head_count()

  report = hand.get("/crops/{@crop.id}/report")
  expect report.int_at("caught.count") == @crop.caught()
  if @crop.fair_test is none {
    expect report.json_at("likely") == "null"
    return
  }

  expect report.int_at("likely.count") == @crop.alive() / 100_00
  expect hundredths_at(report, "likely.survival_percent")
    == (@crop.alive() + @crop.caught() * 100_00) / 100_000
}

fn compare(steps: [Step]) {
  with_server(() => {
    (mia, hal) = open_farm()
    no_growth = FeedTable { bands: [Band { below_g: 30, feed_percent: 4, growth_g_per_day: 0 }] }
    _ = mia.put("/tables/standard", json.encode(no_growth))

    var model = Model { crop: ModelCrop { id: stock(mia) } }
    for step in steps {
      model.take_step(step, mia, hal)
      model.expect_agreement(hal)
    }
  })
}

test "the server agrees with a plain model of a pond" (is_fed_first: Bool, steps: Steps) {
  set_time_limit(5m)
  compare(if is_fed_first { [Step.serve_meal] + steps } else { steps })
}

// Generated steps seldom get this far.
test "it agrees through fair trays, a late cut, and samples on either side of it" {
  compare([
    :serve_meal,
    :lift_trays(:to_trays, :empty),
    :weigh(:small),
    :pause(:to_trays),
    :pause(:to_trays),
    :serve_meal,
    :lift_trays(:past_trays, :most),
    :crash,
    :weigh(:large),
    :pause(:to_trays),
    :pause(:to_trays),
    :serve_meal,
  ])
}

test "it agrees through a run of empty trays, whatever comes before the fifth" {
  set_time_limit(120s)
  var steps: List<Step> = []
  for left in [Left.most, Left.empty, Left.empty, Left.empty, Left.empty] {
    steps += [Step.serve_meal, Step.lift_trays(:to_trays, left), Step.pause(:rest_of_gap)]
  }

  between = each(Step.crash, Step.weigh(:large), Step.restock, Step.lift_trays(:short, :most))
  compare(
    steps + [
      Step.serve_meal,
      between,
      Step.pause(:to_next_meal),
      Step.serve_meal,
      Step.lift_trays(:to_trays, :empty),
    ]
  )
}

test "it agrees however a meal that was given is moved, with or without a new stocking" {
  set_time_limit(120s)
  compare([
    :move_meal(1, each(Shift.usual, Shift.later)),
    :pause(:short),
    :pause(:short),
    :serve_meal,
    :move_meal(1, each(Shift.all)),
    each(Step.restock, Step.bring_back(:all_of_it), Step.crash),
    :pause(each(Pause.all)),
    :serve_meal,
  ])
}

test "it agrees through catches from a pond with losses, whatever comes between them" {
  set_time_limit(120s)
  compare([
    :serve_meal,
    :lift_trays(:to_trays, :most),
    :weigh(:large),
    :thin(each(Haul.all), is_confirmed: true),
    each(
      Step.weigh(:small),
      Step.correct_last_catch(:nothing),
      Step.correct_last_catch(:few),
      Step.empty_and_restock(:many),
    ),
    :pause(:rest_of_gap),
    :serve_meal,
    :lift_trays(:past_trays, :most),
    :thin(:few, is_confirmed: false),
    :weigh(:large),
    :pause(:rest_of_gap),
    :serve_meal,
    :lift_trays(:to_trays, :empty),
  ])
}

test "it agrees through a check that's put right, whatever comes before and after" {
  set_time_limit(120s)
  compare([
    :thin(:many, is_confirmed: false),
    :serve_meal,
    :lift_trays(:to_trays, :little),
    :weigh(:large),
    :pause(:rest_of_gap),
    :serve_meal,
    :lift_trays(each(Pause.to_trays, Pause.past_trays), :most),
    each(
      Step.pause(:short),
      Step.bring_back(:all_of_it),
      Step.correct_last_catch(:few),
      Step.correct_last_catch(:most),
      Step.weigh(:small),
    ),
    :correct_check(:empty),
    :pause(:short),
    :correct_check(:most),
    :correct_check(each(Left.empty, Left.little)),
    :weigh(:small),
    :pause(:rest_of_gap),
    :serve_meal,
  ])
}
