// A crop is the shrimp in one pond, from stocking to harvest, and what's believed about them.
import server/store
import ./appetite { Appetite, EmptyRun, Intake, IntakeTail, PastAppetite, tail_scale }
import ./feed_table { FeedTable, Percent, ShrimpWeight }
import ./trays

pub type ShrimpCount = Int where 1 <= it <= 100_000_000
pub type Taken = Int where 0 <= it < 100_000_000

// The mean weight of a shrimp, as it was measured.
pub data Weighing { weight: ShrimpWeight, at: Moment }

// What the trays showed at their last fair test, and the weighing that it was measured against.
// Every sample starts again from this, so weighing again undoes a mistyped one. Its lifetime
// `counts_from` the test, or from later if a sample that relied on it may still be corrected.
pub data Finding { counts_from: Moment, weighing: Weighing, appetite: PastAppetite, intake: Intake }
pub Finding is store.Row { counts_from as "at" }

const finding_lifetime = 48h
const time_to_correct = 24h
const rest_after_sample = 24h

// Once a final catch has weighed it, the estimate is that catch's mean.
pub data Harvest { estimated_weight: ShrimpWeight, at: Moment, is_weighed: Bool = false }

pub data Crop {
  pond: Text,
  stocked: ShrimpCount,
  taken: Taken = 0,  // by all of its partial catches
  first_weighing: Weighing,
  last_weighing: Weighing,
  appetite: Appetite = 100,
  baseline: PastAppetite = 100,  // what `disagrees_with_trays` compares appetite with
  empty_run: EmptyRun = 0,
  intake: Intake = 100,
  intake_tail: IntakeTail = 0,  // more decimal places of `intake`, as `with_alive` explains
  finding: Finding? = none,
  last_feeding: Text? = none,  // its id
  harvest: Harvest? = none,
} where taken < stocked

pub Crop is store.Row { baseline as "appetite_when_weighed" }

pub fn Crop.new(pond: Str, stocked: ShrimpCount, weight: ShrimpWeight, now: Moment) -> Crop {
  weighing = Weighing { weight, at: now }
  Crop { pond, stocked, first_weighing: weighing, last_weighing: weighing }
}

// How many shrimp the pond would hold if none had died.
pub fn Crop.head_count(self) -> ShrimpCount { @stocked - @taken }

// Shrimp are counted in parts, so that any percentage of them is exact.
const parts_per_shrimp = 100_00
internal type Parts = Int where 0 <= it <= 100_000_000 * parts_per_shrimp

// If the pond eats 70% of what its head count would at this weight, about 70% are alive.
internal fn Crop.alive(self) -> Parts {
  claim result <= @head_count() * parts_per_shrimp

  if not @has_losses() { return @head_count() * parts_per_shrimp }
  @head_count() * @intake.units + @head_count() * @intake_tail / tail_scale
}

// The reverse of `alive`. A catch has to come off the likely count exactly, which takes more places
// than `intake` has, so only this sets the tail, and only `alive` reads it. Trays and samples are
// estimates, and move whole hundredths of a percent. They leave the tail as it is, since clearing
// it would take shrimp for dead even when they had found nothing new.
fn Crop.with_alive(take self, alive: Parts) -> Crop {
  head_count = @head_count()
  Crop {
    ..self,
    intake: Percent.units(alive / head_count),
    intake_tail: (alive % head_count * tail_scale).ceil_div(head_count),
  }
}

// None are taken for dead until the trays have had a fair test.
internal fn Crop.has_losses(self) -> Bool { @finding is not none and @intake < 100 }

pub fn Crop.likely_count(self) -> Size { @alive() / parts_per_shrimp }

// Of the whole stocking. The shrimp that were caught had survived.
pub fn Crop.likely_survival(self) -> Percent {
  Percent.units((@alive() + @taken * parts_per_shrimp) / @stocked)
}

// The measured weight, plus the table's growth for each whole day since.
fn Weighing.grown(self, rates: FeedTable, now: Moment) -> ShrimpWeight {
  // The clock may have been set back since the weighing.
  days = max((now - @at) / 24h, 0)
  rates.weight_after(@weight, days)
}

pub fn Crop.estimated_weight(self, rates: FeedTable, now: Moment) -> ShrimpWeight {
  if @harvest is some(harvest) { return harvest.estimated_weight }
  @last_weighing.grown(rates, now)
}

pub fn Crop.has_final_catch(self) -> Bool { @harvest is some(harvest) and harvest.is_weighed }

// The last sample or the stocking, until there's a final catch.
pub fn Crop.measured(self) -> Weighing {
  if @harvest is some(harvest) and harvest.is_weighed {
    return Weighing { weight: harvest.estimated_weight, at: harvest.at }
  }

  @last_weighing
}

// Whether neither appetite is above `other`'s: the present one, or the one that's kept for the next
// sample. Nor is the faster raise any closer. An appetite only has a meaning beside its weighing,
// so those have to be the same. no_more_feed.stet builds on this.
pub fn Crop.is_no_hungrier_than(self, other: Crop) -> Bool {
  @last_weighing == other.last_weighing
    and @appetite <= other.appetite
    and @empty_run <= other.empty_run
    and @finding?.counts_from == other.finding?.counts_from
    and @finding?.weighing == other.finding?.weighing
    and (@finding?.appetite else 0) <= (other.finding?.appetite else 0)
}

pub fn Crop.after_trays(
  self,
  check: trays.Check,
  portion: trays.Portion,
  rates: FeedTable,
) -> Crop {
  // What's kept for the next sample includes this check's cut. The claims in this file spell out
  // appetite's floor of 5%, so that a slip in `appetite.floor` can't change them too.
  claim if trays.is_fair_test(check.timing, portion) {
    result.finding is some(kept)
      and kept.appetite == result.appetite
      and kept.weighing == @last_weighing
      and kept.counts_from == check.at
  } else if @finding is some(was) and was.appetite > 5 and check.change_percent < 0 {
    result.finding is some(kept) and kept.appetite < was.appetite
  }

  // After a cut, it stands for no more feed than the pond now gets, unless it's at its floor.
  claim if check.change_percent < 0 and result.finding is some(kept) and kept.appetite > 5 {
    kept.appetite.units * rates.need(kept.weighing.grown(rates, check.at))
      <= result.appetite.units * rates.need(@last_weighing.grown(rates, check.at))
  }

  // Untimely trays leave the likely count alone.
  claim if check.timing is not :on_time {
    result.intake == @intake and result.intake_tail == @intake_tail
  }

  // Shrimp are only taken for dead if feed was left over, however little they were offered.
  claim if result.intake < @intake { not check.left_percent.all(tray => tray == 0) }

  claim result == @with_tray_effects_of(result)

  is_fair = trays.is_fair_test(check.timing, portion)
  empty_run = @empty_run_after(check, is_fair)
  var next = Crop {
    ..self,
    appetite: appetite.changed(@appetite, check.change_percent, empty_run),
    baseline: appetite.baseline_after(@baseline, @appetite, check.change_percent, empty_run),
    empty_run,
  }

  if is_fair {
    next.intake = appetite.intake_after_meal(@intake, @appetite, portion.feed, check.left_percent)
    next.finding = Finding {
      counts_from: check.at,
      weighing: @last_weighing,
      appetite: next.appetite,
      intake: next.intake,
    }
  } else if check.change_percent < 0
      and @finding is some(finding)
      and finding.appetite > appetite.floor {
    cut = appetite.changed(finding.appetite, check.change_percent)
    kept = next.kept_after_cut(finding, cut, rates, check.at)
    next.finding = Finding { ..finding, appetite: appetite.within_bounds(kept.units) }
  }

  next
}

// This crop, with every field that `after_trays` can move taken from `other`.
pub fn Crop.with_tray_effects_of(self, other: Crop) -> Crop {
  Crop {
    ..self,
    appetite: other.appetite,
    baseline: other.baseline,
    empty_run: other.empty_run,
    intake: other.intake,
    finding: other.finding,
  }
}

// The finding's appetite, once trays or a catch have cut this crop's. A later sample starts again
// from the finding, and mustn't undo that. So it falls to `cut`, or further if that would stand for
// more feed than the pond now gets, as it may if a sample has taken appetite to its ceiling.
internal fn Crop.kept_after_cut(
  self,
  finding: Finding,
  cut: PastAppetite,
  rates: FeedTable,
  now: Moment,
) -> PastAppetite {
  offered_for = rates.need(@last_weighing.grown(rates, now))
  found_for = rates.need(finding.weighing.grown(rates, now))
  Percent.units(min(cut.units, @appetite.units * offered_for / found_for))
}

fn Crop.empty_run_after(self, check: trays.Check, is_fair: Bool) -> EmptyRun {
  if check.timing is :early { return @empty_run }
  if check.left_percent.any(tray => tray > 0) { return 0 }
  if is_fair { appetite.lengthened(@empty_run) } else { @empty_run }
}

// The check as it goes on record, with the raise that it asks for this crop.
pub fn Crop.recorded(self, check: trays.Check) -> trays.Check {
  empty_run = appetite.lengthened(@empty_run)  // Only a fair, empty test asks for a raise.
  change_percent = appetite.percent_asked_for(@appetite, check.change_percent, empty_run)
  trays.Check { ..check, change_percent }
}

// When the trays have asked for this much of a change since the last weighing, either the shrimp
// aren't the weight that we think, or there aren't as many. Only a net can tell which.
fn Crop.disagrees_with_trays(self) -> Bool {
  @harvest is none and appetite.is_far_from(@baseline, @appetite)
}

// A pond that's recovering would otherwise be netted after every meal.
pub fn Crop.needs_sample(self, last_sampled: Moment?, now: Moment) -> Bool {
  is_resting = last_sampled is some(at) and now - at < rest_after_sample
  @disagrees_with_trays() and not is_resting
}

// Weighing the shrimp doesn't change what they eat. So if the trays have shown that lately, the
// ration stays, and appetite becomes whatever part of it the measured weight doesn't explain.
pub fn Crop.after_sample(self, weight: ShrimpWeight, rates: FeedTable, now: Moment) -> Crop {
  claim not result.disagrees_with_trays()
  claim result.last_weighing.weight == weight
  claim result.empty_run == @empty_run

  // Unless appetite is at its floor, a shrimp then gets no more than the trays' finding gave it.
  claim if @finding is some(kept) and now - kept.counts_from <= 48h {
    result.appetite == 5
      or result.appetite.units * rates.need(weight)
        <= kept.appetite.units * rates.need(kept.weighing.grown(rates, now))
  } else {
    result.appetite == @appetite
  }

  // The finding is there for the next sample too, and for no less time than it was.
  claim if @finding is some(was) {
    result.finding is some(kept)
      and kept == Finding { ..was, counts_from: kept.counts_from }
      and kept.counts_from >= was.counts_from
  }

  var next = Crop { ..self, last_weighing: Weighing { weight, at: now } }
  if @finding is some(finding) and now - finding.counts_from <= finding_lifetime {
    (expected, found) = (rates.need(finding.weighing.grown(rates, now)), rates.need(weight))
    next.appetite = appetite.rescaled(finding.appetite, expected, found)
    next.intake = appetite.intake_rescaled(finding.intake, expected, found)
    next.finding = Finding {
      ..finding,
      counts_from: max(finding.counts_from, now + time_to_correct - finding_lifetime),
    }
  }

  next.baseline = next.appetite
  next
}

// A net only takes live shrimp, so any that were thought dead are a larger part of what's left.
// Appetite then falls, so that the ration falls in the same proportion as the likely count.
pub fn Crop.after_partial_catch(self, count: Size, rates: FeedTable, now: Moment) -> Crop {
  require count < @head_count()
  claim result.head_count() == @head_count() - count and result.stocked == @stocked
  claim result.harvest == @harvest
  claim result == @with_catch_effects_of(result)
  claim result.likely_count() == max(@likely_count() - count, 0)

  // What it took isn't reported as dead.
  claim result.likely_survival() >= @likely_survival()

  // Nets take the larger shrimp, so it isn't a sample.
  claim result.last_weighing == @last_weighing and result.empty_run == @empty_run

  // Nor does its cut call for one.
  claim result.disagrees_with_trays() == @disagrees_with_trays()
  claim result.is_no_hungrier_than(self)

  // If some were thought dead, what's kept for the next sample stands for no more feed than the
  // pond now gets. Otherwise only the head count is cut, and no sample changes that.
  claim if @has_losses() {
    result.finding is some(kept)
      and kept.appetite.units * rates.need(kept.weighing.grown(rates, now))
        <= result.appetite.units * rates.need(@last_weighing.grown(rates, now))
  } else {
    result == Crop { ..self, taken: result.taken }
  }

  var next = Crop { ..self, taken: @taken + count }
  if not @has_losses() { return next }

  next = next.with_alive(@alive_after(count))
  next.appetite = appetite.within_bounds(@cut_by_catch(@appetite, count).units)
  next.baseline = appetite.baseline_in_step(@baseline, @appetite, next.appetite)

  finding = @finding else panic("a crop with losses has had a fair test")
  next.finding = Finding {
    ..finding,
    appetite: next.kept_after_cut(finding, @cut_by_catch(finding.appetite, count), rates, now),
    intake: appetite.intake_in_step(finding.intake, @intake, next.intake),
  }

  next
}

// This crop, with every field that `after_partial_catch` can move taken from `other`.
pub fn Crop.with_catch_effects_of(self, other: Crop) -> Crop {
  require other.stocked == @stocked

  Crop {
    ..self,
    taken: other.taken,
    appetite: other.appetite,
    baseline: other.baseline,
    intake: other.intake,
    intake_tail: other.intake_tail,
    finding: other.finding,
  }
}

internal fn Crop.alive_after(self, count: Size) -> Parts {
  require count < @head_count()

  max(@alive() - count * parts_per_shrimp, 0)
}

// The appetite at which each live shrimp that's left gets as much as it did at `before`.
internal fn Crop.cut_by_catch(self, before: PastAppetite, count: Size) -> PastAppetite {
  require count < @head_count()
  claim result <= before

  left = @alive_after(count)
  if left == 0 { return 0 }
  for_all = (before.units * @head_count()).mul_div(left, @alive(), :floor) else never
  proof no_more_per_head(before.units, @head_count(), count, @alive(), for_all)
  Percent.units(for_all / (@head_count() - count))
}

// The buyer's weights may come days after the harvest, which then keeps its time.
pub fn Crop.after_final_catch(self, mean_weight: ShrimpWeight, now: Moment) -> Crop {
  at = @harvest?.at else now
  Crop { ..self, harvest: Harvest { estimated_weight: mean_weight, at, is_weighed: true } }
}

// Once a sample has been recorded again within a day, it doesn't matter what was typed at first.
pub proof fn weighing_again_undoes_a_mistake(
  crop: Crop,
  wrong: ShrimpWeight,
  right: ShrimpWeight,
  rates: FeedTable,
  first: Moment,
  again: Moment,
) {
  require 0s <= again - first <= 24h
  claim crop.after_sample(wrong, rates, first).after_sample(right, rates, again)
    == crop.after_sample(right, rates, first).after_sample(right, rates, again)
}

// No more are alive than the head count, so a catch takes at least as large a part of them.
proof fn no_more_per_head(before: Int, head_count: Int, count: Int, alive: Int, for_all: Int) {
  require before >= 0 and 0 <= count < head_count and 0 < alive <= head_count * 100_00
  require for_all * alive <= before * head_count * (alive - count * 100_00)
  claim for_all <= before * (head_count - count)
}
