// Whether a pond's water is fit for feeding.
import json { Json }
import server/store

pub type Measure = Decimal(2)
pub type Oxygen = Measure where 0 <= it <= 50  // milligrams per liter
pub type Celsius = Measure where -5 <= it <= 60

// A value that's exactly on a limit is within it.
pub data Limits is Json { min_oxygen: Oxygen, min_celsius: Celsius, max_celsius: Celsius }
  where min_celsius <= max_celsius, "min_celsius can't be above max_celsius"

// The fields can only be written here, and package.stet says who may call `new`. Decoding one from
// JSON gets around both, so never take a Reading from a request.
pub type Reading {
  pub readonly oxygen: Oxygen,
  pub readonly celsius: Celsius,
  pub readonly at: Moment,
  pub readonly by: Text,
}

pub Reading is Json, store.Row

pub fn Reading.new(oxygen: Oxygen, celsius: Celsius, at: Moment, by: Str) -> Reading {
  Reading { oxygen, celsius, at, by }
}

// Oxygen can fall a long way in an hour, so an older reading says nothing about the pond.
pub const reading_lifetime = 30m

pub type Condition = fit | untested | low_oxygen | too_cold | too_hot
pub Condition is Json

pub fn condition(limits: Limits, latest: Reading?, now: Moment) -> Condition {
  claim (result is :fit)
    == (latest is some(seen)
      and seen.at <= now
      and now - seen.at <= 30m
      and seen.oxygen >= limits.min_oxygen
      and limits.min_celsius <= seen.celsius <= limits.max_celsius)

  reading = latest else return :untested

  // A reading from the future means that the clock was set back, so its age is unknown.
  if reading.at > now or now - reading.at > reading_lifetime { return :untested }
  if reading.oxygen < limits.min_oxygen { return :low_oxygen }
  if reading.celsius < limits.min_celsius { return :too_cold }
  if reading.celsius > limits.max_celsius { return :too_hot }
  :fit
}

// Nobody can tell when a reading was taken, so a good one that follows a low one may really be the
// older of the two. That holds too if the clock has been set back since the low one.
pub fn is_odd(limits: Limits, last: Reading, oxygen: Oxygen, now: Moment) -> Bool {
  last.oxygen < limits.min_oxygen <= oxygen and now - last.at <= reading_lifetime
}
