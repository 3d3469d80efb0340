// Correcting a partial catch in time. Its cut is worked out again from the crop as it was before,
// so the weights that it had until then leave no trace.
import ./catching { Catch }
import ./crop { Crop }
import ./feed_table { FeedTable }

// What a partial catch's cut was worked out from. The table may be changed afterward.
pub data Thinning {
  catch_id: Text,
  crop: Crop,  // just before the catch
  rates: FeedTable,
  samples: Size,  // how many the crop had had
}

// The crop as it would be if the catch had been recorded like this.
pub fn Thinning.crop_after(self, haul: Catch) -> Crop {
  require haul.count() < @crop.head_count()

  // Even a catch of none would take a pond that's thought empty to appetite's floor.
  if haul.count() == 0 { return @crop }
  @crop.after_partial_catch(haul.count(), @rates, haul.at)
}

// Whether `crop` differs from the one before the catch only in what that catch could move.
pub fn Thinning.accounts_for(self, crop: Crop, haul: Catch) -> Bool {
  not haul.is_final
    and crop.taken == @crop.taken + haul.count()
    and crop.stocked == @crop.stocked
    and crop == Crop {
      ..@crop,
      taken: crop.taken,
      appetite: crop.appetite,
      baseline: crop.baseline,
      intake: crop.intake,
      intake_tail: crop.intake_tail,
      finding: crop.finding,
    }
}
