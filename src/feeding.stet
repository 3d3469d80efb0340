// One meal that a pond was given.
import ./ledger { Ledger }
import ./water

// `reading` is the one that allowed it.
pub data Feeding { crop: Text, at: Moment, by: Text, reading: water.Reading, feed: Ledger }
