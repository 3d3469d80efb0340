// One meal that a pond was given.
import ./water

// `reading` is the one that allowed it.
pub data Feeding { crop: Text, at: Moment, by: Text, reading: water.Reading, issued_g: Size }
