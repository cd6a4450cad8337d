import ../rules/food { Food }
import ../rules/spot { Spot }
import ../rules/wood { Wood }
import ../targets { Target }
import ./stage { Point }

// The game and the player at the moment that one frame of the picture shows.
pub data Frame {
  wood: Wood,
  // How much of the squirrel's activity is done, from 0 to 1.
  progress: F64,
  // Seconds, for whatever moves by itself.
  clock: F64,
  // What the player has set out, but not yet left.
  offering: List<Food>,
  // What the player is pointing at.
  target: Target? = none,
  // Where the arrow keys are pointing.
  cursor: Point? = none,
  planned_cairn: Spot? = none,
  // Whether the player has asked their device for less motion.
  is_calm: Bool = false,
}

// How far the change to a new month has got.
pub fn Frame.settled(self) -> F64 {
  if @wood.move.activity == :settling { @progress } else { 1.0 }
}
