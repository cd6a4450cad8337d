// How long each of the squirrel's activities takes to watch.
import ./rules/crops
import ./rules/glade
import ./rules/spot { Spot }
import ./rules/wood { Wood }

const running_speed = 330.0

pub fn to_run(from: Spot, to: Spot) -> F64 { 0.45 + from.distance(to) / running_speed }

pub fn seconds(wood: Wood) -> F64 {
  usual = match wood.move.activity {
    :fetching | :carrying | :taking_up(_) | :seeking(_) | :heading_for(_) | :going_home =>
      to_run(wood.move.from, wood.move.to)
    // The pickers wait for whoever has furthest to go.
    :going_to_pick | :bringing => {
      others = crops.under_way(wood).map(tree => to_run(tree.spot, glade.stump))
      max(to_run(wood.move.from, wood.move.to), others.max() else 0.0) + 0.4
    }
    :settling if wood.month is :january | :april => 3.6
    :picking | :digging | :probing(_) => 1.1
    :settling | :eating | :eating_other(_) | :puzzled => 1.6
    :covering(_) | :eating_spare | :recalling => 2.2
    :hanging(_) | :nibbling(_) => 3.0
    :waiting | :resting => 2.0
  }

  // The player needs time to whistle, and a jay needs time to raid.
  match wood.jay {
    :watching(_, _) if wood.move.activity == :digging => 3.0
    :raiding(_, _) => max(usual, 2.4)
    else => usual
  }
}
