import random
import ./players { play_on }

// A proof that fails seldom says why. This gives an example, and shows that the woods which the
// proofs compare do come up in play.
test "in played years, a theft behind her back changes nothing that she does until she digs there" {
  set_time_limit(120s)
  seed = each(0..6)
  var wood = Wood(seed), rng = random.new(seed), compared = 0
  while wood.year <= 4 {
    var robbed = copy wood
    for hole in 0..wood.pantry.holes.size { _ = robbed.pantry.rob(hole) }
    is_comparable =
      feel_alike(wood, robbed) and not (wood.month == :february and wood.move.activity == :resting)
    var same_dice = copy rng
    play_on(edit wood, edit rng)
    if not is_comparable { continue }
    play_on(edit robbed, edit same_dice)
    expect as_she_knows_it(robbed) == as_she_knows_it(wood)
    if robbed.pantry != wood.pantry { compared += 1 }
  }

  expect compared > 200
}
