// How a jay comes to watch her, and what it does once she has closed the hole.
import ./laws
import ./notes { tell_the_truth }
import ./soundness { is_sound }
import ./wood { Wood }

// A jay won't perch this close to where she's going to dig.
const perch_clearance = 110

// A jay takes the nearest perch that isn't right on top of her.
pub fn land(edit wood: Wood) {
  hole = wood.move.to
  perch = wood.glade.landmarks
      .filter(landmark => not landmark.spot.is_within(perch_clearance, hole))
      .min_by(landmark => landmark.spot.squared_distance(hole))
    else return
  wood.jay = :watching(perch.id, false)
  wood.journal.push(:jay_landed(perch.name))
}

pub fn move_on(edit wood: Wood) {
  claim if is_sound(old wood) { is_sound(wood) and tell_the_truth(wood, old wood) }
  claim identical(wood, Wood {
    ..old wood,
    jay: wood.jay,
    pantry: wood.pantry,
    journal: wood.journal,
  })

  claim wood.pantry.carried() == (old wood).pantry.carried()
  claim laws.loses_no_nut(wood, old wood)
  claim laws.keeps_holes(wood, old wood) and wood.pantry.holes.size == old wood.pantry.holes.size

  match wood.jay {
    :away | :watching(_, _) | :remembered => {}
    :lurking(perch, hole) => wood.jay = :raiding(perch, hole)
    :raiding(_, hole) => {
      loot = wood.pantry.rob(hole)
      wood.journal.push(if loot is some(kind) { :robbed(kind) } else { :jay_fooled })
      wood.jay = :leaving(hole, loot)
      prove if is_sound(old wood) { soundness.memories_fit(wood) }
    }
    :leaving(_, _) => wood.jay = :away
  }
}
