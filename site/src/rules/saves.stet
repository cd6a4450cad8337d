// Reads a saved wood. The text may have been damaged, or edited by hand.
import json
import ./soundness { is_sound }
import ./wood { Wood }

// No lifetime of play counts this high, and a count that starts below it will never overflow.
const highest_count = 1_000_000_000_000

pub fn load(text: Str) -> Wood? {
  claim if result is some(wood) { is_sound(wood) and has_room_to_count(wood) }

  wood = try json.try_decode<Wood>(text)
  if has_room_to_count(wood) and is_sound(wood) { wood } else { none }
}

pub fn has_room_to_count(wood: Wood) -> Bool {
  [wood.steps, wood.year, wood.searches_due, wood.glade.next_id].all(is_modest)
    and wood.glade.landmarks.all(it => it.form is not :tree(tree) or is_modest(tree.age))
    and wood.glade.fallen.all(it => is_modest(it.year) and is_modest(it.tree.age))
}

fn is_modest(count: Int) -> Bool { 0 <= count <= highest_count }

// So no wood is lost by a check that's too strict.
pub proof fn a_sound_wood_loads(wood: Wood) {
  require is_sound(wood) and has_room_to_count(wood)
  claim load(json.encode(wood)) == wood
}
