// Reads a saved wood. The text may have been damaged, or edited by hand.
import json
import ./calendar { squirrel_name }
import ./glade { Fallen, Tree }
import ./soundness { is_sound }
import ./wood { Wood }

// No lifetime of play counts this high, and a count that starts below it will never overflow.
const highest_count = 1_000_000_000_000

pub fn load(text: Str) -> Wood? {
  claim if result is some(loaded) { is_sound(loaded) and has_room_to_count(loaded) }

  var wood = try json.try_decode<Wood>(text)
  wood.glade.fallen.append(unrecorded_logs(wood))
  if has_room_to_count(wood) and is_sound(wood) { wood } else { none }
}

// A save from before the forest had a record may have logs lying in it. A log has no age, but it's
// named for the squirrel in whose year it sprouted, unless it's older than any.
fn unrecorded_logs(wood: Wood) -> List<Fallen> {
  claim if wood.glade.is_sound() { result.is_empty() }

  var found = List<Fallen>()
  for log in wood.glade.landmarks {
    if log.form is :log(kind, _) and not wood.glade.has_fallen(log.id) {
      tree = Tree { kind, age: wood.year - 1 - year_in_name(log.name, wood) }
      found.push(Fallen { id: log.id, name: log.name, tree, year: wood.year })
    }
  }

  found
}

fn year_in_name(name: Str, wood: Wood) -> Int {
  for year in 1..=wood.family.size {
    if name.starts_with("{squirrel_name(year)}’s") { return year }
  }

  0
}

pub fn has_room_to_count(wood: Wood) -> Bool {
  [wood.steps, wood.year, wood.searches_due, wood.glade.next_id].all(is_modest)
    and wood.glade.landmarks.all(it => it.form is not :tree(tree) or is_modest(tree.age))
    and wood.glade.fallen.all(it => is_modest(it.year) and is_modest(it.tree.age))
}

fn is_modest(count: Int) -> Bool { 0 <= count <= highest_count }

// So no wood is lost by a check that's too strict.
pub proof fn a_sound_wood_loads(wood: Wood) {
  require is_sound(wood) and has_room_to_count(wood)
  claim load(json.encode(wood)) == wood
}
