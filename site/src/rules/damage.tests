// Saves that still parse, but may not hang together.
import json
import random { Rng }
import ./players { play_on }
import ./wood { Wood }

const fields: List<Text> = [
  "year", "month", "glade", "pantry", "twigs", "fresh_mushrooms", "memories", "decoys",
  "searches_due", "mushrooms_due", "move", "jay", "has_clapped", "journal", "family",
]

const odd_numbers = [
  -1, 0, 1, 2, 5, 6, 30, 999, 1_000_000_000_000, Int.min_value(), Int.max_value(),
]

// Every state of two played years.
pub fn two_years(seed: Int) -> List<Wood> {
  var wood = Wood(seed), rng = random.new(seed), woods = List<Wood>()
  while wood.year <= 2 {
    woods.push(wood)
    play_on(edit wood, edit rng)
  }

  woods
}

// The save of one of these woods, with a part from another, or with a number or a list changed.
pub fn damaged_save(woods: [Wood], edit rng: Rng) -> Text {
  var save = any_save(woods, edit rng)
  field = fields[rng.below(fields.size)]
  var part = copy save.get(field) else panic("a save has no {field}")
  if rng.chance(0.3) {
    part = copy any_save(woods, edit rng).get(field) else panic("a save has no {field}")
  } else {
    spoil(edit part, edit rng)
  }

  _ = save.put(field, part)
  if rng.chance(0.05) { _ = save.put("steps", odd_number(edit rng)) }
  save.json()
}

fn any_save(woods: [Wood], edit rng: Rng) -> json.Tree {
  tree_of(json.encode(woods[rng.below(woods.size)]))
}

fn tree_of(text: Str) -> json.Tree { json.Tree.read_json(text) else panic("it isn't JSON") }

fn odd_number(edit rng: Rng) -> json.Tree { tree_of("{odd_numbers[rng.below(odd_numbers.size)]}") }

fn spoil(edit tree: json.Tree, edit rng: Rng) {
  match edit tree {
    :number(_) => tree = odd_number(edit rng)
    :bool(flag) => flag = not flag
    :list(items) if not items.is_empty() => {
      i = rng.below(items.size)
      match rng.below(8) {
        0 => items.clear()
        1 => _ = items.remove(i)
        2 => items.push(copy items[i])
        else => spoil(edit items[i], edit rng)
      }
    }
    :object(members) => {
      name = rng.choice(members.names) else return
      var member = copy tree.get(name) else return
      spoil(edit member, edit rng)
      _ = tree.put(name, member)
    }
    else => {}
  }
}
