// The forest's record, which has every tree but the home oak, whether it stands or has fallen.
import ./glade { Tree }
import ./wood { Wood }

// The first three trees were always there. Any other sprouted from a tree's nut, or else a gift.
pub type Origin = first | sprouted(year: Int, parent: Text?)

// The id is the landmark's.
pub data Entry { id: Int, name: Text, origin: Origin, given: Int, fell: Int? }

// From the oldest tree to the youngest.
pub fn record(wood: Wood) -> List<Entry> {
  // Trees grow a year older in April, at the end of the year.
  springs = if wood.month == :april { wood.year } else { wood.year - 1 }
  standing = wood.glade.landmarks.filter_map(it => match it.form {
    :tree(tree) => some(entry(it.id, it.name, tree, springs, none))
    else => none
  })

  fallen = wood.glade.fallen.map(it => entry(it.id, it.name, it.tree, it.year - 1, it.year))
  (standing + fallen).sorted_by(it => it.id)
}

// `springs` is how many the wood had seen when the tree was this old.
fn entry(id: Int, name: Str, tree: Tree, springs: Int, fell: Int?) -> Entry {
  origin: Origin = if tree.age < springs {
    :sprouted(springs - tree.age, tree.parent)
  } else {
    :first
  }

  Entry { id, name, origin, given: tree.picked_in.size, fell }
}
