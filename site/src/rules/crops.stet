// The nuts that the trees offer, and which of them the family picks.
import ./glade { Landmark, grown_age }
import ./pantry { Nut }
import ./wood { Wood }

// Her litter stays for the autumn, and she's one of them.
pub fn pickers(wood: Wood) -> Int { wood.family.last()?.kits else 1 }

pub fn is_ripe(landmark: Landmark, wood: Wood) -> Bool {
  landmark.form is :tree(tree)
    and tree.age >= grown_age
    and tree.kind.ripens == wood.month
    and not tree.picked_in.has(wood.year)
}

// The trees that would be picked now, in order, as their places in the list of landmarks.
pub fn due(wood: Wood) -> List<Int> {
  var queue = List<(Int, Int, Int)>()
  for place, landmark in wood.glade.landmarks {
    // Trees of one age were planted in the order of their numbers.
    if is_ripe(landmark, wood) and landmark.form is :tree(tree) {
      queue.push((tree.picked_in.size, -tree.age, place))
    }
  }

  queue.sort()
  queue[..min(pickers(wood), queue.size)].map(it => it.2)
}

// The trees that the pickers are out fetching from. The first is hers.
pub fn under_way(wood: Wood) -> List<Landmark> {
  if not wood.is_harvesting() { return [] }
  wood.pantry.crop().filter_map(nut => wood.glade.landmarks.first_where(it => nut.tree == it.name))
}

// The nuts that the trees which are due would give.
pub spec fn harvest(wood: Wood) -> [Nut] {
  due(wood).filter_map(place => {
    landmark = wood.glade.landmarks[place]
    match landmark.form {
      :tree(tree) =>
        some(Nut { kind: tree.kind, year: wood.year, fate: :carried, tree: landmark.name })
      else => none
    }
  })
}

// A picker takes one tree's nut, which joins the ledger.
pub fn pick(edit wood: Wood, place: Int) {
  name = copy wood.glade.landmarks[place].name
  :tree(tree) = edit wood.glade.landmarks[place].form else panic("only a tree can be picked")
  tree.picked_in.push(wood.year)
  wood.pantry.receive(tree.kind, wood.year, tree: name)
  wood.journal.push(:picked(tree.kind, name))
}
