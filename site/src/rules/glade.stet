// The landmarks, and what snow, wind and time do to them.
import json { Json }
import random
import ./food { NutKind }
import ./memory { Sighting }
import ./spot { Spot }

pub const home = Spot { x: 135, y: 215 }
pub const stump = Spot { x: 520, y: 545 }

// The middle of a fallen trunk is this far from its roots.
pub const half_a_log = 60

// There's no room for a cairn this close to the stump, or to another landmark.
const stump_clearance = 70
const landmark_clearance = 40

// A tree of this age bears nuts, and is tall enough for a gale to fell.
pub const grown_age = 2

// `parent` names the tree that its nut was picked from, if it was. `picked_in` has the year of each
// nut that it has given.
pub data Tree { kind: NutKind, age: Int, parent: Text? = none, picked_in: List<Int> = [] }
pub Tree is Json

// A stone's height is in paws, as the snow's depth is. A log's `reach` is negative if it fell to
// the left.
pub type Form = home_oak | stone(height: Int) | cairn | tree(Tree) | log(kind: NutKind, reach: Int)
pub Form is Json

pub data Landmark { id: Int, name: Text, spot: Spot, form: Form }
pub Landmark is Json

// A tree as it was when it fell, which is remembered after its log has rotted away.
pub data Fallen { id: Int, name: Text, tree: Tree, year: Int }
pub Fallen is Json

pub data Glade {
  landmarks: List<Landmark>,
  next_id: Int,
  snow: Int = 0,
  // The landmark that the player has brushed clear since the last snowfall.
  brushed: Int? = none,
  fallen: List<Fallen> = [],
}

// Saves keep the older word.
pub Glade is Json { brushed as "swept" }

const first_landmarks: List<(Text, Int, Int, Form)> = [
  ("the Toad", 345, 395, :stone(1)),
  ("the Loaf", 700, 440, :stone(2)),
  ("the Egg", 500, 255, :stone(3)),
  ("the Hedgehog", 150, 520, :stone(2)),
  ("the Tooth", 880, 330, :stone(4)),
  ("the Button", 850, 565, :stone(1)),
  ("the Pillow", 610, 85, :stone(1)),
  ("the lone pine", 905, 95, :tree(Tree { kind: :pine_nut, age: 5 })),
  ("the crooked oak", 715, 190, :tree(Tree { kind: :acorn, age: 4 })),
  ("the wild hazel", 440, 70, :tree(Tree { kind: :hazelnut, age: 4 })),
]

// The home oak never falls or hides, so she always has something to measure from.
pub fn Glade.is_sound(self) -> Bool {
  @landmarks.any(it => it.form == :home_oak) and @landmarks.all(it => match it.form {
    :stone(height) => 1 <= height <= 4
    :log(_, reach) => -half_a_log <= reach <= half_a_log and @has_fallen(it.id)
    :home_oak | :cairn | :tree(_) => true
  })
}

pub fn Glade.new(edit rng: random.Rng) -> Glade {
  var glade = Glade { landmarks: [], next_id: 0 }
  glade.add("the home oak", home, :home_oak)
  for (name, x, y, form) in first_landmarks {
    glade.add(name, Spot { x, y }.moved(rng.between(-25, 25), rng.between(-25, 25)), form)
  }

  glade
}

pub fn Glade.add(edit self, name: Str, spot: Spot, form: Form) {
  @landmarks.push(Landmark { id: @next_id, name, spot, form })
  @next_id += 1
}

pub fn Glade.find(self, id: Int) -> Landmark? { @landmarks.first_where(it => it.id == id) }

pub fn Glade.hides(self, landmark: Landmark) -> Bool {
  is_low = match landmark.form {
    :stone(height) => height <= @snow
    :tree(tree) => tree.age == 0 and @snow >= 2
    :home_oak | :cairn | :log(_, _) => false
  }

  is_low and @brushed != landmark.id
}

// She still knows a trunk once it has fallen, but she paces from its middle, which misleads her.
pub fn Landmark.seen_at(self) -> Spot {
  if @form is :log(_, reach) { @spot.moved(reach, 0) } else { @spot }
}

pub fn Glade.sightings(self) -> List<Sighting> {
  @landmarks
    .filter(landmark => not @hides(landmark))
    .map(landmark => Sighting { landmark: landmark.id, spot: landmark.seen_at() })
}

pub fn Glade.trees(self) -> List<Landmark> { @landmarks.filter(it => it.form is :tree(_)) }

pub fn Glade.snow_on(edit self, depth: Int) {
  @snow = depth
  @brushed = none
}

pub fn Glade.has_room_at(self, spot: Spot) -> Bool {
  not spot.is_within(stump_clearance, stump)
    and not @landmarks.any(it => it.spot.is_within(landmark_clearance, spot))
}

pub fn Glade.has_fallen(self, id: Int) -> Bool { @fallen.any(it => it.id == id) }

pub spec fn Glade.nuts_given(self) -> Int {
  @landmarks.sum(given_by) + @fallen.sum(it => it.tree.picked_in.size)
}

spec fn given_by(landmark: Landmark) -> Int {
  if landmark.form is :tree(tree) { tree.picked_in.size } else { 0 }
}

pub fn Glade.has_cairn(self) -> Bool { @landmarks.any(it => it.form == :cairn) }

// A gale fells more trees in a crowded glade, which keeps the forest from choking. It spares the
// last two grown trees, and returns the names of those that fell.
pub fn Glade.blow(edit self, year: Int, edit rng: random.Rng) -> List<Text> {
  claim @nuts_given() == (old self).nuts_given()
  claim if (old self).is_sound() { @is_sound() }

  grown = @landmarks.filter(it => it.form is :tree(tree) and tree.age >= grown_age)
  count = if grown.size <= 2 { 0 } else { 1 + max(grown.size - 10, 0) / 2 }
  doomed = rng.sample(grown, count)
  for edit landmark in @landmarks {
    // A tree's count goes with it into `fallen`.
    invariant @nuts_given() == (old self).nuts_given()

    if landmark.form is :tree(tree) and doomed.has(landmark) {
      reach = if landmark.spot.x > stump.x { -half_a_log } else { half_a_log }
      @fallen.push(Fallen { id: landmark.id, name: landmark.name, tree, year })
      landmark.form = :log(tree.kind, reach)
    }
  }

  doomed.map(landmark => landmark.name)
}

// The snow melts, the frost has tumbled the cairn, the logs rot away and each tree is a year older.
pub fn Glade.thaw(edit self) {
  claim @nuts_given() == (old self).nuts_given()
  claim if (old self).is_sound() { @is_sound() }

  @snow_on(0)
  @landmarks.retain(it => it.form is not :cairn | :log(_, _))
  for edit landmark in @landmarks {
    // No count rots with a log, since that's in `fallen` already.
    invariant @nuts_given() == (old self).nuts_given()

    if edit landmark.form is :tree(tree) { tree.age += 1 }
  }
}
