// Everything that there is to know about one game. year.stet moves it along.
import json { Json }
import random
import ./calendar { Month, Year }
import ./crops
import ./food { NutKind }
import ./glade { Glade }
import ./memory { Memory }
import ./pantry { Find, Nut, Pantry }
import ./soundness { is_sound }
import ./spot { Spot }
import ./twigs { Twigs }

// Where she sits between errands, at the foot of the home oak.
pub const porch = Spot { x: 235, y: 320 }

// What the squirrel is doing. An activity takes effect when it ends.
pub type Activity =
  | settling       // The month has just begun.
  | waiting        // It's the player's turn.
  | going_to_pick  // Her brothers and sisters do these three with her, each at their own tree.
  | picking
  | bringing
  | fetching
  | carrying
  | digging
  | covering(hole: Int)
  | eating_spare  // She has found no ground for the nut.
  | taking_up(twig: Int)
  | hanging(twig: Int)
  | recalling
  | seeking(attempt: Int)
  | probing(attempt: Int)
  | eating
  | eating_other(attempt: Int)  // It isn't the nut that she's after, so she'll go on looking.
  | puzzled
  | heading_for(twig: Int)
  | nibbling(twig: Int)
  | going_home
  | resting  // The visit is over.

pub Activity is Json

pub data Move { activity: Activity, from: Spot, to: Spot, faces_left: Bool = false }
pub Move is Json

pub fn Move.then(self, activity: Activity, to: Spot? = none) -> Move {
  end = to else @to
  Move {
    activity,
    from: @to,
    to: end,
    faces_left: if end == @to { @faces_left } else { end.x < @to.x },
  }
}

// A perch is a landmark's id. A jay watches her dig, lurks until she has gone, and then raids.
pub type Jay =
  | away
  | watching(perch: Int, is_noticed: Bool)
  | lurking(perch: Int, hole: Int)
  | raiding(perch: Int, hole: Int)
  | leaving(hole: Int, loot: NutKind?)
  | remembered  // It has been clapped away, but she had seen it, and her hole is still open.

pub Jay is Json

pub type Event =
  | month_began(Month)
  | left_food(nuts: Int, mushrooms: Int)
  | picked(kind: NutKind, tree: Text)
  | built_cairn
  | jay_landed(perch: Text)
  | spotted_jay
  | whistled
  | clapped
  | buried(kind: NutKind, nearest: Text, hops: Int)
  | faked(NutKind)
  | robbed(NutKind)
  | jay_fooled
  | ate_spare(NutKind)
  | hung(twig: Int)
  | molded(count: Int)
  | snowed(hidden: Int)
  | felled(name: Text)
  | brushed(name: Text)
  | recalled(kind: NutKind, clues_left: Int)
  | found(NutKind)
  | found_other(NutKind)
  | found_robbed(NutKind)
  | gave_up(NutKind)
  | ate_mushroom
  | spring_came(seedlings: Int, kits: Int)

// Saves keep the older word.
pub Event is Json { brushed as "swept" }

// How a year ended. What became of its nuts is in the pantry.
pub data Generation { mushrooms: Int, kits: Int, is_wild: Bool = false }
pub Generation is Json

pub data Wood {
  seed: Int,
  // How many activities have ended. With the seed, it decides each roll of the dice.
  steps: Int = 0,
  year: Year = 1,
  month: Month = :september,
  glade: Glade,
  pantry: Pantry = Pantry(),
  twigs: Twigs = Twigs(),
  fresh_mushrooms: Int = 0,
  memories: List<Memory> = [],
  // She remembers her decoys until winter, so as not to use the same places again.
  decoys: List<Memory> = [],
  // What she still means to look for on this winter visit, and where she has dug so far.
  searches_due: Int = 0,
  mushrooms_due: Int = 0,
  pits: List<Spot> = [],
  move: Move = Move { activity: :waiting, from: porch, to: porch },
  jay: Jay = :away,
  // Whether the player has used this visit's clap.
  has_clapped: Bool = false,
  // What has happened this year.
  journal: List<Event> = [:month_began(:september)],
  family: List<Generation> = [],
}

pub Wood is Json

pub fn Wood.new(seed: Int) -> Wood {
  claim is_sound(result)
  claim crops.add_up(result)

  var rng = random.new(seed)
  Wood { seed, glade: Glade(edit rng) }
}

pub fn Wood.squirrel(self) -> Text { calendar.squirrel_name(@year) }

// The places that her oldest memory leads to.
pub fn Wood.dig_sites(self) -> List<Spot> {
  memory = @memories.first() else return []
  memory.dig_sites(@glade.sightings())
}

// She has a memory for each hole that she put a nut in, and uses them up from the oldest. So those
// that are left are of the latest holes.
pub fn Wood.hole_of(self, memory: Int) -> Int {
  holes = @pantry.real_holes()
  holes[holes.size - @memories.size + memory]
}

// What's in the ground where she's standing.
pub fn Wood.underfoot(self) -> Find { @pantry.find_at(@move.to, @hole_of(0)) }

pub fn Wood.nuts_of(self, year: Int) -> List<Nut> { @pantry.nuts.filter(nut => nut.year == year) }

pub fn Wood.mushrooms_eaten(self) -> Int { @journal.count(event => event == :ate_mushroom) }

// Whether the player has left any food this year, whatever became of it. Mushrooms aren't in the
// ledger, so those are looked for in the notes.
pub fn Wood.was_fed(self) -> Bool {
  @pantry.nuts.any(nut => nut.year == @year and not nut.is_picked())
    or @journal.any(event => event is :left_food(_, mushrooms) and mushrooms > 0)
}

pub fn Wood.meals(self) -> Int { pantry.tally(@nuts_of(@year)).eaten + @mushrooms_eaten() }

// How this year ended, once it's April.
pub fn Wood.outcome(self) -> Generation? {
  if @month == :april { @family.last() } else { none }
}

pub fn Wood.is_celebrating(self) -> Bool { @outcome()?.is_wild == true }

pub fn Wood.is_harvesting(self) -> Bool { @move.activity is :going_to_pick | :picking | :bringing }

pub fn Wood.is_burying(self) -> Bool { @move.activity is :carrying | :digging }

pub fn Wood.is_searching(self) -> Bool {
  @move.activity is :recalling | :seeking(_) | :probing(_) | :eating | :eating_other(_) | :puzzled
}

// Once she has seen a jay, it counts for that hole even if it's clapped away.
pub fn Wood.sees_jay(self) -> Bool { @jay is :watching(_, true) | :remembered }

pub fn Wood.is_spied_on(self) -> Bool { @jay is :watching(_, false) }

pub fn Wood.awaits_player(self, season: calendar.Season) -> Bool {
  @move.activity == :waiting and @month.season == season
}
