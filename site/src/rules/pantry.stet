// The truth about every nut that was ever left or picked, and about this year's holes. Only this
// file can change a nut's fate.
import json { Json }
import ./food { NutKind }
import ./spot { Spot }

// She smells a nut that's this close to where she digs.
pub const sniff_range = 18

pub type Fate = carried | buried(hole: Int) | eaten | stolen | sprouted
pub Fate is Json

// `tree` names the tree that it was picked from, and is none for a gift of the player's.
pub data Nut { kind: NutKind, year: Int, fate: Fate, tree: Text? = none }
pub Nut is Json

pub fn Nut.is_picked(self) -> Bool { @tree is not none }

// A decoy is a hole that she dug while she knew that a jay was watching.
pub data Hole { spot: Spot, is_decoy: Bool, is_robbed: Bool = false }
pub Hole is Json

// A buried nut, where it lies, and any tree that it was picked from.
pub data Cache { kind: NutKind, spot: Spot, tree: Text? = none }

pub type Pantry { pub readonly nuts: List<Nut> = [], pub readonly holes: List<Hole> = [] }
  // Every buried nut is in a hole, and no decoy ever has one in it.
  claim every nut in @nuts {
    if nut.fate is :buried(hole) { 0 <= hole < @holes.size and not @holes[hole].is_decoy }
  }

pub Pantry is Json

pub fn Pantry.new() -> Pantry { Pantry {} }

pub table can_become(before: Fate, after: Fate) -> Bool {
  :carried   | :buried(_) or :eaten             => true
  :buried(_) | :carried or :stolen or :sprouted => true
  _          | _                                => false
}

// No nut has come or gone, and each has kept its fate or moved on to one that can follow it.
pub spec fn accounts_for(after: [Nut], before: [Nut]) -> Bool {
  after.size == before.size and every i, nut in before {
    after[i] == Nut { ..nut, fate: after[i].fate }
      and (after[i].fate == nut.fate or can_become(nut.fate, after[i].fate))
  }
}

pub fn Pantry.receive(edit self, kind: NutKind, year: Int, tree: Text? = none) {
  claim @holes == old @holes
  claim @nuts == old @nuts + [Nut { kind, year, fate: :carried, tree }]

  @nuts.push(Nut { kind, year, fate: :carried, tree })
}

// The nuts that are on the stump or in her mouth. She deals with them in this order.
pub fn Pantry.carried(self) -> List<NutKind> {
  @nuts.filter(nut => nut.fate == :carried).map(nut => nut.kind)
}

// The picked nuts that she has yet to bury, in picking order.
pub fn Pantry.crop(self) -> List<Nut> {
  @nuts.filter(nut => nut.fate == :carried and nut.is_picked())
}

pub fn Pantry.caches(self) -> List<Cache> {
  @nuts.filter_map(nut => match nut.fate {
    :buried(hole) => some(Cache { kind: nut.kind, spot: @holes[hole].spot, tree: nut.tree })
    else => none
  })
}

// Digs a new hole and returns its number. The next nut goes into it, unless she sees a jay.
pub fn Pantry.dig_hole(edit self, spot: Spot, sees_jay: Bool) -> Int {
  claim @real_holes() == (old self).real_holes() + if sees_jay { [] } else { [result] }
  claim accounts_for(@nuts, old @nuts)
  claim result == old @holes.size and @holes == old @holes + [Hole { spot, is_decoy: sees_jay }]
  claim if sees_jay { @nuts == old @nuts }
  claim if not sees_jay and old @nuts.any(nut => nut.fate == :carried) {
    @nuts.any(nut => nut.fate == :buried(result))
  }

  hole = @holes.size
  @holes.push(Hole { spot, is_decoy: sees_jay })
  if not sees_jay and @nuts.find_where(nut => nut.fate == :carried) is some(next) {
    @nuts[next].fate = :buried(hole)
  }

  hole
}

// A jay opens a hole, and takes the nut if there is one.
pub fn Pantry.rob(edit self, hole: Int) -> NutKind? {
  claim @real_holes() == (old self).real_holes() and @carried() == (old self).carried()
  claim accounts_for(@nuts, old @nuts)
  claim (result is none) == (@nuts == old @nuts)
  claim if @holes.get(hole)?.is_decoy == true { result is none }

  found = try @nuts.find_where(nut => nut.fate == :buried(hole))
  @nuts[found].fate = :stolen
  @holes[hole].is_robbed = true
  @nuts[found].kind
}

// The numbers of the holes that she put a nut in, from the oldest.
pub fn Pantry.real_holes(self) -> List<Int> {
  claim result == real_among(@holes)

  var real = List<Int>()
  for number, hole in @holes {
    if not hole.is_decoy { real.push(number) }
  }

  real
}

// The same list, built from its end so that proofs can follow a new hole.
pub spec fn real_among(holes: [Hole]) -> [Int] {
  claim every number in result { 0 <= number < holes.size and not holes[number].is_decoy }

  last = holes.last() else return []
  real_among(holes[..holes.size - 1]) + if last.is_decoy { [] } else { [holes.size - 1] }
}

// Whether a nut of this kind and year could be the one that went into a hole. If the hole has been
// robbed, the ledger has to show the theft.
pub fn Pantry.had(self, hole: Int, kind: NutKind, year: Int) -> Bool {
  @nuts.all(nut => nut.fate != :buried(hole) or nut.kind == kind)
    and (not @holes[hole].is_robbed or @shows_theft(kind, year))
}

pub fn Pantry.shows_theft(self, kind: NutKind, year: Int) -> Bool {
  @nuts.any(nut => nut.kind == kind and nut.year == year and nut.fate == :stolen)
}

// What she turns up by digging in the snow.
pub type Find = her_nut | other_nut | robbed | nothing

// She knows the hole that she's after once she's in it. Any other robbed hole is simply empty.
pub fn Pantry.find_at(self, spot: Spot, sought: Int) -> Find {
  spec is_there = @holes[sought].spot.is_within(sniff_range, spot)
  spec smells_a_nut = @nuts.any(nut => @lies_near(nut, spot))
  claim match result {
    :her_nut => is_there and @nuts.any(nut => nut.fate == :buried(sought))
    :other_nut => @nuts.any(nut => nut.fate != :buried(sought) and @lies_near(nut, spot))
    :robbed => not smells_a_nut and is_there and @holes[sought].is_robbed
    :nothing => not smells_a_nut and not (is_there and @holes[sought].is_robbed)
  }

  if @nuts.first_where(nut => @lies_near(nut, spot)) is some(nut) {
    return if nut.fate == :buried(sought) { :her_nut } else { :other_nut }
  }

  hole = @holes[sought]
  if hole.is_robbed and hole.spot.is_within(sniff_range, spot) { :robbed } else { :nothing }
}

pub fn Pantry.lies_near(self, nut: Nut, spot: Spot) -> Bool {
  :buried(hole) = nut.fate else return false
  @holes.get(hole) is some(dug) and dug.spot.is_within(sniff_range, spot)
}

// She digs through the snow, and picks up a nut if one is close enough to smell.
pub fn Pantry.unearth(edit self, spot: Spot) -> NutKind? {
  claim accounts_for(@nuts, old @nuts)
  claim (result is none) == not (old self).nuts.any(nut => (old self).lies_near(nut, spot))
  claim every i, nut in old @nuts {
    @nuts[i] == nut or (@nuts[i].fate == :carried and (old self).lies_near(nut, spot))
  }

  found = try @nuts.find_where(nut => @lies_near(nut, spot))
  @nuts[found].fate = :carried
  @nuts[found].kind
}

pub fn Pantry.eat(edit self) {
  claim @carried().size == max((old self).carried().size - 1, 0)
  claim accounts_for(@nuts, old @nuts)

  if @nuts.find_where(nut => nut.fate == :carried) is some(next) { @nuts[next].fate = :eaten }
}

// Every nut that's still in the ground sprouts, and the year's holes close up.
pub fn Pantry.sprout(edit self) {
  claim accounts_for(@nuts, old @nuts)
  claim every i, nut in old @nuts {
    @nuts[i].fate == if nut.fate is :buried(_) { :sprouted } else { nut.fate }
  }

  @nuts =
    @nuts.map(nut => if nut.fate is :buried(_) { Nut { ..nut, fate: :sprouted } } else { nut })
  @holes.clear()
}

pub data Tally { carried: Int, buried: Int, eaten: Int, stolen: Int, sprouted: Int }

pub fn tally(nuts: [Nut]) -> Tally {
  claim result.carried + result.buried + result.eaten + result.stolen + result.sprouted == nuts.size

  Tally {
    carried: nuts.count(nut => nut.fate == :carried),
    buried: nuts.count(nut => nut.fate is :buried(_)),
    eaten: nuts.count(nut => nut.fate == :eaten),
    stolen: nuts.count(nut => nut.fate == :stolen),
    sprouted: nuts.count(nut => nut.fate == :sprouted),
  }
}
