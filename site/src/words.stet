// Puts what happens in the wood into sentences.
import ./rules/autumn
import ./rules/calendar { Month, squirrel_name }
import ./rules/crops
import ./rules/food { NutKind }
import ./rules/forest { Entry }
import ./rules/spring
import ./rules/twigs { Twigs }
import ./rules/winter
import ./rules/wood { Event, Wood }

pub fn describe(event: Event, name: Str) -> Text {
  match event {
    :month_began(month) => "{month.label} has come."
    :left_food(0, 0) => "You leave nothing today."
    :left_food(nuts, mushrooms) => "You leave {amount(nuts, mushrooms)}, and step back."
    :picked(kind, tree) => "One {kind.label} is picked from {tree}."
    :built_cairn => "You pile up a cairn, too tall for any snow to hide."
    :jay_landed(perch) => "A jay lands on {perch}. {name} hasn’t seen it!"
    :spotted_jay => "{name} spots the jay, and digs on as if she hadn’t."
    :whistled => "You whistle. {name} spots the jay, and pretends that she hasn’t."
    :clapped => "You clap, and the jay flies off."
    :buried(kind, nearest, hops) =>
      "She buries the {kind.label}, {hops.with_noun("hop", "hops")} from {nearest}."
    :faked(kind) => "She pats down an empty hole, with the {kind.label} still in her mouth."
    :robbed(kind) => "The jay steals the {kind.label} behind her back."
    :jay_fooled => "The jay digs up nothing at all, and leaves in a huff."
    :ate_spare(kind) => "She finds no free ground for the {kind.label}, so she eats it."
    :hung(twig) => "She hangs a mushroom on a {breeze_word(twigs.breezes[twig])} twig to dry."
    :molded(count) =>
      "{count.with_noun("mushroom", "mushrooms")} didn’t dry in time, and went moldy."
    :snowed(hidden) => "Snow hides {hidden.with_noun("landmark", "landmarks")}."
    :felled(tree) => "A gale fells {tree}."
    :brushed(landmark) => "You brush the snow off {landmark}."
    :recalled(kind, clues) => "{name} remembers {one(kind)}. {what_is_left(clues)}"
    :found(kind) => "There it is! She eats the {kind.label}."
    :found_other(kind) => "It isn’t the nut that she’s after, but she eats the {kind.label}."
    :found_robbed(kind) => "This is the place, but a jay has had the {kind.label}."
    :gave_up(kind) => "She can’t find the {kind.label}, and forgets it."
    :ate_mushroom => "She eats a dried mushroom."
    :spring_came(seedlings, kits) =>
      "{name} has {kits.with_noun("kit", "kits")}, and {sprouting(seedlings)}."
  }
}

fn one(kind: NutKind) -> Text {
  if kind == :acorn { "an acorn" } else { "a {kind.label}" }
}

table breeze_word(breeze: Int) -> Str {
  3    => "windy"
  2    => "breezy"
  else => "sheltered"
}

table what_is_left(clues: Int) -> Str {
  0    => "The snow has hidden all of its landmarks."
  1    => "With only one landmark in sight, she’ll have to guess."
  2    => "She can see two of its landmarks."
  else => "She can see all three of its landmarks."
}

fn sprouting(seedlings: Int) -> Text {
  match seedlings {
    0 => "no nut was left in the ground to sprout"
    1 => "the nut that she forgot has sprouted"
    else => "the {seedlings} nuts that she forgot have sprouted"
  }
}

// This leaves out whatever there are none of.
fn amount(nuts: Int, mushrooms: Int) -> Text {
  var parts = List<Text>()
  if nuts > 0 { parts.push(nuts.with_noun("nut", "nuts")) }
  if mushrooms > 0 { parts.push(mushrooms.with_noun("mushroom", "mushrooms")) }
  listed(parts)
}

fn listed(parts: [Text]) -> Text {
  last = parts.last() else return "nothing"
  if parts.size == 1 { last } else { "{parts[..parts.size - 1].join(", ")} and {last}" }
}

pub data Visit { month: Month, lines: List<Text> = [] }

pub fn diary(wood: Wood) -> List<Visit> {
  var visits = List<Visit>()
  for event in wood.journal {
    if event is :month_began(month) {
      visits.push(Visit { month })
    } else if edit visits.last() is some(visit) {
      visit.lines.push(describe(event, wood.squirrel()))
    }
  }

  visits
}

fn this_visit(wood: Wood) -> [Event] {
  began = wood.journal.find_last_where(event => event is :month_began(_)) else return []
  wood.journal[began + 1..]
}

// The line under the picture.
pub fn news(wood: Wood) -> Text {
  events = this_visit(wood)
  match (wood.move.activity, wood.month.season) {
    // April has no errands to sum up, so its one event stays in the news.
    (:resting, :autumn) => autumn_summary(events, wood.squirrel())
    (:resting, :winter) => winter_summary(events, wood.squirrel())
    // A climb is slow, and isn't an event until she's down again.
    (:hanging(_), _) => "She carries a mushroom up the home oak."
    (:nibbling(_), _) => "She climbs up for a dried mushroom."
    else => latest_news(events, wood)
  }
}

// That's usually the latest event alone, but those that happen all at once are told together.
fn latest_news(events: [Event], wood: Wood) -> Text {
  latest = events.last() else return greeting(wood)
  name = wood.squirrel()

  // A month's weather stays in the news until the player brushes, or she sets out.
  is_opening = wood.move.activity is :settling | :waiting and latest is not :brushed(_)
  match latest {
    // This comes first, since it's true while April opens too.
    _ if wood.is_celebrating() => "A wild year! {describe(latest, name)}"
    :picked(kind, _) => harvest_news(events, kind, wood)
    _ if is_opening => opening_news(events, name)
    else => describe(latest, name)
  }
}

// All that has happened before she sets out, with one sentence for however many trees fell.
fn opening_news(events: [Event], name: Str) -> Text {
  fallen = events.filter_map(event => if event is :felled(tree) { some(tree) } else { none })
  var told = events.filter(event => event is not :felled(_))
  if not fallen.is_empty() { told.push(:felled(listed(fallen))) }
  told.map(event => describe(event, name)).join(" ")
}

// The notes have the whole crop as soon as you step back, but it's news once the pickers get there.
fn harvest_news(events: [Event], kind: NutKind, wood: Wood) -> Text {
  gift = events.first_where(event => event is :left_food(_, _))
  if wood.move.activity == :going_to_pick and gift is some(left) {
    return describe(left, wood.squirrel())
  }

  trees = events.filter_map(event => if event is :picked(_, tree) { some(tree) } else { none })
  if trees is [tree] { return "She brings {one(kind)} from {tree} to the stump." }
  "The family brings {trees.size} {kind.label}s from the {kind.tree}s to the stump."
}

fn greeting(wood: Wood) -> Text {
  name = wood.squirrel()
  match wood.month {
    :september if wood.year == 1 => "This is {name}. She has a whole winter to get ready for."
    :september =>
      "This is {name}, daughter of {squirrel_name(wood.year - 1)}. The glade is hers now."
    :october => "The leaves are turning, and {name} is waiting for you."
    else => "There’s frost in the air. It’s your last chance to fill {name}’s pantry."
  }
}

fn autumn_summary(events: [Event], name: Str) -> Text {
  buried = events.count(event => event is :buried(_, _, _))
  hung = events.count(event => event is :hung(_))
  spare = events.count(event => event is :ate_spare(_))
  stolen = events.count(event => event is :robbed(_))
  var summary = "{name} put away {amount(buried, hung)}."
  if spare > 0 {
    summary.add(" She ate {spare.with_noun("nut", "nuts")} for lack of ground.")
  }

  if stolen > 0 {
    summary.add(" Jays stole {stolen.with_noun("nut", "nuts")}.")
  }

  summary
}

fn winter_summary(events: [Event], name: Str) -> Text {
  found = events.count(event => event is :found(_) | :found_other(_))
  mushrooms = events.count(event => event == :ate_mushroom)
  missed = events.count(event => event is :gave_up(_) | :found_robbed(_))
  var summary = "{name} ate {amount(found, mushrooms)}."
  if missed > 0 {
    summary.add(" She looked in vain for {missed.with_noun("nut", "nuts")}.")
  }

  summary
}

// How many nuts will be picked when the player steps back.
pub fn forecast(wood: Wood) -> Text {
  kind = NutKind.all.first_where(it => it.ripens == wood.month) else panic("it isn't autumn")
  ripe = crops.count_ripe(wood.glade, wood.month, wood.year)
  if ripe == 0 { return "No nut will come: no {kind.tree} is ripe." }
  trees = ripe.with_noun("ripe {kind.tree}", "ripe {kind.tree}s")
  pickers = crops.pickers(wood).with_noun("picker", "pickers")
  "{crops.expected(wood).with_noun("nut", "nuts")} will come: {trees}, {pickers}."
}

pub fn parent(tree: Text?) -> Text { tree else "your gift" }

pub fn falls(trees: [Text]) -> Text {
  if trees.is_empty() { "No tree fell." } else { "In January, {listed(trees)} fell." }
}

pub fn life_of(tree: Entry) -> Text {
  start: Text = match tree.origin {
    :first => "One of the first three trees."
    :sprouted(year, from) => "Sprouted in year {year}, from {parent(from)}."
  }

  nuts = tree.given.with_noun("nut", "nuts")
  fell = tree.fell else return "{start} It has given {nuts}."
  "{start} It gave {nuts}, and fell in year {fell}."
}

pub fn on_twigs(hung: Twigs) -> Text {
  drying = hung.all.count(twig => twig is :drying(_))
  counts = [(hung.count(:dried), "dried"), (drying, "drying"), (hung.count(:moldy), "moldy")]
  parts = counts.filter(it => it.0 > 0).map(((count, state)) => "{count} {state}")
  if parts.is_empty() { "none on the twigs" } else { parts.join(", ") }
}

pub fn prospects(wood: Wood) -> Text {
  meals = wood.meals()
  if wood.month.season == :autumn and meals == 0 {
    return "The better she eats in winter, the more kits in spring."
  }

  // A litter in an older save may have been born when four was the most.
  kits = wood.outcome()?.kits else spring.kits_after(meals)
  so_far = "{meals.with_noun("meal", "meals")}, enough for {kits.with_noun("kit", "kits")}."
  next = spring.meals_for_a_kit.first_where(needed => needed > meals) else return so_far
  if wood.month == :april { so_far } else { "{so_far} {next - meals} more for another." }
}

// What the player might do now. There's nothing to do while a month is still opening.
pub fn hint(wood: Wood) -> Str {
  match wood.month.season {
    _ if wood.move.activity == :settling => ""
    :autumn => autumn_hint(wood)
    :winter => winter_hint(wood)
    :spring if wood.is_celebrating() => "You left no food at all, and the forest fed the family."
    :spring => "Every new tree is a landmark for her young."
  }
}

fn autumn_hint(wood: Wood) -> Str {
  match wood.move.activity {
    :waiting => "Choose up to five things for the stump, and then step back."
    :carrying | :digging if wood.is_spied_on() => "Quick, whistle to warn her!"
    :covering(hole) if wood.jay is :lurking(_, _) =>
      lurking_hint(wood.pantry.holes[hole].is_decoy, autumn.can_clap(wood))
    :resting => "She remembers each nut only by its distances from three landmarks."
    else => "Keep an eye out for jays."
  }
}

table lurking_hint(is_decoy: Bool, can_clap: Bool) -> Str {
  true  | _     => "The jay thinks that it saw a nut go in."
  false | true  => "It’s too late to whistle, but you can still clap the jay away."
  false | false => "It’s too late to whistle. The jay saw where it went."
}

fn winter_hint(wood: Wood) -> Str {
  match wood.move.activity {
    :waiting if wood.glade.landmarks.any(it => winter.can_brush(wood, it)) =>
      "You may brush the snow off one landmark, or leave her to it and hope for trees."
    :waiting if wood.searches_due > 0 => search_hint(wood, wood.searches_due)
    _ if wood.is_searching() => search_hint(wood, 1)
    else => "Whatever is still under the snow in spring will sprout."
  }
}

// How she'll fare with her next few memories.
fn search_hint(wood: Wood, count: Int) -> Str {
  seen = wood.glade.sightings()
  next = wood.memories[..min(count, wood.memories.size)]
  if next.all(memory => memory.has_crossing(seen)) {
    "She digs where her remembered distances cross."
  } else if next.all(memory => memory.rings(seen).is_empty()) {
    "With no landmark to count from, she has nowhere to dig."
  } else {
    "When a memory has no two rings that meet, she can only guess."
  }
}

expect listed([]) == "nothing"
expect amount(2, 1) == "2 nuts and 1 mushroom" and amount(0, 2) == "2 mushrooms"
expect listed(["a", "b", "c"]) == "a, b and c"
