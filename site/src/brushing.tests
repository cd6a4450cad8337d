// Looking at a nut never spends the brush, and a tap on a hump does.
import json
import test_tabs { BrowserTab, css }
import ./art/signs
import ./art/stage { Point, at, point_of }
import ./helpers {
  click_at, january_acorn, label_width, open_on, point_at, saved, shows_rings, tap_at, text_of,
}
import ./rules/glade { Landmark }
import ./rules/players { played }
import ./rules/scenes { january_wood }
import ./rules/spot { Spot }
import ./rules/winter
import ./rules/wood { Wood }
import ./targets

with test_tabs

type Means = finger | mouse | keys

fn open_on_a_phone() -> BrowserTab {
  tab = open_on(january_wood())
  tab.resize(390, 844, pixel_ratio: 3.0)
  tab
}

test "the acorn behind the Hedgehog shows its ring, and leaves the brush" {
  wood = january_wood()
  tab = open_on_a_phone()
  expect not shows_rings(tab, wood, wood.memories[8])
  match each(Means.all) {
    :finger => tap_at(tab, january_acorn)
    :mouse => click_at(tab, january_acorn)
    :keys => {
      tab.focus(css("#glade"))
      for key in List.filled(13, "left") + ["down", "down", "enter"] { tab.press(key) }
    }
  }

  expect saved(tab) == wood and tab.count(css(".memories button")) == 9
  expect shows_rings(tab, wood, wood.memories[8])
  expect text_of(tab, ".memories > li:nth-child(9) li:not(.spoiled)") == "12 hops from the home oak"
}

test "after a look at that acorn, one tap still brushes a hump" {
  (hump, name, meals) = each((at(355, 462), "the Toad", 8), (at(135, 536), "the Hedgehog", 7))
  tab = open_on_a_phone()
  tap_at(tab, january_acorn)
  tap_at(tab, hump)
  expect text_of(tab, ".news") == "You brush the snow off {name}."
  for label in ["Watch her search", "Skip ahead"] { tab.click(label) }
  expect text_of(tab, ".meals p").starts_with("{meals} meals,")
}

test "only a hump that can be brushed has the Brush label and the hand, and takes a click" {
  set_time_limit(2m)
  (toad, button, hedgehog) = (at(355, 462), at(877, 560), at(135, 536))
  wood = january_wood()
  tab = open_on(wood)
  point_at(tab, toad)
  invitation = label_under(tab, toad)
  expect has_hand(tab)
  click_at(tab, button)
  expect not has_hand(tab) and saved(tab) == wood

  // The Toad's label loses its first word.
  click_at(tab, toad)
  expect 0 < label_under(tab, toad) < invitation - 30
  brushed = saved(tab)
  click_at(tab, hedgehog)
  expect 0 < label_under(tab, hedgehog) < invitation and not has_hand(tab) and saved(tab) == brushed
  tab.reload()
  click_at(tab, hedgehog)
  expect saved(tab) == brushed and tab.count(css(".memories button")) == 0
}

fn has_hand(tab: BrowserTab) -> Bool { tab.count(css("#glade.pointing")) == 1 }

fn label_under(tab: BrowserTab, hump: Point) -> Int {
  label_width(tab, hump + at(0, 27), signs.ink)
}

test "Enter brushes nothing while no Brush label shows" {
  wood = january_wood()
  tab = open_on(wood)
  tab.press_in(css("#glade"), "enter")
  expect saved(tab) == wood

  // The arrow keys are on the Toad, but the mouse has since gone to a memory.
  for key in ["left", "left"] { tab.press(key) }
  tab.hover(css(".memories > li:nth-child(5) .nut"))
  tab.press("enter")
  expect saved(tab) == wood
  tab.hover(css("h1"))
  tab.press("enter")
  expect text_of(tab, ".news") == "You brush the snow off the Toad."
}

// How near the middle of a hump that can be brushed is to the nearest of these spots.
fn least_gap(wood: Wood, spots: [Spot]) -> Int {
  gaps = humps(wood).flat_map(hump => spots.map(it => (point_of(it) - middle_of(hump)).length()))
  (gaps.min() else stage.width).to_int_clamped()
}

fn humps(wood: Wood) -> List<Landmark> {
  wood.glade.landmarks.filter(it => winter.can_brush(wood, it))
}

fn middle_of(hump: Landmark) -> Point { point_of(hump.spot) - at(0, 5) }

// Each winter visit of a wood's first eight years, as it opens.
fn winter_visits(seed: Int) -> List<Wood> {
  var visits = List<Wood>()
  _ = played(seed, it => {
    if it.awaits_player(:winter) { visits.push(it) }
    it.year > 8
  })

  visits
}

fn remembered_spots(wood: Wood) -> List<Spot> {
  List.filled_by(wood.memories.size, i => wood.pantry.holes[wood.hole_of(i)].spot)
}

// Whatever may be drawn next to a hump.
type Neighbor = remembered_nut | forgotten_nut | landmark

fn spots_of(neighbor: Neighbor, wood: Wood) -> List<Spot> {
  nuts = wood.pantry.caches().map(it => it.spot)
  remembered = remembered_spots(wood)
  match neighbor {
    :remembered_nut => nuts.filter(it => remembered.has(it))
    :forgotten_nut => nuts.filter(it => not remembered.has(it))
    :landmark => wood.glade.landmarks.filter(it => not humps(wood).has(it)).map(it => it.seen_at())
  }
}

test "where things are most crowded, no nut spends the brush, and each hump's middle does" {
  set_time_limit(3m)
  visits = List.filled_by(12, seed => winter_visits(seed)).flat_map(it => it)
  tab = open_on(visits[0])
  for neighbor in Neighbor.all {
    for wood in visits.sorted_by(it => least_gap(it, spots_of(neighbor, it)))[..3] {
      tab.store(:local, "wood", json.encode(wood))
      for nut in wood.pantry.caches().filter(it => least_gap(wood, [it.spot]) < 80) {
        click_at(tab, point_of(nut.spot) - at(0, 3))
        expect saved(tab).glade.brushed is none
      }

      for hump in humps(wood) {
        tab.store(:local, "wood", json.encode(wood))
        click_at(tab, middle_of(hump))
        expect saved(tab).glade.brushed == hump.id
      }
    }
  }
}

// A nut is drawn in an oval of 12 by 10, a little above its hole.
test "in any winter visit, all of a nut stands for its own memory, and a hump's middle for the hump" {
  set_time_limit(2m)
  for wood in winter_visits(each(0..60)) {
    remembered = remembered_spots(wood)
    for nut in wood.pantry.caches() {
      for offset in [at(0, -3), at(-12, -3), at(12, -3), at(0, -13), at(0, 7)] {
        target = targets.find(wood, point_of(nut.spot) + offset)
        if remembered.find(nut.spot) is some(i) {
          expect target == :memory(wood.memories[i])
        } else {
          expect target is none | some(:landmark(_))
        }
      }
    }

    for hump in humps(wood) { expect targets.find(wood, middle_of(hump)) == :hump(hump) }
  }
}
