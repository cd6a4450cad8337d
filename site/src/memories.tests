import test_tabs { css, wait }
import ./art/stage { at, point_of }
import ./helpers { click_at, color_at, ledger, open_on, point_at, text_of }
import ./rules/glade { Glade }
import ./rules/scenes { bury }
import ./rules/spot { Spot }
import ./rules/wood { Wood }

with test_tabs

const hole = Spot { x: 600, y: 300 }
const low = Spot { x: 500, y: 300 }

// One acorn, which is 100, 140 and 200 from three stones. The snow hides the nearest two.
fn snowed_in() -> Wood {
  var place = Glade { landmarks: [], next_id: 0 }
  place.add("Low", low, :stone(1))
  place.add("Flat", Spot { x: 600, y: 440 }, :stone(2))
  place.add("Tall", Spot { x: 720, y: 140 }, :stone(4))
  place.add("the home oak", glade.home, :home_oak)
  var wood = Wood { seed: 0, glade: place, month: :february, searches_due: 1 }
  bury(edit wood, :acorn, hole)
  wood.glade.snow_on(2)
  wood
}

test "the list gives each distance in hops, and says which clues are spoiled" {
  var wood = snowed_in()
  wood.glade.landmarks[2].form = :log(:acorn, 60)
  tab = open_on(wood)
  expect text_of(tab, ".memories span") == "5 hops from Low|7 hops from Flat|10 hops from Tall"
  tab.click("Brush Flat")
  expect text_of(tab, ".memories small") == "today|snow|fallen"
  expect text_of(tab, ".spoiled span") == "5 hops from Low|10 hops from Tall"
  expect tab.count(css(".memories button")) == 0
}

test "left alone, she guesses and the acorn stays buried" {
  tab = open_on(snowed_in())
  tab.click("Watch her search")
  expect text_of(tab, ".news").ends_with("With only one landmark in sight, she’ll have to guess.")
  tab.click("Skip ahead")
  expect ledger(tab) == "0 1 0 0 0" and tab.is_visible("She has no nuts left to remember.")
}

test "a click on a hump brushes it clear, and then she finds the acorn" {
  tab = open_on(snowed_in())
  click_at(tab, point_of(low))
  expect text_of(tab, ".news") == "You brush the snow off Low."
  click_at(tab, point_of(Spot { x: 600, y: 440 }))
  tab.click("Watch her search")
  expect text_of(tab, ".news") == "Bramble remembers an acorn. She can see two of its landmarks."
  tab.click("Skip ahead")
  expect ledger(tab) == "0 0 1 0 0"
}

test "pointing at a memory, or at its nut, draws a ring round each landmark that's in sight" {
  tab = open_on(snowed_in())
  (round_tall, round_flat) = (point_of(Spot { x: 920, y: 140 }), point_of(Spot { x: 740, y: 440 }))
  expect color_at(tab, round_tall).g > 180
  tab.hover(css(".memories .nut"))
  wait(400ms)
  expect color_at(tab, round_tall).g < 130 and color_at(tab, round_flat).r > 180
  point_at(tab, at(20, 20))
  wait(400ms)
  expect color_at(tab, round_tall).g > 180
  point_at(tab, point_of(hole))
  wait(400ms)
  expect color_at(tab, round_tall).g < 130
}

test "only the memories that she'll search for today are marked, until she's done with them" {
  var wood = snowed_in()
  bury(edit wood, :hazelnut, Spot { x: 900, y: 100 })
  tab = open_on(wood)
  expect tab.count(css(".memories .due")) == 1
  tab.click("Watch her search")
  expect tab.count(css(".memories .due")) == 1
  tab.click("Skip ahead")
  expect tab.count(css(".memories .due")) == 0 and tab.count(css(".memories > li")) == 1
}

test "the nut shows through the snow, and a cross marks its mirror image too" {
  var wood = snowed_in()
  wood.glade.brushed = 0
  tab = open_on(wood)

  // This is the hole, reflected in the line from Low to Tall.
  mirror = point_of(Spot { x: 531, y: 205 })
  expect color_at(tab, point_of(hole) - at(0, 2)).b < 160 and color_at(tab, mirror).b > 200
  tab.hover(css(".memories .nut"))
  wait(400ms)
  expect color_at(tab, mirror).b < 70
}

test "if she turns up another nut on the way to her own, the page says so and counts both" {
  var wood = snowed_in()
  wood.glade.brushed = 1

  // This is the hole, reflected in the line from Flat to Tall.
  bury(edit wood, :hazelnut, Spot { x: 697, y: 339 })
  tab = open_on(wood)
  tab.click("Watch her search")
  other = "It isn’t the nut that she’s after, but she eats the hazelnut."
  expect test_tabs.becomes_true(10s, () => text_of(tab, ".news") == other)
  expect ledger(tab) == "1 1 0 0 0" and tab.count(css(".memories .due")) == 1
  tab.click("Skip ahead")
  expect ledger(tab) == "0 0 2 0 0" and text_of(tab, ".news") == "Bramble ate 2 nuts."
}

test "the labels of three landmarks that stand close together can all be seen" {
  var place = Glade { landmarks: [], next_id: 0 }
  for i in 0..3 { place.add("Stone {i}", low.moved(0, 4 * i), :stone(4)) }
  place.add("the home oak", glade.home, :home_oak)
  var wood = Wood { seed: 0, glade: place }
  bury(edit wood, :acorn, Spot { x: 750, y: 300 })
  tab = open_on(wood)
  tab.hover(css(".memories .nut"))
  wait(400ms)

  // Each label's color shows at its top, and again 18 or more below that.
  column = List.filled_by(40, i => color_at(tab, point_of(low) + at(8, 2.0 * F64(i) - 20.0)))
  for (red, green) in [(0xc2, 0x18), (0x00, 0x79), (0x51, 0x45)] {
    top = column.find_where(it => it.r == red and it.g == green) else panic("it's covered")
    expect column[top + 9..].any(it => it.r == red and it.g == green)
  }
}

test "the page says that her distances cross only when they do" {
  crossing = "She digs where her remembered distances cross."
  guessing = "When a memory has no two rings that meet, she can only guess."
  var two_rings = snowed_in(), no_rings = snowed_in(), rings_apart = snowed_in()
  two_rings.glade.brushed = 0
  no_rings.glade.landmarks[2].form = :stone(2)

  // The log's middle is 322 from Low, which is too far for rings of 100 and 200 to meet.
  rings_apart.glade.brushed = 0
  rings_apart.glade.landmarks[2].form = :log(:acorn, 60)
  (wood, hint) = each(
    (two_rings, crossing),
    (snowed_in(), guessing),
    (rings_apart, guessing),
    (no_rings, "With no landmark to count from, she has nowhere to dig."),
  )

  tab = open_on(wood)
  expect (text_of(tab, ".hint") == crossing) == (hint == crossing)
  tab.click("Watch her search")
  expect text_of(tab, ".hint") == hint
}

test "nor does it say so while she fetches a mushroom" {
  var wood = Wood { ..Wood(1), month: :december, mushrooms_due: 1 }
  wood.twigs.hang(0)
  wood.twigs.air_for_a_month()
  tab = open_on(wood)
  before = text_of(tab, ".hint")
  tab.click("Watch her search")
  expect before == "Whatever is still under the snow in spring will sprout."
  expect text_of(tab, ".hint") == before
}
