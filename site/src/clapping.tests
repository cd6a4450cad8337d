import test_tabs { BrowserTab, becomes_true, css, open_tab, wait }
import ./art/getaway
import ./art/stage { Point, at }
import ./helpers { color_at, jay_in, ledger, open_on, saved, text_of }
import ./rules/food { NutKind }
import ./rules/pantry { Cache }
import ./rules/players { played }
import ./rules/scenes { covering_a_hazelnut, first_jay }
import ./rules/wood { Wood }
import ./rules/year
import ./rules/spot { Spot }

with test_tabs

const clap_line = "You clap, and the jay flies off."

fn claps(tab: BrowserTab) -> Int { saved(tab).journal.count(event => event == :clapped) }

fn is_dimmed(tab: BrowserTab) -> Bool { tab.attribute("Clap", "aria-disabled") == "true" }

fn is_kept(kind: NutKind, spot: Spot, wood: Wood) -> Bool {
  wood.pantry.caches().has(Cache { kind, spot })
    and wood.memories.any(it => it.kind == kind and it.is_true_of(spot, wood.glade.sightings()))
}

fn expect_no_clap(tab: BrowserTab) {
  before = saved(tab)
  expect is_dimmed(tab)
  tab.press("c")
  tab.click("Clap")
  expect saved(tab) == before
}

fn wait_for_a_jay(tab: BrowserTab) { expect becomes_true(60s, () => saved(tab).is_spied_on()) }

test "a clap as she carries an acorn lets her bury it where she was going" {
  wood = first_jay(it => it.is_spied_on() and it.pantry.holes.is_empty())
  tab = open_on(wood)
  expect saved(tab).move.activity == :carrying and not is_dimmed(tab)
  tab.double_click("Clap")
  expect text_of(tab, ".news") == clap_line and ledger(tab) == "5 0 0 0 0" and is_dimmed(tab)
  expect becomes_true(10s, () => saved(tab).move.activity == :fetching)
  expect ledger(tab) == "4 1 0 0 0" and saved(tab).pantry.holes.size == 1
  tab.click("Skip ahead")
  expect is_kept(:acorn, wood.move.to, saved(tab))
  tab.click("Field notes")
  expect tab.texts(css(".notes li")).count(line => line == clap_line) == 1
}

test "C saves a hazelnut as she covers it, or as the jay flies down, even while paused" {
  set_time_limit(2m)
  (is_raiding, is_paused) = (each(false, true), each(false, true))
  wood = covering_a_hazelnut()
  tab = open_on(wood)
  expect text_of(tab, ".hint") == "It’s too late to whistle, but you can still clap the jay away."
  if is_raiding {
    wait(2600ms)
    expect saved(tab).jay is :raiding(_, 1)
  }

  if is_paused { tab.press("p") }
  tab.press("c")
  expect text_of(tab, ".news") == clap_line and ledger(tab) == "3 2 0 0 0"
  tab.click("Skip ahead")
  expect is_kept(:hazelnut, wood.move.to, saved(tab))
}

test "a jay that has the hazelnut keeps it, and the clap is left for the next jay" {
  set_time_limit(2m)
  tab = open_on(covering_a_hazelnut())
  expect becomes_true(10s, () => saved(tab).jay == :leaving(1, :hazelnut))
  expect_no_clap(tab)
  expect ledger(tab) == "3 1 0 1 0"
  wait_for_a_jay(tab)
  tab.press("c")
  expect claps(tab) == 1
}

test "neither a reload nor another tab gives a clap back, but October does" {
  set_time_limit(2m)
  tab = open_on(covering_a_hazelnut())
  tab.click("Clap")
  tab.reload()
  wait_for_a_jay(tab)
  tab.click("Pause")
  expect_no_clap(tab)
  other = open_tab("/")
  expect_no_clap(other)
  other.close()
  tab.click("Whistle")
  expect saved(tab).sees_jay()
  for label in ["Skip ahead", "Come back in October", "Skip ahead"] { tab.click(label) }
  for _ in 0..5 { tab.press("1") }
  for label in ["Step back", "Hurry"] { tab.click(label) }
  wait_for_a_jay(tab)
  tab.press("c")
  wait_for_a_jay(tab)
  expect_no_clap(tab)
  expect claps(tab) == 2
}

test "two tabs that clap at the same jay clap once" {
  first = open_on(covering_a_hazelnut())
  second = open_tab("/")
  for tab in [first, second] { tab.press("c") }
  expect claps(first) == 1 and is_dimmed(first) and is_dimmed(second)
}

test "once the clap is used, the page only says that it's too late to whistle" {
  tab = open_on(Wood { ..covering_a_hazelnut(), has_clapped: true })
  expect text_of(tab, ".hint") == "It’s too late to whistle. The jay saw where it went."
}

test "a clap with no jay about changes nothing, and costs nothing" {
  set_time_limit(2m)
  tab = open_on(Wood(1))
  for _ in 0..5 { tab.press("1") }
  expect_no_clap(tab)
  expect text_of(tab, ".food b") == "5"
  tab.click("Step back")
  expect_no_clap(tab)
  wait_for_a_jay(tab)
  tab.press("c")
  expect claps(tab) == 1
  expect_no_clap(open_on(played(1, it => it.month == :january and it.is_searching())))
}

test "nobody claps by copying text, from behind the guide, or during Skip ahead" {
  tab = open_on(covering_a_hazelnut())
  tab.press("ctrl+c")
  tab.click("Guide")
  tab.press("c")
  tab.click("Close")
  tab.click("Skip ahead")
  expect claps(tab) == 0 and saved(tab).journal.has(:robbed(:hazelnut))
}

// With a jay watching she digs for three seconds, and with none for about one.
test "she digs on at the same pace, however often C is pressed" {
  tab = open_on(first_jay(it => it.is_spied_on() and it.move.activity == :digging))
  wait(1s)
  for _ in 0..2 { tab.press("c") }
  wait(1s)
  expect saved(tab).move.activity == :digging
  wait(1s)
  expect saved(tab).move.activity is :covering(_)
}

// Whether the bright blue of a jay's wing is over these feet.
fn has_jay(tab: BrowserTab, feet: Point) -> Bool {
  [-4.0, 0.0, 4.0].any(x => [-26.0, -22.0, -18.0].any(y => {
    color = color_at(tab, feet + at(x, y))
    color.r < 120 and color.b > 200
  }))
}

test "the jay is seen to fly off from its perch or from the hole, even while paused" {
  set_time_limit(2m)
  var wood = covering_a_hazelnut()
  if each(false, true) { year.advance(edit wood) }
  from = jay_in(wood, progress: 0.8).feet
  tab = open_on(wood)
  wait(1400ms)
  tab.press("p")
  wait(200ms)
  expect has_jay(tab, from)
  tab.press("c")
  wait(600ms)
  on_its_way = getaway.bird_after(from, 0.6)?.feet else panic("it has gone")
  expect on_its_way.y < from.y - 50.0 and has_jay(tab, on_its_way) and not has_jay(tab, from)
  wait(2s)
  expect not has_jay(tab, on_its_way) and not has_jay(tab, from)
}
