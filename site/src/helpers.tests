// Ways to set a scene, and to read it back, for the page's tests.
import json
import math { tau }
import test_tabs { BrowserTab, TestColor, css, open_blank_tab, wait }
import ./art/frame { Frame }
import ./art/jay { Bird }
import ./art/stage { Point, at, heading, point_of }
import ./rules/memory { Memory }
import ./rules/scenes { Occasion }
import ./rules/wood { Wood }

// Where the acorn behind the Hedgehog is drawn, in `scenes.january_wood`.
pub const january_acorn = at(145, 492)

// Opens the page on a saved game. Few frames make for quick tests.
pub fn open_on(wood: Wood) -> BrowserTab {
  tab = open_blank_tab()
  tab.set_frame_rate(5)
  tab.store(:local, "wood", json.encode(wood))
  tab.visit("/")
  wait(400ms)
  tab
}

pub fn saved(tab: BrowserTab) -> Wood {
  json.try_decode<Wood>(tab.stored(:local, "wood") else "") else panic("no game is saved")
}

pub fn text_of(tab: BrowserTab, selector: Str) -> Text { tab.texts(css(selector)).join("|") }

// The figures for carried, buried, eaten, stolen and sprouted.
pub fn ledger(tab: BrowserTab) -> Text { tab.texts(css(".ledger dd")).join(" ") }

pub fn buttons_at(occasion: Occasion) -> List<Text> {
  match occasion {
    :autumn_turn => ["Leave nothing", "Build a cairn"]
    :under_way => ["Skip ahead"]
    :spied_on => ["Whistle", "Clap", "Skip ahead"]
    :winter_turn => ["Watch her search"]
    :brush_offered => ["Watch her search", css(".memories > li:first-child li:first-child button")]
    :visit_over => ["Come back in October"]
  }
}

pub fn hold_key(tab: BrowserTab, key: Str, repeats: Int) {
  tab.key_down(key)
  for _ in 0..repeats { tab.key_repeat(key) }
  tab.key_up(key)
}

// A frame with nothing set out on the stump, and nothing pointed at.
pub fn frame_of(wood: Wood, progress: F64 = 1.0, clock: F64 = 0.0) -> Frame {
  Frame { wood, progress, clock, offering: [] }
}

pub fn jay_in(wood: Wood, progress: F64 = 0.5) -> Bird {
  jay.of(frame_of(wood, progress: progress)) else panic("there's no jay")
}

fn on_screen(tab: BrowserTab, point: Point) -> Point {
  point * (tab.bounding_box(css("#glade")).width / stage.width)
}

pub fn color_at(tab: BrowserTab, point: Point) -> TestColor {
  pixel = on_screen(tab, point)
  tab.color_at(css("#glade"), pixel.x, pixel.y)
}

// How wide the label with this middle and color is drawn, which tells a longer one from a shorter.
// It's measured just above the letters, and is 0 if there's no such label.
pub fn label_width(tab: BrowserTab, middle: Point, color: Str) -> Int {
  wait(400ms)
  row = List.filled_by(40, i => color_at(tab, middle + at(4.0 * F64(i) - 80.0, -9)))
  4 * row.count(it => "#{it.r.hex(2)}{it.g.hex(2)}{it.b.hex(2)}" == color)
}

pub fn point_at(tab: BrowserTab, point: Point) {
  pixel = on_screen(tab, point)
  tab.point_at(css("#glade"), pixel.x, pixel.y)
}

pub fn click_at(tab: BrowserTab, point: Point) {
  point_at(tab, point)
  tab.pointer_down()
  tab.pointer_up()
}

pub fn tap_at(tab: BrowserTab, point: Point) {
  pixel = on_screen(tab, point)
  tab.finger_down(css("#glade"), pixel.x, pixel.y)
  tab.finger_up()
}

// Whether the next frame has this memory's rings. Each clue's color is far darker than snow, and
// a ring is looked for at a dozen places, since something may stand in front of it.
pub fn shows_rings(tab: BrowserTab, wood: Wood, memory: Memory) -> Bool {
  wait(400ms)
  ring = memory.rings(wood.glade.sightings()).first() else panic("it has no ring to show")
  places = List
    .filled_by(12, i => heading(tau * F64(i) / 12.0) * ring.radius)
    .map(it => point_of(ring.center) + at(it.x, it.y * stage.slant))
    .filter(it => 0.0 < it.x < stage.width and stage.horizon < it.y < stage.height)
  places.count(it => color_at(tab, it).g < 150) * 2 > places.size
}
