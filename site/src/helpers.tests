// Ways to set a scene, and to read it back, for the page's tests.
import json
import test_tabs { BrowserTab, TestColor, css, open_blank_tab, wait }
import ./art/stage { Point }
import ./rules/autumn
import ./rules/food { Food }
import ./rules/winter
import ./rules/wood { Wood }
import ./rules/year

// Opens the page on a saved game. Few frames make for quick tests.
pub fn open_on(wood: Wood) -> BrowserTab {
  tab = open_blank_tab()
  tab.set_frame_rate(5)
  tab.store(:local, "wood", json.encode(wood))
  tab.visit("/")
  wait(400ms)
  tab
}

pub fn saved(tab: BrowserTab) -> Wood {
  json.try_decode<Wood>(tab.stored(:local, "wood") else "") else panic("no game is saved")
}

const handful: List<Food> = [
  :nut(:acorn), :nut(:hazelnut), :nut(:pine_nut), :nut(:acorn), :mushroom,
]

// A game in which a handful is left on each autumn visit, played until `is_there` holds.
pub fn played(seed: Int, is_there: fn(Wood) -> Bool) -> Wood {
  var wood = Wood(seed)
  while not is_there(wood) {
    if year.is_busy(wood) {
      year.advance(edit wood)
    } else if wood.move.activity == :resting {
      year.next_month(edit wood)
    } else if not autumn.leave(edit wood, handful) {
      winter.watch(edit wood)
    }
  }

  wood
}

pub fn text_of(tab: BrowserTab, selector: Str) -> Text { tab.texts(css(selector)).join("|") }

// The figures for carried, buried, eaten, stolen and sprouted.
pub fn ledger(tab: BrowserTab) -> Text { tab.texts(css(".ledger dd")).join(" ") }

fn on_screen(tab: BrowserTab, point: Point) -> Point {
  point * (tab.bounding_box(css("#glade")).width / stage.width)
}

pub fn color_at(tab: BrowserTab, point: Point) -> TestColor {
  pixel = on_screen(tab, point)
  tab.color_at(css("#glade"), pixel.x, pixel.y)
}

pub fn point_at(tab: BrowserTab, point: Point) {
  pixel = on_screen(tab, point)
  tab.point_at(css("#glade"), pixel.x, pixel.y)
}

pub fn click_at(tab: BrowserTab, point: Point) {
  point_at(tab, point)
  tab.pointer_down()
  tab.pointer_up()
}
