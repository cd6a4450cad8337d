// A short window still has room for all that the player has to see at once.
import test_tabs { BrowserTab, css, wait }
import ./art/frame { Frame }
import ./art/jay
import ./art/stage { at }
import ./helpers { click_at, open_on, played, saved, tap_at, text_of }
import ./rules/wood { Wood }

with test_tabs

const short_windows = [(844, 390), (667, 375), (1280, 590)]

// This scrolls past the heading, as the player may.
fn expect_all_in_view(tab: BrowserTab, width: Int, height: Int) {
  tab.resize(width, height)
  tab.scroll_by(css("#glade"), 0, tab.bounding_box(css("#glade")).y - 1.0)
  for box in tab.bounding_boxes(css("#glade, .news, .controls button")) {
    expect box.x >= 0.0 and box.x + box.width <= F64(width)
    expect box.y >= 0.0 and box.y + box.height <= F64(height)
  }

  picture = tab.bounding_box(css("#glade"))
  expect picture.width >= 350.0 and (picture.height - picture.width * 0.62).abs() < 1.0
  expect not tab.overflows_horizontally(css("html"))
}

test "a short window shows the jay on the Pillow along with Whistle, and a press on it whistles" {
  (width, height) = each(short_windows)
  wood = played(3, it => it.is_spied_on() and it.move.activity == :digging)
  tab = open_on(wood)
  tab.press("p")
  expect text_of(tab, ".news").starts_with("A jay lands on the Pillow.")
  expect_all_in_view(tab, width, height)
  bird = jay.of(Frame { wood, progress: 0.5, clock: 0.0, offering: [] }) else panic("no jay")
  if width < 1000 {
    tap_at(tab, bird.feet - at(0, 18))
  } else {
    click_at(tab, bird.feet - at(0, 18))
  }

  expect saved(tab).sees_jay()
}

test "a short window shows the picture along with the foods, and scrolls to the notebook" {
  (width, height) = each(short_windows)
  tab = open_on(Wood(3))
  expect tab.count(css(".food")) == 4 and tab.is_visible("Build a cairn")
  expect_all_in_view(tab, width, height)
  for panel in [css(".ledger"), css(".notebook")] {
    tab.scroll_by(panel, 0, tab.bounding_box(panel).y)
    box = tab.bounding_box(panel)
    expect box.y >= -1.0 and box.height >= 150.0 and box.y + 150.0 <= F64(height)
  }
}
