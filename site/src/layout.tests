// A window of any size has room for all that the player has to see at once.
import test_tabs { BrowserTab, css }
import ./art/stage { at }
import ./helpers { click_at, jay_in, open_on, saved, tap_at, text_of }
import ./rules/calendar { Month }
import ./rules/players { played }
import ./rules/scenes { Occasion, covering_a_hazelnut, is_at, six_oaks }
import ./rules/wood { Wood }
import ./rules/year
import ./words

with test_tabs

const short_windows = [(844, 390), (667, 375), (1280, 590)]

// This scrolls past the heading, as the player may.
fn expect_all_in_view(tab: BrowserTab, width: Int, height: Int) {
  tab.resize(width, height)
  tab.scroll_by(css("#glade"), 0, tab.bounding_box(css("#glade")).y - 1.0)
  for box in tab.bounding_boxes(css("#glade, .news, .controls button")) {
    expect box.x >= 0.0 and box.x + box.width <= F64(width)
    expect box.y >= 0.0 and box.y + box.height <= F64(height)
  }

  picture = tab.bounding_box(css("#glade"))
  expect picture.width >= 350.0 and (picture.height - picture.width * 0.62).abs() < 1.0
  expect not tab.overflows_horizontally(css("html"))
}

test "a short window shows the jay on the Pillow along with Whistle, and a press on it whistles" {
  (width, height) = each(short_windows)
  wood = played(3, it => it.is_spied_on() and it.move.activity == :digging)
  tab = open_on(wood)
  tab.press("p")
  expect text_of(tab, ".news").starts_with("A jay lands on the Pillow.")
  expect_all_in_view(tab, width, height)
  bird = jay_in(wood)
  if width < 1000 {
    tap_at(tab, bird.feet - at(0, 18))
  } else {
    click_at(tab, bird.feet - at(0, 18))
  }

  expect saved(tab).sees_jay()
}

test "a short window shows the picture along with the foods, and scrolls to the notebook" {
  (width, height) = each(short_windows)
  tab = open_on(Wood(3))
  expect tab.count(css(".food")) == 4 and tab.is_visible("Build a cairn")
  expect_all_in_view(tab, width, height)
  for panel in [css(".ledger"), css(".notebook")] {
    tab.scroll_by(panel, 0, tab.bounding_box(panel).y)
    box = tab.bounding_box(panel)
    expect box.y >= -1.0 and box.height >= 150.0 and box.y + 150.0 <= F64(height)
  }
}

// The moment of a well-fed wood's first twelve years, among those wanted, that has the most to say.
fn wordiest(is_wanted: fn(Wood) -> Bool) -> Wood {
  var found = Wood(0), most = 0
  _ = played(0, it => {
    size = words.news(it).size + words.hint(it).size
    if is_wanted(it) and size > most { (found, most) = (it, size) }
    it.year > 12
  })

  found
}

test "every short window has room for every set of buttons, under the longest news" {
  set_time_limit(3m)
  occasion = each(Occasion.all)
  tab = open_on(wordiest(it => is_at(occasion, it)))
  tab.press("p")
  for width in [667, 740, 844, 992, 993, 1151, 1152, 1280] {
    for height in [375, 430, 510, 590] { expect_all_in_view(tab, width, height) }
  }
}

test "an upright phone and a large window have the picture, the news and the buttons in a column" {
  (width, height, wide) = each((390, 844, 374.0), (375, 553, 359.0), (1280, 800, 888.0))
  tab = open_on(Wood(3))
  tab.resize(width, height)
  [picture, news, buttons] =
    tab.bounding_boxes(css("#glade, .narration, .controls")) else panic("one is missing")
  expect picture.width == wide and news.width == wide and buttons.width == wide
  expect picture.y < news.y < buttons.y
}

test "each season fits a phone" {
  month = each(Month.september, Month.january, Month.april)
  tab = open_on(played(1, it => it.month == month and not year.is_busy(it)))
  tab.resize(360, 740)
  expect not tab.overflows_horizontally(css("html"))
  button = tab.bounding_box(css(".main"))
  expect button.x + button.width <= 360.0 and button.y + button.height <= 740.0
}

test "every button of the first screen fits a small laptop's window" {
  tab = open_on(Wood(1))
  tab.resize(1366, 680)
  expect tab.bounding_boxes(css(".controls button")).all(box => box.y + box.height <= 680.0)
}

test "Clap is beside Whistle at every width" {
  tab = open_on(covering_a_hazelnut())
  for width in [320, 360, 420, 480, 800, 1366] {
    tab.resize(width, 740)
    (clap, whistle) = (tab.bounding_box("Clap"), tab.bounding_box("Whistle"))
    expect clap.y == whistle.y and 0.0 < whistle.x - clap.x - clap.width < 10.0
    expect not tab.overflows_horizontally(css("html"))
  }
}

test "both records keep Close in sight on a phone" {
  tab = open_on(six_oaks(3))
  tab.click(each("Family", "Forest"))
  tab.resize(360, 740)
  button = tab.bounding_box("Close")
  expect button.x + button.width <= 360.0 and button.y + button.height <= 740.0
}
