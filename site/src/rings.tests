// The rings on show are those of the memory that's pointed at, or else of the one on her mind.
import test_tabs { css, wait }
import ./art/stage { at, point_of }
import ./helpers { january_wood, open_on, point_at, shows_rings, text_of }

with test_tabs

fn row(memory: Int) -> Text { css(".memories > li:nth-child({memory + 1})") }

test "a memory's ring goes when Field notes opens under the mouse" {
  wood = january_wood()
  tab = open_on(wood)
  tab.click("Her memory")
  tab.hover(row(4))
  expect shows_rings(tab, wood, wood.memories[4])
  tab.press("right")
  tab.hover(css("h1"))
  expect not shows_rings(tab, wood, wood.memories[4])
  oak = wood.glade.trees().first_where(it => it.name == "the crooked oak") else panic("it fell")
  point_at(tab, point_of(oak.spot))
  expect text_of(tab, ".plaque p") == "One of the first three trees. It has given 1 nut."
  tab.click("Watch her search")
  wait(1400ms)
  expect shows_rings(tab, wood, wood.memories[0]) and not shows_rings(tab, wood, wood.memories[4])
}
