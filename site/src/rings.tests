// The rings on show are those of the memory that's pointed at, or else of the one on her mind.
import random
import test_tabs { BrowserTab, becomes_true, css, wait }
import ./art/stage { at, point_of }
import ./helpers { january_acorn, open_on, point_at, shows_rings, tap_at, text_of }
import ./rules/players { played }
import ./rules/scenes { january_wood }
import ./rules/wood { Wood }

with test_tabs

fn row(memory: Int) -> Text { css(".memories > li:nth-child({memory + 1})") }

test "a memory's ring goes when Field notes opens under the mouse" {
  wood = january_wood()
  tab = open_on(wood)
  tab.click("Her memory")
  tab.hover(row(4))
  expect shows_rings(tab, wood, wood.memories[4])
  tab.press("right")
  tab.hover(css("h1"))
  expect not shows_rings(tab, wood, wood.memories[4])
  oak = wood.glade.trees().first_where(it => it.name == "the crooked oak") else panic("it fell")
  point_at(tab, point_of(oak.spot))
  expect text_of(tab, ".plaque p") == "One of the first three trees. It has given 1 nut."
  tab.click("Watch her search")
  wait(1400ms)
  expect shows_rings(tab, wood, wood.memories[0]) and not shows_rings(tab, wood, wood.memories[4])
}

// The mouse points at one memory in the list and at another's nut, and the focus at a third.
const hovered = 4
const buried = 8
const focused = 3

type Step = hover_row | hover_nut | mouse_away | focus_row | focus_away | visit_notes | visit_guide

fn take_step(tab: BrowserTab, step: Step) {
  match step {
    :hover_row => tab.hover(row(hovered))
    :hover_nut => point_at(tab, january_acorn)
    :mouse_away => tab.hover(css(".ledger"))
    :focus_row => tab.focus(row(focused))
    :focus_away => tab.focus("Guide")
    :visit_notes => {
      tab.press_in("Her memory", "right")
      tab.hover(css(".ledger"))
      tab.press("left")
    }
    :visit_guide => {
      tab.press_in("Guide", "enter")
      tab.hover(css(".goal"))
      tab.press("escape")
      tab.hover(css(".ledger"))
    }
  }
}

// The memories that are pointed at after a step, with the latest last.
fn pointed_after(step: Step, before: [Int]) -> List<Int> {
  (by_focus, by_mouse) = (before.filter(it => it == focused), before.filter(it => it != focused))
  match step {
    :hover_row => by_focus + [hovered]
    :hover_nut => by_focus + [buried]
    :mouse_away => by_focus
    :focus_row => by_mouse + [focused]
    :focus_away => by_mouse
    :visit_notes | :visit_guide => []
  }
}

test "after any steps, the rings are those of the latest memory that's still pointed at" {
  set_time_limit(3m)
  wood = january_wood()
  tab = open_on(wood)
  var rng = random.new(1), pointed = List<Int>()
  for _ in 0..60 {
    step = Step.all[rng.below(Step.all.size)]

    // To point where one already does is no step at all.
    after = pointed_after(step, pointed)
    if after.sorted() == pointed.sorted() { continue }
    take_step(tab, step)
    pointed = after
    shown = [hovered, buried, focused].filter(it => shows_rings(tab, wood, wood.memories[it]))
    expect (step, shown) == (step, pointed[max(pointed.size - 1, 0)..])
  }
}

test "a nut's rings come and go as the page scrolls under a mouse that's still" {
  wood = january_wood()
  tab = open_on(wood)
  tab.resize(900, 660)
  point_at(tab, january_acorn)
  expect shows_rings(tab, wood, wood.memories[buried])
  tab.press("down")
  expect not shows_rings(tab, wood, wood.memories[buried])
  tab.press("up")
  expect shows_rings(tab, wood, wood.memories[buried])
}

test "a tap keeps a memory's rings until the next tap, and a click only until the mouse leaves" {
  wood = january_wood()
  tab = open_on(wood)
  tab.click(row(hovered))
  tab.hover(css(".ledger"))
  expect not shows_rings(tab, wood, wood.memories[hovered])
  tab.tap(css(".memories > li:nth-child({focused + 1}) .nut"))
  expect shows_rings(tab, wood, wood.memories[focused])
  tap_at(tab, january_acorn)
  expect shows_rings(tab, wood, wood.memories[buried])
  expect not shows_rings(tab, wood, wood.memories[focused])
  tab.tap("Watch her search")
  wait(1400ms)
  expect shows_rings(tab, wood, wood.memories[0])
}

test "the rings of a memory that has the focus go when she's done with it" {
  wood = january_wood()
  tab = open_on(wood)
  tab.click("Watch her search")
  tab.focus(row(0))
  expect becomes_true(20s, () => tab.count(css(".memories > li")) == 9)
  expect not shows_rings(tab, wood, wood.memories[0])
}

test "pointing works in an edited April save whose memories have outlasted their holes" {
  wood = Wood { ..played(3, it => it.month == :april), memories: january_wood().memories }
  tab = open_on(wood)
  point_at(tab, point_of(wood.glade.trees()[0].spot))
  expect text_of(tab, ".plaque b") == "The crooked oak"
}
