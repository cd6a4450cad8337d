// Two windows share one wood, and one may act before it has heard what the other did.
import json
import test_tabs { wait }
import ./helpers { open_on, played, saved }

with test_tabs

test "when two windows end the same activity at once, the player still has time to whistle" {
  carrying = played(1, it => it.is_spied_on() and it.move.activity == :carrying)
  var digging = copy carrying
  year.advance(edit digging)
  expect digging.is_spied_on()
  tab = open_on(carrying)
  tab.store(:local, "wood", json.encode(digging), is_heard: false)
  wait(2500ms)
  expect saved(tab).move.activity == :digging
  tab.click("Whistle")
  expect saved(tab).sees_jay()
}
