import test_tabs
import ./helpers { open_on, text_of }
import ./rules/players { onlooker }
import ./rules/scenes { orphaned_acorn }

with test_tabs

test "April's panel opens by itself, and tells the meals, the kits, the fall and the new tree" {
  tab = open_on(orphaned_acorn())
  eaten = text_of(tab, ".eaten dd")
  tab.click("Field notes")
  tab.click("Come back in April")
  expect eaten == "2"
  expect text_of(tab, ".story p")
    == "Bramble ate 2 meals, and has 1 kit.|In January, the crooked oak fell."
  expect text_of(tab, ".story li") == "Bramble’s oak, from the crooked oak"
  for label in ["Skip ahead", "Come back in September"] { tab.click(label) }
  expect text_of(tab, ".story") == "" and tab.is_visible("Her memory")
}

test "the next year's story doesn't tell them again" {
  tab = open_on(onlooker.play_through(onlooker.play_through(orphaned_acorn(), :april), :april))
  expect text_of(tab, ".story .fell") == "No tree fell."
  expect not text_of(tab, ".story").contains("Bramble")
}
