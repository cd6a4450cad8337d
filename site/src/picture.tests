import test_tabs { BrowserTab, becomes_true, wait }
import ./art/harvest
import ./art/kits
import ./art/stage { Point, at, point_of }
import ./helpers { color_at, frame_of, jay_in, ledger, open_on, text_of }
import ./rules/glade { Landmark, Tree }
import ./rules/players { played }
import ./rules/scenes { january_wood }
import ./rules/spot { Spot }
import ./rules/winter
import ./rules/wood { Wood }

with test_tabs

fn landmark(wood: Wood, name: Str) -> Landmark {
  wood.glade.landmarks.first_where(it => it.name == name) else panic("it isn't in the glade")
}

test "December's snow covers the ground and the low stones, and not the tall ones" {
  wood = played(1, it => it.month == :november and it.move.activity == :resting)
  low = point_of(landmark(wood, "the Toad").spot) + at(6, -6)
  tall = point_of(landmark(wood, "the Tooth").spot) + at(6, -12)
  tab = open_on(wood)
  expect color_at(tab, low).b < 190 and color_at(tab, at(300, 610)).b < 120
  tab.click("Come back in December")
  wait(2s)
  expect color_at(tab, low).b > 240 and color_at(tab, at(300, 610)).b > 200
  expect color_at(tab, tall).b < 190
  expect text_of(tab, ".news")
    == "1 mushroom didn’t dry in time, and went moldy. Snow hides 3 landmarks."
}

test "January's gale lays a tree on the ground, where she will see it" {
  wood = played(1, it => it.month == :january and it.move.activity == :waiting)
  log = wood.glade.landmarks.first_where(it => it.form is :log(_, _)) else panic("none fell")
  tab = open_on(wood)
  expect text_of(tab, ".news").ends_with("A gale fells {log.name}.")
  expect color_at(tab, point_of(log.spot).toward(point_of(log.seen_at()), 0.5) - at(0, 3)).b < 100
}

test "each place that she digs leaves a pit, and the summary agrees with the ledger" {
  wood = played(0, it => it.month == :december and it.move.activity == :waiting)
  tab = open_on(wood)
  expect ledger(tab) == "0 12 0 3 0"
  tab.click("Watch her search")
  tab.click("Skip ahead")
  wait(400ms)

  // She looks for a third of her fifteen nuts, and jays have had two of September's five.
  expect text_of(tab, ".news")
    == "Bramble ate 3 nuts and 1 mushroom. She looked in vain for 2 nuts."
  expect ledger(tab) == "0 9 3 3 0"
  for pit in helpers.saved(tab).pits { expect color_at(tab, point_of(pit) + at(0, 1)).b < 150 }
}

test "a thick forest in a snowstorm draws without a hitch" {
  set_time_limit(2m)
  tab = open_on(
    played(0, it => it.year == 12 and it.month == :january and it.move.activity == :recalling)
  )
  tab.set_frame_rate(60)
  wait(2s)
  expect tab.browser_messages().is_empty() and text_of(tab, ".calendar p") == "Year 12 · Nettle"
}

test "in a year when jays stole only acorns, they're blamed only for acorns" {
  tab = open_on(played(25, it => it.month == :april))
  tab.click("Field notes")
  notes = tab.texts(test_tabs.css(".notes li"))
  expect notes.filter(line => line.contains("steals"))
    == List.filled(2, "The jay steals the acorn behind her back.")
  expect notes.filter(line => line.contains("a jay has had"))
    == List.filled(2, "This is the place, but a jay has had the acorn.")
}

// Forty grown pines, whose crowns cover most of the ground.
fn overgrown(take wood: Wood) -> Wood {
  for i in 0..40 {
    spot = Spot { x: 60 + 90 * (i % 10) + 45 * (i / 10 % 2), y: 200 + 145 * (i / 10) }
    wood.glade.add("pine {i}", spot, :tree(Tree { kind: :pine_nut, age: 5 }))
  }

  wood
}

// Whether there's plain red fur here, with no green over it.
fn is_fur(tab: BrowserTab, point: Point) -> Bool {
  color = color_at(tab, point)
  color.r > 195 and color.g < 140
}

test "forty trees hide neither her, her brothers and sisters, the jay nor a hole" {
  set_time_limit(2m)
  wood = overgrown(played(0, it => {
    it.year >= 2 and it.month == :november and it.is_spied_on() and it.move.activity == :digging
  }))

  tab = open_on(wood)
  her = point_of(wood.move.to)
  expect is_fur(tab, her + at(if wood.move.faces_left { 32.0 } else { -32.0 }, -18))
  siblings = harvest.siblings(frame_of(wood, progress: 0.2)).map(it => it.stance)
  expect siblings.size >= 2
  for it in siblings {
    expect is_fur(tab, it.feet + at(if it.faces_left { 15.0 } else { -15.0 }, -10))
  }

  bird = jay_in(wood, progress: 0.2)
  expect color_at(tab, bird.feet + at(if bird.faces_left { -8.0 } else { 8.0 }, -18)).r > 180
  holes = wood.pantry.holes.map(it => point_of(it.spot)).filter(it => (it - her).length() > 100.0)
  expect holes.size >= 5
  for hole in holes {
    earth = color_at(tab, hole + at(-10, -1))
    expect earth.r > earth.g > earth.b
  }
}

test "forty trees don't hide her kits" {
  wood = overgrown(played(0, it => it.month == :april and it.move.activity == :resting))
  tab = open_on(wood)

  // They chase each other round this ring, so each passes a point that's tried here.
  ring = List.filled_by(70, i => {
    kits.of(frame_of(wood, clock: F64(i) * 0.15))[0].feet - at(0, 11)
  })

  seen = ring.filter(point => is_fur(tab, point))
  litter = kits.of(frame_of(wood, clock: 0.3))
  expect litter.size >= 3 and litter.all(kit => seen.any(it => (it - kit.feet).length() < 45.0))
}

test "with reduced motion no snow falls, but the humps that can be brushed are still ringed" {
  set_time_limit(2m)
  is_reduced = each(false, true)
  wood = january_wood()
  tab = open_on(wood)
  tab.set_reduced_motion(is_reduced)
  wait(400ms)

  // Only a flake that's falling past is this pale in this patch of January's sky.
  sky = List.filled_by(600, i => at(860, 60) + at(F64(i % 25), F64(i / 25)) * 3.0)
  expect becomes_true(400ms, () => sky.any(it => color_at(tab, it).b > 225)) != is_reduced
  humps = wood.glade.landmarks.filter(it => winter.can_brush(wood, it))
  expect humps.size == 5
  for hump in humps {
    beside = List.filled_by(12, i => point_of(hump.spot) + at(34.0 + 2.0 * F64(i), -3))
    expect beside.map(it => color_at(tab, it)).any(it => it.r < 175 and it.b - it.r > 45)
  }
}
