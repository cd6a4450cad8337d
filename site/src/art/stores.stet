// The food, wherever it is: on the stump, on the twigs and in the ground.
import ../rules/food { Food }
import ../rules/glade
import ../rules/twigs { Twig }
import ./foods
import ./frame { Frame }
import ./home_oak
import ./palette { earth }
import ./pen { Pen }
import ./stage { Point, at, phase, point_of, scale_at }
import ./stance
import ./stones

// Your gifts fill these from the start, and the crop fills them from the end.
const places = [
  at(-15, -17), at(17, -17), at(-33, -9), at(35, -9), at(1, -4),
  at(1, -23), at(44, -2), at(-43, -2), at(0, 8), at(22, 3), at(-20, 3),
]

pub fn stump(pen: Pen, frame: Frame) {
  pen.place(point_of(glade.stump), () => {
    stones.stump(pen, frame.wood.glade.snow > 0)
    for (offset, food) in on_stump(frame).sorted_by(it => it.0.y) {
      place = stones.stump_top + offset
      pen.shadow(place + at(-1, 11), 10)
      pen.place(place, scale: 1.2, () => foods.draw(pen, food))
    }
  })
}

// What she'll take last is placed first, so that nothing shifts as the stump empties.
pub fn on_stump(frame: Frame) -> List<(Point, Food)> {
  wood = frame.wood
  if wood.month.season != :autumn { return [] }
  if wood.move.activity == :waiting {
    mushrooms = frame.offering.filter(food => food == :mushroom)
    return laid_out(mushrooms + frame.offering.filter(food => food != :mushroom).reversed(), [])
  }

  nuts = wood.pantry.carried().reversed().map(kind => Food.nut(kind))
  picked = wood.pantry.crop().size
  var gifts = List.filled(wood.fresh_mushrooms, Food.mushroom) + nuts[picked..]
  if wood.is_harvesting() { return laid_out(gifts, []) }
  var crop: List<Food> = copy nuts[..picked]
  if stance.held(frame) is not none or wood.move.activity is :hanging(_) | :eating_spare {
    _ = if picked > 0 and nuts.size == picked { crop.pop() } else { gifts.pop() }
  }

  laid_out(gifts, crop)
}

fn laid_out(gifts: [Food], crop: [Food]) -> List<(Point, Food)> {
  List.filled_by(gifts.size, i => (places[i], gifts[i]))
    + List.filled_by(crop.size, i => (places[places.size - 1 - i], crop[i]))
}

pub fn mushrooms(pen: Pen, frame: Frame) {
  for i, twig in frame.wood.twigs.all {
    shown: Twig = match frame.wood.move.activity {
      :hanging(hers) if hers == i and frame.progress >= 0.55 => :drying(0)
      :nibbling(hers) if hers == i and frame.progress > 0.34 => :bare
      else => twig
    }

    swing = 0.07 * F64(twigs.breezes[i]) * (frame.clock * 2.6 + F64(i)).sin()
    pen.place(home_oak.hook_of(i), scale: 1.15, tilt: swing, () => {
      pen.place(at(0, 10), () => foods.on_twig(pen, shown))
    })
  }
}

// Fresh earth in autumn. A decoy looks just like a real hole, which is the point of it.
pub fn mounds(pen: Pen, frame: Frame) {
  if frame.wood.month.season != :autumn { return }
  for hole in frame.wood.pantry.holes {
    center = point_of(hole.spot)
    pen.oval(center, 18, 8.5, "rgb(245 228 165 / 0.8)")
    pen.oval(center + at(0, 1), 15, 6, "rgb(70 50 28 / 0.45)")
    pen.oval(center - at(0, 1), 12, 5, "#7d5a38")
    if hole.is_robbed { pen.oval(center - at(0, 1), 8, 3.4, "#2e1f14") }
  }
}

// The player, unlike the squirrel, can see where each nut really lies.
pub fn buried_nuts(pen: Pen, frame: Frame) {
  for cache in frame.wood.pantry.caches() {
    center = point_of(cache.spot)
    if frame.wood.glade.snow > 0 {
      pen.oval(center - at(0, 3), 12, 10, "rgb(244 246 253 / 0.9)")
    }

    pen.faded(if frame.wood.glade.snow > 0 { 0.8 } else { 0.95 }, () => {
      pen.place(center - at(0, 3), scale: 0.72, tilt: 0.5, () => foods.nut(pen, cache.kind))
    })
  }
}

// The hole that she's digging now, and what flies out of it.
pub fn diggings(pen: Pen, frame: Frame) {
  move = frame.wood.move
  if move.activity is not :digging | :probing(_) { return }
  center = point_of(move.to)
  size = phase(frame.progress, 0.05, 0.7)
  pen.oval(center, 12.0 * size, 5.0 * size, earth)
  spray(
    pen,
    center,
    move.faces_left,
    if frame.wood.glade.snow > 0 { "#aebfe0" } else { earth },
    frame.clock,
  )
}

pub fn spray(pen: Pen, from: Point, to_the_right: Bool, color: Str, clock: F64) {
  pen.place(
    from,
    scale: scale_at(from),
    mirrored: not to_the_right,
    () => for i in 0..9 {
      flight = (clock * 2.4 + F64(i) / 9.0).floor_mod(1.0)
      rise = (50.0 + 17.0 * F64(i % 4)) * flight * (1.0 - flight)
      pen.disc(at(flight * (34.0 + 13.0 * F64(i % 3)), -rise), 2.4 - flight, color)
    },
  )
}
