// A memory, drawn as a ring round each of its landmarks.
import ../rules/glade { Glade }
import ../rules/memory { Memory }
import ../rules/spot { hops }
import ./frame { Frame }
import ./pen { Pen }
import ./signs { Area }
import ./stage { Point, at, ease, phase, point_of, slant }

// The list beside the picture gives each clue the same color.
pub const colors: [Literal; 3] = ["#c2185b", "#00796b", "#5145cd"]
const lost_color: Literal = "#6b7280"

// `spread` is how far the rings have grown, and `opacity` how much they show.
pub data Thought { memory: Memory, spread: F64 = 1.0, opacity: F64 = 1.0 }

// The memory that the player is studying, or else the one that's on her mind.
pub fn of(frame: Frame) -> Thought? {
  if frame.target is some(:memory(memory)) { return Thought { memory } }
  memories = frame.wood.memories
  match frame.wood.move.activity {
    :covering(hole) if not frame.wood.pantry.holes[hole].is_decoy => Thought {
      memory: try memories.last(),
      spread: ease(phase(frame.progress, 0, 0.4)),
      opacity: phase(frame.progress, 1, 0.9),
    }
    :recalling => Thought {
      memory: try memories.first(),
      spread: ease(phase(frame.progress, 0, 0.6)),
    }
    :seeking(_) | :probing(_) | :eating_other(_) => Thought { memory: try memories.first() }
    :eating | :puzzled => Thought {
      memory: try memories.first(),
      opacity: phase(frame.progress, 0.9, 0.4),
    }
    else => none
  }
}

// This part lies on the ground.
pub fn Thought.draw_rings(self, pen: Pen, glade: Glade) {
  seen = glade.sightings()
  pen.faded(@opacity, () => pen.below(stage.horizon, () => {
    for ring in @memory.rings(seen) {
      color = colors[@memory.clues.find_where(clue => clue.landmark == ring.landmark) else 0]
      (center, radius) = (point_of(ring.center), ring.radius * @spread)
      pen.oval(center, radius, radius * slant, "{color}12")
      pen.hoop(center, radius, radius * slant, 5.5, "rgb(255 255 255 / 0.6)")
      pen.hoop(center, radius, radius * slant, 2.5, color)
    }
  }))
}

// A cross marks each place that she'd try in the snow, unless she's standing on it.
pub fn Thought.draw_sites(self, pen: Pen, glade: Glade, her: Point) {
  if @spread < 1.0 or glade.snow == 0 { return }
  for site in @memory.dig_sites(glade.sightings()).map(point_of) {
    pen.faded(@opacity * phase((site - her).length(), 10, 40), () => signs.cross(pen, site))
  }
}

// This part goes over everything, so each label keeps clear of her and of the others.
pub fn Thought.draw_tags(self, pen: Pen, glade: Glade, her: Area) {
  var taken: List<Area> = [her]
  var labels = List<(Point, Text, Literal)>()
  for i, clue in @memory.clues {
    landmark = glade.find(clue.landmark) else continue
    foot = point_of(landmark.seen_at())
    distance = hops(clue.distance()).with_noun("hop", "hops")
    words: Text = match landmark.form {
      _ if glade.hides(landmark) => "hidden"
      :log(_, _) => "{distance}, but it fell"
      else => distance
    }

    color = if glade.hides(landmark) { lost_color } else { colors[i] }
    area = signs.tag_area(pen, foot + at(0, 20), words).clear_of(taken)
    taken.push(area)
    labels.push((area.center, words, color))

    // A thread ties the label to its landmark, in case it has had to move.
    pen.faded(@opacity, () => pen.line(foot, area.center, 1.5, color))
  }

  pen.faded(@opacity, () => {
    for (center, words, color) in labels { signs.tag(pen, center, words, color: color) }
  })
}
