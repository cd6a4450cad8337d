// The months in which the player visits, and the squirrel who lives in each year.
import json { Json }

pub type Season = autumn | winter | spring

pub table Month | label: Str  | season: Season {
  september     | "September" | :autumn
  october       | "October"   | :autumn
  november      | "November"  | :autumn
  december      | "December"  | :winter
  january       | "January"   | :winter
  february      | "February"  | :winter
  april         | "April"     | :spring
}

pub Month is Json

pub fn Month.next(self) -> Month { Month.all[(Int(self) + 1) % Month.all.size] }

const names: List<Text> = [
  "Bramble", "Sorrel", "Juniper", "Tansy", "Clover", "Rowan", "Bryony", "Teasel", "Myrtle",
  "Fern", "Poppy", "Nettle",
]

pub type Year = Int where it >= 1

// Each year a daughter takes over the glade. The names come round again, as they do for queens.
pub fn squirrel_name(year: Year) -> Text {
  name = names[(year - 1) % names.size]
  round = (year - 1) / names.size + 1
  if round == 1 { name } else { "{name} the {ordinal(round)}" }
}

pub fn ordinal(number: Int) -> Text {
  suffix = match number % 10 {
    _ if 11 <= number % 100 <= 13 => "th"
    1 => "st"
    2 => "nd"
    3 => "rd"
    else => "th"
  }

  "{number}{suffix}"
}

expect [1, 2, 13].map(year => squirrel_name(year)) == ["Bramble", "Sorrel", "Bramble the 2nd"]
expect [3, 4, 12, 21].map(ordinal) == ["3rd", "4th", "12th", "21st"]
expect Month.april.next() == :september
