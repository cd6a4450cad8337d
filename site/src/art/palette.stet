// The colors of each month.
import ../rules/calendar { Month }
import ../rules/food { NutKind }

pub data Palette {
  sky: Str,
  haze: Str,
  far_wood: Str,
  near_wood: Str,
  far_ground: Str,
  ground: Str,
}

pub fn palette(month: Month) -> Palette {
  [sky, haze, far_wood, near_wood, far_ground, ground] = match month {
    :september => ["#8fc3d4", "#fdf0c8", "#b9c9a4", "#8aa572", "#c3c46e", "#7d9444"]
    :october => ["#9dbccb", "#ffe3b0", "#e0bd90", "#c4915a", "#d3b864", "#8e8a3e"]
    :november => ["#9ba5b8", "#f5d9bd", "#c3ab9f", "#9c8272", "#bfa56e", "#7f7044"]
    :december => ["#8fb0d2", "#fbe9dc", "#c6cde0", "#a3aecb", "#fbf7f6", "#d9e4f3"]
    :january => ["#66789f", "#d9d5e4", "#b0b6d1", "#8b94b8", "#eceef8", "#c6d2ea"]
    :february => ["#88a3d6", "#ffdccb", "#d6c6dc", "#aaa6ca", "#fff4f0", "#d8e0f4"]
    :april => ["#86c8ea", "#f4fadf", "#b5d9b4", "#88bd86", "#b9da78", "#69a84e"]
  }

  Palette { sky, haze, far_wood, near_wood, far_ground, ground }
}

// A tree's leaves in shade, in half light and in the sun.
pub table leaf_colors(kind: NutKind, month: Month) -> [Str; 3] {
  :pine_nut | :april     => ["#2c5c48", "#3f7a55", "#6aa566"]
  :pine_nut | _          => ["#24493f", "#35634e", "#558362"]
  :acorn    | :april     => ["#4b8c46", "#74b150", "#aed669"]
  :hazelnut | :april     => ["#6ba24a", "#9cc95c", "#d8e887"]
  :acorn    | :september => ["#4c682e", "#7f9236", "#cdb445"]
  :hazelnut | :september => ["#748a33", "#adb040", "#e9d65c"]
  :acorn    | :october   => ["#a3401f", "#d9692a", "#f3a33b"]
  :hazelnut | :october   => ["#bb8322", "#e5b232", "#fadd66"]
  :acorn    | _          => ["#743821", "#a1522a", "#c67c3b"]
  :hazelnut | _          => ["#8e652b", "#b98b36", "#d8b256"]
}

// How much of its full foliage a broadleaf tree has.
pub table leafiness(month: Month) -> F64 {
  :september or :october => 1.0
  :april                 => 0.75
  :november              => 0.25
  else                   => 0.0
}

pub const bark = "#5b4030"
pub const sunlit_bark = "#7d5a40"
pub const snow = "#ffffff"
pub const snow_shade = "#bccbe6"
pub const earth = "#5a3f28"
