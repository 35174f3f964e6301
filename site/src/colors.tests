// The page tests read a tile's level from its class. These check what style.css makes of the class.
import colors { Color }
import palette
import ./rules/coverage { Level }

const style_sheet: Str = embed "../style.css"

// Reads `--fill` or `--ink` from the level's rule, which has one color or a light and a dark one.
fn color_of(level: Level, variable: Str, is_dark: Bool) -> Color {
  [rule] = style_sheet.lines().filter(line => line.starts_with(".level-{level.name} ")) else {
    panic("each level has one rule, on one line")
  }

  rest = rule.cut_text("{variable}: ").1 else panic("each level has a fill and an ink")
  written = rest.cut(';').0.cut('}').0.replace("light-dark(", "").replace(")", "")
  (light, dark) = written.cut(',')
  chosen = if is_dark { dark else light } else { light }
  colors.parse(chosen.trim()) else panic("not a color")
}

// The range of OKLab hues, in degrees, for red, orange, yellow and green.
table hues(level: Level) -> (F64, F64) {
  :uncovered => (0.0, 35.0)
  :one       => (45.0, 75.0)
  :two       => (85.0, 115.0)
  :shared    => (135.0, 200.0)
}

test "the levels run from red to green, and their text can be read, in light and dark" {
  (level, is_dark) = (Level.all[each(0..Level.all.size)], each(false, true))
  fill = color_of(level, "--fill", is_dark)
  (_, red, yellow) = fill.to_oklab()
  hue = yellow.atan2(red).to_degrees()
  (low, high) = hues(level)
  expect low <= hue <= high or low <= hue + 360.0 <= high
  expect palette.contrast(fill, color_of(level, "--ink", is_dark)) >= 4.5
}
