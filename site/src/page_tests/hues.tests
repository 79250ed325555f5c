// Sorts the colors in the picture into a few that a test can name.
import test_tabs { TestColor }

pub type Hue = black | white | red | pink | yellow | green | blue | other

pub fn hue_of(color: TestColor) -> Hue {
  TestColor { r, g, b, .. } = color
  if max(r, max(g, b)) < 70 { return :black }
  if min(r, min(g, b)) > 185 { return :white }
  if r > 200 and g > 140 and b < 130 { return :yellow }
  if r > 200 and 90 < g < b { return :pink }
  if r > 140 and g < 100 and b < 80 { return :red }
  if g > r + 20 and g > b + 10 and b < 120 { return :green }
  if b > r + 50 and b > 120 { :blue } else { :other }
}

pub fn is_mostly(hues: [Hue], hue: Hue) -> Bool { 2 * hues.count(seen => seen == hue) > hues.size }
