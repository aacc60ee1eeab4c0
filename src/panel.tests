import ./reader
import ./samples { Sample }

// Reads the figure that's written after a label.
fn figure(text: Str, label: Str) -> Int {
  after = text.cut_text("{label}</text>").1 else panic("no {label}")
  digits = (after.cut('>').1 else panic("no figure")).cut('<').0
  digits.replace(",", "").to_int() else panic("{digits} isn't a number")
}

test "the figures on show always add up to the lump" {
  planned = plan.make(each(Sample.all).drawing())
  shown = account(motion.frames(planned), loop_ms: 100_000).map(figures => figures.text())
  expect shown.size > 2
  expect shown.all(text => figure(text, "In the pot") + figure(text, "Trimmings") == planned.lump)
  expect figure(shown[0], "Trimmings") == 0
  expect figure(shown[shown.size - 1], "Trimmings") == planned.pot().trimmings
}

test "overhangs that there's no room for are counted" {
  var ridges = "wall 2\nshrink 10\n"
  for ridge in 0..=7 { ridges += "{ridge * 5} {40 + ridge % 2 * 10} corner\n" }
  text = overhangs(plan.make(reader.read(ridges))).into_text()
  expect text.contains("7 overhangs beyond the limit of 45°") and text.contains("and 3 more")
}
