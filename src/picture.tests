// These tests are about the whole picture. Each of its parts is tested beside its own module.
import ./drawing { Drawing }
import ./plan
import ./playback { picture_of, played_bands }
import ./samples { Sample, Sketch }

test "a name can't add markup" {
  named = Drawing { ..Sample.mug.drawing(), name: "<script>&" }
  picture = picture_of(plan.make(named))
  expect picture.contains("&lt;script&gt;&amp;") and not picture.contains("<script")
}

test "any pot that can be planned can be drawn, and stays in its part of the picture" (
  sketch: Sketch,
) {
  set_time_limit(120s)
  planned = plan.make(sketch.drawing()) catch _ { return }
  for band in played_bands(picture_of(planned)) {
    expect band.times[0] == 0.0 and band.times.last() == 1.0 and band.times.is_sorted()
    expect band.times.size == band.shapes.size
    for shape in band.shapes {
      expect shape.size == band.shapes[0].size
      for i in 0..shape.size by 2 {
        expect 0.0 <= shape[i] <= animation.room_beside
          and -animation.room_above <= shape[i + 1] <= 0.0
      }
    }
  }
}

test "slurry adds one row to the picture, and changes nothing else in it" {
  drawing = each(Sample.all).drawing()
  planned = plan.make(Drawing { ..drawing, slurry: each(1, 50) })
  row = "<text y='94' fill='#76655a'>Weigh out</text>"
    + "<text x='290' y='94' text-anchor='end'>{planned.grams_to_weigh().with_commas()} g</text>"
  (before, some(after)) =
    picture_of(planned).cut_text(row) else panic("the picture has no such row")
  expect "{before}{after}" == picture_of(plan.make(drawing))
}
