import ./samples { Sample }

fn pulls_with_stills(pull_count: Int) -> List<Int> {
  List.filled_by(pull_count, i => i + 1).filter(pull => label(:pull(pull), pull_count) is not none)
}

test "a few pulls all have stills, and many share four" {
  expect pulls_with_stills(3) == [1, 2, 3]
  expect pulls_with_stills(100) == [25, 50, 75, 100]
}

test "there's one still of the trimmed pot, whether or not its foot is hollow" {
  planned = plan.make(each(Sample.mug, Sample.tube).drawing())
  stills = animated(planned, motion.frames(planned), banding.bands(planned), 0.001, loop_ms: 99_000)
  expect Html.join(stills).text().count(">Trimmed<") == 1
}
