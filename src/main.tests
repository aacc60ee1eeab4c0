// These tests run the real main on a simulated machine. Their subjects are, in order: whole plans,
// drawings that are refused, files, floors, overhangs, capacity and sizing, and slurry.
//
// Each whole plan is kept once, in test/plans. A test that compares one says which of its lines
// the test is about.
import server/scenarios { CommandResult, read_file, read_file_bytes, run_command, write_file }
import ./samples { Lesson, Sample }

const plans: [(Str, Str)] = embed "../test/plans/"
const readme: Str = embed "../README.md"

const cup = "name Cup\nwall 5\nshrink 12\n0 30\n80 40\n"
const beaker = "name Beaker\nwall 6\nshrink 12\nfoot 0\n0 45\n150 45\n"
const dish = "name Dish\nwall 5\nshrink 10\n0 50\n22 60\n"
const salt_dish = "name Salt dish\nwall 5\nshrink 12\n0 40\n10 40\n"
const mug = Sample.mug.file()
const noodle_bowl = Sample.bowl.file()
const salad_bowl = Lesson.salad_bowl.file()

fn whole_plan(name: Str) -> Text {
  (plans.first_where(file => file.0 == "{name}.txt") else panic("no plan is called {name}")).1
}

fn with_tool(scene: fn()) {
  scenarios.run(main, autostart: false, files: [("cup.txt", cup)], scene)
}

fn run_on(file: Str) -> CommandResult {
  write_file("pot.txt", file)
  run_command("pot.txt pot.svg")
}

fn expect_plan(file: Str, whole: Str, about: [Str] = []) {
  with_tool(() => {
    outcome = run_on(file)
    for line in about { expect outcome.stdout.lines().has(line) }
    expect outcome == CommandResult { stdout: whole }
    expect (read_file("pot.svg") else "").starts_with("<svg ")
  })
}

fn expect_refusal(file: Str, message: Str) {
  with_tool(() => {
    expect run_on(file) == CommandResult { exit_code: 1, stderr: "wheel: {message}\n" }
    expect read_file("pot.svg") is none
  })
}

// ---- Whole plans ----

test "the plan is printed, and the picture is saved" with scenarios {
  expect_plan(cup, whole_plan("cup"))
}

test "each lesson's pot gets its whole plan" with scenarios {
  lesson = each(Lesson.all)
  expect_plan(lesson.file(), whole_plan(lesson.name))
}

test "the README's example has the drawing in examples/, and the plan that it prints" {
  for shown in [noodle_bowl, whole_plan("noodle_bowl")] {
    indented = shown.lines().map(line => if line.is_empty() { "" } else { "    {line}" })
    expect readme.contains("\n\n{indented.join("\n")}\n\n")
  }
}

test "a foot with no room for a hollow is left solid, so no stage hollows it" with scenarios {
  points = "0 40\n3 38 corner\n5 5 corner\n60 5\n85 30\n150 38\n"
  expect_plan("name Goblet\nwall 5\nshrink 12\nfloor 70\n{points}", whole_plan("goblet"))
  expect not whole_plan("goblet").contains("Hollow the foot")
}

// ---- Drawings that are refused ----

test "a mistake in the drawing exits with 1" with scenarios {
  expect_refusal(cup + "wall 6", "line 6: wall is given twice")
}

test "a pot that can't be made exits with 1" with scenarios {
  expect_refusal(
    "wall 30\nshrink 12\n0 30\n80 30\n",
    "the wall closes the pot at a height of 60.0 mm: "
      + "draw it wider, thin the wall, or raise the floor above there",
  )
}

test "a neck that's closed gets no plan" with scenarios {
  expect_refusal(
    "wall 6\nshrink 12\n0 40\n60 30\n90 6\n120 20\n",
    "the wall closes the pot at a height of 90.0 mm: "
      + "draw it wider, thin the wall, or raise the floor above there",
  )
}

test "a pot whose floor reaches its rim is refused" with scenarios {
  expect_refusal(salt_dish, "the foot and the floor reach the rim, so there's no wall to pull")
}

test "a pot that misses its tolerance is refused, with the one that it needs" with scenarios {
  expect_refusal(
    "name Thimble\nwall 0.5\nshrink 0\nfoot 0\ntolerance 0.1\n0 2\n9 2\n",
    "in whole units of clay, this pot only comes within 0.2 mm of the drawing: "
      + "raise the tolerance, or make it larger",
  )
}

// ---- Files ----

test "a drawing that can't be read exits with 2" with scenarios {
  with_tool(() => {
    expect run_command("x cup.svg")
      == CommandResult { exit_code: 2, stderr: "wheel: \"x\": no such file or folder\n" }
  })
}

test "the drawing is never overwritten" with scenarios {
  with_tool(() => {
    file = each(cup, beaker)
    write_file("pot.txt", file)
    expect run_command("pot.txt ./pot.txt")
      == CommandResult { exit_code: 2, stderr: "wheel: the picture would overwrite the drawing\n" }
    expect read_file("pot.txt") == file
  })
}

test "another drawing is never overwritten" with scenarios {
  with_tool(() => {
    write_file("mug.txt", mug)
    write_file("bowl.txt", noodle_bowl)
    expect run_command("mug.txt bowl.txt") == CommandResult {
      exit_code: 2,
      stderr: "wheel: bowl.txt is not a picture, so it was left alone\n",
    }

    expect read_file("bowl.txt") == noodle_bowl
  })
}

test "an old picture is replaced" with scenarios {
  with_tool(() => {
    write_file("pot.svg", "<svg xmlns='http://www.w3.org/2000/svg'/>\n")
    expect run_on(noodle_bowl) == CommandResult { stdout: whole_plan("noodle_bowl") }
    expect (read_file("pot.svg") else "").contains("<title>Noodle bowl, ")
  })
}

test "an empty file is replaced, from a drawing with no name, tabs and CR LF" with scenarios {
  untitled = "# A cup with no name\r\nwall\t5   # mm\r\nshrink 12.5\r\n\r\n"
    + "0\t30\r\n40\t45 corner # the belly\r\n80\t40\r\ntolerance 0.2"
  with_tool(() => {
    write_file("pot.svg", "")
    expect run_on(untitled) == CommandResult { stdout: whole_plan("untitled_cup") }
    expect (read_file("pot.svg") else "").contains("<title>Untitled pot, ")
  })
}

type Drawn = sound | mistaken | missing

// Whatever is in the way, it's judged before the drawing is, and by its contents alone.
fn expect_only_a_picture_to_go(name: Str, contents: [u8], drawn: Drawn) {
  with_tool(() => {
    write_file(name, contents)
    if drawn is not :missing {
      write_file("pot.txt", if drawn is :sound { cup } else { "wall" })
    }

    outcome = run_command("pot.txt {name}")
    is_spared = not contents.is_empty() and not contents.starts_with("<svg")
    expect is_spared
      == (outcome == CommandResult {
        exit_code: 2,
        stderr: "wheel: {name} is not a picture, so it was left alone\n",
      })

    if is_spared or drawn is not :sound {
      expect read_file_bytes(name) == copy contents
    } else {
      expect outcome == CommandResult { stdout: whole_plan("cup") }
      expect (read_file(name) else "").contains("<title>Cup, ")
    }
  })
}

test "a file is replaced just if it's empty or begins as a picture does" with scenarios {
  expect_only_a_picture_to_go(
    each("old.svg", "notes"),
    each("", "<svg", "<svg/>\n", "<sv", "\n", " <svg/>", "<SVG/>", "<?xml version='1.0'?><svg/>"),
    each(Drawn.all),
  )
}

test "a file of any bytes is replaced just if it's empty or begins as a picture does" (
  start: u8,
  rest: List<u8>,
  drawn: Drawn,
) with scenarios {
  expect_only_a_picture_to_go("old.svg", concat(["<svg"[..Int(start) % 5], rest]), drawn)
}

// ---- Floors ----

test "the plan says how high the last pull reaches with the full floor" with scenarios {
  expect_plan(noodle_bowl, whole_plan("noodle_bowl"), about: [
    "Leave the floor 14.9 mm thick when you open it. The picture spreads it to 10.0 mm until shaping.",
    "With the full floor, the last pull only reaches 115.7 mm.",
  ])
}

test "the plan says if the full floor would take the whole lump" with scenarios {
  stand = "name Cake stand\nwall 4\nshrink 12\nfloor 50\n0 20\n54 20 corner\n70 160\n"
  expect_plan(stand, whole_plan("cake_stand"), about: [
    "With the full floor, no clay is left for a wall that wide.",
  ])
}

test "the plan warns that a slender pot is opened too deep" with scenarios {
  vase = "name Bud vase\nwall 5\nshrink 12\nfoot 10\nfloor 3\n0 20\n300 20\n"
  expect_plan(vase, whole_plan("slender_vase"), about: [
    "Leave the floor 14.8 mm thick when you open it. The picture opens it to 10.8 mm, which is too thin.",
  ])
}

test "a floor that's opened too deep is warned of before its spreading is" with scenarios {
  vase = "name Tapered vase\nwall 5\nshrink 12\n0 12\n100 26\n280 30\n"
  expect_plan(vase, whole_plan("tapered_vase"), about: [
    "Leave the floor 11.4 mm thick when you open it. "
      + "The picture opens it to 3.9 mm, which is too thin. "
      + "The picture spreads it to 7.2 mm until shaping.",
  ])
}

// ---- Overhangs ----

test "overhangs are flagged, and the pot is still planned" with scenarios {
  with_tool(() => {
    outcome = run_on("wall 4\nshrink 12\noverhang 40\n0 30\n30 70 corner\n60 40")
    expect outcome.exit_code == 0
    expect outcome.stdout.ends_with("""
      Warning: 2 overhangs beyond the limit of 40°.
        0.0 to 30.0 mm: leans out up to 53.2°
        30.0 to 60.0 mm: leans in up to 45°

      """)
  })
}

test "a lip is flagged where its curve leans beyond the limit, however briefly" with scenarios {
  lipped = "name Lipped cup\nwall 4\nshrink 12\n0 40\n30 40\n60 40\n90 40\n98 44\n"
  expect_plan(lipped, whole_plan("lipped_cup"), about: ["  97.8 to 98.0 mm: leans out up to 45.8°"])
}

test "points in a row at exactly the limit aren't flagged" with scenarios {
  cone = "name Cone\nwall 5\nshrink 12\n0 30\n17 47\n40 70\n55.5 85.5\n"
  expect_plan(cone, whole_plan("cone_at_the_limit"), about: [
    "No overhang beyond the limit of 45°.",
  ])
}

test "each of sixty ridges is flagged" with scenarios {
  expect_plan(samples.deep_ridges(), whole_plan("deep_ridges"), about: [
    "Warning: 60 overhangs beyond the limit of 45°.",
    "  0.0 to 2.0 mm: leans out up to 80.6°",
    "  2.0 to 4.0 mm: leans in up to 80.6°",
  ])
}

// ---- Capacity and sizing ----

test "a headroom that reaches the floor gives 0 ml" with scenarios {
  expect_plan(
    dish + "headroom 12",
    whole_plan("dish").replace("to the rim.", "to the rim, and 0 ml to 12.0 mm below it."),
  )
}

test "a mug is sized to what it must hold below a headroom" with scenarios {
  expect_plan(mug + "holds 250\nheadroom 10", whole_plan("mug_holding_250_ml"), about: [
    "It holds 291 ml to the rim, and 256 ml to 10.0 mm below it.",
    "Sized to 91% of the drawing.",
  ])
}

test "a mug is sized to a ball" with scenarios {
  expect_plan(mug + "ball 500", whole_plan("mug_from_500_g"), about: [
    "Sized to 124% of the drawing, which leaves 5 g of the ball.",
  ])
}

test "a sized bowl's flags are those of its new points" with scenarios {
  expect_plan(salad_bowl + "ball 1000\nheadroom 15", whole_plan("salad_bowl_from_1000_g"), about: [
    "  6.8 to 32.3 mm: leans out up to 75.6°",
  ])
}

test "with both a ball and a capacity, the capacity chooses the size" with scenarios {
  expect_plan(beaker + "holds 500\nball 700", whole_plan("beaker_holding_500_ml"), about: [
    "It holds 502 ml to the rim.",
    "Sized to 91% of the drawing, which leaves 28 g of the ball.",
  ])
}

test "the sizes at which a neck is closed are skipped" with scenarios {
  vase = "name Bud vase\nwall 6\nshrink 12\nholds 20\n0 40\n60 30\n90 6\n120 20\n"
  expect_plan(vase, whole_plan("bud_vase_holding_20_ml"), about: [
    "It holds 158 ml to the rim.",
    "Sized to 101% of the drawing.",
  ])
}

test "a dish that has no wall as it's written is sized to one that has" with scenarios {
  expect_plan(salt_dish + "holds 20", whole_plan("salt_dish_holding_20_ml"), about: [
    "Sized to 130% of the drawing.",
  ])
}

test "a ball that's too light for the capacity is refused, with the ball that it takes"
    with scenarios {
  expect_refusal(
    beaker + "holds 500\nball {each(400, 672)}",
    "the pot holds enough at 91%, and there it needs a ball of 673 g",
  )
}

test "if no size suits, the refusal says what wasn't met" with scenarios {
  expect_refusal(
    beaker + "ball 10",
    "no size from 25% to 400% suits the ball: none makes a pot from 10 g",
  )
  expect_refusal(
    beaker + "holds 1000000\n" + each("", "ball 10"),
    "no size from 25% to 400% has the capacity: none makes a pot that holds 1,000,000 ml",
  )
}

test "the picture's heading gives the capacity, and any size" with scenarios {
  with_tool(() => {
    expect run_on(cup).exit_code == 0
    plain = read_file("pot.svg") else ""
    expect plain.contains(">It holds 207 ml to the rim.<") and not plain.contains("Sized")

    expect run_on(salad_bowl + "ball 1000\nheadroom 15").exit_code == 0
    sized = read_file("pot.svg") else ""
    expect sized.contains(">It holds 1,142 ml to the rim, and 737 ml to 15.0 mm below it.<")
    expect sized.contains(">Sized to 68% of the drawing, which leaves 16 g of the ball.<")
  })
}

// ---- Slurry ----

// Returns a plan with one more line, under the one that gives the lump.
fn with_weighing(whole: Str, line: Str) -> Text { whole.replace("wet.\n", "wet.\n{line}\n") }

test "the plan says how much to weigh out, allowing for slurry" with scenarios {
  expect_plan(mug + "slurry 10", whole_plan("mug_with_slurry"), about: [
    "Weigh out 356 g, to allow 10% for slurry.",
  ])
}

test "the grams to weigh out have commas" with scenarios {
  expect_plan(
    salad_bowl + "slurry 15",
    with_weighing(whole_plan("salad_bowl"), "Weigh out 2,635 g, to allow 15% for slurry."),
  )
}

test "grams that leave exactly the lump are enough" with scenarios {
  exact = "name Beaker\nwall 5\nshrink 12\nslurry 5\n0 40\n108 40\n"
  expect_plan(exact, whole_plan("beaker_with_slurry"), about: [
    "Start with 268,500 units of clay, about 510 g. A unit is 1 mm³, wet.",
    "Weigh out 537 g, to allow 5% for slurry.",
  ])
}

fn tea_bowl(slurry: Str) -> Text {
  "name Tea bowl\nwall 4\nshrink 12\nslurry {slurry}\n0 25\n6 25 corner\n30 52\n70 60\n"
}

test "half of the clay may be slurry" with scenarios {
  expect_plan(tea_bowl(slurry: "50"), whole_plan("tea_bowl_with_slurry"), about: [
    "Weigh out 704 g, to allow 50% for slurry.",
  ])
}

test "a slurry that's over half, or isn't whole, is refused" with scenarios {
  expect_refusal(
    tea_bowl(slurry: each("51", "7.5")),
    "line 4: slurry must be a number from 0 to 50 percent, with no decimals",
  )
}

test "a slurry of 0 isn't mentioned" with scenarios {
  expect_plan(dish + "slurry 0", whole_plan("dish"))
}

test "slurry doesn't change the size that holds enough" with scenarios {
  expect_plan(
    mug + "holds 250\nheadroom 10\nslurry 8",
    with_weighing(whole_plan("mug_holding_250_ml"), "Weigh out 288 g, to allow 8% for slurry."),
  )
}

test "a ball has to cover the slurry, so it makes a smaller pot" with scenarios {
  // With no slurry it makes 124%, for which 551 g would have to be weighed out.
  expect_plan(mug + "ball 500\nslurry 10", whole_plan("mug_from_500_g_with_slurry"), about: [
    "Sized to 118% of the drawing, which leaves 2 g of the ball.",
    "Weigh out 498 g, to allow 10% for slurry.",
  ])
}

test "a ball that holds the lump, but not its slurry too, is refused" with scenarios {
  expect_refusal(
    beaker + "holds 500\nslurry 10\nball {each(700, 747)}",
    "the pot holds enough at 91%, and there it needs a ball of 748 g",
  )
}

test "the ball that a refusal asks for is just enough" with scenarios {
  with_tool(() => {
    outcome = run_on(beaker + "holds 500\nslurry 10\nball 748")
    expect outcome.exit_code == 0
    expect outcome.stdout.lines().has("Sized to 91% of the drawing, which leaves 0 g of the ball.")
    expect outcome.stdout.lines().has("Weigh out 748 g, to allow 10% for slurry.")
  })
}
