// These tests run the real main on a simulated machine.
import server/scenarios { CommandResult, read_file, read_file_bytes, run_command, write_file }
import ./samples { Lesson }

const cup = "name Cup\nwall 5\nshrink 12\n0 30\n80 40\n"

fn with_tool(scene: fn()) {
  scenarios.run(main, autostart: false, files: [("cup.txt", cup)], scene)
}

const cup_plan = """
  Cup
  80.0 mm tall and 80.0 mm wide, with a 5.0 mm wall, after shrinking by 12%
  It holds 207 ml to the rim.

  Start with 167,176 units of clay, about 318 g. A unit is 1 mm³, wet.
  Lengths are in mm. No pull thins the wall by more than 30%.
  Leave the floor 11.4 mm thick when you open it.
  Throw the rim 90.9 mm wide, and the inside 79.5 mm deep.

  Stage                Height  Width  Wall  Thinned  In the pot  Trimmings
  Center the lump        61.7   64.8                    167,176          0
  Open it                61.7   65.5                    167,176          0
  Widen the floor        51.8   68.2  20.3              167,176          0
  Pull 1 of 4            59.1   68.2  15.3    24.3%     167,176          0
  Pull 2 of 4            69.5   68.2  11.6    24.3%     167,176          0
  Pull 3 of 4            83.6   68.2   8.8    24.3%     167,176          0
  Pull 4 of 4           102.5   68.2   6.6    24.3%     167,176          0
  Rough out the shape    95.1   81.5                    167,176          0
  Finish the shape       90.9   90.9   5.7              167,176          0
  Trim the side          90.9   90.9   5.7              150,897     16,279
  Hollow the foot        90.9   90.9   5.7              136,490     30,686
  Dry and fire           80.0   80.0   5.0              136,490     30,686

  Fired, it's within 0.01 mm of the drawing. The tolerance is 0.5 mm.
  No overhang beyond the limit of 45°.

  """

test "the plan is printed, and the picture is saved" with scenarios {
  with_tool(() => {
    expect run_command("cup.txt cup.svg") == CommandResult { stdout: cup_plan }
    expect (read_file("cup.svg") else "").starts_with("<svg ")
  })
}

test "overhangs are flagged, and the pot is still planned" with scenarios {
  with_tool(() => {
    write_file("cup.txt", "wall 4\nshrink 12\noverhang 40\n0 30\n30 70 corner\n60 40")
    outcome = run_command("cup.txt cup.svg")
    expect outcome.exit_code == 0
    expect outcome.stdout.ends_with("""
      Warning: 2 overhangs beyond the limit of 40°.
        0.0 to 30.0 mm: leans out up to 53.2°
        30.0 to 60.0 mm: leans in up to 45°

      """)
  })
}

test "a pot that can't be made exits with 1" with scenarios {
  with_tool(() => {
    write_file("cup.txt", "wall 30\nshrink 12\n0 30\n80 30\n")
    expect run_command("cup.txt cup.svg") == CommandResult {
      exit_code: 1,
      stderr: "wheel: the wall closes the pot at a height of 60.0 mm: "
        + "draw it wider, thin the wall, or raise the floor above there\n",
    }
  })
}

test "a mistake in the drawing exits with 1" with scenarios {
  with_tool(() => {
    write_file("cup.txt", cup + "wall 6")
    expect run_command("cup.txt cup.svg")
      == CommandResult { exit_code: 1, stderr: "wheel: line 6: wall is given twice\n" }
    expect read_file("cup.svg") is none
  })
}

test "a drawing that can't be read exits with 2" with scenarios {
  with_tool(() => {
    expect run_command("x cup.svg")
      == CommandResult { exit_code: 2, stderr: "wheel: \"x\": no such file or folder\n" }
  })
}

test "the drawing is never overwritten" with scenarios {
  with_tool(() => {
    expect run_command("cup.txt ./cup.txt")
      == CommandResult { exit_code: 2, stderr: "wheel: the picture would overwrite the drawing\n" }
    expect read_file("cup.txt") == cup
  })
}

const noodle_bowl = "name Noodle bowl\nwall 4.5\nshrink 13\nfoot 7\nfloor 6\noverhang 55\n"
  + "0 34\n8 35 corner\n20 56\n45 80\n70 91\n88 97\n"

test "another drawing is never overwritten" with scenarios {
  with_tool(() => {
    write_file("mug.txt", mug)
    write_file("bowl.txt", noodle_bowl)
    expect run_command("mug.txt bowl.txt") == CommandResult {
      exit_code: 2,
      stderr: "wheel: bowl.txt is not a picture, so it was left alone\n",
    }

    expect read_file("bowl.txt") == noodle_bowl
  })
}

type Drawn = sound | mistaken | missing

// Whatever is in the way, it's judged before the drawing is, and by its contents alone.
fn expect_only_a_picture_to_go(name: Str, contents: [u8], drawn: Drawn) {
  with_tool(() => {
    write_file(name, contents)
    if drawn is not :missing {
      write_file("pot.txt", if drawn is :sound { cup } else { "wall" })
    }

    outcome = run_command("pot.txt {name}")
    is_spared = not contents.is_empty() and not contents.starts_with("<svg")
    expect is_spared
      == (outcome == CommandResult {
        exit_code: 2,
        stderr: "wheel: {name} is not a picture, so it was left alone\n",
      })

    if is_spared or drawn is not :sound {
      expect read_file_bytes(name) == copy contents
    } else {
      expect outcome == CommandResult { stdout: cup_plan }
      expect (read_file(name) else "").contains("<title>Cup, ")
    }
  })
}

test "a file is replaced just if it's empty or begins as a picture does" with scenarios {
  expect_only_a_picture_to_go(
    each("old.svg", "notes"),
    each("", "<svg", "<svg/>\n", "<sv", "\n", " <svg/>", "<SVG/>", "<?xml version='1.0'?><svg/>"),
    each(Drawn.all),
  )
}

test "so is a file of any bytes" (start: u8, rest: List<u8>, drawn: Drawn) with scenarios {
  expect_only_a_picture_to_go("old.svg", concat(["<svg"[..Int(start) % 5], rest]), drawn)
}

fn printed_plan(lesson: Lesson) -> Str {
  match lesson {
    :wide_bowl => """
      Wide bowl
      90.0 mm tall and 300.0 mm wide, with a 5.0 mm wall, after shrinking by 12%
      It holds 2,974 ml to the rim.

      Start with 959,678 units of clay, about 1,823 g. A unit is 1 mm³, wet.
      Lengths are in mm. No pull thins the wall by more than 30%.
      Leave the floor 15.9 mm thick when you open it. The picture spreads it to 9.3 mm until shaping.
      With the full floor, the last pull only reaches 174.0 mm.
      Throw the rim 340.9 mm wide, and the inside 86.4 mm deep.

      Stage                Height  Width  Wall  Thinned  In the pot  Trimmings
      Center the lump        76.9  139.0                    959,678          0
      Open it                76.9  140.0                    959,678          0
      Widen the floor        53.5  177.2  37.8              959,678          0
      Pull 1 of 5            67.1  177.2  26.7    29.2%     959,678          0
      Pull 2 of 5            87.0  177.2  18.9    29.2%     959,678          0
      Pull 3 of 5           115.4  177.2  13.4    29.2%     959,678          0
      Pull 4 of 5           155.7  177.2   9.5    29.2%     959,678          0
      Pull 5 of 5           212.9  177.2   6.7    29.2%     959,678          0
      Rough out the shape   123.8  279.4                    959,678          0
      Finish the shape      102.3  340.9   5.7              959,678          0
      Trim the side         102.3  340.9   5.6              708,408    251,270
      Hollow the foot       102.3  340.9   5.6              682,475    277,203
      Dry and fire           90.0  300.0   5.0              682,475    277,203

      Fired, it's within 0.09 mm of the drawing. The tolerance is 0.5 mm.
      Warning: 1 overhang beyond the limit of 45°.
        14.0 to 51.1 mm: leans out up to 88°

      """
    :seed_pot => """
      Seed pot
      60.0 mm tall and 140.0 mm wide, with a 5.0 mm wall, after shrinking by 12%
      It holds 421 ml to the rim.

      Start with 353,661 units of clay, about 672 g. A unit is 1 mm³, wet.
      Lengths are in mm. No pull thins the wall by more than 30%.
      Leave the floor 11.4 mm thick when you open it.
      Throw the rim 56.8 mm wide, and the inside 56.8 mm deep.

      Stage                Height  Width  Wall  Thinned  In the pot  Trimmings
      Center the lump        55.2   99.7                    353,661          0
      Open it                55.2  100.5                    353,661          0
      Widen the floor        44.3  113.6  25.1              353,661          0
      Pull 1 of 4            53.6  113.6  17.7    29.5%     353,661          0
      Pull 2 of 4            67.3  113.6  12.5    29.5%     353,661          0
      Pull 3 of 4            86.9  113.6   8.8    29.5%     353,661          0
      Pull 4 of 4           115.0  113.6   6.2    29.5%     353,661          0
      Rough out the shape    79.0  140.5                    353,661          0
      Finish the shape       68.2  159.1   5.7              353,661          0
      Trim the side          68.2  159.1   5.7              330,775     22,886
      Hollow the foot        68.2  159.1   5.7              284,097     69,564
      Dry and fire           60.0  140.0   5.0              284,097     69,564

      Fired, it's within 0.01 mm of the drawing. The tolerance is 0.5 mm.
      Warning: 1 overhang beyond the limit of 45°.
        50.0 to 60.0 mm: leans in up to 77.5°

      """
    :jar => """
      Jar
      130.0 mm tall and 110.0 mm wide, with a 5.0 mm wall, after shrinking by 12%
      It holds 687 ml to the rim.

      Start with 433,535 units of clay, about 824 g. A unit is 1 mm³, wet.
      Lengths are in mm. No pull thins the wall by more than 30%.
      Leave the floor 11.4 mm thick when you open it.
      Throw the rim 56.8 mm wide, and the inside 136.4 mm deep.

      Stage                Height  Width  Wall  Thinned  In the pot  Trimmings
      Center the lump        59.0  106.7                    433,535          0
      Open it                59.0  107.9                    433,535          0
      Widen the floor        52.5  113.6  28.4              433,535          0
      Pull 1 of 5            62.8  113.6  20.6    27.5%     433,535          0
      Pull 2 of 5            77.6  113.6  14.9    27.5%     433,535          0
      Pull 3 of 5            98.5  113.6  10.8    27.5%     433,535          0
      Pull 4 of 5           127.4  113.6   7.8    27.5%     433,535          0
      Pull 5 of 5           167.6  113.6   5.7    27.5%     433,535          0
      Rough out the shape   149.1  120.0                    433,535          0
      Finish the shape      147.7  125.0   5.6              433,535          0
      Trim the side         147.7  125.0   5.6              397,421     36,114
      Hollow the foot       147.7  125.0   5.6              350,743     82,792
      Dry and fire          130.0  110.0   5.0              350,743     82,792

      Fired, it's within 0.01 mm of the drawing. The tolerance is 0.5 mm.
      Warning: 1 overhang beyond the limit of 45°.
        100.0 to 110.0 mm: leans in up to 71.6°

      """
    :bottle => """
      Bottle
      250.0 mm tall and 140.0 mm wide, with a 5.0 mm wall, after shrinking by 12%
      It holds 1,676 ml to the rim.

      Start with 666,104 units of clay, about 1,266 g. A unit is 1 mm³, wet.
      Lengths are in mm. No pull thins the wall by more than 30%.
      Leave the floor 11.4 mm thick when you open it.
      Throw the rim 36.4 mm wide, and the inside 272.7 mm deep.

      Stage                Height  Width  Wall  Thinned  In the pot  Trimmings
      Center the lump       138.4   86.4                    666,104          0
      Open it               138.4   88.5                    666,104          0
      Widen the floor       124.5   90.9  24.8              666,104          0
      Pull 1 of 4           151.8   90.9  17.8    28.2%     666,104          0
      Pull 2 of 4           192.1   90.9  12.8    28.2%     666,104          0
      Pull 3 of 4           249.4   90.9   9.2    28.2%     666,104          0
      Pull 4 of 4           329.9   90.9   6.6    28.2%     666,104          0
      Rough out the shape   265.1  132.8                    666,104          0
      Finish the shape      284.1  159.1   5.5              666,104          0
      Trim the side         284.1  159.1   5.5              625,821     40,283
      Hollow the foot       284.1  159.1   5.5              597,584     68,520
      Dry and fire          250.0  140.0   4.9              597,584     68,520

      Fired, it's within 0.18 mm of the drawing. The tolerance is 0.5 mm.
      Warning: 2 overhangs beyond the limit of 45°.
        0.0 to 2.9 mm: leans out up to 46.7°
        144.0 to 167.5 mm: leans in up to 53.1°

      """
    :salad_bowl => """
      Salad bowl
      110.0 mm tall and 300.0 mm wide, with a 6.0 mm wall, after shrinking by 12%
      It holds 3,919 ml to the rim.

      Start with 1,178,487 units of clay, about 2,239 g. A unit is 1 mm³, wet.
      Lengths are in mm. No pull thins the wall by more than 30%.
      Leave the floor 13.6 mm thick when you open it. The picture spreads it to 7.8 mm until shaping.
      With the full floor, the last pull only reaches 171.1 mm.
      Throw the rim 340.9 mm wide, and the inside 111.4 mm deep.

      Stage                Height  Width  Wall  Thinned  In the pot  Trimmings
      Center the lump        82.4  148.9                  1,178,487          0
      Open it                82.4  149.9                  1,178,487          0
      Widen the floor        56.1  198.3  38.7            1,178,487          0
      Pull 1 of 5            69.9  198.3  28.3    27.0%   1,178,487          0
      Pull 2 of 5            89.2  198.3  20.7    27.0%   1,178,487          0
      Pull 3 of 5           115.8  198.3  15.1    27.0%   1,178,487          0
      Pull 4 of 5           152.5  198.3  11.0    27.0%   1,178,487          0
      Pull 5 of 5           202.8  198.3   8.0    27.0%   1,178,487          0
      Rough out the shape   144.9  285.7                  1,178,487          0
      Finish the shape      125.0  340.9   6.8            1,178,487          0
      Trim the side         125.0  340.9   6.8              969,915    208,572
      Hollow the foot       125.0  340.9   6.8              927,843    250,644
      Dry and fire          110.0  300.0   6.0              927,843    250,644

      Fired, it's within 0.03 mm of the drawing. The tolerance is 0.5 mm.
      Warning: 1 overhang beyond the limit of 45°.
        10.0 to 47.5 mm: leans out up to 75.6°

      """
    :cylinder => """
      Cyl
      150.0 mm tall and 90.0 mm wide, with a 6.0 mm wall, after shrinking by 12%
      It holds 688 ml to the rim.

      Start with 429,631 units of clay, about 816 g. A unit is 1 mm³, wet.
      Lengths are in mm. No pull thins the wall by more than 30%.
      Leave the floor 6.8 mm thick when you open it.
      Throw the rim 102.3 mm wide, and the inside 163.6 mm deep.

      Stage                Height  Width  Wall  Thinned  In the pot  Trimmings
      Center the lump        70.5   97.2                    429,631          0
      Open it                70.5   99.4                    429,631          0
      Widen the floor        64.5  102.3  27.3              429,631          0
      Pull 1 of 4            80.0  102.3  19.3    29.3%     429,631          0
      Pull 2 of 4           103.2  102.3  13.6    29.3%     429,631          0
      Pull 3 of 4           136.6  102.3   9.6    29.3%     429,631          0
      Pull 4 of 4           184.3  102.3   6.8    29.3%     429,631          0
      Rough out the shape   175.3  110.0                    429,631          0
      Finish the shape      170.5  115.9   6.8              429,631          0
      Trim the side         170.5  102.3   6.8              390,585     39,046
      Dry and fire          150.0   90.0   6.0              390,585     39,046

      Fired, it's within 0.01 mm of the drawing. The tolerance is 0.5 mm.
      No overhang beyond the limit of 45°.

      """
    :cone => """
      Cone
      70.0 mm tall and 180.0 mm wide, with a 4.0 mm wall, after shrinking by 0%
      It holds 661 ml to the rim.

      Start with 152,586 units of clay, about 290 g. A unit is 1 mm³, wet.
      Lengths are in mm. No pull thins the wall by more than 30%.
      Leave the floor 7.0 mm thick when you open it. The picture spreads it to 3.1 mm until shaping.
      With the full floor, the last pull only reaches 79.5 mm.
      Throw the rim 180.0 mm wide, and the inside 63.0 mm deep.

      Stage                Height  Width  Wall  Thinned  In the pot  Trimmings
      Center the lump        41.7   75.3                    152,586          0
      Open it                41.7   78.3                    152,586          0
      Widen the floor        29.0   97.8  20.6              152,586          0
      Pull 1 of 5            35.6   97.8  15.4    25.6%     152,586          0
      Pull 2 of 5            44.8   97.8  11.4    25.6%     152,586          0
      Pull 3 of 5            57.2   97.8   8.5    25.6%     152,586          0
      Pull 4 of 5            74.1   97.8   6.3    25.6%     152,586          0
      Pull 5 of 5            96.8   97.8   4.7    25.6%     152,586          0
      Rough out the shape    76.4  148.7                    152,586          0
      Finish the shape       70.0  180.0   4.0              152,586          0
      Trim the side          70.0  180.0   4.0              142,983      9,603
      Dry and fire           70.0  180.0   4.0              142,983      9,603

      Fired, it's within 0.01 mm of the drawing. The tolerance is 0.5 mm.
      No overhang beyond the limit of 45°.

      """
  }
}

test "each lesson's plan says how thick to leave the floor" with scenarios {
  lesson = each(Lesson.all)
  with_tool(() => {
    write_file("pot.txt", lesson.file())
    expect run_command("pot.txt pot.svg") == CommandResult { stdout: printed_plan(lesson) }
  })
}

test "a neck that's closed gets no plan, and so no floor" with scenarios {
  with_tool(() => {
    write_file("pot.txt", "wall 6\nshrink 12\n0 40\n60 30\n90 6\n120 20\n")
    outcome = run_command("pot.txt pot.svg")
    expect outcome.exit_code == 1 and outcome.stdout == "" and outcome.stderr.contains("closes")
  })
}

fn expect_plan(file: Str, printed: Str) {
  with_tool(() => {
    write_file("pot.txt", file)
    expect run_command("pot.txt pot.svg") == CommandResult { stdout: printed }
    expect read_file("pot.svg") is not none
  })
}

fn expect_refusal(file: Str, message: Str) {
  with_tool(() => {
    write_file("pot.txt", file)
    expect run_command("pot.txt pot.svg")
      == CommandResult { exit_code: 1, stderr: "wheel: {message}\n" }
    expect read_file("pot.svg") is none
  })
}

const mug = "name Porcelain mug\nwall 3\nshrink 15\nfloor 5\nfoot 3\nthinning 25\noverhang 60\n"
  + "0 35\n3 35 corner\n10 41\n35 43\n75 39\n95 41\n"

const beaker = "name Beaker\nwall 6\nshrink 12\nfoot 0\n0 45\n150 45\n"

test "a mug is sized to what it must hold below a headroom" with scenarios {
  expect_plan(mug + "holds 250\nheadroom 10", """
    Porcelain mug
    86.5 mm tall and 78.2 mm wide, with a 3.0 mm wall, after shrinking by 15%
    It holds 291 ml to the rim, and 256 ml to 10.0 mm below it.
    Sized to 91% of the drawing.

    Start with 139,209 units of clay, about 264 g. A unit is 1 mm³, wet.
    Lengths are in mm. No pull thins the wall by more than 25%.
    Leave the floor 9.4 mm thick when you open it.
    Throw the rim 87.8 mm wide, and the inside 92.4 mm deep.

    Stage                Height  Width  Wall  Thinned  In the pot  Trimmings
    Center the lump        42.4   71.3                    139,209          0
    Open it                42.4   72.7                    139,209          0
    Widen the floor        37.7   75.1  19.1              139,209          0
    Pull 1 of 6            42.9   75.1  14.8    22.6%     139,209          0
    Pull 2 of 6            49.9   75.1  11.4    22.6%     139,209          0
    Pull 3 of 6            59.1   75.1   8.8    22.6%     139,209          0
    Pull 4 of 6            71.1   75.1   6.8    22.6%     139,209          0
    Pull 5 of 6            86.8   75.1   5.3    22.6%     139,209          0
    Pull 6 of 6           107.1   75.1   4.1    22.6%     139,209          0
    Rough out the shape   103.7   84.8                    139,209          0
    Finish the shape      101.8   92.0   3.5              139,209          0
    Trim the side         101.8   92.0   3.5              134,266      4,943
    Hollow the foot       101.8   92.0   3.5              121,449     17,760
    Dry and fire           86.5   78.2   3.0              121,449     17,760

    Fired, it's within 0.04 mm of the drawing. The tolerance is 0.5 mm.
    No overhang beyond the limit of 60°.

    The points at this size:
      0.0 31.9
      2.7 31.9 corner
      9.1 37.3
      31.9 39.1
      68.3 35.5
      86.5 37.3

    """)
}

test "a mug is sized to a ball" with scenarios {
  expect_plan(mug + "ball 500", """
    Porcelain mug
    117.8 mm tall and 106.6 mm wide, with a 3.0 mm wall, after shrinking by 15%
    It holds 791 ml to the rim.
    Sized to 124% of the drawing, which leaves 5 g of the ball.

    Start with 260,665 units of clay, about 495 g. A unit is 1 mm³, wet.
    Lengths are in mm. No pull thins the wall by more than 25%.
    Leave the floor 9.4 mm thick when you open it.
    Throw the rim 119.5 mm wide, and the inside 129.2 mm deep.

    Stage                Height  Width  Wall  Thinned  In the pot  Trimmings
    Center the lump        49.8   90.0                    260,665          0
    Open it                49.8   91.6                    260,665          0
    Widen the floor        39.4  102.1  24.6              260,665          0
    Pull 1 of 7            45.2  102.1  19.0    22.5%     260,665          0
    Pull 2 of 7            52.9  102.1  14.8    22.5%     260,665          0
    Pull 3 of 7            63.0  102.1  11.4    22.5%     260,665          0
    Pull 4 of 7            76.2  102.1   8.9    22.5%     260,665          0
    Pull 5 of 7            93.2  102.1   6.9    22.5%     260,665          0
    Pull 6 of 7           115.3  102.1   5.3    22.5%     260,665          0
    Pull 7 of 7           143.9  102.1   4.1    22.5%     260,665          0
    Rough out the shape   140.3  115.5                    260,665          0
    Finish the shape      138.6  125.4   3.5              260,665          0
    Trim the side         138.6  125.4   3.5              251,423      9,242
    Hollow the foot       138.6  125.4   3.5              226,374     34,291
    Dry and fire          117.8  106.6   3.0              226,374     34,291

    Fired, it's within 0.06 mm of the drawing. The tolerance is 0.5 mm.
    No overhang beyond the limit of 60°.

    The points at this size:
      0.0 43.4
      3.7 43.4 corner
      12.4 50.8
      43.4 53.3
      93.0 48.4
      117.8 50.8

    """)
}

test "a sized bowl's flags are those of its new points" with scenarios {
  expect_plan(Lesson.salad_bowl.file() + "ball 1000\nheadroom 15", """
    Salad bowl
    74.8 mm tall and 204.0 mm wide, with a 6.0 mm wall, after shrinking by 12%
    It holds 1,142 ml to the rim, and 737 ml to 15.0 mm below it.
    Sized to 68% of the drawing, which leaves 16 g of the ball.

    Start with 517,797 units of clay, about 984 g. A unit is 1 mm³, wet.
    Lengths are in mm. No pull thins the wall by more than 30%.
    Leave the floor 13.6 mm thick when you open it. The picture spreads it to 9.1 mm until shaping.
    With the full floor, the last pull only reaches 114.4 mm.
    Throw the rim 231.8 mm wide, and the inside 71.4 mm deep.

    Stage                Height  Width  Wall  Thinned  In the pot  Trimmings
    Center the lump        62.6  113.2                    517,797          0
    Open it                62.6  114.6                    517,797          0
    Widen the floor        49.4  134.8  28.9              517,797          0
    Pull 1 of 4            60.7  134.8  21.0    27.4%     517,797          0
    Pull 2 of 4            76.8  134.8  15.3    27.4%     517,797          0
    Pull 3 of 4            99.1  134.8  11.1    27.4%     517,797          0
    Pull 4 of 4           130.1  134.8   8.0    27.4%     517,797          0
    Rough out the shape    96.9  194.3                    517,797          0
    Finish the shape       85.0  231.8   6.8              517,797          0
    Trim the side          85.0  231.8   6.8              436,593     81,204
    Hollow the foot        85.0  231.8   6.8              419,854     97,943
    Dry and fire           74.8  204.0   6.0              419,854     97,943

    Fired, it's within 0.03 mm of the drawing. The tolerance is 0.5 mm.
    Warning: 1 overhang beyond the limit of 45°.
      6.8 to 32.3 mm: leans out up to 75.6°

    The points at this size:
      0.0 30.6
      6.8 30.6 corner
      27.2 71.4
      74.8 102.0

    """)
}

test "with a ball too, the capacity chooses the size" with scenarios {
  expect_plan(beaker + "holds 500\nball 700", """
    Beaker
    136.5 mm tall and 82.0 mm wide, with a 6.0 mm wall, after shrinking by 12%
    It holds 502 ml to the rim.
    Sized to 91% of the drawing, which leaves 28 g of the ball.

    Start with 353,875 units of clay, about 672 g. A unit is 1 mm³, wet.
    Lengths are in mm. No pull thins the wall by more than 30%.
    Leave the floor 6.8 mm thick when you open it.
    Throw the rim 93.2 mm wide, and the inside 148.3 mm deep.

    Stage                Height  Width  Wall  Thinned  In the pot  Trimmings
    Center the lump        70.0   88.5                    353,875          0
    Open it                70.0   90.8                    353,875          0
    Widen the floor        63.1   93.2  25.5              353,875          0
    Pull 1 of 4            77.1   93.2  18.3    28.1%     353,875          0
    Pull 2 of 4            97.6   93.2  13.2    28.1%     353,875          0
    Pull 3 of 4           126.9   93.2   9.5    28.1%     353,875          0
    Pull 4 of 4           167.9   93.2   6.8    28.1%     353,875          0
    Rough out the shape   159.6  100.9                    353,875          0
    Finish the shape      155.1  106.8   6.8              353,875          0
    Trim the side         155.1   93.2   6.8              320,822     33,053
    Dry and fire          136.5   82.0   6.0              320,822     33,053

    Fired, it's within 0.01 mm of the drawing. The tolerance is 0.5 mm.
    No overhang beyond the limit of 45°.

    The points at this size:
      0.0 41.0
      136.5 41.0

    """)
}

test "the sizes at which a neck is closed are skipped" with scenarios {
  expect_plan(
    "name Bud vase\nwall 6\nshrink 12\nholds 20\n0 40\n60 30\n90 6\n120 20\n",
    """
      Bud vase
      121.2 mm tall and 80.8 mm wide, with a 6.0 mm wall, after shrinking by 12%
      It holds 158 ml to the rim.
      Sized to 101% of the drawing.

      Start with 257,436 units of clay, about 489 g. A unit is 1 mm³, wet.
      Lengths are in mm. No pull thins the wall by more than 30%.
      Leave the floor 13.6 mm thick when you open it.
      Throw the rim 45.9 mm wide, and the inside 124.1 mm deep.

      Stage                Height  Width  Wall  Thinned  In the pot  Trimmings
      Center the lump        52.4   87.2                    257,436          0
      Open it                52.4   88.1                    257,436          0
      Widen the floor        44.5   91.8  25.2              257,436          0
      Pull 1 of 4            51.6   91.8  18.2    27.9%     257,436          0
      Pull 2 of 4            62.0   91.8  13.1    27.9%     257,436          0
      Pull 3 of 4            76.6   91.8   9.5    27.9%     257,436          0
      Pull 4 of 4            97.2   91.8   6.8    27.9%     257,436          0
      Rough out the shape   100.3   99.6                    257,436          0
      Finish the shape      137.7  105.5   6.8              257,436          0
      Trim the side         137.7   91.8   6.8              226,840     30,596
      Hollow the foot       137.7   91.8   6.8              194,267     63,169
      Dry and fire          121.2   80.8   6.0              194,267     63,169

      Fired, it's within 0.05 mm of the drawing. The tolerance is 0.5 mm.
      Warning: 1 overhang beyond the limit of 45°.
        68.8 to 79.9 mm: leans in up to 49.2°

      The points at this size:
        0.0 40.4
        60.6 30.3
        90.9 6.1
        121.2 20.2

      """,
  )
}

test "a headroom that reaches the floor gives 0 ml" with scenarios {
  expect_plan(
    "name Dish\nwall 5\nshrink 10\nheadroom 12\n0 50\n22 60\n",
    """
      Dish
      22.0 mm tall and 120.0 mm wide, with a 5.0 mm wall, after shrinking by 10%
      It holds 101 ml to the rim, and 0 ml to 12.0 mm below it.

      Start with 162,629 units of clay, about 309 g. A unit is 1 mm³, wet.
      Lengths are in mm. No pull thins the wall by more than 30%.
      Leave the floor 11.1 mm thick when you open it.
      Throw the rim 133.3 mm wide, and the inside 13.3 mm deep.

      Stage                Height  Width  Wall  Thinned  In the pot  Trimmings
      Center the lump        42.6   76.9                    162,629          0
      Open it                42.6   76.9                    162,629          0
      Widen the floor        22.9  111.1  10.6              162,629          0
      Pull 1 of 2            25.5  111.1   8.1    23.9%     162,629          0
      Pull 2 of 2            29.0  111.1   6.2    23.9%     162,629          0
      Rough out the shape    26.2  123.8                    162,629          0
      Finish the shape       24.4  133.3   5.6              162,629          0
      Trim the side          24.4  133.3   5.6              148,798     13,831
      Hollow the foot        24.4  133.3   5.6              105,165     57,464
      Dry and fire           22.0  120.0   5.0              105,165     57,464

      Fired, it's within 0.01 mm of the drawing. The tolerance is 0.5 mm.
      No overhang beyond the limit of 45°.

      """,
  )
}

test "a ball that's too light for the capacity is refused, with the ball that it takes"
    with scenarios {
  expect_refusal(
    beaker + "holds 500\nball {each(400, 672)}",
    "the pot holds enough at 91%, and there it needs a ball of 673 g",
  )
}

test "if no size suits, the refusal says what wasn't met" with scenarios {
  expect_refusal(
    beaker + "ball 10",
    "no size from 25% to 400% suits the ball: none makes a pot from 10 g",
  )
  expect_refusal(
    beaker + "holds 1000000\n" + each("", "ball 10"),
    "no size from 25% to 400% has the capacity: none makes a pot that holds 1,000,000 ml",
  )
}

test "the picture's heading gives the capacity, and any size" with scenarios {
  with_tool(() => {
    expect run_command("cup.txt cup.svg").exit_code == 0
    plain = read_file("cup.svg") else ""
    expect plain.contains(">It holds 207 ml to the rim.<") and not plain.contains("Sized")

    write_file("pot.txt", Lesson.salad_bowl.file() + "ball 1000\nheadroom 15")
    expect run_command("pot.txt pot.svg").exit_code == 0
    sized = read_file("pot.svg") else ""
    expect sized.contains(">It holds 1,142 ml to the rim, and 737 ml to 15.0 mm below it.<")
    expect sized.contains(">Sized to 68% of the drawing, which leaves 16 g of the ball.<")
  })
}

test "the plan says how much to weigh out, allowing for slurry" with scenarios {
  expect_plan(mug + "slurry 10", """
    Porcelain mug
    95.0 mm tall and 86.0 mm wide, with a 3.0 mm wall, after shrinking by 15%
    It holds 396 ml to the rim.

    Start with 168,391 units of clay, about 320 g. A unit is 1 mm³, wet.
    Weigh out 356 g, to allow 10% for slurry.
    Lengths are in mm. No pull thins the wall by more than 25%.
    Leave the floor 9.4 mm thick when you open it.
    Throw the rim 96.5 mm wide, and the inside 102.4 mm deep.

    Stage                Height  Width  Wall  Thinned  In the pot  Trimmings
    Center the lump        43.1   77.8                    168,391          0
    Open it                43.1   79.5                    168,391          0
    Widen the floor        38.3   82.4  20.6              168,391          0
    Pull 1 of 6            43.9   82.4  15.8    23.5%     168,391          0
    Pull 2 of 6            51.6   82.4  12.1    23.5%     168,391          0
    Pull 3 of 6            61.9   82.4   9.2    23.5%     168,391          0
    Pull 4 of 6            75.4   82.4   7.1    23.5%     168,391          0
    Pull 5 of 6            93.3   82.4   5.4    23.5%     168,391          0
    Pull 6 of 6           116.6   82.4   4.1    23.5%     168,391          0
    Rough out the shape   113.4   93.2                    168,391          0
    Finish the shape      111.8  101.2   3.5              168,391          0
    Trim the side         111.8  101.2   3.5              162,480      5,911
    Hollow the foot       111.8  101.2   3.5              146,764     21,627
    Dry and fire           95.0   86.0   3.0              146,764     21,627

    Fired, it's within 0.05 mm of the drawing. The tolerance is 0.5 mm.
    No overhang beyond the limit of 60°.

    """)
}

test "the grams to weigh out have commas" with scenarios {
  expect_plan(Lesson.salad_bowl.file() + "slurry 15", """
    Salad bowl
    110.0 mm tall and 300.0 mm wide, with a 6.0 mm wall, after shrinking by 12%
    It holds 3,919 ml to the rim.

    Start with 1,178,487 units of clay, about 2,239 g. A unit is 1 mm³, wet.
    Weigh out 2,635 g, to allow 15% for slurry.
    Lengths are in mm. No pull thins the wall by more than 30%.
    Leave the floor 13.6 mm thick when you open it. The picture spreads it to 7.8 mm until shaping.
    With the full floor, the last pull only reaches 171.1 mm.
    Throw the rim 340.9 mm wide, and the inside 111.4 mm deep.

    Stage                Height  Width  Wall  Thinned  In the pot  Trimmings
    Center the lump        82.4  148.9                  1,178,487          0
    Open it                82.4  149.9                  1,178,487          0
    Widen the floor        56.1  198.3  38.7            1,178,487          0
    Pull 1 of 5            69.9  198.3  28.3    27.0%   1,178,487          0
    Pull 2 of 5            89.2  198.3  20.7    27.0%   1,178,487          0
    Pull 3 of 5           115.8  198.3  15.1    27.0%   1,178,487          0
    Pull 4 of 5           152.5  198.3  11.0    27.0%   1,178,487          0
    Pull 5 of 5           202.8  198.3   8.0    27.0%   1,178,487          0
    Rough out the shape   144.9  285.7                  1,178,487          0
    Finish the shape      125.0  340.9   6.8            1,178,487          0
    Trim the side         125.0  340.9   6.8              969,915    208,572
    Hollow the foot       125.0  340.9   6.8              927,843    250,644
    Dry and fire          110.0  300.0   6.0              927,843    250,644

    Fired, it's within 0.03 mm of the drawing. The tolerance is 0.5 mm.
    Warning: 1 overhang beyond the limit of 45°.
      10.0 to 47.5 mm: leans out up to 75.6°

    """)
}

test "grams that leave exactly the lump are enough" with scenarios {
  expect_plan(
    "name Beaker\nwall 5\nshrink 12\nslurry 5\n0 40\n108 40\n",
    """
      Beaker
      108.0 mm tall and 80.0 mm wide, with a 5.0 mm wall, after shrinking by 12%
      It holds 377 ml to the rim.

      Start with 268,500 units of clay, about 510 g. A unit is 1 mm³, wet.
      Weigh out 537 g, to allow 5% for slurry.
      Lengths are in mm. No pull thins the wall by more than 30%.
      Leave the floor 11.4 mm thick when you open it.
      Throw the rim 90.9 mm wide, and the inside 111.4 mm deep.

      Stage                Height  Width  Wall  Thinned  In the pot  Trimmings
      Center the lump        55.8   86.4                    268,500          0
      Open it                55.8   88.1                    268,500          0
      Widen the floor        49.4   90.9  23.9              268,500          0
      Pull 1 of 5            57.4   90.9  17.9    24.9%     268,500          0
      Pull 2 of 5            68.5   90.9  13.4    24.9%     268,500          0
      Pull 3 of 5            83.7   90.9  10.1    25.0%     268,500          0
      Pull 4 of 5           104.1   90.9   7.6    25.0%     268,500          0
      Pull 5 of 5           131.5   90.9   5.7    25.0%     268,500          0
      Rough out the shape   126.0   97.3                    268,500          0
      Finish the shape      122.7  102.3   5.7              268,500          0
      Trim the side         122.7   90.9   5.7              243,186     25,314
      Hollow the foot       122.7   90.9   5.7              214,949     53,551
      Dry and fire          108.0   80.0   5.0              214,949     53,551

      Fired, it's within 0.01 mm of the drawing. The tolerance is 0.5 mm.
      No overhang beyond the limit of 45°.

      """,
  )
}

test "half of the clay may be slurry" with scenarios {
  expect_plan(
    "name Tea bowl\nwall 4\nshrink 12\nslurry 50\n0 25\n6 25 corner\n30 52\n70 60\n",
    """
      Tea bowl
      70.0 mm tall and 120.0 mm wide, with a 4.0 mm wall, after shrinking by 12%
      It holds 457 ml to the rim.

      Start with 185,055 units of clay, about 352 g. A unit is 1 mm³, wet.
      Weigh out 704 g, to allow 50% for slurry.
      Lengths are in mm. No pull thins the wall by more than 30%.
      Leave the floor 9.1 mm thick when you open it. The picture spreads it to 6.4 mm until shaping.
      With the full floor, the last pull only reaches 95.1 mm.
      Throw the rim 136.4 mm wide, and the inside 70.5 mm deep.

      Stage                Height  Width  Wall  Thinned  In the pot  Trimmings
      Center the lump        44.5   80.3                    185,055          0
      Open it                44.4   82.9                    185,055          0
      Widen the floor        36.7   91.7  21.3              185,055          0
      Pull 1 of 4            45.8   91.7  15.1    29.1%     185,055          0
      Pull 2 of 4            58.9   91.7  10.7    29.1%     185,055          0
      Pull 3 of 4            77.8   91.7   7.6    29.1%     185,055          0
      Pull 4 of 4           104.5   91.7   5.4    29.1%     185,055          0
      Rough out the shape    86.8  118.4                    185,055          0
      Finish the shape       79.5  136.4   4.5              185,055          0
      Trim the side          79.5  136.4   4.5              156,222     28,833
      Hollow the foot        79.5  136.4   4.5              148,090     36,965
      Dry and fire           70.0  120.0   4.0              148,090     36,965

      Fired, it's within 0.02 mm of the drawing. The tolerance is 0.5 mm.
      Warning: 1 overhang beyond the limit of 45°.
        6.0 to 18.7 mm: leans out up to 65°

      """,
  )
}

test "slurry doesn't change the size that holds enough" with scenarios {
  expect_plan(mug + "holds 250\nheadroom 10\nslurry 8", """
    Porcelain mug
    86.5 mm tall and 78.2 mm wide, with a 3.0 mm wall, after shrinking by 15%
    It holds 291 ml to the rim, and 256 ml to 10.0 mm below it.
    Sized to 91% of the drawing.

    Start with 139,209 units of clay, about 264 g. A unit is 1 mm³, wet.
    Weigh out 288 g, to allow 8% for slurry.
    Lengths are in mm. No pull thins the wall by more than 25%.
    Leave the floor 9.4 mm thick when you open it.
    Throw the rim 87.8 mm wide, and the inside 92.4 mm deep.

    Stage                Height  Width  Wall  Thinned  In the pot  Trimmings
    Center the lump        42.4   71.3                    139,209          0
    Open it                42.4   72.7                    139,209          0
    Widen the floor        37.7   75.1  19.1              139,209          0
    Pull 1 of 6            42.9   75.1  14.8    22.6%     139,209          0
    Pull 2 of 6            49.9   75.1  11.4    22.6%     139,209          0
    Pull 3 of 6            59.1   75.1   8.8    22.6%     139,209          0
    Pull 4 of 6            71.1   75.1   6.8    22.6%     139,209          0
    Pull 5 of 6            86.8   75.1   5.3    22.6%     139,209          0
    Pull 6 of 6           107.1   75.1   4.1    22.6%     139,209          0
    Rough out the shape   103.7   84.8                    139,209          0
    Finish the shape      101.8   92.0   3.5              139,209          0
    Trim the side         101.8   92.0   3.5              134,266      4,943
    Hollow the foot       101.8   92.0   3.5              121,449     17,760
    Dry and fire           86.5   78.2   3.0              121,449     17,760

    Fired, it's within 0.04 mm of the drawing. The tolerance is 0.5 mm.
    No overhang beyond the limit of 60°.

    The points at this size:
      0.0 31.9
      2.7 31.9 corner
      9.1 37.3
      31.9 39.1
      68.3 35.5
      86.5 37.3

    """)
}

test "a slurry of 0 isn't mentioned" with scenarios {
  expect_plan(
    "name Dish\nwall 5\nshrink 10\nslurry 0\n0 50\n22 60\n",
    """
      Dish
      22.0 mm tall and 120.0 mm wide, with a 5.0 mm wall, after shrinking by 10%
      It holds 101 ml to the rim.

      Start with 162,629 units of clay, about 309 g. A unit is 1 mm³, wet.
      Lengths are in mm. No pull thins the wall by more than 30%.
      Leave the floor 11.1 mm thick when you open it.
      Throw the rim 133.3 mm wide, and the inside 13.3 mm deep.

      Stage                Height  Width  Wall  Thinned  In the pot  Trimmings
      Center the lump        42.6   76.9                    162,629          0
      Open it                42.6   76.9                    162,629          0
      Widen the floor        22.9  111.1  10.6              162,629          0
      Pull 1 of 2            25.5  111.1   8.1    23.9%     162,629          0
      Pull 2 of 2            29.0  111.1   6.2    23.9%     162,629          0
      Rough out the shape    26.2  123.8                    162,629          0
      Finish the shape       24.4  133.3   5.6              162,629          0
      Trim the side          24.4  133.3   5.6              148,798     13,831
      Hollow the foot        24.4  133.3   5.6              105,165     57,464
      Dry and fire           22.0  120.0   5.0              105,165     57,464

      Fired, it's within 0.01 mm of the drawing. The tolerance is 0.5 mm.
      No overhang beyond the limit of 45°.

      """,
  )
}

test "a slurry that's over half, or isn't whole, is refused" with scenarios {
  expect_refusal(
    "name Tea bowl\nwall 4\nshrink 12\nslurry {each("51", "7.5")}\n0 25\n6 25 corner\n30 52\n70 60\n",
    "line 4: slurry must be a number from 0 to 50 percent, with no decimals",
  )
}

fn expect_lines(file: Str, lines: [Str]) {
  with_tool(() => {
    write_file("pot.txt", file)
    outcome = run_command("pot.txt pot.svg")
    expect outcome.exit_code == 0
    for line in lines { expect outcome.stdout.lines().has(line) }
  })
}

test "a ball has to cover the slurry, so it makes a smaller pot" with scenarios {
  // With no slurry it makes 124%, for which 551 g would have to be weighed out.
  expect_lines(mug + "ball 500\nslurry 10", [
    "Sized to 118% of the drawing, which leaves 2 g of the ball.",
    "Weigh out 498 g, to allow 10% for slurry.",
  ])
}

test "a ball that holds the lump, but not its slurry too, is refused" with scenarios {
  expect_refusal(
    beaker + "holds 500\nslurry 10\nball {each(700, 747)}",
    "the pot holds enough at 91%, and there it needs a ball of 748 g",
  )
}

test "the ball that a refusal asks for is just enough" with scenarios {
  expect_lines(beaker + "holds 500\nslurry 10\nball 748", [
    "Sized to 91% of the drawing, which leaves 0 g of the ball.",
    "Weigh out 748 g, to allow 10% for slurry.",
  ])
}

test "the plan says how high the last pull reaches with the full floor" with scenarios {
  with_tool(() => {
    write_file("bowl.txt", noodle_bowl)
    write_file("old.svg", "<svg xmlns='http://www.w3.org/2000/svg'/>\n")
    expect run_command("bowl.txt old.svg") == CommandResult { stdout: noodle_bowl_plan }
    expect (read_file("old.svg") else "").contains("<title>Noodle bowl, ")
  })
}

const noodle_bowl_plan = """
  Noodle bowl
  88.0 mm tall and 194.0 mm wide, with a 4.5 mm wall, after shrinking by 13%
  It holds 1,324 ml to the rim.

  Start with 469,790 units of clay, about 893 g. A unit is 1 mm³, wet.
  Lengths are in mm. No pull thins the wall by more than 30%.
  Leave the floor 14.9 mm thick when you open it. The picture spreads it to 10.0 mm until shaping.
  With the full floor, the last pull only reaches 115.7 mm.
  Throw the rim 223.0 mm wide, and the inside 86.2 mm deep.

  Stage                Height  Width  Wall  Thinned  In the pot  Trimmings
  Center the lump        60.6  109.6                    469,790          0
  Open it                60.6  110.7                    469,790          0
  Widen the floor        44.1  136.4  27.8              469,790          0
  Pull 1 of 5            53.3  136.4  20.6    26.2%     469,790          0
  Pull 2 of 5            66.0  136.4  15.2    26.2%     469,790          0
  Pull 3 of 5            83.4  136.4  11.2    26.2%     469,790          0
  Pull 4 of 5           107.2  136.4   8.3    26.2%     469,790          0
  Pull 5 of 5           139.5  136.4   6.1    26.2%     469,790          0
  Rough out the shape   111.9  189.0                    469,790          0
  Finish the shape      101.1  223.0   5.2              469,790          0
  Trim the side         101.1  223.0   5.2              385,303     84,487
  Hollow the foot       101.1  223.0   5.2              356,239    113,551
  Dry and fire           88.0  194.0   4.5              356,239    113,551

  Fired, it's within 0.02 mm of the drawing. The tolerance is 0.5 mm.
  Warning: 1 overhang beyond the limit of 55°.
    8.0 to 18.5 mm: leans out up to 66.8°

  """

test "or that the full floor would take the whole lump" with scenarios {
  expect_plan(
    "name Cake stand\nwall 4\nshrink 12\nfloor 50\n0 20\n54 20 corner\n70 160\n",
    """
      Cake stand
      70.0 mm tall and 320.0 mm wide, with a 4.0 mm wall, after shrinking by 12%
      It holds 235 ml to the rim.

      Start with 695,465 units of clay, about 1,321 g. A unit is 1 mm³, wet.
      Lengths are in mm. No pull thins the wall by more than 30%.
      Leave the floor 61.4 mm thick when you open it. The picture spreads it to 21.4 mm until shaping.
      With the full floor, no clay is left for a wall that wide.
      Throw the rim 363.6 mm wide, and the inside 18.2 mm deep.

      Stage                Height  Width  Wall  Thinned  In the pot  Trimmings
      Center the lump        69.1  124.9                    695,465          0
      Open it                69.1  124.9                    695,465          0
      Widen the floor        57.4  136.4  32.6              695,465          0
      Pull 1 of 6            66.3  136.4  24.2    26.0%     695,465          0
      Pull 2 of 6            78.9  136.4  17.9    26.0%     695,465          0
      Pull 3 of 6            96.2  136.4  13.2    26.0%     695,465          0
      Pull 4 of 6           119.7  136.4   9.8    26.0%     695,465          0
      Pull 5 of 6           151.5  136.4   7.2    26.0%     695,465          0
      Pull 6 of 6           194.7  136.4   5.4    26.0%     695,465          0
      Rough out the shape    62.1  284.8                    695,465          0
      Finish the shape       79.5  363.6   4.5              695,465          0
      Trim the side          79.5  363.6   4.5              472,477    222,988
      Hollow the foot        79.5  363.6   4.5              467,757    227,708
      Dry and fire           70.0  320.0   4.0              467,757    227,708

      Fired, it's within 0.01 mm of the drawing. The tolerance is 0.5 mm.
      Warning: 1 overhang beyond the limit of 45°.
        54.0 to 70.0 mm: leans out up to 83.5°

      """,
  )
}

test "the plan warns that a slender pot is opened too deep" with scenarios {
  expect_plan(
    "name Bud vase\nwall 5\nshrink 12\nfoot 10\nfloor 3\n0 20\n300 20\n",
    """
      Bud vase
      300.0 mm tall and 40.0 mm wide, with a 5.0 mm wall, after shrinking by 12%
      It holds 202 ml to the rim.

      Start with 285,947 units of clay, about 543 g. A unit is 1 mm³, wet.
      Lengths are in mm. No pull thins the wall by more than 30%.
      Leave the floor 14.8 mm thick when you open it. The picture opens it to 10.8 mm, which is too thin.
      Throw the rim 45.5 mm wide, and the inside 326.1 mm deep.

      Stage                Height  Width  Wall  Thinned  In the pot  Trimmings
      Center the lump       104.9   65.0                    285,947          0
      Open it               104.9   65.4                    285,947          0
      Widen the floor       197.7   45.5  14.8              285,947          0
      Pull 1 of 3           235.6   45.5  10.7    27.3%     285,947          0
      Pull 2 of 3           292.8   45.5   7.8    27.3%     285,947          0
      Pull 3 of 3           374.3   45.5   5.7    27.3%     285,947          0
      Rough out the shape   352.2   52.0                    285,947          0
      Finish the shape      340.9   56.8   5.7              285,947          0
      Trim the side         340.9   45.5   5.7              255,526     30,421
      Hollow the foot       340.9   45.5   5.7              245,153     40,794
      Dry and fire          300.0   40.0   5.0              245,153     40,794

      Fired, it's within 0.01 mm of the drawing. The tolerance is 0.5 mm.
      No overhang beyond the limit of 45°.

      """,
  )
}

test "that warning comes before the one that the floor spreads" with scenarios {
  expect_plan(
    "name Tapered vase\nwall 5\nshrink 12\n0 12\n100 26\n280 30\n",
    """
      Tapered vase
      280.0 mm tall and 60.0 mm wide, with a 5.0 mm wall, after shrinking by 12%
      It holds 396 ml to the rim.

      Start with 321,609 units of clay, about 611 g. A unit is 1 mm³, wet.
      Lengths are in mm. No pull thins the wall by more than 30%.
      Leave the floor 11.4 mm thick when you open it. The picture opens it to 3.9 mm, which is too thin. The picture spreads it to 7.2 mm until shaping.
      With the full floor, the last pull only reaches 341.7 mm.
      Throw the rim 68.2 mm wide, and the inside 306.8 mm deep.

      Stage                Height  Width  Wall  Thinned  In the pot  Trimmings
      Center the lump       109.1   67.6                    321,609          0
      Open it               109.1   68.1                    321,609          0
      Widen the floor       184.8   49.8  16.7              321,609          0
      Pull 1 of 3           219.8   49.8  12.3    26.2%     321,609          0
      Pull 2 of 3           272.3   49.8   9.1    26.2%     321,609          0
      Pull 3 of 3           346.5   49.8   6.7    26.2%     321,609          0
      Rough out the shape   326.0   60.6                    321,609          0
      Finish the shape      318.2   68.2   5.7              321,609          0
      Trim the side         318.2   68.2   5.7              304,222     17,387
      Hollow the foot       318.2   68.2   5.7              303,092     18,517
      Dry and fire          280.0   60.0   5.0              303,092     18,517

      Fired, it's within 0.02 mm of the drawing. The tolerance is 0.5 mm.
      No overhang beyond the limit of 45°.

      """,
  )
}

test "a lip is flagged where its curve leans beyond the limit, however briefly" with scenarios {
  expect_plan(
    "name Lipped cup\nwall 4\nshrink 12\n0 40\n30 40\n60 40\n90 40\n98 44\n",
    """
      Lipped cup
      98.0 mm tall and 88.0 mm wide, with a 4.0 mm wall, after shrinking by 12%
      It holds 368 ml to the rim.

      Start with 204,274 units of clay, about 388 g. A unit is 1 mm³, wet.
      Lengths are in mm. No pull thins the wall by more than 30%.
      Leave the floor 9.1 mm thick when you open it.
      Throw the rim 100.0 mm wide, and the inside 102.3 mm deep.

      Stage                Height  Width  Wall  Thinned  In the pot  Trimmings
      Center the lump        45.9   83.0                    204,274          0
      Open it                45.9   85.0                    204,274          0
      Widen the floor        38.4   90.9  22.8              204,274          0
      Pull 1 of 5            45.6   90.9  16.5    27.4%     204,274          0
      Pull 2 of 5            56.1   90.9  12.0    27.4%     204,274          0
      Pull 3 of 5            70.7   90.9   8.7    27.4%     204,274          0
      Pull 4 of 5            91.1   90.9   6.3    27.4%     204,274          0
      Pull 5 of 5           119.2   90.9   4.6    27.4%     204,274          0
      Rough out the shape   114.2   96.0                    204,274          0
      Finish the shape      111.4  100.0   4.5              204,274          0
      Trim the side         111.4  100.0   4.5              186,726     17,548
      Hollow the foot       111.4  100.0   4.5              162,826     41,448
      Dry and fire           98.0   88.0   4.0              162,826     41,448

      Fired, it's within 0.07 mm of the drawing. The tolerance is 0.5 mm.
      Warning: 1 overhang beyond the limit of 45°.
        97.8 to 98.0 mm: leans out up to 45.8°

      """,
  )
}

test "points in a row at exactly the limit aren't flagged" with scenarios {
  expect_plan(
    "name Cone\nwall 5\nshrink 12\n0 30\n17 47\n40 70\n55.5 85.5\n",
    """
      Cone
      55.5 mm tall and 171.0 mm wide, with a 5.0 mm wall, after shrinking by 12%
      It holds 467 ml to the rim.

      Start with 250,484 units of clay, about 476 g. A unit is 1 mm³, wet.
      Lengths are in mm. No pull thins the wall by more than 30%.
      Leave the floor 11.4 mm thick when you open it. The picture spreads it to 7.3 mm until shaping.
      With the full floor, the last pull only reaches 74.5 mm.
      Throw the rim 194.3 mm wide, and the inside 51.7 mm deep.

      Stage                Height  Width  Wall  Thinned  In the pot  Trimmings
      Center the lump        49.2   88.8                    250,484          0
      Open it                49.2   90.8                    250,484          0
      Widen the floor        36.7  111.6  21.6              250,484          0
      Pull 1 of 4            44.4  111.6  16.1    25.3%     250,484          0
      Pull 2 of 4            55.0  111.6  12.0    25.3%     250,484          0
      Pull 3 of 4            69.3  111.6   9.0    25.3%     250,484          0
      Pull 4 of 4            88.5  111.6   6.7    25.3%     250,484          0
      Rough out the shape    69.8  162.4                    250,484          0
      Finish the shape       63.1  194.3   5.7              250,484          0
      Trim the side          63.1  194.3   5.7              232,512     17,972
      Hollow the foot        63.1  194.3   5.7              218,105     32,379
      Dry and fire           55.5  171.0   5.0              218,105     32,379

      Fired, it's within 0.01 mm of the drawing. The tolerance is 0.5 mm.
      No overhang beyond the limit of 45°.

      """,
  )
}

test "each of sixty ridges is flagged" with scenarios {
  flags = List.filled_by(60, at => {
    "  {2 * at}.0 to {2 * at + 2}.0 mm: leans {if at % 2 == 0 { "out" } else { "in" }} up to 80.6°\n"
  })

  expect_plan(samples.deep_ridges(), """
    Deep ridges
    120.0 mm tall and 124.0 mm wide, with a 3.0 mm wall, after shrinking by 12%
    It holds 800 ml to the rim.

    Start with 583,132 units of clay, about 1,108 g. A unit is 1 mm³, wet.
    Lengths are in mm. No pull thins the wall by more than 30%.
    Leave the floor 6.8 mm thick when you open it.
    Throw the rim 113.6 mm wide, and the inside 129.5 mm deep.

    Stage                Height  Width  Wall  Thinned  In the pot  Trimmings
    Center the lump        77.5  108.0                    583,132          0
    Open it                77.5  109.9                    583,132          0
    Widen the floor        76.7  113.6  26.6              583,132          0
    Pull 1 of 6            95.1  113.6  19.3    27.5%     583,132          0
    Pull 2 of 6           121.5  113.6  14.0    27.5%     583,132          0
    Pull 3 of 6           158.5  113.6  10.1    27.5%     583,132          0
    Pull 4 of 6           209.8  113.6   7.3    27.5%     583,132          0
    Pull 5 of 6           280.9  113.6   5.3    27.5%     583,132          0
    Pull 6 of 6           379.2  113.6   3.9    27.5%     583,132          0
    Rough out the shape   186.7  129.4                    583,132          0
    Finish the shape      136.4  140.9   3.3              583,132          0
    Trim the side         136.4  140.9   3.3              566,815     16,317
    Hollow the foot       136.4  140.9   3.3              536,263     46,869
    Dry and fire          120.0  124.0   2.9              536,263     46,869

    Fired, it's within 0.01 mm of the drawing. The tolerance is 0.5 mm.
    Warning: 60 overhangs beyond the limit of 45°.
    {flags.join("")}
    """)
}
