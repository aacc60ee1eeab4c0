import ./outline { Outline }

const cup = "wall 5\nshrink 12.5\n0 30\n80 40.5\n"

fn mistake(text: Str) -> Text {
  _ = read(text) catch e { return "{e.line else 0}: {e.message}" }
  "no mistake"
}

test "what's left out takes its default" {
  points: List<Point> = [
    Point { height: 0, radius: 30_000 },
    Point { height: 80_000, radius: 40_500 },
  ]
  expect read(cup) == Drawing {
    name: "Untitled pot",
    knots: points.map(point => Knot { point, is_corner: false }),
    outline: Outline(points),
    wall: 5000,
    floor: 5000,
    foot: 5000,
    shrinkage: 125,
    thinning: 30,
    overhang: 45,
    tolerance: 500,
    headroom: 0,
    ball: none,
    holds: none,
    slurry: 0,
  }
}

test "every setting is read, around comments, tabs and blank lines" {
  settings =
    " name Cup #2 \r\n\n# mm\nfloor\t7 # thick\nfoot 0\nthinning 20\noverhang 60\ntolerance 0.2"
  expect read(cup + settings + "\nheadroom 7.5\nball 1000000\nholds 1\nslurry 50") == Drawing {
    ..read(cup),
    name: "Cup #2",
    floor: 7000,
    foot: 0,
    thinning: 20,
    overhang: 60,
    tolerance: 200,
    headroom: 7500,
    ball: 1_000_000,
    holds: 1,
    slurry: 50,
  }
}

test "the outline is smooth, except at a corner" {
  expect read(cup + "90 60 corner\n100 30").outline.points.size > 4
  expect read("wall 5\nshrink 0\n0 30\n90 60 corner\n100 30").outline.points.size == 3
}

test "a name can't send commands to the terminal" {
  expect read(cup + "name a\u{1b}[2J").name == "a\u{fffd}[2J"
}

test "a mistake in a line is reported with that line" {
  expect mistake(cup + "wall 6") == "5: wall is given twice"
  expect mistake("name a\nname b") == "2: name is given twice"
  expect mistake("name") == "1: name needs some text after it"
  expect mistake("wall 5 mm") == "1: wall needs one number after it, with no unit"
  expect mistake("height 5")
    == "1: the settings are name, wall, shrink, floor, foot, thinning, overhang, tolerance, "
      + "ball, holds, headroom, slurry"
  expect mistake("wall " + each("0.4", "2000.1", "5.25", "-5", "thin", "99999999999999999999"))
    == "1: wall must be a number from 0.5 to 2000 mm, with one decimal at most"
  expect mistake("thinning " + each("0", "91", "12.5"))
    == "1: thinning must be a number from 1 to 90 percent, with no decimals"
  expect mistake("ball " + each("0", "1000001", "2.5"))
    == "1: ball must be a number from 1 to 1000000 grams, with no decimals"
  expect mistake("holds " + each("0", "1000001", "2.5"))
    == "1: holds must be a number from 1 to 1000000 ml, with no decimals"
  expect mistake("headroom " + each("-1", "2000.1", "0.25"))
    == "1: headroom must be a number from 0 to 2000 mm, with one decimal at most"
  expect mistake("slurry " + each("-1", "51", "7.5", "10%"))
    == "1: slurry must be a number from 0 to 50 percent, with no decimals"
  expect mistake("0 1") == "1: radius must be a number from 2 to 2000 mm, with one decimal at most"
  expect mistake(each("0", "0 30 round"))
    == "1: a point is a height and a radius, as in \"40 62.5\" or \"40 62.5 corner\""
  expect mistake("5 30") == "1: the first point must be at height 0"
  expect mistake(cup + each("80 50", "79 50")) == "5: each point must be higher than the one before"
}

test "a drawing has to be complete" {
  expect mistake("") == "0: the wall's thickness is missing, as in \"wall 5\""
  expect mistake("wall 5") == "0: the shrinkage is missing, as in \"shrink 12\""
  expect mistake("wall 5\nshrink 0\n0 30") == "0: the outline needs two points or more"
  expect mistake(cup + "floor 75")
    == "0: the foot and the floor reach the rim, so there's no wall to pull"
}

test "points that will be sized have to follow the format, but may leave no room for a wall" {
  goal = each("ball 500", "holds 250")
  expect mistake("{cup}floor 75\n{goal}") == "no mistake"
  expect mistake("{cup}80 50\n{goal}") == "5: each point must be higher than the one before"
  expect mistake("wall 5\nshrink 0\n0 30\n{goal}") == "0: the outline needs two points or more"
}

test "a damaged file is read or refused, and never crashes the reader" (at: u16, insert: Text) {
  cut = Int(at) % cup.size
  _ = mistake("{cup[..cut]}{insert}{cup[cut..]}")
}
