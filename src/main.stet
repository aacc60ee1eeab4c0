// The command: it reads a drawing, prints the plan for throwing it, and saves the animation.
import cli
import io
import system
import ./picture
import ./plan
import ./profile
import ./reader
import ./report
import ./sizing

// Plans how to throw a drawn pot from a lump of clay.
data Options {
  drawing: cli.File,  // the pot's outline, wall thickness and shrinkage
  picture: cli.File,  // where to save the animated SVG
}

Options is cli.Cli { drawing as "DRAWING", picture as "SVG" }

data WouldOverwrite {}

fn run(options: Options) {
  (source, target) = (options.drawing.path(), options.picture.path())
  if io.is_same_file(source, target) { fail WouldOverwrite {} }

  sized = sizing.choose(reader.read(io.read_text(source)))
  io.save(target, picture.draw(sized.plan, sized.percent))
  io.write_stdout(report.text(sized.plan, sized.percent))
}

fn complain(exit_code: u8, message: Str) -> u8 {
  io.report(exit_code, "wheel: {system.unquoted_line(message)}")
}

fn main() -> u8 {
  options = cli.read<Options>("wheel") catch e { return cli.report(e) }
  run(options) catch e {
    return match e {
      reader.Mistake(mistake) => complain(1, "{mistake}")
      profile.Closed(closed) => complain(1, "{closed}")
      plan.OutOfTolerance(miss) => complain(1, "{miss}")
      sizing.Unmet(unmet) => complain(1, "{unmet}")
      WouldOverwrite(_) => complain(2, "the picture would overwrite the drawing")
      io.Error(error) => complain(2, "{error}")
    }
  }

  0
}
