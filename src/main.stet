// The command: it reads a drawing, and prints the plan for throwing it.
import cli
import io
import system
import ./plan
import ./profile
import ./reader
import ./report

// Plans how to throw a drawn pot from a lump of clay.
data Options {
  drawing: cli.File,  // the pot's outline, wall thickness and shrinkage
}

Options is cli.Cli { drawing as "DRAWING" }

fn run(options: Options) {
  drawing = reader.read(io.read_text(options.drawing.path()))
  io.write_stdout(report.text(plan.make(drawing)))
}

fn complain(exit_code: u8, message: Str) -> u8 {
  io.report(exit_code, "wheel: {system.unquoted_line(message)}")
}

fn main() -> u8 {
  options = cli.read<Options>("wheel") catch e { return cli.report(e) }
  run(options) catch e {
    return match e {
      reader.Mistake(mistake) => complain(1, "{mistake}")
      profile.Closed(closed) => complain(1, "{closed}")
      plan.OutOfTolerance(miss) => complain(1, "{miss}")
      io.Error(error) => complain(2, "{error}")
    }
  }

  0
}
