// The command: it reads a drawing, prints the plan for throwing it, and saves the animation.
import cli
import io
import system
import ./picture
import ./plan
import ./profile
import ./reader
import ./report
import ./sizing
import ./survey { Survey }

// Plans how to throw a drawn pot from a lump of clay.
data Options {
  drawing: cli.File,  // the pot's outline, wall thickness and shrinkage
  picture: cli.File,  // where to save the animated SVG
}

Options is cli.Cli { drawing as "DRAWING", picture as "SVG" }

data WouldOverwrite {}
data NotAPicture {}

// A save to one of these adds to the stream, even if the shell has sent that to a file.
const output_streams: List<Text> = ["/dev/stdout", "/dev/stderr", "/dev/fd/1", "/dev/fd/2"]

// One save is all that a run does to any file.
claim never uses files except [files.read, io.save]
claim before io.save(_, _, _) { io.save never called }

// No ordinary file is replaced, unless it was found to be empty or a picture.
claim before io.save(target, _, _) {
  output_streams.has(target.display())
    or last io.stat(target) returned found
      and if found is some(file) and file.kind is :file and file.size > 0 {
        every contents: List<u8> {
          if io.holds(target.display(), contents) { contents.starts_with("<svg") }
        }
      }
}

fn check_replaceable(target: Path) {
  if output_streams.has(target.display()) { return }
  file = io.stat(target) else return
  if file.kind is not :file or file.size == 0 { return }
  if io.open(target).read_exact(0, 4) != "<svg".bytes { fail NotAPicture {} }
}

fn run(options: Options) {
  (source, target) = (options.drawing.path(), options.picture.path())
  if io.is_same_file(source, target) { fail WouldOverwrite {} }
  check_replaceable(target)

  survey = Survey.of(sizing.choose(reader.read(io.read_text(source))))
  drawn = picture.draw(survey)

  // Planning can take minutes, and the name may have been given to something else meanwhile.
  check_replaceable(target)
  io.save(target, drawn)
  io.write_stdout(report.text(survey))
}

fn complain(exit_code: u8, message: Str) -> u8 {
  io.report(exit_code, "wheel: {system.unquoted_line(message)}")
}

fn main() -> u8 {
  options = cli.read<Options>("wheel") catch e { return cli.report(e) }
  run(options) catch e {
    return match e {
      reader.Mistake(mistake) => complain(1, "{mistake}")
      profile.Closed(closed) => complain(1, "{closed}")
      plan.OutOfTolerance(miss) => complain(1, "{miss}")
      sizing.Unmet(unmet) => complain(1, "{unmet}")
      WouldOverwrite(_) => complain(2, "the picture would overwrite the drawing")
      NotAPicture(_) =>
        complain(2, "{options.picture.path()} is not a picture, so it was left alone")
      io.Error(error) => complain(2, "{error}")
    }
  }

  0
}
