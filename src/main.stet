// stripes [OPTIONS] [FILE]
//
// Reads a sketch from the named file, or from standard input, and prints the crew's sheet.
import cli
import io
import system
import ./job { Job }
import ./refills
import ./report
import ./takeoff

// Reads a sketch of a road's lane markings, and lists the truck's passes and the paint they take.
data Options {
  file: cli.FileOrDash?,
  metric: Bool,       // use meters and liters, in place of feet and US gallons
  dash: Length?,      // the length of a dash (10 ft or 3 m)
  gap: Length?,       // the space between dashes (30 ft or 9 m)
  coverage: Length?,  // the length that a gallon or a liter paints (320 ft or 26 m)
  reach: Length?,     // how far to follow a lane where its line is missing (500 ft or 150 m)
  route: Bool,        // plan the truck's runs
  tank: Volume?,      // plan them with refills, for this many gallons or liters of each color
  top_up: Bool,       // with --tank, fill before a run that the truck hasn't the paint for
}
  where is_tank_allowed(tank, coverage, metric), "--tank has to paint at least 100 ft or m",
    tank is not none or not top_up, "--top-up needs --tank"

Options is cli.Cli { file as "FILE" }

type Hundredths = Decimal(2)
type Amount = Hundredths where 0 < it < 1_000_000_000, "has to be above 0 and below a billion"
type Length = Amount  // in feet or meters
type Volume = Amount  // in gallons or liters

fn usual_job(is_metric: Bool) -> Job {
  job.usual(if is_metric { :meters } else { :feet })
}

fn is_tank_allowed(tank: Volume?, coverage: Length?, is_metric: Bool) -> Bool {
  volume = tank else return true
  refills.is_big_enough(volume.units, coverage?.units else usual_job(is_metric).coverage)
}

fn Options.job(self) -> Job {
  usual = usual_job(@metric)
  Job {
    units: usual.units,
    dash: @dash?.units else usual.dash,
    gap: @gap?.units else usual.gap,
    coverage: @coverage?.units else usual.coverage,
    reach: @reach?.units else usual.reach,
    shows_route: @route or @tank is not none,
    tank: @tank?.units,
    tops_up: @top_up,
  }
}

const exit_flagged: u8 = 1
const exit_unreadable: u8 = 2
const exit_output_lost: u8 = 3

fn complain(exit_code: u8, message: Str) -> u8 {
  io.report(exit_code, "stripes: {system.unquoted_line(message)}")
}

fn main() -> u8 {
  // Once a sketch has been read, the exit code says whether it has flags, and its whole sheet is
  // printed, unless the exit code says that the output was lost.
  claim every takeoff.read(_, _) returned found {
    result == exit_output_lost
      or (result == (if found.has_flags() { exit_flagged } else { 0 })
        and io.printed() == report.write(found))
  }

  // Past the options, it only ends without reading a sketch by refusing it, and only says that the
  // output was lost if it was.
  claim cli.read failed _ or result == exit_unreadable or takeoff.read returned _
  claim cli.read failed _ or result != exit_output_lost or io.with_stdout failed _

  // A sketch that's refused gives no quantities.
  claim if takeoff.read failed _ { result == exit_unreadable and io.with_stdout never called }

  options = cli.read<Options>("stripes") catch e { return cli.report(e) }
  bytes = io.reader_or_stdin(options.file?.path()).read_all() catch e {
    return complain(exit_unreadable, "{e}")
  }

  // A byte that isn't UTF-8 is harmless in a comment, and is refused with its place in a drawing.
  found = takeoff.read(bytes.utf8_lossy(), options.job()) catch e {
    return complain(exit_unreadable, "line {e.line}, column {e.column}: {e.reason.message}")
  }

  sheet = report.write(found)
  io.with_stdout(add => add(sheet)) catch e {
    return complain(exit_output_lost, "the output is incomplete: {e}")
  }

  if found.has_flags() { exit_flagged } else { 0 }
}
