// The command: reads the options and the files, and prints the plan for the night.
import cli
import io
import system
import time
import tzdata
import unicode
import ./mistake { Mistake }
import ./night { Evening, Twilight }
import ./period { Minutes }
import ./report { Outing }
import ./running_order { Rules }
import ./sketch { Sketch }
import ./sky { Latitude, Longitude, Place }
import ./stars
import ./target { Lowest }

// Finds when each star is in clear view from each spot, given a sketch of the spot's horizon.
data Options {
  sketches: Sketches,              // a panorama for each spot
  stars: cli.File,                 // a CSV file with the columns name, ra and dec (J2000)
  latitude: Latitude,              // north is positive
  longitude: Longitude,            // east is positive
  date: Evening,                   // the evening on which the night begins, as in 2027-01-08
  zone: Text = "UTC",              // the time zone, as in Europe/London
  twilight: Twilight = :nautical,  // the twilight that has to be over
  from: time.TimeOfDay?,           // when the club arrives, as in 20:00
  until: time.TimeOfDay?,          // when the club leaves, as in 01:30
  each: Minutes?,                  // print a running order, with this long for each star
  move: Minutes?,                  // with --each, how long changing spots takes (10 by default)
  lowest: Lowest?,                 // with --each, how high a star has to be (10 by default)
}
  where each is not none or move is none, "--move needs --each",
    each is not none or lowest is none, "--lowest needs --each"

type Sketches = List<cli.File> where it.size > 0

Options is cli.Cli {
  sketches as "SKETCH",
  latitude as "--lat DEGREES",
  longitude as "--lon DEGREES",
  date as "--date DATE",
  zone as "--zone NAME",
  twilight as "--twilight",
  from as "--from TIME",
  until as "--until TIME",
  each as "--each MINUTES",
  move as "--move MINUTES",
  lowest as "--lowest DEGREES"
}

// Why the run can't go on, in words for the user.
data Refusal { message: Text }

fn read_text(file: cli.File) -> Text {
  contents = io.read(file.path()) catch e { fail Refusal { message: "{e.unquoted()}" } }
  contents.utf8() else {
    bad_line = contents.split('\n').list().find_where(line => line.utf8() is none)
    mistake = Mistake { line: bad_line.map(index => index + 1), message: "it isn't UTF-8 text" }
    fail Refusal { message: mistake.describe(file.text()) }
  }
}

fn read_spots(files: [cli.File]) -> List<Sketch> {
  var spots = List<Sketch>()
  for file in files {
    spot = sketch.parse(read_text(file), file.text()) catch Mistake(mistake) {
      fail Refusal { message: mistake.describe(file.text()) }
    }

    if spots.any(other => unicode.nfc(other.name) == unicode.nfc(spot.name)) {
      fail Refusal { message: "{file.text()}: there's already a spot called '{spot.name}'" }
    }

    spots.push(spot)
  }

  spots
}

fn read_outing(options: Options) -> Outing {
  clocks = tzdata.load(options.zone)
    else fail Refusal { message: "'{options.zone}' isn't a time zone, such as Europe/London" }

  rules = options.each.map(each => {
    Rules { each, move: options.move else 10, lowest: options.lowest else 10 }
  })

  place = Place { latitude: options.latitude, longitude: options.longitude }
  tonight = night.of(options.date, place, clocks, options.twilight)
  for_order = rules.map(_ => tonight.dial(clocks))
  targets = stars.parse(read_text(options.stars), for_order) catch Mistake(mistake) {
    fail Refusal { message: mistake.describe(options.stars.text()) }
  }

  var outing = Outing {
    date: options.date,
    night: tonight,
    clocks,
    spots: read_spots(options.sketches),
    stars: targets,
    rules,
  }

  outing.night.keep_hours(options.from, options.until, outing.clocks) catch _ {
    fail Refusal { message: "--from and --until leave no time, {outing.extent()}" }
  }

  outing
}

// A slip in a sketch can pass for an overlap, and only its author knows which was meant.
fn warn_of_overlaps(files: [cli.File], spots: [Sketch]) {
  for index, spot in spots {
    overlap = spot.overlap else continue
    warning = "{files[index].text()}:{overlap.line}: a turn takes {spot.mask.columns.count} of the "
      + "{overlap.width} columns, and the rest are an overlap"
    Log.line("horizon: {system.unquoted_line(warning)}")
  }
}

fn main() -> u8 {
  options = cli.read<Options>("horizon", reject_repeats: true) catch e { return cli.report(e) }
  outing = read_outing(options) catch refusal {
    return io.report(2, "horizon: {system.unquoted_line(refusal.message)}")
  }

  warn_of_overlaps(options.sketches, outing.spots)
  io.with_stdout(add => add(report.write(outing))) catch e {
    return io.report(3, "horizon: the output is incomplete: {e}")
  }

  0
}
