// Runs the real main on a simulated machine. The tests of each subject are in command/, and share
// the fixtures and helpers that are here. The tests below those are about the command as a whole.
import random
import server/scenarios { run_command, start_command, write_file }
import ./world { World }

// Two places a tenth of a degree apart. Each also names the star list and the time zone.
pub const greenwich = "--stars stars --lat 51.48 --lon 0 --zone Europe/London"
pub const london = "--stars stars --lat 51.48 --lon -0.1 --zone Europe/London"

// The usual night, and one that never gets dark enough at those places.
pub const tonight = "--date 2027-01-08"
pub const light_night = "--date 2027-06-21 --twilight astronomical"

pub const open_field = "spot: Field\n45 |        |\n 0 |        |\n    N E S W\n"

// A wall from 157.5° to 202.5° that's 30° high, under branches that begin at 60°.
pub const yard = "spot: Yard\n60 |%%%%%%%%|\n30 |        |\n 0 |    #   |\n    N E S W\n"

// A wall up to 30° all the way around. It has no name but its file's.
const well = "30 |        |\n 0 |########|\n    N E S W"

// A low wall across the north, and a hedge in the southeast.
pub const paddock = """
  spot: Paddock
  60 |                        |
  30 |                        |
   0 |###       %%%%%       ##|
     +------------------------+
      N     E     S     W     N
  """

pub const garden: Str = embed "../examples/garden.txt"
const car_park: Str = embed "../examples/car-park.txt"

const winter_stars = """
  name,ra,dec
  Sirius,06:45:08.9,-16:42:58
  Pleiades,03:47:24,+24:07:00
  Canopus,06:23:57.1,-52:41:44
  """

pub const just_capella = "name,ra,dec\nCapella,05:16:41.4,+45:59:53\n"
pub const just_sirius = "name,ra,dec\nSirius,06:45:08.9,-16:42:58\n"
pub const just_vega = "name,ra,dec\nVega,18:36:56.3,+38:47:01\n"

// The garden without its comment, and with one space lost from its bearings.
pub fn slipped_garden() -> Text { garden.lines()[1..].join("\n").replace("SE ", "SE") }

// Plays a scene on a machine that has the command and these files.
pub fn with_tool(scene: fn()) {
  files = [
    ("field", open_field),
    ("yard", yard),
    ("well", well),
    ("paddock", paddock),
    ("garden", garden),
    ("car-park", car_park),
    ("stars", winter_stars),
  ]

  scenarios.run(main, autostart: false, files: files.map(x => (x.0, x.1.bytes)), scene)
}

// The plan or the running order for these stars in London, which has to come with no warning.
pub fn output_for_stars(star_list: Str, options: Str) -> Text {
  write_file("stars", star_list)
  result = run_command("{london} {options}")
  expect result.exit_code == 0 and result.stderr == ""
  result.stdout
}

// The message for a whole command line, which has to be refused.
pub fn refusal_for_arguments(arguments: Str) -> Text {
  result = run_command(arguments)
  expect result.exit_code == 2 and result.stdout == ""
  result.stderr
}

// The same, for a good command line in which one option is given another value.
pub fn refusal_for_option(option: Str, value: Str) -> Text {
  (before, some(rest)) = "{greenwich} {tonight} yard".cut_text("{option} ")
    else panic("the command line has that option")
  refusal_for_arguments("{before}{option} {value}{rest[rest.find_or_end(' ')..]}")
}

// The same, for a good command line with these stars in its list.
pub fn refusal_for_stars(star_list: Str) -> Text {
  write_file("stars", star_list)
  refusal_for_arguments("{london} {tonight} garden")
}

test "a reader that goes away ends the tool quietly" with scenarios {
  with_tool(() => {
    process = start_command("{greenwich} {tonight} field")
    process.close_output()
    expect process.wait_for_exit(1m) == 141
  })
}

test "names can't send control codes to the terminal" with scenarios {
  with_tool(() => {
    write_file("field", open_field.replace("Field", "Fi\u{1b}[2Jeld"))
    write_file("stars", winter_stars.replace("Sirius", "Si\u{1b}[2Jrius"))
    for options in ["", "--each 10 ", "--each 10 --lowest 89 "] {
      result = run_command("{greenwich} {tonight} {options}field")
      expect result.exit_code == 0 and not result.stdout.contains("\u{1b}")
    }
  })
}

test "the plan and the order are the model's, for any sketches, stars, place and night" (seed: u64)
    with scenarios {
  set_time_limit(120s)
  var rng = random.new(seed)
  world = World.random(edit rng)
  var with_times = copy world
  with_times.set_times(edit rng)
  with_tool(() => {
    for (name, text) in world.files() { write_file(name, text) }
    result = run_command(world.arguments())
    expect result.exit_code == 0 and result.stderr == world.warnings()
    world.check(result.stdout)

    order = run_command(world.order_arguments())
    expect order.exit_code == 0 and order.stderr == world.warnings()
    world.check_order(order.stdout, result.stdout)

    for (name, text) in with_times.files() { write_file(name, text) }
    expect run_command(world.arguments()) == result
    timed_order = run_command(world.order_arguments())
    expect timed_order.exit_code == 0 and timed_order.stderr == world.warnings()
    with_times.check_order(timed_order.stdout, result.stdout)
  })
}
