// These tests run the real main on a simulated machine.
import csv
import io
import random
import sim
import server/scenarios { CommandResult, read_file, run_command, write_file }
import ./command/samples { Inputs, one_pier, port_and_farm }
import ./helpers/csv_files { curves_header, sites_header, storms_header }
import ./model { Place, Point, World }
import ./precision

// The options that name the files of an `Inputs`.
pub const files =
  "--sites sites --curves curves --policies policies --layers layers --storms storms"

pub fn with_inputs(inputs: Inputs, scene: fn()) {
  Inputs { sites, curves, policies, layers, storms } = inputs
  with_files(
    [
      ("sites", sites),
      ("curves", curves),
      ("policies", policies),
      ("layers", layers),
      ("storms", storms),
    ],
    scene,
  )
}

// Each file is a name and its text.
pub fn with_files(texts: [(Text, Text)], scene: fn()) {
  contents = texts.map(((name, text)) => (name[..], text.bytes))
  scenarios.run(main, autostart: false, files: contents, scene)
}

pub fn text_of(file: Str) -> Text { read_file("./{file}") else panic("the test wrote it") }

pub fn add_row(file: Str, row: Str) { write_file("./{file}", "{text_of(file)}{row}\n") }

pub fn change(file: Str, part: Str, by: Str) {
  write_file("./{file}", text_of(file).replace(part, by))
}

// The report, the ledger and the prices all stop at this mistake in a file, and print nothing.
pub fn expect_refusal(message: Str, years: Int = 1) {
  for option in ["", " --ledger", " --pricing"] {
    expect run_command("{files} --years {years}{option}")
      == CommandResult { exit_code: 1, stderr: "stormloss: {message}\n" }
  }
}

test "a wind that ends in a half goes up, whatever the storm's radius" with scenarios {
  with_inputs(port_and_farm, () => {
    radius = each(20, 30, 40)
    write_file("storms", "{storms_header}\nGus,1,1,25,-80,185.5,{radius}")

    // At 186 km/h, the port and the mill lose 43% of 15,000.
    expect run_command("{files} --years 1 --ledger").stdout.contains(",Gus,6450,")
  })
}

// The report's rows for a rarity and for accounts, in the model's form.
fn report_rows(report_text: Str) -> List<Text> {
  report_text.replace(",", "").lines().filter_map(line => {
    is_row = (line.starts_with("1 in ") and not line.has(':')) or line.ends_with("%")
    if is_row { line.words().list().join(" ") } else { none }
  })
}

test "the command agrees with a plain model, whatever the order of the rows" (seed: u32)
    with scenarios {
  var rng = random.new(seed)
  world = World.draw(edit rng)
  period = 1 + rng.below(world.years)
  (part, top) = (rng.below(4), [0, 1, 1, 2, 10][rng.below(5)])
  measure = ["damage", "owner", "insurer", "reinsurer"][part]
  with_files(world.files(edit rng), () => {
    command = "{files} --years {world.years}"
    ledger_text = run_command("{command} --ledger").stdout
    expect ledger_text.lines()[1..].map(line => Text(line)) == world.ledger()

    report_command = "{command} --rarity {period} --rank-by {measure} --top {top}"
    report_text = run_command(report_command).stdout
    expect report_text.lines()[..2].map(line => Text(line)) == world.overview()
    expect report_rows(report_text) == world.report(period, part, top)

    per_year = run_command("{report_command} --per-year").stdout
    expect per_year.lines()[..6] == report_text.lines()[..6]
    world.expect_per_year(report_rows(per_year), period, part, top)

    prices = run_command("{command} --pricing").stdout.replace(",", "")
    expect prices.lines()[..3] == report_text.replace(",", "").lines()[..3]
    expect prices.lines()[4..].map(line => line.words().list().join(" ")) == world.pricing()
  })
}

// Runs `command` again and again, and puts `after` in place of `before` at each of its file
// operations in turn. Each run has to do just what it does with one of them alone, or else end as
// `stop` does.
fn expect_one_version(
  command: Str,
  file: Str,
  before: Str,
  after: Str,
  is_renamed: Bool,
  stop: CommandResult? = none,
) {
  allowed = [before, after].map(text => {
    write_file("./{file}", text)
    run_command(command)
  })

  var operation = 1
  loop {
    write_file("./{file}", before)
    write_file("replacement", after)
    (found, replaced) = sim.pause_at_file_operation(
      operation,
      1m,
      () => run_command(command),
      _ => if is_renamed {
        io.rename("replacement", "./{file}") catch _ { panic("the test wrote it") }
      } else {
        write_file("./{file}", after)
      },
    )

    expect allowed.has(found) or found == stop
    if replaced is none { break }
    operation += 1
  }

  expect operation > 1
}

test "sites that are replaced during a run aren't counted twice" with scenarios {
  with_inputs(one_pier, () => {
    good = text_of("sites")
    twice = "{good}{each("Pier", " Pier")},Acme,25,-80,1000,wood\nA,Acme,25,-80,1,wood\n"
    expect_one_version("{files} --years 1", "sites", twice, good, is_renamed: each(true, false))
  })
}

test "whichever input is replaced, and whenever, a run sees one whole version of it" (seed: u32)
    with scenarios {
  var rng = random.new(seed)
  world = World.draw(edit rng)
  command = "{files} --years {world.years}{["", " --ledger", " --pricing"][rng.below(3)]}"
  texts = world.files(edit rng)
  with_files(texts, () => {
    // The other version lacks the last line, has it twice, or has it again after a space.
    (file, text) = texts[each(0..5)]
    last = text.lines().last() else panic("there's a header")
    other = [Text(text.trim_suffix(last)), "{text}\n{last}", "{text}\n {last}"][rng.below(3)]
    (before, after) = if rng.below(2) == 0 { (other, text) } else { (text, other) }
    expect_one_version(command, file, before, after, is_renamed: rng.below(2) == 0)
  })
}

test "a file that's both the sites and the policies isn't old for one and new for the other"
    with scenarios {
  with_inputs(one_pier, () => {
    header = "{sites_header},deductible,limit"
    sites_path = each("both", "./both")
    expect_one_version(
      "--sites {sites_path} --policies both --curves curves --layers layers --storms storms --years 1",
      "both",
      "{header}\nPier,Acme,25,-80,1000,wood,100,10000",
      "{header}\nPier,{each("Acme", "Birch")},25,-80,2000,wood,300,10000",
      is_renamed: true,
      stop: CommandResult {
        exit_code: 2,
        stderr: "stormloss: {sites_path}: it has changed since it was read\n",
      },
    )
  })
}

// The wind that the command finds at `site` from each point, as a storm of its own.
fn winds_at(site: Place, points: [Point]) -> List<Int> {
  write_file("sites", "{sites_header}\nPier,Acme,{site.latitude},{site.longitude},1000,wood")
  write_file("curves", "{curves_header}\nwood,0,0\nwood,1000,100")
  tracks = List.filled_by(points.size, n => {
    Point { place, wind, radius } = points[n]
    "T{n},{n + 1},1,{place.latitude},{place.longitude},{wind},{radius}"
  })

  write_file("storms", "{storms_header}\n{tracks.join("\n")}")
  ledger_rows = csv.rows(run_command("{files} --years {points.size} --ledger").stdout, ',')
  ledger_rows[1..].map(row => row[3].to_int() else panic("damage is a number"))
}

test "the winds that single precision moves stay as they are, and are within the limit"
    with scenarios {
  with_inputs(one_pier, () => {
    (site, point, accepted) = each(
      (
        Place { latitude: 42.9205, longitude: -77.6849 },
        Point { place: Place { latitude: 42.9677, longitude: -77.6747 }, wind: 250.0, radius: 5.0 },
        242,
      ),
      (
        Place { latitude: 47.32386, longitude: -3.71147 },
        Point {
          place: Place { latitude: 47.32476, longitude: -3.71162 },
          wind: 1000.0,
          radius: 0.1,
        },
        1000,
      ),
    )

    expect winds_at(site, [point]) == [accepted]
    precision.expect_within_limit(accepted, site, point)
  })
}

test "every wind that the command uses is within the limit" (seed: u32) with scenarios {
  var rng = random.new(seed)
  (site, points) = precision.draw_hard_case(40, edit rng)
  with_inputs(one_pier, () => {
    found = winds_at(site, points)
    for n, point in points { precision.expect_within_limit(found[n], site, point) }
  })
}
