// These tests run the real main on a simulated machine.
import csv
import io
import random
import sim
import server/scenarios { CommandResult, read_file, run_command, write_file }
import ./command/samples { Inputs, one_pier, port_and_farm, shared_layers, wood_curve }
import ./helpers/csv_files {
  curves_header, layers_header, policies_header, sites_header, storms_header,
}
import ./model { Place, Point, World }
import ./precision

// The options that name the files of an `Inputs`.
pub const files =
  "--sites sites --curves curves --policies policies --layers layers --storms storms"

pub fn with_inputs(inputs: Inputs, scene: fn()) {
  Inputs { sites, curves, policies, layers, storms } = inputs
  with_files(
    [
      ("sites", sites),
      ("curves", curves),
      ("policies", policies),
      ("layers", layers),
      ("storms", storms),
    ],
    scene,
  )
}

// Each file is a name and its text.
pub fn with_files(texts: [(Text, Text)], scene: fn()) {
  contents = texts.map(((name, text)) => (name[..], text.bytes))
  scenarios.run(main, autostart: false, files: contents, scene)
}

pub fn text_of(file: Str) -> Text { read_file("./{file}") else panic("the test wrote it") }

pub fn add_row(file: Str, row: Str) { write_file("./{file}", "{text_of(file)}{row}\n") }

pub fn change(file: Str, part: Str, by: Str) {
  write_file("./{file}", text_of(file).replace(part, by))
}

// The report, the ledger and the prices all stop at this mistake in a file, and print nothing.
pub fn expect_refusal(message: Str, years: Int = 1) {
  for option in ["", " --ledger", " --pricing"] {
    expect run_command("{files} --years {years}{option}")
      == CommandResult { exit_code: 1, stderr: "stormloss: {message}\n" }
  }
}

test "a wind that ends in a half goes up, whatever the storm's radius" with scenarios {
  with_inputs(port_and_farm, () => {
    radius = each(20, 30, 40)
    write_file("storms", "{storms_header}\nGus,1,1,25,-80,185.5,{radius}")

    // At 186 km/h, the port and the mill lose 43% of 15,000.
    expect run_command("{files} --years 1 --ledger").stdout.contains(",Gus,6450,")
  })
}

test "a mistake in a file is reported with its line, and nothing is printed" with scenarios {
  with_inputs(port_and_farm, () => {
    expect run_command("{files} --years 8") == CommandResult {
      exit_code: 1,
      stderr: "stormloss: storms: line 7: year 9 is past the catalog's last, which is 8\n",
    }

    write_file("layers", "")
    expect run_command("{files} --years 10") == CommandResult {
      exit_code: 1,
      stderr: "stormloss: layers: the header has no column layer\n",
    }
  })
}

test "any file may have only its header" with scenarios {
  with_inputs(port_and_farm, () => {
    write_file("sites", sites_header)
    if each(true, false) { write_file("policies", "{policies_header}\n") }
    if each(true, false) { write_file("curves", curves_header) }
    if each(true, false) { write_file("storms", storms_header) }
    expect run_command("{files} --years 10 --rank-by damage").stdout
      .ends_with("No account adds to total damage.\n")
  })
}

test "a file that a quick reader gives up on gets the same report" with scenarios {
  with_inputs(port_and_farm, () => {
    expected = run_command("{files} --years 10")
    write_file("sites", "\n{port_and_farm.sites}")
    change("storms", "Ezra,8,", "Ezra,{each("8.00", "8e+0", "\t8")},")
    expect expected.exit_code == 0 and run_command("{files} --years 10") == expected
  })
}

test "a missing file or option exits with 2" with scenarios {
  with_inputs(port_and_farm, () => {
    expect run_command("{files}.csv --years 10")
      == CommandResult { exit_code: 2, stderr: "stormloss: storms.csv: no such file or folder\n" }
    expect run_command(files).exit_code == 2
    expect run_command("{files} --years 0").exit_code == 2
  })
}

// The report's rows for a rarity and for accounts, in the model's form.
fn report_rows(report_text: Str) -> List<Text> {
  report_text.replace(",", "").lines().filter_map(line => {
    is_row = (line.starts_with("1 in ") and not line.has(':')) or line.ends_with("%")
    if is_row { line.words().list().join(" ") } else { none }
  })
}

test "the command agrees with a plain model, whatever the order of the rows" (seed: u32)
    with scenarios {
  var rng = random.new(seed)
  world = World.draw(edit rng)
  period = 1 + rng.below(world.years)
  (part, top) = (rng.below(4), [0, 1, 1, 2, 10][rng.below(5)])
  measure = ["damage", "owner", "insurer", "reinsurer"][part]
  with_files(world.files(edit rng), () => {
    command = "{files} --years {world.years}"
    ledger_text = run_command("{command} --ledger").stdout
    expect ledger_text.lines()[1..].map(line => Text(line)) == world.ledger()

    report_command = "{command} --rarity {period} --rank-by {measure} --top {top}"
    report_text = run_command(report_command).stdout
    expect report_text.lines()[..2].map(line => Text(line)) == world.overview()
    expect report_rows(report_text) == world.report(period, part, top)

    per_year = run_command("{report_command} --per-year").stdout
    expect per_year.lines()[..6] == report_text.lines()[..6]
    world.expect_per_year(report_rows(per_year), period, part, top)

    prices = run_command("{command} --pricing").stdout.replace(",", "")
    expect prices.lines()[..3] == report_text.replace(",", "").lines()[..3]
    expect prices.lines()[4..].map(line => line.words().list().join(" ")) == world.pricing()
  })
}

test "a stray space doesn't make a second storm" with scenarios {
  with_inputs(one_pier, () => {
    expect run_command("{files} --years 1 --ledger").stdout.contains(",Cleo,800,100,200,500,")
    change("storms", "Cleo,1,200,25.1", "Cleo ,1,200,25.1")
    expect_refusal("storms: line 3: storm can't begin or end with a space")
  })
}

test "nor does it hide a site that's listed twice" with scenarios {
  with_inputs(one_pier, () => {
    add_row("sites", "\" Pier\",Acme,25,-80,1000,wood")
    expect_refusal("sites: line 3: site can't begin or end with a space")
  })
}

test "nor may it be in the name of an account, a curve or a layer" with scenarios {
  with_inputs(one_pier, () => {
    change("layers", "First", "\u{200b}First")
    expect_refusal("layers: line 2: layer can't begin or end with a space")

    for file in ["sites", "policies"] { change(file, "Acme", "Acme\u{a0}") }
    expect_refusal("policies: line 2: account can't begin or end with a space")

    add_row("curves", "wood\t,150,90")
    expect_refusal("curves: line 4: curve can't begin or end with a space")
  })
}

test "spaces inside names, around numbers and in other columns are accepted" with scenarios {
  inputs = Inputs {
    sites: """
      {sites_header}
      Old Pier,(All),25,-80, 1000,wood frame
      (others),Birch  Row,25,-80,500,wood frame

      """,
    curves: wood_curve.replace("wood", "wood frame"),
    policies: "{policies_header}\n(All),100,10000\nBirch  Row,0,10000\n",
    layers: "{layers_header}\n(all),200,500,800\n",
    storms: "note,year,day,latitude,longitude,wind_kmh,radius_km,storm\r\n"
      + " first ,1,200,25,-80,180,30,Cleo\r\n"
      + ",1,200,25.1,-80,170,30,Cleo\r\n"
      + " ,1,200,25,-80,150,30,cleo\r\n",
  }

  with_inputs(inputs, () => {
    expect run_command("{files} --years 1") == CommandResult {
      stdout: """
        Catalog: 2 storms in 1 year, 0 of them without a storm
        Portfolio: 2 sites in 2 accounts, worth 1,500

        Years ranked by the reinsurer's loss
        Rarity  Rank  Year  Damage  Owner  Insurer  Reinsurer  Tail average
        1 in 1     1     1   1,950    200      950        800           800

        1 in 1: accounts' losses in the worst year
        Account     Damage  Owner  Insurer  Reinsurer    Share
        (All)        1,300    200      598        502   62.75%
        Birch  Row     650      0      352        298   37.25%
        (all)        1,950    200      950        800  100.00%

        """,
    }
  })
}

const spaces = "\t\n\u{b}\u{c}\r \u{85}\u{a0}\u{1680}\u{2000}\u{2003}\u{200a}\u{200b}\u{200d}"
  + "\u{2028}\u{2029}\u{202f}\u{205f}\u{2060}\u{3000}\u{feff}"

test "a space at either end of any name in any file is refused" (seed: u32) with scenarios {
  var rng = random.new(seed)
  world = World.draw(edit rng)
  texts = world.files(edit rng)
  with_files(texts, () => {
    for (file, text) in texts {
      var cells = csv.rows(text, ',')
      if cells.size == 1 { continue }
      columns = List
        .filled_by(cells[0].size, column => column)
        .filter(column => cells[0][column] is "site" | "account" | "curve" | "layer" | "storm")
      (row, column) = (1 + rng.below(cells.size - 1), columns[rng.below(columns.size)])
      (name, space) = (cells[row][column], spaces.char_list()[rng.below(spaces.char_count())])
      spaced = if rng.below(2) == 0 { "{space}{name}" } else { "{name}{space}" }
      is_quoted = space is '\n' | '\r' or rng.below(2) == 0
      cells[row][column] = if is_quoted { "\"{spaced}\"" } else { spaced }
      write_file("./{file}", cells.map(line => line.join(",")).join(["\n", "\r\n"][rng.below(2)]))
      expect_refusal(
        "{file}: line {row + 1}: {cells[0][column]} can't begin or end with a space",
        world.years,
      )
      write_file("./{file}", text)
    }
  })
}

test "an account can't be named (others) or (all)" with scenarios {
  with_inputs(one_pier, () => {
    name = each("(others)", "(all)")
    change("sites", "Acme", name)
    expect_refusal("sites: line 2: account can't be named {name}")

    add_row("policies", "{name},0,500")
    expect_refusal("policies: line 3: account can't be named {name}")
  })
}

test "no account can have the name of a row that the table adds itself" with scenarios {
  with_inputs(port_and_farm, () => {
    (accounts, policies) = (["Port", "Mill", "Farm"], text_of("policies"))
    output = run_command("{files} --years 10 --rarity 2 --top 1").stdout
    labels = output.lines().filter(line => line.ends_with("%")).map(line => line.cut_text("  ").0)
    own_labels = labels.filter(label => not accounts.has(label))
    expect own_labels.size >= 2
    for label in own_labels {
      write_file("policies", "{policies}\n{each("{label}", "\"{label}\"")},0,500")
      expect_refusal("policies: line 5: account can't be named {label}", 10)
    }
  })
}

test "an empty share is refused" with scenarios {
  with_inputs(shared_layers, () => {
    change("layers", "1000,50,100", "1000,,100")
    expect_refusal(
      "layers: line 3: share_percent is empty, but must be a number with at most 4 decimal places",
      8,
    )
  })
}

test "only --pricing refuses a layer named (all)" with scenarios {
  with_inputs(one_pier, () => {
    add_row("layers", "(others),700,1,1")
    expect run_command("{files} --years 8 --pricing").exit_code == 0

    change("layers", "First", "(all)")
    expect run_command("{files} --years 8{each("", " --ledger")}").exit_code == 0
    expect run_command("{files} --years 8 --pricing") == CommandResult {
      exit_code: 1,
      stderr: "stormloss: layers: line 2: layer can't be named (all) with --pricing\n",
    }
  })
}

test "--pricing can't go with --ledger" with scenarios {
  with_inputs(shared_layers, () => {
    both = run_command("{files} --years 8 --ledger --pricing{each("", " --rarity 9")}")
    expect both.exit_code == 2 and both.stdout == ""
    expect both.stderr.contains("--ledger and --pricing can't be used together")
  })
}

test "--pricing checks the report's options and then ignores them, as --ledger does"
    with scenarios {
  with_inputs(shared_layers, () => {
    command = "{files} --years 8 {each("--ledger", "--pricing")}"
    expect run_command("{command} --rarity 4 --rank-by owner --top 0") == run_command(command)
    expect run_command("{command} {each("--rarity 9", "--rank-by nobody", "--top -1")}").exit_code
      == 2
  })
}

test "a mistyped heading doesn't lose a layer's share, or what a reinstatement costs"
    with scenarios {
  with_inputs(one_pier, () => {
    (more_headings, more_cells, mistyped, right) = each(
      (" share_percent", "40", " share_percent", "share_percent"),
      ("Share_percent", "40", "Share_percent", "share_percent"),
      ("share_percent,SharePercent", "40,50", "SharePercent", "share_percent"),
      (
        "share_percent,Reinstatement Percent",
        "40,100",
        "Reinstatement Percent",
        "reinstatement_percent",
      ),
    )

    change("layers", "yearly_cap", "yearly_cap,{more_headings}")
    change("layers", "1000", "1000,{more_cells}")
    expect_refusal("layers: the header's column \"{mistyped}\" must be spelled {right}", 2)
  })
}

test "other headings are ignored, as is one like a layer's in another file" with scenarios {
  with_inputs(one_pier, () => {
    write_file("policies", "{policies_header},Share_percent\nAcme,100,10000,5\nBirch,0,10000,5")
    change("layers", "yearly_cap", "yearly_cap,share,share_percent_2026,share_percent")
    change("layers", "1000", "1000,10,20,40")
    expect run_command("{files} --years 2 --ledger") == CommandResult {
      stdout: """
        year,day,storm,damage,owner,insurer,reinsurer,layer First
        1,200,Cleo,800,100,500,200,200

        """,
    }
  })
}

test "a second --storms or --years doesn't replace the first" with scenarios {
  with_inputs(one_pier, () => {
    write_file("more", "{storms_header}\nBea,2,200,25,-80,150,30\n")
    expect run_command("{files} --years 2 --storms more") == given_twice("--storms")
    expect run_command("{files} --years 2 --ledger --years {each(2, 3)}") == given_twice("--years")
  })
}

test "no option in the help but --rarity may be given twice, even with the same value"
    with scenarios {
  with_inputs(one_pier, () => {
    required = "{files} --years 2"
    options = run_command("--help").stdout
      .lines()
      .filter(line => line.starts_with("  --"))
      .map(line => line.words().list().map(word => Text(word)))
    expect options.size >= 12
    joint = each(" ", "=")
    for words in options {
      option = words[0]
      value = match words[1] {
        "PATH" => option.trim_prefix("--")
        "N" => "2"
        "NAME" => "owner"
        else => ""
      }

      once = if value.is_empty() { option } else { "{option}{joint}{value}" }
      command = if required.contains(option) { required } else { "{once} {required}" }
      alone = run_command(command)
      expect alone.exit_code == 0
      expect run_command("{command} {once}")
        == if option == "--rarity" { alone } else { given_twice(option) }
    }
  })
}

fn given_twice(option: Str) -> CommandResult {
  CommandResult { exit_code: 2, stderr: "stormloss: {option} was given twice (see --help)\n" }
}

// Runs `command` again and again, and puts `after` in place of `before` at each of its file
// operations in turn. Each run has to do just what it does with one of them alone, or else end as
// `stop` does.
fn expect_one_version(
  command: Str,
  file: Str,
  before: Str,
  after: Str,
  is_renamed: Bool,
  stop: CommandResult? = none,
) {
  allowed = [before, after].map(text => {
    write_file("./{file}", text)
    run_command(command)
  })

  var operation = 1
  loop {
    write_file("./{file}", before)
    write_file("replacement", after)
    (found, replaced) = sim.pause_at_file_operation(
      operation,
      1m,
      () => run_command(command),
      _ => if is_renamed {
        io.rename("replacement", "./{file}") catch _ { panic("the test wrote it") }
      } else {
        write_file("./{file}", after)
      },
    )

    expect allowed.has(found) or found == stop
    if replaced is none { break }
    operation += 1
  }

  expect operation > 1
}

test "sites that are replaced during a run aren't counted twice" with scenarios {
  with_inputs(one_pier, () => {
    good = text_of("sites")
    twice = "{good}{each("Pier", " Pier")},Acme,25,-80,1000,wood\nA,Acme,25,-80,1,wood\n"
    expect_one_version("{files} --years 1", "sites", twice, good, is_renamed: each(true, false))
  })
}

test "whichever input is replaced, and whenever, a run sees one whole version of it" (seed: u32)
    with scenarios {
  var rng = random.new(seed)
  world = World.draw(edit rng)
  command = "{files} --years {world.years}{["", " --ledger", " --pricing"][rng.below(3)]}"
  texts = world.files(edit rng)
  with_files(texts, () => {
    // The other version lacks the last line, has it twice, or has it again after a space.
    (file, text) = texts[each(0..5)]
    last = text.lines().last() else panic("there's a header")
    other = [Text(text.trim_suffix(last)), "{text}\n{last}", "{text}\n {last}"][rng.below(3)]
    (before, after) = if rng.below(2) == 0 { (other, text) } else { (text, other) }
    expect_one_version(command, file, before, after, is_renamed: rng.below(2) == 0)
  })
}

test "a file that's both the sites and the policies isn't old for one and new for the other"
    with scenarios {
  with_inputs(one_pier, () => {
    header = "{sites_header},deductible,limit"
    sites_path = each("both", "./both")
    expect_one_version(
      "--sites {sites_path} --policies both --curves curves --layers layers --storms storms --years 1",
      "both",
      "{header}\nPier,Acme,25,-80,1000,wood,100,10000",
      "{header}\nPier,{each("Acme", "Birch")},25,-80,2000,wood,300,10000",
      is_renamed: true,
      stop: CommandResult {
        exit_code: 2,
        stderr: "stormloss: {sites_path}: it has changed since it was read\n",
      },
    )
  })
}

// The wind that the command finds at `site` from each point, as a storm of its own.
fn winds_at(site: Place, points: [Point]) -> List<Int> {
  write_file("sites", "{sites_header}\nPier,Acme,{site.latitude},{site.longitude},1000,wood")
  write_file("curves", "{curves_header}\nwood,0,0\nwood,1000,100")
  tracks = List.filled_by(points.size, n => {
    Point { place, wind, radius } = points[n]
    "T{n},{n + 1},1,{place.latitude},{place.longitude},{wind},{radius}"
  })

  write_file("storms", "{storms_header}\n{tracks.join("\n")}")
  ledger_rows = csv.rows(run_command("{files} --years {points.size} --ledger").stdout, ',')
  ledger_rows[1..].map(row => row[3].to_int() else panic("damage is a number"))
}

test "the winds that single precision moves stay as they are, and are within the limit"
    with scenarios {
  with_inputs(one_pier, () => {
    (site, point, accepted) = each(
      (
        Place { latitude: 42.9205, longitude: -77.6849 },
        Point { place: Place { latitude: 42.9677, longitude: -77.6747 }, wind: 250.0, radius: 5.0 },
        242,
      ),
      (
        Place { latitude: 47.32386, longitude: -3.71147 },
        Point {
          place: Place { latitude: 47.32476, longitude: -3.71162 },
          wind: 1000.0,
          radius: 0.1,
        },
        1000,
      ),
    )

    expect winds_at(site, [point]) == [accepted]
    precision.expect_within_limit(accepted, site, point)
  })
}

test "every wind that the command uses is within the limit" (seed: u32) with scenarios {
  var rng = random.new(seed)
  (site, points) = precision.draw_hard_case(40, edit rng)
  with_inputs(one_pier, () => {
    found = winds_at(site, points)
    for n, point in points { precision.expect_within_limit(found[n], site, point) }
  })
}
