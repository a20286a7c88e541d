import random
import ./helpers/csv_files {
  curves_header, layers_header, policies_header, sites_header, storms_header,
}

fn problem_in(read_file: fn() fails Invalid) -> Text {
  read_file() catch e { return e.message }
  "no problem"
}

fn curves_problem(lines: Str) -> Text {
  problem_in(() => { _ = read_curves("{curves_header}\n{lines}") })
}

fn policies_problem(text: Str) -> Text {
  problem_in(() => { _ = read_policies(text) })
}

fn layers_problem(lines: Str) -> Text {
  problem_in(() => { _ = read_layers("{layers_header}\n{lines}") })
}

fn storms_problem(lines: Str) -> Text {
  problem_in(() => { _ = read_storms("{storms_header}\n{lines}", 10) })
}

fn sites_problem(lines: Str) -> Text {
  problem_in(() => {
    _ = read_sites("{sites_header}\n{lines}", Names.of(["ann"]), Names.of(["wood"]))
  })
}

test "columns are found by name, and others are ignored" {
  expect read_policies("\u{feff}limit,note,account,deductible\r\n9,x,\"b, c\",1\r\n8,y,a,2\r\n")
    == [
      Account { name: "a", policy: Policy { deductible: 2, limit: 8 } },
      Account { name: "b, c", policy: Policy { deductible: 1, limit: 9 } },
    ]
}

test "a file needs its header, and whole rows" {
  expect policies_problem("") == "the header has no column account"
  expect policies_problem("account,deductible\n") == "the header has no column limit"
  expect policies_problem("{policies_header}\na,1,2\nb,1")
    == "line 3: a row has a different number of cells than the header"
}

test "a policy is refused for a repeated or blank account, or a negative or fractional amount" {
  expect policies_problem("{policies_header}\na,1,2\na,1,2") == "line 3: account a is listed twice"
  expect policies_problem("{policies_header}\n ,1,2") == "line 2: account can't be blank"
  expect policies_problem("{policies_header}\na,-1,2")
    == "line 2: deductible must be 0 to 1000000000000000000"
  expect policies_problem("{policies_header}\na,1,2.5") == "line 2: limit must be a whole number"
}

test "a curve is refused if it repeats a wind, falls, does damage in a calm or is out of range" {
  expect curves_problem("a,90,1\nb,90,1\na,90,2") == "curve a has two points at 90 km/h"
  expect curves_problem("a,95,1\na,90,2")
    == "curve a does less damage at 95 km/h than at a lower wind"
  expect curves_problem("a,0,1") == "curve a does damage at 0 km/h"
  expect curves_problem("a,90,100.01") == "line 2: damage_percent must be from 0 to 100"
  expect curves_problem("a,1001,1") == "line 2: wind_kmh must be 0 to 1000"
}

test "layers are refused if they share a name or overlap" {
  expect layers_problem("a,0,5,5\na,5,5,5") == "line 3: layer a is listed twice"
  expect layers_problem("b,4,5,5\na,0,5,5") == "layers a and b overlap"
}

test "a layer's share is 100% only if there's no column for it" {
  expect read_layers("{layers_header}\na,0,5,5").layers[0].share == 100

  start = "share_percent,{layers_header}\n12.5,a,0,5,5\n"
  expect read_layers("{start} 0 ,b,5,5,5").layers.map(layer => layer.share) == [12.5, 0]
  expect problem_in(() => {
    _ = read_layers("{start}{each("-0.0001", "100.0001")},b,5,5,5")
  }) == "line 3: share_percent must be from 0 to 100"
}

test "reinstatements cost up to 1000%, and nothing if there's no column for it" {
  expect read_layers("{layers_header}\na,0,5,5").layers[0].reinstatement == 0

  start = "reinstatement_percent,{layers_header}\n1000,a,0,5,5\n"
  expect read_layers("{start}0.0001,b,5,5,5").layers.map(layer => layer.reinstatement)
    == [1000, 0.0001]
  expect problem_in(() => {
    _ = read_layers("{start}{each("-0.0001", "1000.0001")},b,5,5,5")
  }) == "line 3: reinstatement_percent must be from 0 to 1000"
}

test "a layer's percent is refused just as a curve's is" {
  column = each("share_percent", "reinstatement_percent")
  cell = each("", " ", "half", "50%", "12.34567", "NaN")
  problem = curves_problem("a,90,{cell}")
  expect problem.starts_with("line 2: damage_percent ")
  expect problem_in(() => { _ = read_layers("{column},{layers_header}\n{cell},a,0,5,5") })
    == problem.replace("damage_percent", column)
}

// Some are next to the letters or the digits in ASCII, and some are letters or digits elsewhere.
const fillers = " _-.,/:@[`\{%\"\t\n\u{a0}\u{200b}\u{feff}é\u{17f}\u{212a}\u{ff12}"

test "a heading with an optional column's letters is read or refused, and any other is ignored" (
  seed: u32,
) {
  var rng = random.new(seed)
  column = each("share_percent", "reinstatement_percent")
  var letters = column.replace("_", "").char_list()
  is_another_word = each(false, true)
  if is_another_word and rng.below(3) == 0 {
    _ = letters.remove(rng.below(letters.size))
  } else if is_another_word {
    letters.insert(rng.below(letters.size + 1), "azAZ09".char_list()[rng.below(6)])
  }

  var heading = ""
  (capital_odds, filler_odds) = (rng.below(3), rng.below(3))
  for i in 0..=letters.size {
    if column.find('_') == i and rng.below(2) == 0 { heading.push('_') }
    while rng.below(8) < filler_odds {
      heading.push_char(fillers.char_list()[rng.below(fillers.char_count())])
    }

    if letters.get(i) is some(letter) {
      heading.add(if rng.below(2) < capital_odds { "{letter}".upper_ascii() } else { "{letter}" })
    }
  }

  // It's first or last, and the file may also have the column itself, or no rows.
  (header, row) = if heading != column and each(false, true) {
    ("layer,attachment,{column},event_limit,yearly_cap", "a,0,7,5,5")
  } else {
    (layers_header, "a,0,5,5")
  }

  quoted = "\"{heading.replace("\"", "\"\"")}\""
  lines = each(["{quoted},{header}", "40,{row}"], ["{header},{quoted}", "{row},40"])
  line_count = each(1, 2)
  text = lines[..line_count].join("\n")
  if heading == column {
    expect read_layers(text).layers.all(layer => layer.share == 40 or layer.reinstatement == 40)
  } else if is_another_word {
    expect read_layers(text) == read_layers([header, row][..line_count].join("\n"))
  } else {
    expect problem_in(() => { _ = read_layers(text) })
      == "the header's column \"{heading}\" must be spelled {column}"
  }
}

test "a site is refused if it's repeated, lacks a policy or a curve, or is out of range" {
  expect sites_problem("s,ann,0,0,1,wood\ns,ann,1,1,1,wood") == "line 3: site s is listed twice"
  expect sites_problem("s,bo,0,0,1,wood") == "line 2: account bo has no policy"
  expect sites_problem("s,ann,0,0,1,brick") == "line 2: there's no curve brick"
  expect sites_problem("s,ann,90.1,0,1,wood") == "line 2: latitude must be from -90 to 90"
  expect sites_problem("s,ann,0,NaN,1,wood") == "line 2: longitude must be from -180 to 360"
  expect sites_problem("s,ann,0,0,1000000000000000000,wood\nt,ann,0,0,1,wood")
    == "line 3: the sites are worth more than 10^18 in all"
}

test "rows with one name are one storm, even when they're apart" {
  catalog = read_storms("{storms_header}\na,3,9,0,0,99,30\nb,3,8,0,0,99,30\na,3,9,1,1,99,30", 10)
  expect catalog.seasons[0].storms.map(storm => (catalog.name(storm), catalog.track(storm).size))
    == [("b", 1), ("a", 2)]
}

test "a storm is refused if a number is out of range, or it has two dates" {
  expect storms_problem("a,11,1,0,0,99,30")
    == "line 2: year 11 is past the catalog's last, which is 10"
  expect storms_problem("a,0,1,0,0,99,30") == "line 2: year must be at least 1"
  expect storms_problem("a,1,367,0,0,99,30") == "line 2: day must be from 1 to 366"
  expect storms_problem("a,1,1,0,0,-1,30") == "line 2: wind_kmh must be from 0 to 1000"
  expect storms_problem("a,1,1,0,0,99,0") == "line 2: radius_km must be from 0.1 to 10000"
  expect storms_problem("a,1,5,0,0,99,30\na,{each("2,5", "1,6")},0,0,99,30")
    == "line 3: storm a is already on day 5 of year 1"
}
