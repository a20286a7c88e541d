// How the winds that the command uses are rounded, and how precise they are.
import csv
import random
import server/scenarios { run_command, write_file }
import ../helpers/csv_files { curves_header, sites_header, storms_header }
import ../main { files, with_inputs }
import ../model { Place, Point }
import ../precision
import ./samples { Inputs, one_pier, port_and_farm }

// The wind that the command finds at `site` from each point, as a storm of its own.
fn winds_at(site: Place, points: [Point]) -> List<Int> {
  tracks = List.filled_by(points.size, n => {
    Point { place, wind, radius } = points[n]
    "T{n},{n + 1},1,{place.latitude},{place.longitude},{wind},{radius}"
  })

  // Each km/h does 1 unit of damage.
  inputs = Inputs {
    ..one_pier,
    sites: "{sites_header}\nPier,Acme,{site.latitude},{site.longitude},1000,wood",
    curves: "{curves_header}\nwood,0,0\nwood,1000,100",
    storms: "{storms_header}\n{tracks.join("\n")}",
  }

  var ledger = ""
  with_inputs(inputs, () => {
    ledger = run_command("{files} --years {points.size} --ledger").stdout
  })

  csv.rows(ledger, ',')[1..].map(row => row[3].to_int() else panic("damage is a number"))
}

test "a wind that ends in a half goes up, whatever the storm's radius" with scenarios {
  with_inputs(port_and_farm, () => {
    radius = each(20, 30, 40)
    write_file("storms", "{storms_header}\nGus,1,1,25,-80,185.5,{radius}")

    // At 186 km/h, the port and the mill lose 43% of 15,000.
    expect run_command("{files} --years 1 --ledger").stdout.contains(",Gus,6450,")
  })
}

test "two winds that single precision rounds the other way are within the limit" with scenarios {
  (site, point, accepted) = each(
    (
      Place { latitude: 42.9205, longitude: -77.6849 },
      Point { place: Place { latitude: 42.9677, longitude: -77.6747 }, wind: 250.0, radius: 5.0 },
      242,
    ),
    (
      Place { latitude: 47.32386, longitude: -3.71147 },
      Point { place: Place { latitude: 47.32476, longitude: -3.71162 }, wind: 1000.0, radius: 0.1 },
      1000,
    ),
  )

  expect winds_at(site, [point]) == [accepted]
  precision.expect_within_limit(accepted, site, [point])
}

test "every wind that the command uses is within the limit" (seed: u32) with scenarios {
  var rng = random.new(seed)
  (site, points) = precision.draw_hard_case(40, edit rng)
  found = winds_at(site, points)
  for n, point in points { precision.expect_within_limit(found[n], site, [point]) }
}
