// All of the command's outputs against the plain model in model.tests.
import random
import server/scenarios { run_command }
import ../main { files, with_files }
import ../model { World }

// The report's rows for a rarity and for accounts, in the model's form.
fn report_rows(report_text: Str) -> List<Text> {
  report_text.replace(",", "").lines().filter_map(line => {
    is_row = (line.starts_with("1 in ") and not line.has(':')) or line.ends_with("%")
    if is_row { line.words().list().join(" ") } else { none }
  })
}

test "the command agrees with a plain model, whatever the order of the rows" (seed: u32)
    with scenarios {
  var rng = random.new(seed)
  world = World.draw(edit rng)
  period = 1 + rng.below(world.years)
  (part, top) = (rng.below(4), [0, 1, 1, 2, 10][rng.below(5)])
  measure = ["damage", "owner", "insurer", "reinsurer"][part]
  with_files(world.files(edit rng), () => {
    command = "{files} --years {world.years}"
    ledger_text = run_command("{command} --ledger").stdout
    expect ledger_text.lines()[1..].map(line => Text(line)) == world.ledger()

    report_command = "{command} --rarity {period} --rank-by {measure} --top {top}"
    report_text = run_command(report_command).stdout
    expect report_text.lines()[..2].map(line => Text(line)) == world.overview()
    expect report_rows(report_text) == world.report(period, part, top)

    per_year = run_command("{report_command} --per-year").stdout
    expect per_year.lines()[..6] == report_text.lines()[..6]
    world.expect_per_year(report_rows(per_year), period, part, top)

    prices = run_command("{command} --pricing").stdout.replace(",", "")
    expect prices.lines()[..3] == report_text.replace(",", "").lines()[..3]
    expect prices.lines()[4..].map(line => line.words().list().join(" ")) == world.pricing()
  })
}
