// What the command prints.
import csv
import ./catalog { Catalog }
import ./contracts { Tower }
import ./ledger { Year }
import ./money { Loss, Total }

// A CSV row for each storm, in date order. `years` are those that were run from `catalog`.
pub fn ledger_csv(catalog: Catalog, tower: Tower, years: [Year]) -> Text {
  var out = csv.Writer.for_people(',', line_ending: :lf)
  for name in ["year", "day", "storm", "damage", "owner", "insurer", "reinsurer"] {
    out.write_cell(name)
  }

  for layer in tower.layers { out.write_cell("layer {layer.name}") }
  out.end_row()

  for y, season in catalog.seasons {
    for s, storm in season.storms {
      entry = years[y].entries[s]
      for cell in ["{storm.year}", "{storm.day}", storm.name] { out.write_cell(cell) }
      for amount in columns(entry.loss) { out.write_cell("{amount}") }
      for payment in entry.payments { out.write_cell("{payment}") }
      out.end_row()
    }
  }

  out.take_text()
}

fn columns(loss: Loss) -> [Total; 4] { [loss.damage, loss.owner, loss.insurer, loss.reinsurer] }
