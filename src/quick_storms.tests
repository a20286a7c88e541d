import io
import random
import system { FakeDisk }
import ./helpers/catalogs { Whole, storms_in }
import ./helpers/csv_files { draw_file, spoil, storms_header }
import ./helpers/portfolios { draw_portfolio }
import ./input

fn harmful_storms(found: Catalog, portfolio: Portfolio) -> List<Whole> {
  storms_in(found).map(storm => {
    var track = copy storm.track, labels = List.filled(storm.track.size, u32(0))
    portfolio.survey.keep_harmful(edit track, edit labels)
    Whole { ..storm, track }
  })
}

test "the quick reader takes the files that the plain one does, and finds the same storms" (
  seed: u32,
) with Fs, Disk, FileInfo, FileControl = FakeDisk.new() {
  var rng = random.new(seed), rows = List<List<Text>>()
  portfolio = draw_portfolio(edit rng)
  for _ in 0..rng.below(20) {
    n = rng.below(30)
    for _ in 0..1 + rng.below(8) {
      rows.push([
        "{["T", "a storm with a rather long name, no. "[..31]][n % 2]}{n}",
        "{1 + n % 5}",
        "{1 + n % 3}",
        (rng.float() * 20.0 - 8.0).to_fixed(rng.below(8)),
        (rng.float() * 20.0 - 8.0).to_fixed(rng.below(8)),
        (rng.float() * 200.0).to_fixed(rng.below(3)),
        (1.0 + rng.float() * 60.0).to_fixed(1),
      ])
    }
  }

  if rng.below(2) == 0 { spoil(edit rows, edit rng) }
  text = draw_file(storms_header, rows, edit rng)
  io.save("storms", text)
  piece_size = 1 + rng.below(3000)
  expected = input.read_storms(text, 5) catch _ {
    expect read(io.open("storms"), 5, portfolio, piece_size) fails NeedsPlainReader {}
    return
  }

  expect storms_in(read(io.open("storms"), 5, portfolio, piece_size))
    == harmful_storms(expected, portfolio)
}
