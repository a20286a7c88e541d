import io
import random
import system { FakeDisk }
import ./helpers/csv_files { draw_file, policies_header, sites_header, spoil }
import ./input

with Fs, Disk, FileInfo, FileControl = FakeDisk.new()

// Some share their first eight bytes, and some are the start of others.
fn name_of(n: Int) -> Text { "{["A", "Account ", "Àccount no. "[..12]][n % 3]}{n}" }

test "the quick reader takes the policies that the plain one does, and finds the same" (seed: u32) {
  var rng = random.new(seed)
  var rows = List<List<Text>>.filled_by(rng.below(60), n => {
    [name_of(n), "{rng.below(10.pow(1 + rng.below(18)))}", "{rng.below(1000)}"]
  })

  rng.shuffle(edit rows)
  if rng.below(2) == 0 { spoil(edit rows, edit rng) }
  text = draw_file(policies_header, rows, edit rng)
  io.save("policies", text)
  piece_size = 1 + rng.below(1000)
  expected = input.read_policies(text) catch _ {
    expect read_policies(io.open("policies"), piece_size) fails NeedsPlainReader {}
    return
  }

  expect read_policies(io.open("policies"), piece_size) == Accounts.of(expected)
}

test "the quick reader takes the sites that the plain one does, and finds the same" (seed: u32) {
  var rng = random.new(seed)
  accounts = Names.of(List.filled_by(20, n => name_of(n)))
  curves = Names.of(["wood", "reinforced concrete"])
  prefix = ["S", "a site with a long name "[..23]][rng.below(2)]
  var rows = List<List<Text>>.filled_by(rng.below(80), n => {
    [
      "{prefix}{n}",
      name_of(rng.below(20)),
      (rng.float() * 180.0 - 90.0).to_fixed(rng.below(8)),
      (rng.float() * 540.0 - 180.0).to_fixed(rng.below(8)),
      "{rng.below(10.pow(1 + rng.below(18)))}",
      curves.text(rng.below(2)),
    ]
  })

  if rng.below(3) == 0 { rng.shuffle(edit rows) }
  if rng.below(2) == 0 { spoil(edit rows, edit rng) }
  text = draw_file(sites_header, rows, edit rng)
  io.save("sites", text)
  piece_size = 1 + rng.below(2000)
  expected = input.read_sites(text, accounts, curves) catch _ {
    expect read_sites(io.open("sites"), accounts, curves, piece_size) fails NeedsPlainReader {}
    return
  }

  expect read_sites(io.open("sites"), accounts, curves, piece_size).by_block == expected.by_block
}

test "a site that's listed twice is noticed, in the same piece or another" {
  listed: List<Str> = ["a", each("b", "c"), "c", each("a", "c")]
  io.save("sites", sites_header + listed.map(name => "\n{name},x,0,0,1,x").join(""))
  known = Names.of(["x"])
  expect read_sites(io.open("sites"), known, known, each(1, 30, 999)) fails NeedsPlainReader {}
}
