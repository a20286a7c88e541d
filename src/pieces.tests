import system { FakeDisk }

fn second_column(text: Str, piece_size: Size) -> List<Text> {
  io.save("file", text)
  fold(
    io.open("file"),
    piece_size,
    List<Text>(),
    header => header.column("b"),
    (cells, column) => List.filled_by(cells.row_count, row => cells.at(row, column).utf8_lossy()),
    (edit all, take more) => all.append(more),
  )
}

with Fs, Disk, FileInfo, FileControl = FakeDisk.new()

test "every row is read once, wherever the file is cut" {
  long = "x".repeat(700)
  text = "a,b\n1,one\n2,{long}\n,\n4,four{each("", "\n")}"
  expect second_column(text, each(1, 2, 3, 5, 6, 7, 300, 9999)) == ["one", long, "", "four"]
  expect second_column(each("a,b", "a,b\n"), 4).is_empty()
}

test "a cut inside quotes is left to the plain reader" {
  text = "a,b\n1,\"x\n2,y\n3,z\"\n"
  expect second_column(text, 99) == ["x\n2,y\n3,z"]
  expect second_column(text, each(1..8)) fails cells.NeedsPlainReader {}
}

test "a file without its header, or with a stray CR at its end, is left to the plain reader" {
  expect second_column(
    each("", "\na,b", "a,c", "b,b", "b\n", "a,b\r", "a,b\n1,2\r"),
    99,
  ) fails cells.NeedsPlainReader {}
}
