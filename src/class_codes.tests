test "a pasted code may have any kind of space in it or around it" {
  for code in 0..=0x3000 {
    if not Char(code).is_space() { continue }
    expect tidy("{Char(code)}K7QM{Char(code)}2X9D{Char(code)}") == "K7QM-2X9D"
  }
}

test "a pasted code may have a word processor's dash for its hyphen" {
  expect tidy("K7QM{each("\u{2010}", "\u{2011}", "\u{2013}", "\u{2014}")}2X9D") == "K7QM-2X9D"
}
