import unicode

test "full-width characters take two cells, and half-width ones take one" {
  expect cells("") == 0
  expect cells("輪島市") == 6
  expect cells("南アルプス市") == 12
  expect cells("ﾆｾｺ町") == 5
  expect cells("ﾂｸﾊﾞ") == 4
  expect cells("A1Ａ１") == 6
  expect cells("𠮷田") == 4
}

test "what a Japanese font draws at full width takes two cells" {
  expect cells(each("↑", "↓", "※", "①", "Ⅱ", "\u{3000}", "\u{e000}")) == 2
}

test "a voicing mark or a variation selector takes no cell of its own" {
  expect cells("つくは\u{3099}市") == cells("つくば市")
  expect cells("葛\u{e0100}城市") == 6
}

test "no character takes fewer cells than Unicode gives it" {
  for code in 0..=0x10ffff {
    c = Char.of(u32(code)) else continue
    expect char_cells(code) >= unicode.char_width(c)
  }
}
