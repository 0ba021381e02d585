// `roots_of` reads a name one character at a time.
test "no character reads as a kind of place along with something else" {
  for code in 0..=0x10ffff {
    character = Char.of(u32(code)) else continue
    key = names.reading_key("{character}")
    expect kinds.has(key) or not kinds.any(kind => key.contains(kind))
  }
}

expect roots_of("横浜市中区") == ["横浜", "横浜市中"]
expect roots_of("町田市") == ["", "町田"]
