// Measures text in the cells of a Japanese caption font.

// Returns the number of cells that a text takes, where a full-width character takes two.
export fn cells(text: Str) -> Size {
  claim result == cells_of(text)

  var total = 0
  for c in text.chars {
    invariant total + cells_of(_rest) == cells_of(text)

    total += char_cells(Int(c))
  }

  total
}

// What the claims mean by a text's width.
pub spec fn cells_of(text: [u8]) -> Int { utf8_chars(text).sum(code => cells_of_char(code)) }

spec fn cells_of_char(code: Int) -> Int {
  is_half_width = 0x20 <= code <= 0x7e or 0xff61 <= code <= 0xff9f
  is_combining = 0x300 <= code <= 0x36f or 0x3099 <= code <= 0x309a
  is_selector = 0xfe00 <= code <= 0xfe0f or 0xe0100 <= code <= 0xe01ef
  if is_combining or is_selector { 0 } else if is_half_width { 1 } else { 2 }
}

// A terminal gives one cell to characters such as ↑, ① and Ⅱ, but a Japanese font draws them at
// full width, as it does a broadcaster's own characters for rare kanji. So only what's known to be
// narrower counts as less than two, and a doubtful character can't make a line overflow.
table char_cells(code: Int) -> Int {
  0x20..=0x7e       => 1  // ASCII
  0xff61..=0xff9f   => 1  // Half-width katakana
  0x300..=0x36f     => 0  // Combining accents
  0x3099..=0x309a   => 0  // Combining voicing marks
  0xfe00..=0xfe0f   => 0  // Variation selectors
  0xe0100..=0xe01ef => 0  // Selectors for a form of a kanji, as in 葛城市
  else              => 2
}

pub proof fn cells_add_up(a: Str, b: Str) {
  claim cells_of(a.bytes + b.bytes) == cells_of(a) + cells_of(b)
}

pub proof fn digits_take_one_cell(digits: [u8]) {
  require every digit in digits { '0' <= digit <= '9' }
  claim cells_of(digits) == digits.size

  if digits.size > 0 { digits_take_one_cell(digits[1..]) }
}
