import ./width

// JIS X 0201's katakana and punctuation, and their full-width forms in JIS X 0208.
const half_width: Str = "｡｢｣､･ｦｧｨｩｪｫｬｭｮｯｰｱｲｳｴｵｶｷｸｹｺｻｼｽｾｿﾀﾁﾂﾃﾄﾅﾆﾇﾈﾉﾊﾋﾌﾍﾎﾏﾐﾑﾒﾓﾔﾕﾖﾗﾘﾙﾚﾛﾜﾝﾞﾟ"
const full_width: Str = "。「」、・ヲァィゥェォャュョッーアイウエオカキクケコサシスセソタチツテトナニヌネノハヒフヘホマミムメモヤユヨラリルレロワン゛゜"

// Returns pairs of a half-width character and its full-width form.
fn width_pairs() -> List<(Text, Text)> {
  (halves, fulls) = (half_width.char_list(), full_width.char_list())
  var pairs = List<(Text, Text)>()
  for at, half in halves { pairs.push(("{half}", "{fulls[at]}")) }
  for code in 0x21..=0x7e { pairs.push(("{char_at(code)}", "{char_at(code + 0xfee0)}")) }
  pairs
}

fn char_at(code: Int) -> Char { Char.of(u32(code)) else panic("{code} isn't a character") }

test "the width of its characters never changes how a name reads" {
  pairs = width_pairs()
  for (half, full) in pairs {
    for (next_half, next_full) in pairs {
      key = reading_key(half + next_half)
      expect reading_key(full + next_full) == key
      expect reading_key(full + next_half) == key
      expect reading_key(half + next_full) == key
    }
  }
}

test "a name that's allowed never changes the name in front of it" {
  for code in 0..=0x10ffff {
    first = Char.of(u32(code)) else continue
    if unicode.category(first) is :unassigned | :private_use { continue }
    name = "{first}町"
    if not is_valid_name(name) { continue }

    // ハ takes either voicing mark, and any other mark is sorted ahead of U+0345.
    for region in ["ハ", "α\u{345}"] {
      expect reading_key(region + name) == reading_key(region) + reading_key(name)
    }
  }
}

// The first and last code of each run of characters that have an empty glyph in more than one of
// the DejaVu fonts. Unicode has no property for this.
const inkless: List<(Int, Int)> = [
  (0x20, 0x20),
  (0xa0, 0xa0),
  (0x34f, 0x34f),
  (0x2000, 0x200f),
  (0x2028, 0x202f),
  (0x205f, 0x2064),
  (0x206a, 0x206f),
  (0x2800, 0x2800),
  (0xfb37, 0xfb37),
  (0xfb3d, 0xfb3d),
  (0xfb3f, 0xfb3f),
  (0xfb42, 0xfb42),
  (0xfb45, 0xfb45),
  (0xfe00, 0xfe0f),
  (0xfeff, 0xfeff),
  (0xfff9, 0xfffc),
]

test "what a real font draws as nothing can't leave a gap in a name, or hide a shared one" {
  for (first, last) in inkless {
    for code in first..=last {
      name = "森{char_at(code)}町"
      is_harmless = width.cells(name) == 4 and reading_key(name) == reading_key("森町")
      expect is_harmless or not is_valid_name(name)
    }
  }
}
