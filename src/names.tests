// JIS X 0201's katakana and punctuation, and their full-width forms in JIS X 0208.
const half_width: Str = "｡｢｣､･ｦｧｨｩｪｫｬｭｮｯｰｱｲｳｴｵｶｷｸｹｺｻｼｽｾｿﾀﾁﾂﾃﾄﾅﾆﾇﾈﾉﾊﾋﾌﾍﾎﾏﾐﾑﾒﾓﾔﾕﾖﾗﾘﾙﾚﾛﾜﾝﾞﾟ"
const full_width: Str = "。「」、・ヲァィゥェォャュョッーアイウエオカキクケコサシスセソタチツテトナニヌネノハヒフヘホマミムメモヤユヨラリルレロワン゛゜"

// Returns pairs of a half-width character and its full-width form.
fn width_pairs() -> List<(Text, Text)> {
  (halves, fulls) = (half_width.char_list(), full_width.char_list())
  var pairs = List<(Text, Text)>()
  for at, half in halves { pairs.push(("{half}", "{fulls[at]}")) }
  for code in 0x21..=0x7e { pairs.push(("{char_at(code)}", "{char_at(code + 0xfee0)}")) }
  pairs
}

fn char_at(code: Int) -> Char { Char.of(u32(code)) else panic("{code} isn't a character") }

test "the width of its characters never changes how a name reads" {
  pairs = width_pairs()
  for (half, full) in pairs {
    for (next_half, next_full) in pairs {
      key = reading_key(half + next_half)
      expect reading_key(full + next_full) == key
      expect reading_key(full + next_half) == key
      expect reading_key(half + next_full) == key
    }
  }
}

test "a name that's allowed never changes the name in front of it" {
  for code in 0..=0x10ffff {
    first = Char.of(u32(code)) else continue
    if unicode.category(first) is :unassigned | :private_use { continue }
    name = "{first}町"
    if not is_valid_name(name) { continue }

    // ハ takes either voicing mark, and any other mark is sorted ahead of U+0345.
    for region in ["ハ", "α\u{345}"] {
      expect reading_key(region + name) == reading_key(region) + reading_key(name)
    }
  }
}
