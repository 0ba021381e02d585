// Chooses a name for each place that a viewer can't take for another place.

import unicode
import ./bulletin { Change }
import ./hierarchy { Node }

// Returns true if the name reads as one name. A space would make it look like two places, and a
// control character could break its line. Private-use characters are how broadcasters write rare
// kanji, so those are allowed.
pub fn is_valid_name(name: Str) -> Bool {
  chars = name.char_list()
  first = chars.first() else return false
  if unicode.char_width(first) == 0 or starts_with_accent(name) or looks_marked(name) {
    return false
  }

  chars.all(c => is_visible(c) or is_variation_selector(c))
}

// An accent or a voicing mark would read as part of the name in front, even if it has its own cell.
fn starts_with_accent(name: Str) -> Bool {
  reading_key(name).char_list().first() is some(first)
    and unicode.category(first) is :nonspacing_mark | :spacing_mark | :enclosing_mark
}

fn looks_marked(name: Str) -> Bool {
  key = reading_key(name)
  Change.all.any(change => {
    mark = bulletin.mark(change)
    not mark.is_empty() and key.starts_with(reading_key(mark))
  })
}

fn is_visible(c: Char) -> Bool {
  is_drawn = unicode.is_printable(c) or unicode.category(c) is :private_use
  is_drawn and not c.is_space() and not unicode.is_default_ignorable(c) and not is_blank(c)
}

// Unicode counts these as letters, marks or symbols, but they're drawn as nothing: the empty
// Braille pattern, two hieroglyphic blanks, the Khitan filler and the null notehead.
fn is_blank(c: Char) -> Bool { Int(c) is 0x2800 | 0x13441 | 0x13442 | 0x16fe4 | 0x1d159 }

fn is_variation_selector(c: Char) -> Bool { Int(c) is 0xfe00..=0xfe0f | 0xe0100..=0xe01ef }

// Returns a key that's the same for names that a viewer would read as the same, such as ニセコ町
// and ﾆｾｺ町, or 鎌ケ谷市 and 鎌ヶ谷市. The key of valid names joined together is their keys joined.
pub fn reading_key(name: Str) -> Text {
  var plain = ""
  for c in name.chars {
    if not is_variation_selector(c) { plain.push_char(usual_form(c)) }
  }

  unicode.nfkd(plain)
}

// These are the forms that normalizing doesn't bring together. It puts a space before a full-width
// voicing mark, but not before a half-width one.
fn usual_form(c: Char) -> Char {
  match c {
    'ヶ' => 'ケ'
    '゛' => '\u{3099}'
    '゜' => '\u{309a}'
    else => c
  }
}

// Which ground a text could refer to. A region with just one child is the same ground as that
// child, so the two can share a name.
type Meaning = only(Ground) | several

// Two places in a tree have the same towns exactly when they have the same first town and as many.
data Ground { first_town: Int, town_count: Size }

// What each way of writing each place could mean.
pub type Glossary { meanings: Map<Text, Meaning> }

pub fn Glossary.new(nodes: [Node]) -> Glossary {
  proved require every node in nodes { node.towns.size >= 1 }

  var meanings = Map<Text, Meaning>()
  for node in nodes {
    first_town = node.towns.first() else panic("every place has a town")
    meaning = Meaning.only(Ground { first_town, town_count: node.towns.size })
    for text in ways_to_write(node) {
      edit known = meanings.get_or_insert(reading_key(text), meaning)
      if known != meaning { known = :several }
    }
  }

  Glossary { meanings }
}

// Whether a text is a whole name, after the whole names of none, one or all of its regions.
pub spec fn is_form_of(text: [u8], name: [u8], outer_names: [Text]) -> Bool {
  text == name
    or (any outer_name in outer_names { text == outer_name.bytes + name })
    or text == outer_names.flat_map(outer_name => outer_name.bytes) + name
}

// Returns the first way of writing a place that couldn't be a way of writing any other.
pub fn Glossary.clear_name(self, node: Node) -> Text? {
  claim if result is some(text) { is_form_of(text, node.name, node.outer_names) }

  for text in ways_to_write(node) {
    if @meanings.get(reading_key(text)) is some(:only(_)) { return text }
  }

  none
}

// Returns a place's name after those of all its regions, as in an address.
pub fn full_name(node: Node) -> Text {
  claim result.bytes == node.outer_names.flat_map(outer_name => outer_name.bytes) + node.name.bytes

  node.outer_names.join("") + node.name
}

// The best way comes first. Outer regions are tried before inner ones, since viewers everywhere
// know where a prefecture is.
fn ways_to_write(node: Node) -> List<Text> {
  claim every text in result { is_form_of(text, node.name, node.outer_names) }

  var ways: List<Text> = [node.name]
  for outer_name in node.outer_names { ways.push(outer_name + node.name) }
  ways.push(full_name(node))
  ways
}
