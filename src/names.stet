// Chooses a name for each place that a viewer can't take for another place.

import unicode
import ./bulletin { Change }
import ./hierarchy { Node }

// Returns true if the name reads as one name. A space would make it look like two places, and a
// control character could break its line. Private-use characters are how broadcasters write rare
// kanji, so those are allowed.
pub fn is_valid_name(name: Str) -> Bool {
  chars = name.char_list()
  first = chars.first() else return false
  if unicode.char_width(first) == 0 or starts_with_accent(name) or looks_marked(name) {
    return false
  }

  chars.all(c => is_visible(c) or is_variation_selector(c))
}

// An accent or a voicing mark would read as part of the name in front, even if it has its own cell.
fn starts_with_accent(name: Str) -> Bool {
  reading_key(name).char_list().first() is some(first)
    and unicode.category(first) is :nonspacing_mark | :spacing_mark | :enclosing_mark
}

fn looks_marked(name: Str) -> Bool {
  key = reading_key(name)
  Change.all.any(change => {
    mark = bulletin.mark(change)
    not mark.is_empty() and key.starts_with(reading_key(mark))
  })
}

fn is_visible(c: Char) -> Bool {
  is_drawn = unicode.is_printable(c) or unicode.category(c) is :private_use
  is_drawn and not c.is_space() and not unicode.is_default_ignorable(c) and not is_blank(c)
}

// Unicode counts these as letters, marks or symbols, but they're drawn as nothing: the empty
// Braille pattern, the stand-in for an object, two hieroglyphic blanks, the Khitan filler and the
// null notehead.
fn is_blank(c: Char) -> Bool {
  Int(c) is 0x2800 | 0xfffc | 0x13441 | 0x13442 | 0x16fe4 | 0x1d159
}

fn is_variation_selector(c: Char) -> Bool { Int(c) is 0xfe00..=0xfe0f | 0xe0100..=0xe01ef }

// Returns a key that's the same for names that a viewer would read as the same, such as ニセコ町
// and ﾆｾｺ町, or 鎌ケ谷市 and 鎌ヶ谷市. The key of valid names joined together is their keys joined.
pub fn reading_key(name: Str) -> Text {
  var plain = ""
  for c in name.chars {
    if not is_variation_selector(c) { plain.push_char(usual_form(c)) }
  }

  unicode.nfkd(plain)
}

// These are the forms that normalizing doesn't bring together. It puts a space before a full-width
// voicing mark, but not before a half-width one.
fn usual_form(c: Char) -> Char {
  match c {
    'ヶ' => 'ケ'
    '゛' => '\u{3099}'
    '゜' => '\u{309a}'
    else => c
  }
}

// Whether a key is the keys of some of these names, in their order.
spec fn is_spelled_by(key: [u8], names: [Text]) -> Bool {
  claim not result or key.is_empty() or any name in names {
    reading_key(name).size > 0 and key.ends_with(reading_key(name))
  }

  name = names.last() else return key.is_empty()
  (others, last) = (names[..names.size - 1], reading_key(name))
  is_spelled_by(key, others)
    or (key.ends_with(last) and is_spelled_by(key[..key.size - last.size], others))
}

// Whether a text reads as a name after those of any of its regions, since people leave some out.
pub spec fn reads_as(text: Str, name: Str, outer_names: [Text]) -> Bool {
  (key, last) = (reading_key(text), reading_key(name))
  key.bytes.ends_with(last) and is_spelled_by(key.bytes[..key.size - last.size], outer_names)
}

fn could_mean(text: Str, node: Node) -> Bool {
  claim result == reads_as(text, node.name, node.outer_names)

  key = reading_key(text)
  front = key.bytes.strip_suffix(reading_key(node.name)) else return false

  // Whether the regions so far can spell the beginning of `front` that has each size.
  var spelled = List.filled_by(front.size + 1, size => size == 0)
  for done, outer_name in node.outer_names {
    invariant spelled.size == front.size + 1 and every size, is_spelled in spelled {
      is_spelled == is_spelled_by(front[..size], node.outer_names[..done])
    }

    outer = reading_key(outer_name)
    spelled = List.filled_by(front.size + 1, size => {
      spelled[size] or (front[..size].ends_with(outer) and spelled[size - outer.size])
    })
  }

  spelled[front.size]
}

// Finds the places that a text could mean, without trying them all. Any way of writing a place is
// its name alone, or ends in one of its regions and its name.
pub type Glossary { pub readonly nodes: [Node], by_name: Index, by_region_and_name: Index }
  claim points_into(@by_name, @nodes) and points_into(@by_region_and_name, @nodes)
  claim every at, node in @nodes { is_indexed(at, node, @by_name, @by_region_and_name) }

// The positions in `nodes` for each key.
type Index = Map<List<u8>, List<Size>>

spec fn points_into(index: Index, nodes: [Node]) -> Bool {
  every _, listed in index {
    every at in listed { at < nodes.size }
  }
}

spec fn lists(index: Index, key: [u8], at: Int) -> Bool {
  index.get(key) is some(listed) and any each in listed { each == at }
}

spec fn is_indexed(at: Int, node: Node, by_name: Index, by_region_and_name: Index) -> Bool {
  name = reading_key(node.name).bytes
  lists(by_name, name, at) and every outer_name in node.outer_names {
    lists(by_region_and_name, reading_key(outer_name).bytes + name, at)
  }
}

pub fn Glossary.new(nodes: [Node]) -> Glossary {
  claim result.nodes == nodes

  var by_name = Index(), by_region_and_name = Index()
  for at, node in nodes {
    invariant every done, earlier in nodes[..at] {
      is_indexed(done, earlier, by_name, by_region_and_name)
    }

    name = reading_key(node.name)
    add(edit by_name, name, at)
    spec before = by_region_and_name
    for count, outer_name in node.outer_names {
      invariant is_kept(before, by_region_and_name)
      invariant every done in node.outer_names[..count] {
        lists(by_region_and_name, reading_key(done).bytes + name.bytes, at)
      }

      add(edit by_region_and_name, reading_key(outer_name) + name, at)
    }
  }

  Glossary { nodes, by_name, by_region_and_name }
}

spec fn is_kept(before: Index, after: Index) -> Bool {
  every key, listed in before {
    every at in listed { lists(after, key, at) }
  }
}

// A place is listed once, even if several of its regions have the same name.
fn add(edit index: Index, key: [u8], at: Size) {
  claim lists(index, key, at) and is_kept(old index, index)

  edit listed = index.get_or_insert(key, [])
  if listed.last() != at { listed.push(at) }
}

// Whether a text could mean a place with other towns than these. A region with just one child has
// that child's towns, so the two can share a name.
pub spec fn Glossary.is_misleading(self, text: Str, towns: [Int]) -> Bool {
  any node in @nodes {
    node.towns != towns and reads_as(text, node.name, node.outer_names)
  }
}

pub fn Glossary.could_mislead(self, text: Str, towns: [Int]) -> Bool {
  claim result == @is_misleading(text, towns)

  key = reading_key(text)
  if @has_rival(@by_name, key, text, towns) { return true }
  for start in 0..key.size {
    invariant every done in 0..start {
      not @has_rival(@by_region_and_name, key.bytes[done..], text, towns)
    }

    if @has_rival(@by_region_and_name, key.bytes[start..], text, towns) { return true }
  }

  // The lookups above tried every place that the text could mean.
  prove every at, node in @nodes {
    node.towns == towns or not reads_as(text, node.name, node.outer_names)
  } by {
    is_found(text, at, node, @by_name, @by_region_and_name)
  }

  false
}

// A text that reads as a place is one of its keys, or ends in one.
proof fn is_found(text: Str, at: Int, node: Node, by_name: Index, by_region_and_name: Index) {
  require is_indexed(at, node, by_name, by_region_and_name)

  spec key = reading_key(text).bytes
  claim if reads_as(text, node.name, node.outer_names) {
    lists(by_name, key, at)
      or any start in 0..key.size { lists(by_region_and_name, key[start..], at) }
  }
}

fn Glossary.has_rival(self, index: Index, key: [u8], text: Str, towns: [Int]) -> Bool {
  proved require points_into(index, @nodes)

  listed = index.get(key) else return false
  listed.any(at => @nodes[at].towns != towns and could_mean(text, @nodes[at]))
}

// Whether a text could mean the place with this code, which has other towns than these.
pub spec fn Glossary.is_rival(self, code: Int, text: Str, towns: [Int]) -> Bool {
  any node in @nodes {
    node.code == code and node.towns != towns and reads_as(text, node.name, node.outer_names)
  }
}

// Returns the codes of the places that make a text misleading, some perhaps more than once. There
// may be very many, so `could_mislead` doesn't use this.
pub fn Glossary.rivals(self, text: Str, towns: [Int]) -> List<Int> {
  claim every code in result { @is_rival(code, text, towns) }
  claim every node in @nodes {
    node.towns == towns or not reads_as(text, node.name, node.outer_names) or result.has(node.code)
  }

  key = reading_key(text)
  var codes = @rivals_in(@by_name, key, text, towns)
  for start in 0..key.size {
    invariant every at, node in @nodes {
      is_listed = lists(@by_name, key, at)
        or any done in 0..start { lists(@by_region_and_name, key.bytes[done..], at) }
      if is_listed and node.towns != towns and reads_as(text, node.name, node.outer_names) {
        codes.has(node.code)
      }
    }

    codes.append(@rivals_in(@by_region_and_name, key.bytes[start..], text, towns))
  }

  // The lookups above tried every place that the text could mean.
  prove every at, node in @nodes {
    node.towns == towns or not reads_as(text, node.name, node.outer_names) or codes.has(node.code)
  } by {
    is_found(text, at, node, @by_name, @by_region_and_name)
  }

  codes
}

fn Glossary.rivals_in(self, index: Index, key: [u8], text: Str, towns: [Int]) -> List<Int> {
  proved require points_into(index, @nodes)
  claim every code in result { @is_rival(code, text, towns) }
  claim every at, node in @nodes {
    if lists(index, key, at)
        and node.towns != towns
        and reads_as(text, node.name, node.outer_names) {
      result.has(node.code)
    }
  }

  listed = index.get(key) else return []
  listed
    .filter(at => @nodes[at].towns != towns and could_mean(text, @nodes[at]))
    .map(at => @nodes[at].code)
}

// A name after the names of all its regions.
pub spec fn address_of(name: [u8], outer_names: [Text]) -> [u8] {
  outer_names.flat_map(outer_name => outer_name.bytes) + name
}

// Whether a text is a whole name, after the whole names of none, one or all of its regions.
pub spec fn is_form_of(text: [u8], name: [u8], outer_names: [Text]) -> Bool {
  text == name
    or (any outer_name in outer_names { text == outer_name.bytes + name })
    or text == address_of(name, outer_names)
}

// Returns the first way of writing a place that couldn't mean any other.
pub fn Glossary.clear_name(self, node: Node) -> Text? {
  claim if result is some(text) {
    is_form_of(text, node.name, node.outer_names) and not @is_misleading(text, node.towns)
  }

  claim result is not none or any address: Text {
    address.bytes == address_of(node.name, node.outer_names) and @is_misleading(address, node.towns)
  }

  for text in ways_to_write(node) {
    if not @could_mislead(text, node.towns) { return text }
  }

  none
}

// Returns a place's name after those of all its regions, as in an address.
fn full_name(node: Node) -> Text {
  claim result.bytes == address_of(node.name, node.outer_names)

  node.outer_names.join("") + node.name
}

// The best way comes first. Outer regions are tried before inner ones, since viewers everywhere
// know where a prefecture is.
fn ways_to_write(node: Node) -> List<Text> {
  claim every text in result { is_form_of(text, node.name, node.outer_names) }
  claim any text in result { text.bytes == address_of(node.name, node.outer_names) }

  var ways: List<Text> = [node.name]
  for outer_name in node.outer_names { ways.push(outer_name + node.name) }
  ways.push(full_name(node))
  ways
}
