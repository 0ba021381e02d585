// A slow, plain model of what each place is called, for rule 4 and "Names" in NOTES.md, and "Short
// names" in README.md. It uses only the library's types, and none of its code.

import ../../src/hierarchy { Place }

pub data Country {
  places: List<Place>,
  // The towns that are shown without their endings.
  short_towns: List<Int> = [],
}

// The hierarchy.

pub fn Country.place(self, code: Int) -> Place {
  @places.first_where(place => place.code == code) else panic("no place {code}")
}

pub fn Country.children_of(self, parent: Int?) -> List<Int> {
  @places.filter(place => place.parent == parent).map(place => place.code)
}

// Innermost first.
pub fn Country.regions_around(self, code: Int) -> List<Int> {
  parent = @place(code).parent else return []
  var regions = @regions_around(parent)
  regions.insert(0, parent)
  regions
}

pub fn Country.towns(self) -> List<Int> {
  @places.map(place => place.code).filter(code => not @places.any(other => other.parent == code))
}

pub fn Country.towns_in(self, code: Int) -> List<Int> {
  @towns().filter(town => town == code or @regions_around(town).has(code)).sorted()
}

// What a viewer could take a label for.

// What a viewer reads each odd form in the generated names as. They're replaced in this order.
const readings: List<(Text, Text)> = [
  ("\u{e0100}", ""),
  ("\u{fe00}", ""),
  ("\u{fa10}", "塚"),
  ("\u{fa26}", "都"),
  ("ﾆｾｺ", "ニセコ"),
  ("Ａ", "A"),
  ("ハ\u{3099}", "バ"),
  ("ハ゛", "バ"),
  ("ﾊﾞ", "バ"),
  ("e\u{301}", "\u{e9}"),
  ("ヶ", "ケ"),
  ("ｹ", "ケ"),
  ("ケ\u{3099}", "ゲ"),
]

pub fn reading(text: Str) -> Text {
  var plain: Text = text
  for (form, usual) in readings { plain = plain.replace(form, usual) }
  plain
}

// A place's name after each choice of its regions, since people leave any of them out.
pub fn Country.spellings_of(self, code: Int) -> List<Text> {
  var addresses: List<Text> = [@place(code).name]
  for region in @regions_around(code) {
    addresses.append(addresses.map(inner => @place(region).name + inner))
  }

  addresses
}

// Returns the places that a viewer could take a label for.
pub fn Country.meanings_of(self, label: Str) -> List<Place> {
  wanted = reading(label)
  namesakes = @places.filter(place => wanted.ends_with(reading(place.name)))
  namesakes.filter(place => @spellings_of(place.code).any(form => reading(form) == wanted))
}

// Returns the short towns that a viewer could take a label for.
pub fn Country.short_meanings_of(self, label: Str) -> List<Place> {
  @short_towns.map(town => @place(town)).filter(town => {
    @spellings_of(town.code).any(form => reading(without_last(form)) == reading(label))
  })
}

// Whole names.

fn Country.address(self, code: Int) -> Text {
  @regions_around(code).reversed().map(region => @place(region).name).join("") + @place(code).name
}

// A place's name alone, then after each of its regions from the outermost, and then after them all.
fn Country.forms_of(self, code: Int) -> List<Text> {
  name = @place(code).name
  var forms = @regions_around(code).reversed().map(region => @place(region).name + name)
  forms.insert(0, name)
  forms.push(@address(code))
  forms
}

// Returns none for a region that's never named, or a town that can't be.
fn Country.whole_label_of(self, code: Int) -> Text? {
  if @children_of(code).size == 1 { return none }
  for form in @forms_of(code) {
    if @meanings_of(form).all(other => @towns_in(other.code) == @towns_in(code)) { return form }
  }

  none
}

// Short names.

// Leaves a last 市, 町 or 村 off each town that has four cells without it, except where a name
// could then mean two places.
pub fn Country.shorten_names(edit self) {
  @short_towns = @towns().filter(town => {
    name = @place(town).name
    label = @whole_label_of(town) else panic("town {town} has no label")
    guesses = ["", "市", "町", "村"].flat_map(ending => @meanings_of(without_last(label) + ending))
    name.char_list().last() is some('市' | '町' | '村')
      and cells(without_last(name)) >= 4
      and guesses.all(guess => @towns_in(guess.code) == [town])
      and not @starts_another_name(without_last(label), town)
  })

  loop {
    mistaken = @places.flat_map(place => {
      label = @label_of(place.code) else return List<Place>()
      @short_meanings_of(label).filter(town => @towns_in(place.code) != [town.code])
    })

    if mistaken.is_empty() { return }
    @short_towns.retain(code => not mistaken.any(town => town.code == code))
  }
}

// Whether a town's short label and a kind of place start some way of writing other towns' place.
fn Country.starts_another_name(self, label: Str, town: Int) -> Bool {
  starts = "都道府県市区町村".char_list().map(kind => reading("{label}{kind}"))
  @places.any(place => {
    forms = @spellings_of(place.code).map(form => reading(form))
    forms.any(form => starts.any(start => form.starts_with(start)))
      and @towns_in(place.code) != [town]
  })
}

pub fn without_last(text: Str) -> Text {
  chars = text.char_list()
  chars[..chars.size - 1].map(c => "{c}").join("")
}

// Names as they're shown.

pub fn Country.shown_name(self, code: Int) -> Text {
  name = @place(code).name
  if @short_towns.has(code) { without_last(name) } else { name }
}

pub fn Country.label_of(self, code: Int) -> Text? {
  label = try @whole_label_of(code)
  if @short_towns.has(code) { without_last(label) } else { label }
}

pub fn cells(text: Str) -> Int {
  text.char_list().sum(c => match c {
    '\u{301}' | '\u{3099}' | '\u{fe00}' | '\u{e0100}' => 0
    ' '..='~' | 'ｦ'..='ﾟ' => 1
    else => 2
  })
}

// The width of a line with the longest town and a mark.
pub fn Country.safe_width(self) -> Int {
  labels = @towns().filter_map(town => @label_of(town))
  12 + (labels.map(label => cells(label)).max() else panic("there's at least one town"))
}
