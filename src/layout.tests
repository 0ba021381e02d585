fn entries_at(intensity: Intensity, texts: [Str]) -> List<Entry> {
  texts.map(text => Entry { place: text.size, text, intensity, change: :unchanged, towns: [] })
}

// Returns each page's lines, with ＿ for a full-width space.
fn drawn(entries: [Entry], width: Int, height: Int) -> List<List<Text>> {
  pages = lay_out(entries, Screen { width, height }).pages
  pages.map(page => page.lines.map(line => line.text.replace("\u{3000}", "＿")))
}

test "a line is filled to its last cell, and not one more" {
  entries = entries_at(:seven, ["輪島市", "志賀町"])
  expect drawn(entries, 24, 2) == [["震度７＿＿輪島市＿志賀町"]]
  expect drawn(entries, 23, 2) == [["震度７＿＿輪島市", "＿＿＿＿＿志賀町"]]
}

test "half-width characters leave more room" {
  expect drawn(entries_at(:four, ["ﾆｾｺ町", "蘭越町"]), 23, 1) == [["震度４＿＿ﾆｾｺ町＿蘭越町"]]
}

test "each intensity starts a line, and they share pages" {
  entries = entries_at(:seven, ["輪島市"]) + entries_at(:six_upper, ["七尾市"])
  expect drawn(entries, 80, 2) == [["震度７＿＿輪島市", "震度６強＿七尾市"]]
}

test "a heading is repeated on the next page" {
  expect drawn(entries_at(:six_upper, ["七尾市", "珠洲市", "穴水町"]), 16, 2)
    == [["震度６強＿七尾市", "＿＿＿＿＿珠洲市"], ["震度６強＿穴水町"]]
}

test "a name that can't fit is refused, and not cut" {
  expect drawn(entries_at(:one, ["津市", "輪島市"]), 15, 9) fails :too_narrow(9)
}

test "a screen has to have a size, however large" {
  size = each(0, -1, Int.min_value())
  expect drawn([], size, 1) fails :empty_screen
  expect drawn([], 40, size) fails :empty_screen
  expect drawn(entries_at(:one, ["津市"]), Int.max_value(), Int.max_value()) == [["震度１＿＿津市"]]
}

test "headings and gaps are as wide as the layout counts them" {
  expect cells(heading(each(Intensity.all))) == margin_cells
  expect cells(heading(none)) == margin_cells
  expect cells(blank_margin) == margin_cells and cells(gap) == gap_cells
}

expect drawn([], 40, 2).is_empty()

fn closed(entries: [Entry], count: Size, strongest: Intensity?, height: Int) -> List<List<Line>> {
  screen = Screen { width: 40, height }
  var made = lay_out(entries, screen)
  close(edit made, count, strongest, screen)
  made.pages.map(page => page.lines)
}

test "a closing line comes straight after the names, with no margin even if it starts a page" {
  entries = entries_at(:four, ["津市"])
  names = Line { text: "震度４\u{3000}\u{3000}津市", intensity: :four, entries }
  closing = Line {
    text: "ほか3市区町村\u{3000}震度４以下",
    intensity: :four,
    entries: [],
    left_out: 3,
  }

  expect closed(entries, 3, :four, 2) == [[names, closing]]
  expect closed(entries, 3, :four, 1) == [[names], [closing]]
}

expect closed([], 5, none, 2)[0][0].text == "ほか5市区町村\u{3000}取り消し"

test "a closing line words an intensity as its heading does" {
  intensity = each(Intensity.all)
  expect closing_phrase(intensity) == heading(intensity).trim_suffix(gap) + "以下"
}

test "the longest closing line is as wide as the layout counts it" {
  count = each(1, 9, 10, 99, 100, 1880)
  expect cells(closed([], count, :five_upper, 2)[0][0].text) == closing_width(count)
}
