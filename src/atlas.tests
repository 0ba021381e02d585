// Returns the labels for the places in some paths such as "東京都/府中市".
fn labels(paths: [Str]) -> List<Text> {
  var places = List<Place>(), codes = Map<Text, Int>()
  for path in paths {
    var parent: Int? = none, prefix = ""
    for name in path.split('/') {
      prefix.add("/{name}")
      code = codes.get_or_insert(prefix, places.size)
      if code == places.size { places.push(Place { code, parent, name }) }
      parent = code
    }
  }

  Atlas.new(places).areas.map(area => area.label)
}

test "a name that only one place has is left alone" {
  expect labels(["石川県/輪島市", "石川県/珠洲市"]) == ["石川県", "輪島市", "珠洲市"]
}

test "a shared name gets its prefecture" {
  expect labels(["東京都/多摩/府中市", "広島県/備後/府中市"]) == ["東京都府中市", "広島県府中市"]
}

test "a name that's shared within a prefecture gets an inner region" {
  expect labels(["北海道/後志/泊村", "北海道/根室/泊村"]) == ["北海道", "後志泊村", "根室泊村"]
}

test "a name gets all its regions when no single one is enough" {
  expect labels(["甲県/北部/森町", "甲県/南部/森町", "乙県/北部/森町"])
    == ["甲県", "甲県北部森町", "南部森町", "乙県森町"]
}

test "regions that share a name are told apart too" {
  expect labels(["甲県/北部/一町", "甲県/北部/二町", "乙県/北部/三町"])
    == ["甲県北部", "一町", "二町", "三町"]
}

test "a region with one child may share its name" {
  expect labels(["東京都/新島/新島"]) == ["新島"]
}

test "a region that could be taken for one of its towns is never named" {
  expect labels(["大島/大島", "大島/元町"]) == ["大島大島", "元町"]
}

test "a region and a name aren't joined into another place's own name" {
  expect labels(["甲県/東/村山市", "甲県/西/村山市", "乙県/東村山市"])
    == ["甲県", "甲県東村山市", "西村山市", "乙県東村山市"]
}

test "names that only differ in how they're encoded count as shared" {
  (a, b) = each(
    ("ニセコ町", "ﾆｾｺ町"),
    ("葛城市", "葛\u{e0100}城市"),
    ("ば町", "は\u{3099}町"),
    ("ﾂｸﾊﾞ市", "ツクハ゛市"),
    ("鎌ケ谷", "鎌ヶ谷"),
    ("ケ\u{3099}町", "ヶ\u{3099}町"),
    ("平塚市", "平\u{fa10}市"),
  )
  expect labels(["甲県/{a}", "乙県/{b}"]) == ["甲県{a}", "乙県{b}"]
}

test "towns that nothing tells apart are refused" {
  expect labels(["甲県/ニセコ町", "甲県/ﾆｾｺ町"]) fails :same_name(1)
  expect labels(["甲/県森町", "甲県/森町", "乙/県森町", "乙/森町"]) fails :same_name(1)
}

test "a town whose whole address could mean another place is refused" {
  expect labels(["府中市", "広島県/府中市"]) fails :same_name(0)
  expect labels(["北海道/泊村", "北海道/根室/泊村"]) fails :same_name(1)
  expect labels(["大島", "東京都/大島/元町", "東京都/大島/岡田"]) fails :same_name(0)
  expect labels(["神奈川県/東部/緑区", "神奈川県/東部/横浜市/緑区"]) fails :same_name(2)
}

test "a region whose whole address could mean another place is never named" {
  expect labels([
    "甲県/北部/山地/一町", "甲県/北部/山地/二町", "甲県/北部/東郡/山地/三町",
    "甲県/北部/東郡/山地/四町",
  ]) == ["北部", "一町", "二町", "東郡山地", "三町", "四町"]
}

test "a name that wouldn't read as one name is refused" {
  name = each(
    "",
    " ",
    "森 町",
    "森\u{3000}町",
    "森\n町",
    "森\u{0}",
    "森\u{200b}町",
    "\u{3099}森",
    "ﾞ森",
    "゜森",
    "\u{3164}",
    "\u{2800}",
    "森\u{2800}町",
    "森\u{13441}町",
    "森\u{13442}町",
    "森\u{16fe4}町",
    "森\u{1d159}町",
    "森\u{fffc}町",
  )
  expect labels(["甲県/{name}"]) fails :bad_name(1)
}

test "a name that would look like a change is refused" {
  mark = each("＋", "+", "↑", "↓", "＊", "*")
  expect labels(["甲県/{mark}森町"]) fails :bad_name(1)
}

expect labels(["\u{e000}町"]) == ["\u{e000}町"]
