// Returns the places in some paths such as "東京都/府中市".
fn places_in(paths: [Str]) -> List<Place> {
  var places = List<Place>(), codes = Map<Text, Int>()
  for path in paths {
    var parent: Int? = none, prefix = ""
    for name in path.split('/') {
      prefix.add("/{name}")
      code = codes.get_or_insert(prefix, places.size)
      if code == places.size { places.push(Place { code, parent, name }) }
      parent = code
    }
  }

  places
}

fn labels(paths: [Str]) -> List<Text> { Atlas.new(places_in(paths)).areas.map(area => area.label) }

fn short_labels(paths: [Str]) -> List<Text> {
  Atlas.with_short_names(places_in(paths)).areas.map(area => area.label)
}

test "a name that only one place has is left alone" {
  expect labels(["石川県/輪島市", "石川県/珠洲市"]) == ["石川県", "輪島市", "珠洲市"]
}

test "a shared name gets its prefecture" {
  expect labels(["東京都/多摩/府中市", "広島県/備後/府中市"]) == ["東京都府中市", "広島県府中市"]
}

test "a name that's shared within a prefecture gets an inner region" {
  expect labels(["北海道/後志/泊村", "北海道/根室/泊村"]) == ["北海道", "後志泊村", "根室泊村"]
}

test "a name gets all its regions when no single one is enough" {
  expect labels(["甲県/北部/森町", "甲県/南部/森町", "乙県/北部/森町"])
    == ["甲県", "甲県北部森町", "南部森町", "乙県森町"]
}

test "regions that share a name are told apart too" {
  expect labels(["甲県/北部/一町", "甲県/北部/二町", "乙県/北部/三町"])
    == ["甲県北部", "一町", "二町", "三町"]
}

test "a region with one child may share its name" {
  expect labels(["東京都/新島/新島"]) == ["新島"]
}

test "a region that could be taken for one of its towns is never named" {
  expect labels(["大島/大島", "大島/元町"]) == ["大島大島", "元町"]
}

test "a region and a name aren't joined into another place's own name" {
  expect labels(["甲県/東/村山市", "甲県/西/村山市", "乙県/東村山市"])
    == ["甲県", "甲県東村山市", "西村山市", "乙県東村山市"]
}

test "names that only differ in how they're encoded count as shared" {
  (a, b) = each(
    ("ニセコ町", "ﾆｾｺ町"),
    ("葛城市", "葛\u{e0100}城市"),
    ("ば町", "は\u{3099}町"),
    ("ﾂｸﾊﾞ市", "ツクハ゛市"),
    ("鎌ケ谷", "鎌ヶ谷"),
    ("ケ\u{3099}町", "ヶ\u{3099}町"),
    ("平塚市", "平\u{fa10}市"),
  )
  expect labels(["甲県/{a}", "乙県/{b}"]) == ["甲県{a}", "乙県{b}"]
}

test "towns that nothing tells apart are refused" {
  expect labels(["甲県/ニセコ町", "甲県/ﾆｾｺ町"]) fails :same_name(1)
  expect labels(["甲/県森町", "甲県/森町", "乙/県森町", "乙/森町"]) fails :same_name(1)
}

test "a town whose whole address could mean another place is refused" {
  expect labels(["府中市", "広島県/府中市"]) fails :same_name(0)
  expect labels(["北海道/泊村", "北海道/根室/泊村"]) fails :same_name(1)
  expect labels(["大島", "東京都/大島/元町", "東京都/大島/岡田"]) fails :same_name(0)
  expect labels(["神奈川県/東部/緑区", "神奈川県/東部/横浜市/緑区"]) fails :same_name(2)
}

test "a region whose whole address could mean another place is never named" {
  expect labels([
    "甲県/北部/山地/一町", "甲県/北部/山地/二町", "甲県/北部/東郡/山地/三町",
    "甲県/北部/東郡/山地/四町",
  ]) == ["北部", "一町", "二町", "東郡山地", "三町", "四町"]
}

test "a name that wouldn't read as one name is refused" {
  name = each(
    "",
    " ",
    "森 町",
    "森\u{3000}町",
    "森\n町",
    "森\u{0}",
    "森\u{200b}町",
    "\u{3099}森",
    "ﾞ森",
    "゜森",
    "\u{3164}",
    "\u{2800}",
    "森\u{2800}町",
    "森\u{13441}町",
    "森\u{13442}町",
    "森\u{16fe4}町",
    "森\u{1d159}町",
    "森\u{fffc}町",
  )
  expect labels(["甲県/{name}"]) fails :bad_name(1)
}

test "a name that would look like a change is refused" {
  mark = each("＋", "+", "↑", "↓", "＊", "*")
  expect labels(["甲県/{mark}森町"]) fails :bad_name(1)
}

expect labels(["\u{e000}町"]) == ["\u{e000}町"]

test "a short name lacks one ending, and no other character" {
  expect short_labels(["輪島市", "志賀町", "白馬村", "四日市市", "大町市", "千代田区", "市川"])
    == ["輪島", "志賀", "白馬", "四日市", "大町", "千代田区", "市川"]
}

test "a short name has at least four cells of its own" {
  expect short_labels(["ABCD町", "ﾂｸﾊﾞ市"]) == ["ABCD", "ﾂｸﾊﾞ"]
  name = each("町", "津市", "ﾆｾｺ町", "葛\u{e0100}市", "ハ\u{3099}村")
  expect short_labels([name]) == [name]
  expect short_labels(["甲県/{name}", "乙県/{name}"]) == ["甲県{name}", "乙県{name}"]
}

expect short_labels(["輪島市\u{e0100}"]) == ["輪島市\u{e0100}"]

test "a region's name is never short, and stays in front of the same towns" {
  expect short_labels(["横浜市/本町村", "横浜市/緑区", "川崎市/本町村"])
    == ["横浜市", "横浜市本町", "緑区", "川崎市本町"]
}

test "towns that only their endings tell apart keep them" {
  expect short_labels(["北海道/釧路市", "北海道/釧路町", "北海道/根室市"])
    == ["北海道", "釧路市", "釧路町", "根室"]
  expect short_labels(["東京都/府中市", "広島県/府中市", "広島県/府中町"])
    == ["東京都府中", "広島県", "広島県府中市", "府中町"]
  expect short_labels(["富山県/朝日町", "山形県/朝日町", "長野県/朝日村"])
    == ["富山県朝日", "山形県朝日", "朝日村"]
}

test "towns keep their endings if the rest only differs in how it's encoded" {
  (a, b) = each(("ニセコ村", "ﾆｾｺ町"), ("鎌ケ谷市", "鎌ヶ谷町"), ("釧路市", "釧路町\u{e0100}"))
  expect short_labels([a, b]) == [a, b]
}

test "a short name is never another place's whole name" {
  expect short_labels(["能登/能登町", "能登/輪島市"]) == ["能登", "能登町", "輪島"]
  expect short_labels(["大町市", "大町"]) == ["大町市", "大町"]
  expect short_labels(["四日市市", "四日市"]) == ["四日市市", "四日市"]
}

test "a short name can't be read as a region and another town" {
  expect short_labels(["東/村山町", "東村山市"]) == ["村山", "東村山市"]
}

test "a town isn't shortened to what viewers would take for a city of wards" {
  expect short_labels(["川崎市/幸区", "川崎市/中原区", "川崎町"])
    == ["川崎市", "幸区", "中原区", "川崎町"]
}

test "a town isn't shortened to a city that's only in its wards' names" {
  expect short_labels([
    "青森県/横浜町", "青森県/むつ市", "神奈川県/横浜市西区", "神奈川県/横浜市中区",
  ]) == ["青森県", "横浜町", "むつ", "神奈川県", "横浜市西区", "横浜市中区"]
}

test "a town isn't shortened to a prefecture, even its own, or to a ward" {
  expect short_labels(["福島県/石川町", "石川県/金沢市"]) == ["石川町", "金沢"]
  expect short_labels(["富山県/富山市", "富山県/高岡市"]) == ["富山県", "富山市", "高岡"]
  expect short_labels(["長野県/中野市", "東京都/中野区"]) == ["中野市", "中野区"]
}

test "only the eight kinds of place make a short name start another, however they're encoded" {
  kind = each("都", "\u{fa26}", "道", "府", "県", "市", "区", "町", "村")
  expect short_labels(["ニセコ町", "ﾆｾｺ{kind}北"]) == ["ニセコ町", "ﾆｾｺ{kind}北"]
  expect short_labels(["小松市", "小松島市", "小松郡", "東小松{kind}北"])[..2] == ["小松", "小松島"]
}

test "a short name is judged as it's shown, and the name that it starts may have regions in front" {
  expect short_labels(["甲県/朝日町", "乙県/朝日町", "甲県/北部/朝日区"])
    == ["甲県", "甲県朝日町", "朝日区", "乙県朝日"]
  expect short_labels(["東村山市", "東/北部/村山区"]) == ["東村山市", "村山区"]
}

test "a prefecture with no other town doesn't stop its namesake from being short" {
  expect short_labels(["富山県/富山市"]) == ["富山"]
}

test "a meaning that the list lacks keeps a town's ending only once it's listed" {
  paths: List<Str> = ["鳥取県/南部町", "山梨県/南部町"]
  expect short_labels(paths) == ["鳥取県南部", "山梨県南部"]
  expect short_labels(paths + ["鳥取県南部"]) == ["鳥取県南部町", "山梨県南部", "鳥取県南部"]
}

test "a town keeps its ending if another place's name would read as its short one" {
  expect short_labels(["石川県/石川県能登/能登町", "石川県/石川県能登/輪島市"])
    == ["石川県能登", "能登町", "輪島"]
  expect short_labels(["甲県/朝日町", "乙県/朝日町", "丙県/朝日"])
    == ["甲県朝日町", "乙県朝日町", "朝日"]
}

test "a name that never goes on air doesn't stop a town from being short" {
  expect short_labels(["石川県/能登町", "石川県/石川県能登/輪島市"]) == ["石川県", "能登", "輪島"]
}

test "a town that has to keep its ending can make others keep theirs" {
  expect short_labels(["甲県/四日市市", "乙県/四日市市", "丙県/四日市"])
    == ["甲県四日市市", "乙県四日市市", "四日市"]

  paths: List<Str> = ["甲県/四日市市", "乙県/四日市市", "丙県/四日市", "丁郡/丙県四日"]
  expect short_labels(each(paths, paths.reversed())).sorted()
    == ["丙県四日", "乙県四日市市", "四日市", "甲県四日市市"]
}

test "a region with just this town doesn't stop it from being short" {
  expect short_labels(["東京都/新島/新島村"]) == ["新島"]
}

test "short names neither save a bad list of places nor spoil a good one" {
  expect short_labels(["府中市", "広島県/府中市"]) fails :same_name(0)
  expect short_labels(["甲県/輪 島市"]) fails :bad_name(1)
  expect short_labels(["府中町", "広島県/府中市"]) == ["府中町", "府中市"]
}
