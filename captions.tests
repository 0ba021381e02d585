import ./src/hierarchy { Place }
import ./src/reports { Intensity }

const wajima = 111
const suzu = 112
const noto = 113
const kanazawa = 121
const komatsu = 122
const fuchu_tokyo = 21
const chofu = 22
const fuchu_hiroshima = 31

fn sample_atlas() -> Atlas {
  Atlas.new([
    Place { code: 1, parent: none, name: "石川県" },
    Place { code: 11, parent: 1, name: "石川県能登地方" },
    Place { code: wajima, parent: 11, name: "輪島市" },
    Place { code: suzu, parent: 11, name: "珠洲市" },
    Place { code: noto, parent: 11, name: "能登町" },
    Place { code: 12, parent: 1, name: "石川県加賀" },
    Place { code: kanazawa, parent: 12, name: "金沢市" },
    Place { code: komatsu, parent: 12, name: "小松市" },
    Place { code: 2, parent: none, name: "東京都" },
    Place { code: fuchu_tokyo, parent: 2, name: "府中市" },
    Place { code: chofu, parent: 2, name: "調布市" },
    Place { code: 3, parent: none, name: "広島県" },
    Place { code: fuchu_hiroshima, parent: 3, name: "府中市" },
  ])
}

// Each report's id is its town's code.
fn at(intensity: Intensity, towns: [Int]) -> List<Report> {
  towns.map(town => Report { id: town, town, intensity })
}

// Returns all the lines, with ＿ for a full-width space.
fn drawn(bulletin: Bulletin) -> List<Text> {
  bulletin.pages.flat_map(page => page.lines.map(line => line.text.replace("\u{3000}", "＿")))
}

fn captions(reports: [Report], width: Int = 40, corrections: [Correction] = []) -> List<Text> {
  drawn(compose(sample_atlas(), reports, corrections, Screen { width, height: 9 }, none))
}

test "the strongest come first, and equals are in the atlas's order" {
  reports = at(:five_lower, [chofu, wajima]) + at(:seven, [komatsu]) + at(:five_upper, [suzu])
  expect captions(reports) == ["震度７＿＿小松市", "震度５強＿珠洲市", "震度５弱＿輪島市＿調布市"]
}

test "the largest region whose towns all agree replaces them" {
  expect captions(at(:four, [wajima, suzu, noto, kanazawa])) == ["震度４＿＿石川県能登地方＿金沢市"]
  expect captions(at(:four, [wajima, suzu, noto, kanazawa, komatsu])) == ["震度４＿＿石川県"]
}

test "a town that hasn't reported keeps its region's name off the screen" {
  expect captions(at(:four, [wajima, suzu])) == ["震度４＿＿輪島市＿珠洲市"]
}

test "lower and upper are different intensities" {
  expect captions(at(:six_lower, [kanazawa]) + at(:six_upper, [komatsu]))
    == ["震度６強＿小松市", "震度６弱＿金沢市"]
}

test "a correction can split a region or complete it" {
  weaker = [Correction { report: komatsu, intensity: :three }]
  expect captions(at(:four, [kanazawa, komatsu]), corrections: weaker)
    == ["震度４＿＿金沢市", "震度３＿＿小松市"]
  expect captions(at(:three, [kanazawa]) + at(:four, [komatsu]), corrections: weaker)
    == ["震度３＿＿石川県加賀"]
}

test "a region whose name doesn't fit is shown by its towns" {
  expect captions(at(:two, [wajima, suzu, noto]), 24) == ["震度２＿＿石川県能登地方"]
  expect captions(at(:two, [wajima, suzu, noto]), 23)
    == ["震度２＿＿輪島市", "＿＿＿＿＿珠洲市", "＿＿＿＿＿能登町"]
}

test "a shared name is told apart even if the other town hasn't reported" {
  expect captions(at(:three, [fuchu_hiroshima])) == ["震度３＿＿広島県府中市"]
  expect captions(at(:three, [fuchu_hiroshima]), 21) fails :too_narrow(fuchu_hiroshima)
}

test "a report for a whole region is refused" {
  expect captions(at(:three, [11])) fails :unknown_town(11)
}

expect captions([]).is_empty()

// Returns the last of a series of bulletins, where each is given the one before it.
fn last_bulletin(rounds: [List<Report>], width: Int = 40) -> Bulletin {
  var previous: Bulletin? = none
  for reports in rounds {
    previous = compose(sample_atlas(), reports, [], Screen { width, height: 9 }, previous)
  }

  previous else panic("there's at least one round")
}

test "towns that are new, stronger or weaker are marked, and a withdrawn one comes last" {
  first = at(:four, [wajima, suzu, noto, chofu])
  second = at(:seven, [wajima]) + at(:four, [suzu, kanazawa]) + at(:one, [noto])
  expect drawn(last_bulletin([first, second]))
    == ["震度７＿＿↑輪島市", "震度４＿＿珠洲市＿＋金沢市", "震度１＿＿↓能登町", "取り消し＿調布市"]
}

test "marks and withdrawals last for one bulletin" {
  second = at(:seven, [wajima])
  expect drawn(last_bulletin([at(:four, [wajima, suzu]), second, second])) == ["震度７＿＿輪島市"]
}

test "a town that comes back after its withdrawal is new" {
  expect drawn(last_bulletin([at(:four, [suzu]), [], at(:four, [suzu])])) == ["震度４＿＿＋珠洲市"]
}

test "everything is new after an empty bulletin" {
  expect drawn(last_bulletin([[], at(:four, [kanazawa, komatsu])])) == ["震度４＿＿＋石川県加賀"]
}

test "a region has its towns' mark if they agree, and a mark of its own if they don't" {
  both = at(:four, [kanazawa, komatsu])
  expect drawn(last_bulletin([both, both])) == ["震度４＿＿石川県加賀"]
  expect drawn(last_bulletin([at(:one, [kanazawa]) + at(:two, [komatsu]), both]))
    == ["震度４＿＿↑石川県加賀"]
  expect drawn(last_bulletin([at(:four, [kanazawa]), both])) == ["震度４＿＿＊石川県加賀"]
}

test "a region is shown by its contents if only some of its towns fell" {
  rest = at(:four, [wajima, suzu, noto, komatsu])
  expect drawn(last_bulletin([at(:seven, [kanazawa]) + rest, at(:four, [kanazawa]) + rest], 60))
    == ["震度４＿＿石川県能登地方＿↓金沢市＿小松市"]
}

test "a region whose towns all fell is named, however far each fell" {
  first = at(:seven, [kanazawa]) + at(:four, [komatsu])
  expect drawn(last_bulletin([first, at(:two, [kanazawa, komatsu])])) == ["震度２＿＿↓石川県加賀"]
}

test "a withdrawn region is listed by its towns" {
  expect drawn(last_bulletin([at(:four, [kanazawa, komatsu]), []])) == ["取り消し＿金沢市＿小松市"]
}

test "a mark takes two cells" {
  rounds: List<List<Report>> = [[], at(:four, [kanazawa, komatsu])]
  expect drawn(last_bulletin(rounds, 22)) == ["震度４＿＿＋石川県加賀"]
  expect drawn(last_bulletin(rounds, 21)) == ["震度４＿＿＋金沢市", "＿＿＿＿＿＋小松市"]
  expect last_bulletin(rounds, 17) fails :too_narrow(kanazawa)
}

test "a previous bulletin with a town that the atlas lacks is refused" {
  previous = last_bulletin([at(:four, [suzu])])
  expect compose(
    Atlas.new([]),
    [],
    [],
    Screen { width: 40, height: 2 },
    previous,
  ) fails :unknown_previous_town(suzu)
}

test "the safe width is just enough for the longest town with a mark" {
  rounds: List<List<Report>> = [[], at(:four, [fuchu_hiroshima])]
  expect safe_width(sample_atlas()) == 24
  expect drawn(last_bulletin(rounds, 24)) == ["震度４＿＿＋広島県府中市"]
  expect last_bulletin(rounds, 23) fails :too_narrow(fuchu_hiroshima)
}

test "a town that's too long for the screen does no harm while its region stands for it" {
  expect captions(at(:three, [fuchu_tokyo, chofu]), 16) == ["震度３＿＿東京都"]
  expect captions(at(:three, [fuchu_tokyo]), 16) fails :too_narrow(fuchu_tokyo)
}

test "a town that's too long for the screen is refused once a fall splits its region" {
  first = last_bulletin([at(:four, [chofu])], 20)
  reports = at(:three, [fuchu_tokyo, chofu])
  screen = Screen { width: 20, height: 9 }
  expect compose(sample_atlas(), reports, [], screen, first) fails :too_narrow(fuchu_tokyo)
}

test "regrouping for another screen marks nothing" {
  reports = at(:two, [wajima, suzu, noto])
  (wide, narrow) = (last_bulletin([reports], 24), last_bulletin([reports], 23))
  expect drawn(wide) != drawn(narrow)
  expect compose(sample_atlas(), reports, [], Screen { width: 23, height: 9 }, wide) == narrow
  expect compose(sample_atlas(), reports, [], Screen { width: 24, height: 9 }, narrow) == wide
}

test "a town that the atlas lacks does no harm if the previous bulletin withdrew it" {
  previous = last_bulletin([at(:four, [suzu]), []])
  expect compose(Atlas.new([]), [], [], Screen { width: 40, height: 2 }, previous).pages.is_empty()
}

test "a town that a previous bulletin has twice is compared with the stronger" {
  (weak, strong) = (last_bulletin([at(:one, [suzu])]), last_bulletin([at(:four, [suzu])]))
  previous = Bulletin { pages: each(weak.pages + strong.pages, strong.pages + weak.pages) }
  screen = Screen { width: 40, height: 2 }
  expect drawn(compose(sample_atlas(), at(:two, [suzu]), [], screen, previous))
    == ["震度２＿＿↓珠洲市"]
}

// Makes a bulletin on 40 cells by 2 lines.
fn limited(reports: [Report], limits: Limits, previous: Bulletin? = none) -> Bulletin {
  compose(sample_atlas(), reports, [], Screen { width: 40, height: 2 }, previous, limits)
}

const from_four = Limits { lowest: :four }

test "a town below the lowest intensity isn't shown, so it's new later and is never withdrawn" {
  reports = at(:four, [wajima]) + at(:three, [suzu])
  first = limited(reports + at(:three, [chofu]), from_four)
  expect drawn(first) == ["震度４＿＿輪島市"]
  expect drawn(limited(reports, Limits {}, first)) == ["震度４＿＿輪島市", "震度３＿＿＋珠洲市"]
}

test "a town that falls below the lowest intensity is shown once more, and can be withdrawn later" {
  lowered = limited(at(:two, [suzu]), from_four, last_bulletin([at(:four, [suzu])]))
  expect drawn(lowered) == ["震度２＿＿↓珠洲市"]
  empty = limited(at(:two, [suzu]), from_four, lowered)
  expect empty.pages.is_empty()
  withdrawn = limited([], from_four, empty)
  expect drawn(withdrawn) == ["取り消し＿珠洲市"]
  expect limited([], from_four, withdrawn) == Bulletin { pages: [] }
}

test "a change that viewers never saw doesn't count" {
  unseen = limited(at(:three, [wajima, suzu]), from_four, last_bulletin([at(:one, [wajima, suzu])]))
  expect drawn(limited(at(:two, [wajima]) + at(:one, [suzu]), Limits {}, unseen))
    == ["震度２＿＿↑輪島市", "震度１＿＿珠洲市"]
}

test "a region is named only if all its towns are due" {
  both = at(:two, [kanazawa, komatsu])
  expect drawn(limited(both, from_four, last_bulletin([at(:four, [kanazawa])])))
    == ["震度２＿＿↓金沢市"]
  expect drawn(limited(both, from_four, last_bulletin([at(:four, [kanazawa, komatsu])])))
    == ["震度２＿＿↓石川県加賀"]
}

test "a town that isn't due can't make a screen too narrow" {
  reports = at(:four, [suzu]) + at(:three, [fuchu_hiroshima])
  screen = Screen { width: 16, height: 2 }
  expect drawn(compose(sample_atlas(), reports, [], screen, none, from_four))
    == ["震度４＿＿珠洲市"]
}

test "a told town that the atlas lacks is refused, though the previous bulletin didn't show it" {
  previous = limited(at(:one, [suzu]), from_four, last_bulletin([at(:one, [suzu])]))
  screen = Screen { width: 40, height: 2 }
  expect compose(Atlas.new([]), [], [], screen, previous) fails :unknown_previous_town(suzu)
}

test "a false 7 is taken back, even if that leaves room for no other name" {
  rest = at(:six_upper, [suzu]) + at(:four, [chofu])
  previous = limited(at(:seven, [wajima]) + rest, Limits { pages: 1 })
  expect drawn(limited(rest, Limits { pages: 1 }, previous))
    == ["取り消し＿輪島市", "ほか2市区町村＿震度６強以下"]
  expect drawn(limited(at(:one, [wajima]) + rest, Limits { pages: 1 }, previous))
    == ["震度１＿＿↓輪島市", "ほか2市区町村＿震度６強以下"]
}

test "a withdrawn 3 waits for stronger shaking, and isn't lost" {
  reports =
    at(:seven, [wajima]) + at(:six_upper, [suzu]) + at(:six_lower, [noto]) + at(:four, [komatsu])
  full = limited(reports, Limits { pages: 2 }, last_bulletin([at(:three, [chofu])]))
  expect drawn(full)[2..] == ["震度６弱＿＋能登町", "ほか1市区町村＿震度４以下"]
  expect drawn(limited(reports, Limits { lowest: :seven }, full))
    == ["震度７＿＿輪島市", "取り消し＿調布市"]
}

test "choosing stops at the first name that doesn't fit, though a later one would" {
  previous = last_bulletin([at(:four, [noto]) + at(:three, [chofu, komatsu])])
  reports =
    at(:seven, [wajima]) + at(:four, [suzu]) + at(:two, [noto, kanazawa]) + at(:one, [chofu])
  expect drawn(limited(reports, Limits { pages: 2 }, previous)) == [
    "震度７＿＿＋輪島市", "震度４＿＿＋珠洲市", "震度２＿＿↓能登町", "ほか2市区町村＿震度２以下",
  ]
}

test "a region's one overstated town gets room before stronger places, and the rest wait" {
  previous = last_bulletin([at(:four, [komatsu])])
  reports =
    at(:seven, [wajima]) + at(:four, [suzu]) + at(:three, [noto]) + at(:two, [kanazawa, komatsu])
  expect drawn(limited(reports + at(:one, [chofu]), Limits { pages: 2 }, previous))[2..]
    == ["震度２＿＿↓小松市", "ほか3市区町村＿震度３以下"]
}

test "a region whose towns all fell has the weight of the heaviest, and is kept whole" {
  (heavy, light) = each((kanazawa, komatsu), (komatsu, kanazawa))
  previous = last_bulletin([at(:five_lower, [heavy]) + at(:three, [light])])
  reports =
    at(:seven, [wajima]) + at(:six_upper, [suzu]) + at(:four, [noto]) + at(:two, [heavy, light])
  expect drawn(limited(reports + at(:one, [chofu]), Limits { pages: 2 }, previous))[2..]
    == ["震度２＿＿↓石川県加賀", "ほか2市区町村＿震度４以下"]
}

test "a closing line has its count and intensity as data, and no other line has a count" {
  reports = at(:seven, [wajima]) + at(:four, [kanazawa, komatsu]) + at(:one, [chofu])
  lines = limited(reports, Limits { pages: 1 }).pages[0].lines
  expect lines.map(line => (line.left_out, line.intensity)) == [(none, :seven), (3, :four)]
}

test "a closing line counts withdrawn towns only if no others were left out" {
  reports = at(:four, [wajima])
  previous = last_bulletin([reports + at(:three, [suzu, noto, kanazawa, komatsu, chofu])])
  expect drawn(limited(reports, Limits { pages: 1 }, previous))[1] == "ほか5市区町村＿取り消し"
  expect drawn(limited(reports + at(:one, [suzu]), Limits { pages: 1 }, previous))[1]
    == "ほか1市区町村＿震度１以下"
}

test "a due town makes a screen too narrow, even if the page limit would leave it out" {
  atlas = Atlas.new([
    Place { code: 1, parent: none, name: "津市" },
    Place { code: 2, parent: none, name: "関市" },
    Place { code: 3, parent: none, name: "長".repeat(16) },
  ])
  reports = at(:seven, [1]) + at(:four, [2]) + at(:one, [3])
  screen = Screen { width: 40, height: 2 }
  expect compose(atlas, reports, [], screen, none, Limits { pages: 1 }) fails :too_narrow(3)
}

test "a bad page limit is refused whatever the reports, even bad ones" {
  reports = each(at(:four, []), at(:four, [suzu]), at(:four, [999]))
  expect limited(reports, Limits { pages: 0 }) fails :limit_too_low
}

test "a page limit and a screen can be as large as an Int" {
  screen = Screen { width: Int.max_value(), height: Int.max_value() }
  limits = Limits { pages: Int.max_value() }
  expect drawn(compose(sample_atlas(), at(:four, [suzu]), [], screen, none, limits))
    == ["震度４＿＿珠洲市"]
}

test "a ward that has its city in its name airs under just that name" {
  atlas = Atlas.new([
    Place { code: 1, parent: none, name: "千葉県" },
    Place { code: 2, parent: 1, name: "千葉市" },
    Place { code: 3, parent: 2, name: "千葉市緑区" },
    Place { code: 4, parent: none, name: "神奈川県" },
    Place { code: 5, parent: 4, name: "横浜市" },
    Place { code: 6, parent: 5, name: "横浜市緑区" },
  ])
  expect drawn(compose(atlas, at(:four, [3, 6]), [], Screen { width: 40, height: 2 }, none))
    == ["震度４＿＿千葉市緑区＿横浜市緑区"]
}
