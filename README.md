# Earthquake Caption Pages

A library for C that condenses local shaking reports into television caption pages. It puts the
strongest first, names a region where all its towns agree, tells apart towns that share a name, and
marks what has changed since viewers were last told. It can keep a bulletin to a few pages, and
show towns by short names.

    震度７　　↑輪島市　志賀町
    震度６強　七尾市　珠洲市　穴水町
    震度６弱　中能登町　＋能登町
    震度５強　羽咋市　富山県西部

| Mark | The place |
|-|-|
| ＋ | was never shown, or was last shown as withdrawn |
| ↑ ↓ | is stronger or weaker than it was last shown |
| ＊ | is a region whose towns didn't all change in the same way, and none of which fell |
| under 取り消し | is a town that was shown, and has no report left. These come last |

If only some of a region's towns fell, its contents are shown instead, so that those have ↓.

## Build it and try it

    stet release captions.stet --lib c -o out
    cc -O2 -iquote out hosts/c/caption.c out/libcaptions.a -pthread -o out/caption
    out/caption demo/places.txt 40 4 < demo/feed.txt

That prints two bulletins for a made-up earthquake, on pages of 40 cells by 4 lines.

## Call it

Make an atlas of places at start-up, and call `captions_compose` for each bulletin. All text is
UTF-8. out/captions.h describes every type and failure, and hosts/c/caption.c is a fuller caller,
with corrections and a previous bulletin.

```c
#include <stdio.h>
#include "captions.h"

#define NAME(text) {.data = text, .size = sizeof text - 1}

static int refused(captions_Text why) {
  fprintf(stderr, "%.*s\n", (int)why.size, why.data);
  captions_drop_Text(&why);
  return 1;
}

int main(void) {
  captions_Place places[] = {
      {.code = 17, .name = NAME("石川県")},
      {.code = 17204, .parent = {true, 17}, .name = NAME("輪島市")},
      {.code = 17205, .parent = {true, 17}, .name = NAME("珠洲市")},
  };
  captions_AtlasOrPlaceProblem atlas = captions_Atlas_new((captions_PlaceSlice){places, 3});
  if (atlas.kind != captions_AtlasOrPlaceProblem_ok) return refused(captions_explain_place(&atlas.failed));

  captions_Report reports[] = {{.id = 1, .town = 17204, .intensity = captions_Intensity_seven}};
  captions_Screen screen = {.width = 32, .height = 2};
  captions_Limits limits = {.lowest = {true, captions_Intensity_three}, .pages = {true, 4}};
  captions_BulletinOrProblem made =
      captions_compose(&atlas.ok, (captions_ReportSlice){reports, 1}, (captions_CorrectionSlice){NULL, 0},
                       &screen, (captions_BulletinOrNone){.is_some = false}, &limits);
  captions_drop_Atlas(&atlas.ok);
  if (made.kind != captions_BulletinOrProblem_ok) return refused(captions_explain(&made.failed));

  for (size_t p = 0; p < made.ok.pages.size; p++) {
    captions_LineList lines = made.ok.pages.data[p].lines;
    for (size_t i = 0; i < lines.size; i++) printf("%.*s\n", (int)lines.data[i].text.size, lines.data[i].text.data);
  }
  captions_drop_Bulletin(&made.ok);
}
```

- List every town in the atlas. A region is named when all the towns that the atlas gives it agree.
- Put the city in a ward's name, as in 千葉市緑区. A shared 緑区 would go on air as 千葉県緑区.
- Give intensities by their constants, such as `captions_Intensity_seven`. Those count from 0, so a
  plain 7 would go on air as 震度６強.
- Check your width against `captions_safe_width` at start-up. On a narrower screen, a bulletin fails
  if it has a due town that doesn't fit, even one that the page limit would leave out.
- Pass all of an earthquake's reports and corrections each time, and as `previous` the bulletin that
  last went on air, even if it had no pages. Pass it whole, since its `remembered` has what earlier
  bulletins said. The library keeps nothing between calls.
- Draw each line's `text`. To colour or style its names, use its `entries`, which have each name's
  place, intensity, change and towns, and measure them with `captions_cells`.
- Text that isn't UTF-8, an intensity that's out of range or a lack of memory aborts the process,
  unless the call is inside `captions_TRY`.

Loading 1,880 towns and making two bulletins from 4,700 reports takes the small caller about 15 ms,
with or without a page limit. Short names add about as much again.

## Keep it short

Give each bulletin a lowest intensity, a page limit, both or neither, in `captions_Limits`. The
example above has both, and `{0}` is neither. Don't drop reports to shorten a bulletin, since their
towns would air as withdrawn.

- **`lowest`** keeps weaker towns off the screen, unless they're *overstated*: viewers were last
  told of stronger shaking there than it now has, or it has no report left. A town is *due* if it's
  overstated, or has a report and isn't below `lowest`. Only due towns are shown.
- **`pages`** is the most pages. If the due names don't all fit, they get room heaviest first, until
  one doesn't fit. A name's *weight* is the strongest intensity that any of its towns has now, or
  was last shown with. At equal weight, those with an overstated town come first, so a withdrawal
  may be the only name in a bulletin. The chosen names are shown in the usual order. A closing
  line counts the due towns that have a report and were left out, and gives their strongest
  intensity. If only withdrawn towns were left out, it counts those, as in ほか5市区町村　取り消し.

In the small caller's feed, `lowest INTENSITY` and `pages COUNT` hold until they're changed, and `-`
as the value lifts one.

    (printf 'lowest 5-\npages 1\n'; sed '/^air/q' demo/feed.txt) | out/caption demo/places.txt 40 4

    [bulletin 1, page 1 of 1]
    震度７　　志賀町
    震度６強　七尾市　輪島市　珠洲市　穴水町
    震度６弱　中能登町
    ほか17市区町村　震度５強以下

**An overstated town can wait for as long as heavier names fill the limit, and meanwhile a withdrawn
one is counted only if nothing else is left out.** It stays due, so raise or lift the limit to air it.

Only a closing line has `left_out.is_some`. Its count is `left_out.value`, and its `intensity` is the
one that it gives, or none for 取り消し. It has no `entries`.

Whatever the reports, a page limit is refused if it allows fewer than two lines in all, or if the
screen is narrower than 26 cells plus the digits in the atlas's count of towns. That's 30 for a whole
country, and `captions_safe_width` doesn't include it.

## Short names

To show towns without a last 市, 町 or 村, make the atlas with `captions_Atlas_with_short_names` in
place of `captions_Atlas_new`. It takes the same places, and accepts the same lists. The small caller
takes `short` after the height.

    (echo 'pages 2'; sed '/^air/q' demo/feed.txt) | out/caption demo/places.txt 32 2 short

    [bulletin 1, page 1 of 2]
    震度７　　志賀
    震度６強　七尾　輪島　珠洲　穴水
    [bulletin 1, page 2 of 2]
    震度６弱　中能登
    ほか20市区町村　震度５強以下

A town is written the same way in every bulletin, and keeps any region in front, as in 富山県朝日.
Lines, the page limit and `captions_safe_width` go by the names as they're shown. A name still means
one place only, so some stay as they are without the setting:

| These stay whole | As in |
|-|-|
| Regions | 相模原市, if it's a region of wards |
| Towns with less than four cells before the ending | 津市 |
| Towns whose short name could mean another place | 釧路市 and 釧路町, or 川崎町 if there's a 川崎市 |
| Towns whose short name, with 都, 道, 府, 県, 市, 区, 町 or 村 after it, starts another place's name | 富山市 in 富山県, 中野市 if there's a 中野区, or 横浜町 if there's a 横浜市中区 |
| Towns that another name would then read as | the demo's 能登町, for its region 石川県能登 |

**A list can't show every meaning.** 東北町 still becomes 東北, and a shared 南部町 can become
鳥取県南部, though both read as much larger areas. To keep such a town's ending, list a place of that
name, 東北 or 鳥取県南部, that never reports. Put it in no region, since it counts as a town, and would
keep its region's name off the screen.

## What's proved, and what's only tested

Proved, for every bulletin that's returned:
- Of the names that are shown, those with stronger shaking come first. A page limit can leave out a
  stronger town to show an overstated one.
- No due name is left out while a lighter one is shown. Nor is an overstated town left out for a
  name of the same weight that has no overstated town.
- A name stands for exactly the towns that your list of places puts inside it, at any depth. Each
  of them reported the intensity that's shown, as its strongest report after corrections.
- Only due towns are shown, and none twice. One with no report left can only be shown as withdrawn,
  by its own name. Every due town is shown unless there's a closing line.
- There are never more pages than the limit.
- A closing line comes last, and only if a page limit left out a due town. Its count and intensity
  are right, in both its text and its fields. It counts withdrawn towns only if no others were left
  out.
- A bulletin passes on what viewers were last told of each town: what it shows, or else what the
  previous one passed on. So an overstated town that's left out stays due.
- A name is marked as the table above says, judged town by town against what the previous bulletin
  passed on. What hasn't changed has no mark, and nor has anything in a first bulletin.
- Whenever a town is shown with weaker shaking than viewers were last told, the name that stands for
  it has ↓.
- After its mark, a name is the whole name that you gave the place, with the names of none, one or
  all of its regions in front. With short names, a town's may lack its last 市, 町 or 村.
- A name means one place only. No other place in your list reads the same, whichever of its regions
  you put in front of it. Places with just the same towns, such as a region and its only town, count
  as one.
- Each line but the closing one is a margin and whole names, so no name is cut, and each name is
  under its own intensity's heading on the same page.
- Every line fits the width, the closing one too, and every page the height. NOTES.md says how cells
  are counted.

Proved, about short names:
- The same lists are accepted as without them, and the others are refused for the same reasons.
- Only a town's name is shortened, only by a last 市, 町 or 村, and only if at least four cells of its
  own name remain.
- A short name doesn't read as another place, even with 市, 町 or 村 after it.
- Nor does it read as all that comes before a 都, 道, 府, 県, 市, 区, 町 or 村 in the name of a listed
  place with other towns, whichever of that place's regions you put in front.
- No other place's name reads as a town that was shortened, as 石川県能登 would for a short 能登町.
- A town that's long enough is always shortened, unless that would break one of those three rules.

Proved, about what's refused:
- These are always refused. On a screen at least `captions_safe_width` wide and one line high,
  anything else gets a bulletin.
  - Two different reports with the same id.
  - A correction that has no report.
  - An intensity for something that isn't a town in the atlas, in the previous bulletin or in a
    report that hasn't been withdrawn.
  - A page limit with too few lines or cells, as "Keep it short" says.
- The safe width is just what the atlas's longest town needs with a mark.
- On any screen, a failure names a real fault. A screen is called too narrow only for a town that
  is due, and that doesn't fit with its mark.
- A list of places is refused if it isn't a tree or has a bad name. Otherwise it's refused only if
  a town's whole address could mean another place.

It's also proved that making an atlas or a bulletin always ends, and can't panic unless memory runs
out. The proofs start once C's arguments have been read, and they trust Stet's own libraries.

Only tested, by examples and against a plain model on random earthquakes, screens and atlases:
- Which characters read alike, as ﾆｾｺ and ニセコ do, and which region goes in front of a shared name.
- Places with the same intensity are in the order of your hierarchy.
- The largest region that fits is used, even for towns that wouldn't fit by themselves, unless it
  has just one child or no unambiguous name, or only some of its towns fell.
- Lines and pages are filled.
- With no page limit, short names give the same places in the same order as whole ones.
- How many names get room under a page limit, that other ties go by the usual order, and that all
  are shown if they fit.
- The wording of the headings and of a closing line's intensities, and the characters of the marks.
  It's proved that no two of a kind are the same.

Which names are bad is only tested, and a character that's blank in your font may get through.

test/hosts.sh runs the C caller on the demo and a whole country, with and without limits and short
names, and on bad or damaged input. It runs the C example above too. It needs cc and python3, and
checks memory if there's valgrind.
