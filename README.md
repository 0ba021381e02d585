# Earthquake Caption Pages

Minutes after an earthquake, a Japanese broadcaster has more local shaking reports than its screen
can hold. This library condenses them into a *bulletin* of a few caption pages, for a graphics
program that's written in C. It puts the strongest shaking first, names a region where all its towns
agree, tells apart towns that share a name, and marks what has changed since viewers were last told.
Receiving the reports and going on air stay with your program.

## Try it

These commands build the library, which is written in Stet, and a small caller that stands in for
the graphics program.

    stet release captions.stet --lib c -o out
    cc -O2 -iquote out hosts/c/caption.c out/libcaptions.a -pthread -o out/caption

You run the caller as `out/caption PLACES WIDTH HEIGHT [short] < FEED`. The width is in cells, of
which a full-width character takes two, and the height is in lines. This makes two bulletins:

```sh
cat > out/places.txt <<END
17 - 石川県
17204 17 輪島市
17205 17 珠洲市
17384 17 志賀町
16 - 富山県
16202 16 高岡市
16205 16 氷見市
END

out/caption out/places.txt 40 4 <<END
report 1 17204 6+
report 2 17384 7
report 3 16202 5+
report 4 16205 5+
air
correct 1 7
withdraw 2
report 5 17205 6+
air
END
```
```text
[bulletin 1, page 1 of 1]
震度７　　志賀町
震度６強　輪島市
震度５強　富山県
[bulletin 2, page 1 of 1]
震度７　　↑輪島市
震度６強　＋珠洲市
震度５強　富山県
取り消し　志賀町
```

For a larger earthquake, run `out/caption demo/places.txt 40 4 < demo/feed.txt`, which prints
[demo/expected.txt](demo/expected.txt).

### The places and the feed

Each line of the places is `CODE PARENT NAME`. The code is any number of your own, and the parent is
the code of the region that the place is in, or `-` for none. A place is a *region* if it's another's
parent, and otherwise it's a *town*. Places with the same intensity are shown region by region, in
the order that you list them.

| A line of the feed | What it does |
|-|-|
| `report ID TOWN INTENSITY` | Adds a station's report, for the town with that code |
| `correct ID INTENSITY` | Changes a report's intensity |
| `withdraw ID` | Takes a report back |
| `lowest INTENSITY` | Sets the lowest intensity for later bulletins, or lifts it with `-` |
| `pages COUNT` | Sets the page limit for later bulletins, or lifts it with `-` |
| `air` | Prints a bulletin of everything so far |

An intensity is `1`, `2`, `3`, `4`, `5-`, `5+`, `6-`, `6+` or `7`, and a town with several reports
has the strongest. Both inputs may have blank lines, and comment lines that start with `#`. At the
first problem, the caller says what's wrong and exits with 1.

### The marks

| Mark | What it means |
|-|-|
| ＋ | The place was never shown, or was last shown as withdrawn. |
| ↑ ↓ | The place is stronger or weaker than it was last shown. |
| ＊ | The region's towns didn't all change in the same way, and none of them fell. |
| under 取り消し | The town was shown, and has no report left. These come last. |

If only some of a region's towns fell, its contents are shown instead, so that those have ↓.

## Call it from C

Make an *atlas* of your places at start-up, and call `captions_compose` for each bulletin. All text
is UTF-8. out/captions.h describes every type and failure, and hosts/c/caption.c shows corrections
and a previous bulletin. This program builds as that one does, and prints `震度７　　輪島市`.

```c
#include <stdio.h>
#include "captions.h"

#define NAME(text) {.data = text, .size = sizeof text - 1}

static int refused(captions_Text why) {
  fprintf(stderr, "%.*s\n", (int)why.size, why.data);
  captions_drop_Text(&why);
  return 1;
}

int main(void) {
  captions_Place places[] = {
      {.code = 17, .name = NAME("石川県")},
      {.code = 17204, .parent = {true, 17}, .name = NAME("輪島市")},
      {.code = 17205, .parent = {true, 17}, .name = NAME("珠洲市")},
  };
  captions_AtlasOrPlaceProblem atlas = captions_Atlas_new((captions_PlaceSlice){places, 3});
  if (atlas.kind != captions_AtlasOrPlaceProblem_ok) return refused(captions_explain_place(&atlas.failed));

  captions_Report reports[] = {{.id = 1, .town = 17204, .intensity = captions_Intensity_seven}};
  captions_Screen screen = {.width = 32, .height = 2};
  captions_Limits limits = {.lowest = {true, captions_Intensity_three}, .pages = {true, 4}};
  captions_BulletinOrProblem made =
      captions_compose(&atlas.ok, (captions_ReportSlice){reports, 1}, (captions_CorrectionSlice){NULL, 0},
                       &screen, (captions_BulletinOrNone){.is_some = false}, &limits);
  captions_drop_Atlas(&atlas.ok);
  if (made.kind != captions_BulletinOrProblem_ok) return refused(captions_explain(&made.failed));

  for (size_t p = 0; p < made.ok.pages.size; p++) {
    captions_LineList lines = made.ok.pages.data[p].lines;
    for (size_t i = 0; i < lines.size; i++) printf("%.*s\n", (int)lines.data[i].text.size, lines.data[i].text.data);
  }
  captions_drop_Bulletin(&made.ok);
}
```

Take care over these:
- List every town in the atlas. A region is named when all the towns that the atlas gives it agree.
- Put the city in a ward's name, as in 千葉市緑区. A shared 緑区 would go on air as 千葉県緑区.
- Give intensities by their constants, such as `captions_Intensity_seven`. Those count from 0, so a
  plain 7 would go on air as 震度６強.
- Check your width against `captions_safe_width` at start-up. On a narrower screen, a bulletin fails
  if it has a due town that doesn't fit, even one that the page limit would leave out.
- Pass all of an earthquake's reports and corrections each time, and as `previous` the bulletin that
  last went on air, even if it had no pages. Pass it whole, since its `remembered` has what earlier
  bulletins said. The library keeps nothing between calls.
- One bad report stops the whole bulletin, and the failure says which it is.
- Draw each line's `text`. To colour or style its names, use its `entries`, which have each name's
  place, intensity, change and towns, and measure them with `captions_cells`.
- Text that isn't UTF-8, an intensity that's out of range or a lack of memory aborts the process,
  unless the call is inside `captions_TRY`.

Loading 1,880 towns and making two bulletins from 4,700 reports takes the small caller about 15 ms,
with or without a page limit. Short names add about as much again.

## Limit a bulletin

Give each bulletin a lowest intensity, a page limit, both or neither, in `captions_Limits`. The
program above has both, and `{0}` is neither. Don't drop reports to make a bulletin smaller, since
their towns would air as withdrawn.

```sh
(printf 'lowest 5-\npages 1\n'; sed '/^air/q' demo/feed.txt) | out/caption demo/places.txt 40 4
```
```text
[bulletin 1, page 1 of 1]
震度７　　志賀町
震度６強　七尾市　輪島市　珠洲市　穴水町
震度６弱　中能登町
ほか17市区町村　震度５強以下
```

**`lowest`** keeps weaker towns off the screen, unless they're *overstated*: viewers were last told
of stronger shaking there than it now has, or it has no report left. A town is *due* if it's
overstated, or has a report and isn't below `lowest`. Only due towns are shown.

**`pages`** is the most pages that a bulletin may have. If the due names don't all fit:
1. They're ranked heaviest first. A name's *weight* is the strongest intensity that any of its towns
   has now, or was last shown with. At equal weight, those with an overstated town come first, so a
   withdrawal may be the only name in a bulletin. Other ties go by the usual order.
2. They get room in turn, until one doesn't fit along with a closing line. The chosen names are
   shown in the usual order.
3. The *closing line* counts the due towns that have a report and were left out, and gives their
   strongest intensity. If only withdrawn towns were left out, it counts those, as in
   ほか5市区町村　取り消し.

**An overstated town can wait for as long as heavier names fill the limit, and meanwhile a withdrawn
one is counted only if nothing else is left out.** It stays due, so raise or lift the limit to air it.

Only a closing line has `left_out.is_some`. Its count is `left_out.value`, and its `intensity` is the
one that it gives, or none for 取り消し. It has no `entries`.

Whatever the reports, a page limit is refused if it allows fewer than two lines in all, or if the
screen is narrower than 26 cells plus the digits in the atlas's count of towns. That's 30 for a whole
country, and `captions_safe_width` doesn't include it.

## Short names

To show towns without their *ending*, which is a last 市, 町 or 村, make the atlas with
`captions_Atlas_with_short_names` in place of `captions_Atlas_new`. The small caller does that if
you put `short` after the height.

```sh
(echo 'pages 2'; sed '/^air/q' demo/feed.txt) | out/caption demo/places.txt 32 2 short
```
```text
[bulletin 1, page 1 of 2]
震度７　　志賀
震度６強　七尾　輪島　珠洲　穴水
[bulletin 1, page 2 of 2]
震度６弱　中能登
ほか20市区町村　震度５強以下
```

A town is written the same way in every bulletin, and keeps any region in front, as in 富山県朝日.
Lines, the page limit and `captions_safe_width` go by the names as they're shown. As it's shown, a
name still means just one of your places, whether or not the others have reported. So some names
stay as they are without the setting:

| These stay whole | As in |
|-|-|
| Regions | 相模原市, if it's a region of wards |
| Towns with less than four cells before the ending | 津市 |
| Towns whose short name could mean another place | 釧路市 and 釧路町, or 川崎町 if there's a 川崎市 |
| Towns whose short name, with 都, 道, 府, 県, 市, 区, 町 or 村 after it, starts another place's name | 富山市 in 富山県, 中野市 if there's a 中野区, or 横浜町 if there's a 横浜市中区 |
| Towns that another place's name on air would then read as | the demo's 能登町, for its region 石川県能登 |

**A list can't show every meaning.** 東北町 still becomes 東北, and a shared 南部町 can become
鳥取県南部, though both read as much larger areas. To keep such a town's ending, list a place of that
name, 東北 or 鳥取県南部, that never reports. Put it in no region, since it counts as a town, and would
keep its region's name off the screen.

## What's proved, and what's only tested

Stet's compiler proves the following for every input. The proofs start once C's arguments have been
read, and they trust Stet's own libraries. Places with just the same towns, such as a region and its
only town, count as one place.

**A bulletin tells the truth, strongest first.** A name stands for exactly the towns that your list
puts inside it, and each of them has the intensity that's shown, as its strongest report after
corrections. A town with no report left can only be shown as withdrawn, by its own name. Of the
names that are shown, those with stronger shaking come first.

**A bulletin says when it's incomplete.** Only due towns are shown, and none twice. All of them are
shown unless there's a closing line, which comes last, and only if a page limit left one out. Its
count and intensity are as "Limit a bulletin" says, in both its text and its fields. No due name is
left out while a lighter one is shown, and no overstated town for a name of the same weight that has
none. A stronger town can be left out to show an overstated one.

**Changes are marked.** Each mark is as the table says, judged town by town against what viewers
were last told, and a name that stands for a town that fell always has ↓. What hasn't changed has no
mark, and nor has anything in a first bulletin. Each bulletin passes on what viewers were told of
the towns that it doesn't show, so an overstated town that's left out stays due.

**A name means one place.** After its mark, it's the name that you gave the place, with none, one or
all of its regions in front. No other listed place reads the same, whichever of its regions you put
in front. With short names, only a town loses anything, and that's just its ending. It loses it
exactly when all of these hold:
- At least four cells of its own name remain.
- The short name doesn't read as another place, even with 市, 町 or 村 after it.
- Nor does it read as all that comes before a 都, 道, 府, 県, 市, 区, 町 or 村 in another place's
  name, whichever of that place's regions you put in front.
- No other place's name on air would read as the shortened town, as 石川県能登 would for 能登町.

**Pages fit.** Every line fits the width, every page the height, and the bulletin its page limit.
Each line but the closing one is a margin and whole names, so no name is cut, and each name is under
its own intensity's heading on the same page.

**A refusal names a real fault.** Making an atlas or a bulletin always ends, and can't panic unless
memory runs out.
- A list of places is refused if it isn't a tree or has a bad name, and otherwise only if a town's
  whole address could mean another place. Short names make no difference to that.
- A bulletin is refused for two different reports with one id, a correction with no report, or a
  page limit with too few lines or cells. So is an intensity for something that isn't a town in the
  atlas, in the previous bulletin or in a report that hasn't been withdrawn.
- Anything else gets a bulletin on a screen at least one line high and `captions_safe_width` wide,
  which is just what the longest town needs with a mark. A screen is called too narrow for a town
  only if that town is due, and doesn't fit with its mark.

### Only tested

These are checked by examples, and against a plain model on random earthquakes, screens and atlases.

- **Reading names.** Tests cover which characters read alike, as ﾆｾｺ and ニセコ do, which region goes
  in front of a shared name, and which names are bad. A character that's blank in your font may get
  through.
- **Grouping and order.** The largest region that the rules allow is used, and places with the same
  intensity are in your list's order. With no page limit, on a screen that's wide enough for whole
  names, short names give the same places in the same order.
- **Filling pages.** Lines and pages are filled, and all due names are shown if they fit. If they
  don't, only tests cover how many get room, and that other ties go by the usual order.
- **Wording.** Tests cover the headings, a closing line's intensities and the characters of the
  marks. It's proved that no two of a kind are the same.
- **Calls from C.** The small caller is run on the demo, on a whole country and on bad or damaged
  input. The examples on this page are run too.

## Work on it

    stet prove --thorough
    stet test --thorough --scripts

The scripts need cc and python3, and check memory if there's valgrind.

| Where | What's there |
|-|-|
| NOTES.md | The rules that must always hold, and finer ones, such as how cells are counted |
| captions.stet | `compose`, the main job, and what's claimed of each bulletin |
| proved.stet | Claims that span two calls |
| src/ | Each step, with its tests beside it and its lemmas in src/proofs/ |
| tests/ | Random tests in Stet, which compare the library with the model in tests/model/ |
| test/ | Scripts that test the built library from C. Stet looks for scripts in this folder, and hosts.sh runs the others |
| proofs/ | Searches that the prover saved, to be quicker next time |
