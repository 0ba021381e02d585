# Earthquake Caption Pages

A library for C that condenses local shaking reports into television caption pages. It puts the
strongest first, names a region where all its towns agree, tells apart towns that share a name, and
marks what has changed since the previous bulletin.

    震度７　　↑輪島市　志賀町
    震度６強　七尾市　珠洲市　穴水町
    震度６弱　中能登町　＋能登町
    震度５強　羽咋市　富山県西部

| Mark | The place |
|-|-|
| ＋ | wasn't in the previous bulletin |
| ↑ ↓ | is stronger or weaker than it was |
| ＊ | is a region whose towns didn't all change in the same way |
| under 取り消し | is a town that was shown, and has no report left. These come last |

## Build it and try it

    stet release captions.stet --lib c -o out
    cc -O2 -iquote out hosts/c/caption.c out/libcaptions.a -pthread -o out/caption
    out/caption demo/places.txt 40 4 < demo/feed.txt

That prints two bulletins for a made-up earthquake, on pages of 40 cells by 4 lines.

## Call it

Make an atlas of places at start-up, and call `captions_compose` for each bulletin. All text is
UTF-8. out/captions.h describes every type and failure, and hosts/c/caption.c is a fuller caller,
with corrections and a previous bulletin.

```c
#include <stdio.h>
#include "captions.h"

#define NAME(text) {.data = text, .size = sizeof text - 1}

static int refused(captions_Text why) {
  fprintf(stderr, "%.*s\n", (int)why.size, why.data);
  captions_drop_Text(&why);
  return 1;
}

int main(void) {
  captions_Place places[] = {
      {.code = 17, .name = NAME("石川県")},
      {.code = 17204, .parent = {true, 17}, .name = NAME("輪島市")},
      {.code = 17205, .parent = {true, 17}, .name = NAME("珠洲市")},
  };
  captions_AtlasOrPlaceProblem atlas = captions_Atlas_new((captions_PlaceSlice){places, 3});
  if (atlas.kind != captions_AtlasOrPlaceProblem_ok) return refused(captions_explain_place(&atlas.failed));

  captions_Report reports[] = {{.id = 1, .town = 17204, .intensity = captions_Intensity_seven}};
  captions_Screen screen = {.width = 32, .height = 2};
  captions_Limits limits = {.lowest = {true, captions_Intensity_three}};
  captions_BulletinOrProblem made =
      captions_compose(&atlas.ok, (captions_ReportSlice){reports, 1}, (captions_CorrectionSlice){NULL, 0},
                       &screen, (captions_BulletinOrNone){.is_some = false}, &limits);
  captions_drop_Atlas(&atlas.ok);
  if (made.kind != captions_BulletinOrProblem_ok) return refused(captions_explain(&made.failed));

  for (size_t p = 0; p < made.ok.pages.size; p++) {
    captions_LineList lines = made.ok.pages.data[p].lines;
    for (size_t i = 0; i < lines.size; i++) printf("%.*s\n", (int)lines.data[i].text.size, lines.data[i].text.data);
  }
  captions_drop_Bulletin(&made.ok);
}
```

- List every town in the atlas. A region is named when all the towns that the atlas gives it agree.
- Give intensities by their constants, such as `captions_Intensity_seven`. Those count from 0, so a
  plain 7 would go on air as 震度６強.
- Check your width against `captions_safe_width` at start-up. On a narrower screen, a bulletin fails
  if it has a town that doesn't fit.
- Pass all of an earthquake's reports and corrections each time, and as `previous` the bulletin that
  last went on air. The library keeps nothing between calls.
- Draw each line's `text`. To colour or style its names, use its `entries`, which have each name's
  place, intensity, change and towns, and measure them with `captions_cells`.
- Text that isn't UTF-8, an intensity that's out of range or a lack of memory aborts the process,
  unless the call is inside `captions_TRY`.

Loading 1,880 towns and making two bulletins from 4,700 reports takes the small caller about 15 ms.

## What's proved, and what's only tested

Proved, for every bulletin that's returned:
- Stronger shaking comes first.
- A name stands for exactly the towns that your list of places puts inside it, at any depth. Each
  of them reported the intensity that's shown, as its strongest report after corrections.
- A town that has a report is shown exactly once. So is one that had an intensity in the previous
  bulletin and has no report left, which is listed as withdrawn, by its own name. No other is shown.
- A name is marked as the table above says, judged town by town against the previous bulletin's
  `entries`. What hasn't changed has no mark, and nor has anything in a first bulletin.
- After its mark, a name is the whole name that you gave the place, with the names of none, one or
  all of its regions in front.
- A name is unambiguous. No place with other towns reads the same, whichever of its regions you put
  in front of it.
- Each line is a margin and whole names, so no name is cut, and each name is under its own
  intensity's heading on the same page.
- Every line fits the width, and every page the height. NOTES.md says how cells are counted.

Proved, about what's refused:
- On a screen at least `captions_safe_width` wide and one line high, you get a bulletin unless two
  different reports share an id, a correction has no report, or a standing report or the previous
  bulletin gives an intensity to something that isn't a town in the atlas. Those are always refused.
- The safe width is just what the atlas's longest town needs with a mark.
- On any screen, a failure names a real fault. A screen is called too narrow only for a town that
  has to be shown, and that doesn't fit with its mark.
- A list of places is refused if it isn't a tree or has a bad name. Otherwise it's refused only if
  a town's whole address could mean another place.

It's also proved that making an atlas or a bulletin always ends, and can't panic unless memory runs
out. The proofs start once C's arguments have been read, and they trust Stet's own libraries.

Only tested, by examples and against a plain model on random earthquakes, screens and atlases:
- Which characters read alike, as ﾆｾｺ and ニセコ do, and which region goes in front of a shared name.
- Places with the same intensity are in the order of your hierarchy.
- The largest region that fits is used, even for towns that wouldn't fit by themselves, unless it
  has just one child or no unambiguous name.
- Lines and pages are filled.
- The wording of the headings and the characters of the marks. It's proved that no two are the same.

Which names are bad is only tested, and a character that's blank in your font may get through.

test/hosts.sh runs the C caller on the demo, on bad or damaged input and on a whole country, and
runs the example above. It needs cc and python3, and checks memory if there's valgrind.
