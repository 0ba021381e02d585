# Notes

## Open questions about the spec
None.

## Rules that must always hold
A town's *told* intensity is the one that it was last shown with, however many bulletins ago. It has
none if it was never shown, or last shown as withdrawn. A town is *overstated* if it has a told
intensity, and is now weaker or has no report. It's *due* if it's overstated, or has a report and
isn't below the lowest intensity, if the caller gave one. A name's *weight* is the strongest
intensity that any of its towns has now, or has as its told intensity.

1. Stronger shaking always comes first.
2. A due town is either on the pages once, under its corrected intensity, or left out under a
   truthful closing line. No other town is shown, and none with shaking that it didn't report.
3. A region's name replaces its towns only when all of them are due and reported the same intensity.
4. A name on the screen means one place only, with short names too.
5. A place name is never cut across lines.
6. Every line fits its width, the closing line too, with a full-width character as two cells. Every
   page fits its height, and a bulletin never has more pages than its limit.
7. Whatever is shown and differs from its told intensity is marked, and nothing else is. A first
   bulletin has no marks.
8. Leaving a town out never causes a false mark or withdrawal, and never loses a true one: an
   overstated town stays due until viewers are told.
9. No due name is left out while a lighter one is shown.
10. No short name, with 都, 道, 府, 県, 市, 区, 町 or 村 after it, starts the name of a listed place
    with other towns.
11. Whenever a town is shown weaker than viewers were last told, the name that stands for it has ↓.
    A withdrawn town has its heading instead.

## Other rules that a user would notice
**Reports**
- The scale is the Agency's, from 1 to 7, with lower and upper 5 and 6. There's no 0: withdraw such a report.
- Reports are for towns. One for a region is refused.
- A town with several reports has the strongest, and that's what has to match for a region's name.
- One bad report stops a bulletin, and the failure says which. To leave it out, the caller has to
  leave out its corrections too.
- A report that's sent twice counts once, but two different ones with the same id are refused, even
  if a correction settles that id. So a station's newer reading has to come as a correction.
- A report's last correction wins, and can bring it back after a withdrawal.
- A withdrawn report may be for an unknown town, so withdrawing is one way to leave it out.

**Names**
- A name that's shared anywhere in the atlas, even with a place that hasn't reported, gets the
  outermost region that settles it in front, as in 広島県府中市, or all its regions if no one does.
- Names count as shared if they differ only in character width, Unicode form, a variation selector,
  or ヶ for ケ. Those that only look alike, such as ニセコ and 二セコ or 龍ケ崎 and 竜ケ崎, don't.
- A ward gets no special treatment, so 千葉県/千葉市/緑区 airs as 千葉県緑区 if 緑区 is shared.
- A text could mean any place whose name it ends in, if the rest is some of that place's regions, in
  order. So 北海道泊村 could mean 北海道/根室/泊村.
- A list of places is refused if even a town's whole address could mean a place with other towns.
  The caller then gives that town a region of its own, or another name.
- A region isn't named if it has just one child, if no form of its name is unambiguous, or if its
  name doesn't fit on a line. Nor is it if some of its towns are overstated and others aren't. Its
  contents are shown instead.
- A name is refused if it's empty, has a space or an invisible character, or starts with an accent,
  a voicing mark or a mark for a change. Any visible character is allowed, whatever the font has.

**Short names**
- An atlas with short names shows a town without a last 市, 町 or 村, if at least four cells of its
  own name remain. Regions' names are whole, and the same ones go in front of the same towns.
- A town keeps its ending if the shorter text could mean a place with other towns, either as it
  stands or with 市, 町 or 村 after it. That place may be a region, as 川崎市 is for 川崎町, or a town
  that keeps its own ending or hasn't reported.
- It keeps it if the shorter text, as it would be shown, and one of rule 10's characters are the
  whole or the start of the name of a place with other towns. That name may have any of its regions
  in front, and characters read alike as for shared names. A town's own prefecture counts.
- It also keeps it if a name that can go on air whole, for other towns, could then mean it.
- A town that keeps its ending gets no further region in front.
- An ending with a variation selector after it stays, since it isn't the last character.

**Pages**
- Places with the same intensity are in the order of the caller's hierarchy.
- Each intensity starts a line, and a page's first line has a heading, unless it's the closing line.
- The heading or margin takes 8 cells, the space before each name 2, and a mark 2.
- ASCII and half-width katakana take one cell. Combining accents, combining voicing marks and
  variation selectors take none. Everything else takes two, as ↑ and ① do in a Japanese font.
- With nothing to show, a bulletin has no pages.
- A due town whose name doesn't fit on a line stops the bulletin, unless a region's name stands for
  it. That's so even if it only felt intensity 1, is being withdrawn, is the only child of a region
  whose name would fit, or would be left out by the page limit.

**Page limit**
- If the due names don't all fit, they're chosen heaviest first. At equal weight, those with an
  overstated town come first, and otherwise the usual order holds. Choosing stops altogether at the
  first that wouldn't fit along with the closing line.
- The chosen names are laid out as usual. A region's name is kept or left out whole.
- The closing line comes straight after them, with no margin. It counts the due towns that have a
  report and were left out, and gives their strongest intensity. If only withdrawn towns were left
  out, it counts those.
- A limit is refused if it allows fewer than two lines in all, or else if the screen is narrower
  than 26 cells plus the digits in the atlas's count of towns. These come before any other refusal.

**Changes**
- After the first bulletin, even one with no pages, a town with no told intensity is marked as new,
  however long ago it reported.
- Changes are judged town by town, so regrouping alone marks nothing.
- A mark or a withdrawal lasts for one bulletin. Withdrawn towns are never shortened to a region.
- A previous bulletin is refused if a town that the atlas lacks has a told intensity.
  Otherwise it may be from any screen or atlas. If it has a town twice, the stronger counts.
