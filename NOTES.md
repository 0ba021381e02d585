# Notes

## Rules that must always hold
README.md says what *overstated*, *due* and *weight* mean. A town's *told* intensity is the one that
it was last shown with, however many bulletins ago. It has none if it was never shown, or was last
shown as withdrawn.

1. Stronger shaking always comes first.
2. A due town is either on the pages once, under its corrected intensity, or left out under a
   truthful closing line. No other town is shown, and none with shaking that it didn't report.
3. A region's name replaces its towns only when all of them are due and reported the same intensity.
4. A name on the screen means one place only. So does a short name, which never starts the name of a
   listed place with other towns when 都, 道, 府, 県, 市, 区, 町 or 村 is put after it.
5. A place name is never cut across lines.
6. Every line fits its width, the closing line too, with a full-width character as two cells. Every
   page fits its height, and a bulletin never has more pages than its limit.
7. Whatever is shown and differs from its told intensity is marked, and nothing else is. A name that
   stands for a town that fell always has ↓, and a withdrawn town has its heading instead. A first
   bulletin has no marks.
8. Leaving a town out never causes a false mark or withdrawal, and never loses a true one: an
   overstated town stays due until viewers are told.
9. No due name is left out while a lighter one is shown.

## Other rules that a user would notice
These are the ones that SPEC.md and README.md don't give.

**Reports**
- There's no intensity 0, so the caller withdraws such a report.
- A report that's sent twice counts once. Two different ones with the same id are refused even if a
  correction settles that id, so a station's newer reading has to come as a correction.
- A report's last correction wins, and can bring it back after a withdrawal.
- To get past a refused report, the caller leaves it out along with its corrections. If it's for an
  unknown town, withdrawing it is enough.

**Names**
- A name that's shared anywhere in the atlas, even with a place that hasn't reported, gets the
  outermost region that settles it in front, as in 広島県府中市, or all its regions if no one does.
- Names read alike, whole or short, if they differ only in character width, Unicode form, a
  variation selector, or ヶ for ケ. Those that only look alike, such as ニセコ and 二セコ or 龍ケ崎
  and 竜ケ崎, don't.
- A text could mean any place whose name it ends in, if the rest is some of that place's regions, in
  order. So 北海道泊村 could mean 北海道/根室/泊村.
- A list of places is refused if even a town's whole address could mean a place with other towns.
  The caller then gives that town a region of its own, or another name.
- A region isn't named if it has just one child, if no form of its name is unambiguous, or if its
  name doesn't fit on a line. Its contents are shown instead.
- A name is bad if it's empty, has a space or an invisible character, or starts with an accent, a
  voicing mark or a mark for a change. Any visible character is allowed, whatever the font has.
- With short names, the same regions go in front of the same towns, even of one that has to keep its
  ending.
- A 市, 町 or 村 with a variation selector after it stays, since it isn't the last character.

**Pages**
- Each intensity starts a line, and a page's first line has a heading, unless it's the closing line.
- The heading or margin takes 8 cells, the space before each name 2, and a mark 2. The closing line
  comes straight after the names, with no margin.
- ASCII and half-width katakana take one cell. Combining accents, combining voicing marks and
  variation selectors take none. Everything else takes two, as ↑ and ① do in a Japanese font.
- With nothing to show, a bulletin has no pages.
- A due town that doesn't fit on a line does no harm while a region's name stands for it. Otherwise
  it stops the bulletin, even if it only felt intensity 1, is being withdrawn, or is the only child
  of a region whose name would fit.
- A page limit keeps a region's name or leaves it out, and never splits it into its towns.
- A bad page limit is refused before anything else is, and for too few lines before too few cells.

**Changes**
- After the first bulletin, even one with no pages, a town with no told intensity is marked as new,
  however long ago it reported.
- A mark or a withdrawal lasts for one bulletin, and regrouping alone marks nothing.
- A previous bulletin may be from any screen or atlas. If it has a town twice, the stronger counts.
