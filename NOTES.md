# Notes

## Open questions about the spec
- **What does a town with several reports show?** The spec doesn't say. It shows the strongest, as
  the Japan Meteorological Agency's bulletins do, and that is the intensity that has to match for a
  region's name to be used.
- **Should one bad report stop a bulletin?** It does, and the failure says which one, so that the
  caller can leave it out and call again. The other choice was to air a bulletin that silently
  lacks a town. To leave a report out, the caller has to leave out its corrections too.
- **Should a station's newer reading replace its older one?** Two different reports with one id stop
  the bulletin, even if a correction settles that id. So a newer reading has to come as a correction.
- **Should a town that can't be named clearly stop the atlas?** It does, as 北海道/泊村 does beside
  北海道/根室/泊村. The other choice was to air 北海道泊村, which could mean either.
- **Should a long name stop a bulletin on a narrow screen?** Below the safe width it does, even if
  the town only felt intensity 1 or is being withdrawn, and even if it's the only child of a region
  whose name would fit. The other choices are to name that region, or to refuse such a screen always.
- **Should a ward be shown with its city?** 千葉県/千葉市/緑区 airs as 千葉県緑区, which is unambiguous
  but isn't an address. For 千葉市緑区, the caller has to give the ward that name.
- **Should names that only look alike count as shared?** ニセコ and 二セコ (with the kanji for two)
  don't, and nor do 龍ケ崎 and 竜ケ崎, so neither gets a region in front. That would take a table.
- **Should names be limited to the caption font's characters?** Any visible one is allowed. Six
  that Unicode calls visible are refused as blank, but a font may have others, or draw one wider
  than two cells. Only the font's own list of characters could rule that out.

## Rules that must always hold
1. Stronger shaking always comes first.
2. Every town that reported is on the pages once, under its corrected intensity, and no town is
   shown with shaking that it didn't report.
3. A region's name replaces its towns only when all of them reported the same intensity.
4. A name on the screen means one place only.
5. A place name is never cut across lines.
6. Every line fits its width, with a full-width character as two cells, and every page its height.
7. Whatever changed since the previous bulletin is marked, and nothing else is.

## Other rules that a user would notice
**Reports**
- The scale is the Agency's, from 1 to 7, with lower and upper 5 and 6. There's no 0: withdraw such a report.
- Reports are for towns. One for a region is refused.
- A report that's sent twice counts once, but two different ones with the same id are refused.
- A report's last correction wins, and can bring it back after a withdrawal.
- A withdrawn report may be for an unknown town, so withdrawing is one way to leave it out.

**Names**
- A name that's shared anywhere in the atlas, even with a place that hasn't reported, gets the
  outermost region that settles it in front, as in 広島県府中市, or all its regions if no one does.
- Names count as shared if they differ only in character width, Unicode form, a variation selector,
  or ヶ for ケ.
- A text could mean any place whose name it ends in, if the rest is some of that place's regions, in
  order. So 北海道泊村 could mean 北海道/根室/泊村.
- A list of places is refused if even a town's whole address could mean a place with other towns.
  The caller then gives that town a region of its own, or another name.
- A region isn't named if it has just one child, if no form of its name is unambiguous, or if its
  name doesn't fit on a line. Its contents are shown instead.
- A name is refused if it's empty, has a space or an invisible character, or starts with an accent,
  a voicing mark or a mark for a change.

**Pages**
- Places with the same intensity are in the order of the caller's hierarchy.
- Each intensity starts a line, and a page's first line always has a heading.
- The heading or margin takes 8 cells, the space before each name 2, and a mark 2.
- ASCII and half-width katakana take one cell. Combining accents, combining voicing marks and
  variation selectors take none. Everything else takes two, as ↑ and ① do in a Japanese font.
- With nothing to show, a bulletin has no pages.

**Changes**
- A first bulletin has no marks. After a bulletin with no pages, everything is new.
- Changes are judged town by town, so regrouping alone marks nothing.
- A mark or a withdrawal lasts for one bulletin. Withdrawn towns are never shortened to a region.
- A previous bulletin is refused if it gives an intensity to a town that the atlas lacks.
  Otherwise it may be from any screen or atlas. If it has a town twice, the stronger counts.
