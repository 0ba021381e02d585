# Notes

## Open questions about the spec
- **What does a town with several reports show?** The spec doesn't say. It shows the strongest, as
  the Japan Meteorological Agency's bulletins do, and that is the intensity that has to match for a
  region's name to be used.
- **Should one bad report stop a bulletin?** It does, and the failure says which one, so that the
  caller can leave it out and call again. The other choice was to air a bulletin that silently
  lacks a town.

## Rules that must always hold
1. Stronger shaking always comes first.
2. Every town that reported is on the pages once, under its corrected intensity, and no town is
   shown with shaking that it didn't report.
3. A region's name replaces its towns only when all of them reported the same intensity.
4. A name on the screen means one place only.
5. A place name is never cut across lines.
6. Every line fits its width, with a full-width character as two cells, and every page its height.
7. Whatever changed since the previous bulletin is marked, and nothing else is.
