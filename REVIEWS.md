# Reviews

## 2027-01-08, at 33198cd (after short names)

**No bug found.** All of this was tried on a release build, from C:
- 20,000 random atlases and feeds, against a separate model of the rules in NOTES.md. They had
  shared and oddly encoded names, names such as 四日市市 and 大町町, ties, corrections and changing
  limits, with and without short names. About 10,700 ran to the end, 1,900 of them with a closing
  line, and the rest were refused. Every page and exit status matched.
- The ticket's six cases, real clashes (府中, 朝日, 泊村, 北区), invisible characters, names that look
  like headings, the extreme 64-bit numbers, and lists that are empty, cut short or have CRLF or a BOM.
- Eight threads on one atlas, a previous bulletin from an atlas that's been freed, one made by hand,
  and bad intensities inside `captions_TRY`. Valgrind found no memory error, leak or race.
- Size. 2,197 towns and two bulletins take under 0.1 s. 54,872 take 0.6 s with short names, or 4.8 s
  if each needs its whole address. A million reports and a million corrections take 0.6 s.

### For the owner to decide
Each of these follows README.md or NOTES.md, but could hurt viewers. The worst is first. Unless it
says otherwise, each uses the demo's places, and "the 26" are the demo's first 26 reports.

1. **A false 震度７ may never be taken back.** On 40 by 4, give the 26, `pages 1`, `air`,
   `withdraw 1`, `air`, `air`. 志賀町 just vanishes. Neither later bulletin has 取り消し, and
   `ほか18市区町村　震度５強以下` doesn't count it. Should a withdrawal always get room, or a mention?
2. **A short name can look like a prefecture or a ward somewhere else.** List 福島県/石川町 with 6+,
   its neighbour 郡山市 with no report, and a 石川県 whose two towns report 1. That airs as
   `震度６強　石川` and `震度１　　石川県`. Likewise 長野県/中野市 is 中野 and 島根県/大田市 is 大田,
   though the list has Tokyo's 中野区 and 大田区. This is NOTES.md's third question, but unlike 富山市
   these towns aren't in the place that they resemble. Should they keep their endings?
3. **A weak withdrawal can push strong shaking off the screen.** On 32 by 2, give the 26, `air`,
   `pages 2`, `withdraw 26`, `report 40 17463 6+`, `air`. Page 2 is `取り消し　山形県朝日町`, for a 3,
   and `ほか22市区町村　震度６強以下`. 能登町's new 6+ isn't named. Is that the right order?
4. **One small fault stops a whole bulletin, 震度７ and all.** After `report 1 17384 7`, nothing airs
   if there's a `report 2 99 1` for an unknown town, even under `lowest 4`. Nor does it on 21 cells
   with `report 2 6323 1`, whose name doesn't fit. A station that sends 4 and then 7 under one id
   stops it too, even after a correction. Should the rest air, with the fault reported beside it?
5. **A list of places that's cut short overstates a region, with no warning.** Cut demo/places.txt
   after 輪島市, and report 7 for it and 七尾市. That airs as `震度７　　石川県能登`, which really has
   nine towns. The library can't tell. Should the small caller's file have a count or an end line?
6. **Names that only look alike get no region in front,** as 龍ケ崎市 and 竜ケ崎市 in two prefectures.
   And a shared ward may lose its city: 大阪府/大阪市/港区 airs as 大阪府港区. Is it enough to leave
   both to whoever writes the list?
