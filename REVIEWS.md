# Reviews

## 2027-01-08, at 33198cd (after short names)

**No bug found.** All of this was tried on a release build, from C:
- 20,000 random atlases and feeds, against a separate model of the rules in NOTES.md. They had
  shared and oddly encoded names, names such as 四日市市 and 大町町, ties, corrections and changing
  limits, with and without short names. About 10,700 ran to the end, 1,900 of them with a closing
  line, and the rest were refused. Every page and exit status matched.
- The ticket's six cases, real clashes (府中, 朝日, 泊村, 北区), invisible characters, names that look
  like headings, the extreme 64-bit numbers, and lists that are empty, cut short or have CRLF or a BOM.
- Eight threads on one atlas, a previous bulletin from an atlas that's been freed, one made by hand,
  and bad intensities inside `captions_TRY`. Valgrind found no memory error, leak or race.
- Size. 2,197 towns and two bulletins take under 0.1 s. 54,872 take 0.6 s with short names, or 4.8 s
  if each needs its whole address. A million reports and a million corrections take 0.6 s.

### For the owner to decide
Each of these follows README.md or NOTES.md, but could hurt viewers. The worst is first. Unless it
says otherwise, each uses the demo's places, and "the 26" are the demo's first 26 reports.

1. **A false 震度７ may never be taken back.** On 40 by 4, give the 26, `pages 1`, `air`,
   `withdraw 1`, `air`, `air`. 志賀町 just vanishes. Neither later bulletin has 取り消し, and
   `ほか18市区町村　震度５強以下` doesn't count it. Should a withdrawal always get room, or a mention?
2. **A short name can look like a prefecture or a ward somewhere else.** List 福島県/石川町 with 6+,
   its neighbour 郡山市 with no report, and a 石川県 whose two towns report 1. That airs as
   `震度６強　石川` and `震度１　　石川県`. Likewise 長野県/中野市 is 中野 and 島根県/大田市 is 大田,
   though the list has Tokyo's 中野区 and 大田区. This is NOTES.md's third question, but unlike 富山市
   these towns aren't in the place that they resemble. Should they keep their endings?
3. **A weak withdrawal can push strong shaking off the screen.** On 32 by 2, give the 26, `air`,
   `pages 2`, `withdraw 26`, `report 40 17463 6+`, `air`. Page 2 is `取り消し　山形県朝日町`, for a 3,
   and `ほか22市区町村　震度６強以下`. 能登町's new 6+ isn't named. Is that the right order?
4. **One small fault stops a whole bulletin, 震度７ and all.** After `report 1 17384 7`, nothing airs
   if there's a `report 2 99 1` for an unknown town, even under `lowest 4`. Nor does it on 21 cells
   with `report 2 6323 1`, whose name doesn't fit. A station that sends 4 and then 7 under one id
   stops it too, even after a correction. Should the rest air, with the fault reported beside it?
5. **A list of places that's cut short overstates a region, with no warning.** Cut demo/places.txt
   after 輪島市, and report 7 for it and 七尾市. That airs as `震度７　　石川県能登`, which really has
   nine towns. The library can't tell. Should the small caller's file have a count or an end line?
6. **Names that only look alike get no region in front,** as 龍ケ崎市 and 竜ケ崎市 in two prefectures.
   And a shared ward may lose its city: 大阪府/大阪市/港区 airs as 大阪府港区. Is it enough to leave
   both to whoever writes the list?

## 2027-01-08, at 7e1989e (a second look)

**One bug found.** The review above checked the program against its own rules. This one read real
place names as a viewer would, and tried the parts of the C interface that the small caller skips.

### Bug: with short names, a small town airs as 横浜 beside 横浜市's own wards
This list has the city in each ward's name, as README.md says to, and has no line for the city.
Nothing asks for one: "List every town in the atlas".

    2 - 青森県
    2406 2 横浜町
    2208 2 むつ市
    14 - 神奈川県
    14103 14 横浜市西区
    14104 14 横浜市中区

With `caption PLACES 40 4 short`, the feed `report 1 2406 6+`, `report 2 14104 1`, `air` gives this,
with no warning:

    震度６強　横浜
    震度１　　横浜市中区

**The first line should be `震度６強　横浜町`,** as it is without short names. Viewers who "know that
輪島 is 輪島市" are told of a 6+ in Yokohama, which had a 1. SPEC.md has place names "kept
unambiguous", NOTES.md's rule 4 has a name mean "one place only, with short names too", and README.md
keeps "川崎町 if there's a 川崎市". Gifu's 神戸町 likewise airs as `震度７　　＋神戸`, above
`震度３　　＋神戸市東灘区`. Both towns are real, so a whole country that's listed this way has both.

No claim is broken, and NOTES.md's detailed rule is followed, since both count only the places that
have a line in the list. If 横浜市 is listed as its wards' region, the town does stay 横浜町.

### For the owner to decide
These follow the ticket or README.md, but could hurt viewers. The six above still stand.

7. **A short name can read as a whole part of the country, or of a prefecture.** 青森県/東北町 with 6+
   airs as `震度６強　東北`, and 南九州市 as 南九州. 南部町 is a shared name, so Tottori's gets its
   prefecture in front: `震度６強　鳥取県南部` then airs above `震度３　　鳥取県東部`. The second is a
   region, and the first looks just like one, but is one town in 鳥取県西部. No list has these other
   meanings, so the library can't know. Should the caller be able to keep a given town's ending?
8. **A false 震度７ can be corrected without naming the town, or showing ↓.** With the demo's places
   on 40 by 9, give the 26, `correct 15 7`, `report 28 17365 5-`, `air`, `correct 15 5-`, `air`.
   金沢市 airs under 震度７, and then is only inside `震度５弱　＊石川県加賀`. That counts as telling
   viewers, so it's never named. Should a lowered town be named, as a withdrawn one is?

### Also tried, with nothing found
All of it was on a release build.
- 2,000 earthquakes of 15 bulletins each, changing the screen, the limits and short names from one
  bulletin to the next. Every entry's fields, `left_out` and `remembered` matched a model of what
  viewers had been told. Shuffling or repeating the input, junk in an absent value, and a page limit
  that just fits changed nothing.
- Every Unicode character inside a name. The only letters refused are four blank fillers, no wide
  character but a combining mark counts as narrow, and none of 4,849 compatibility forms gets in
  beside its usual form. Five kinds of bad UTF-8 stop the call, as README.md says.
- Running out of memory at each of about 4,900 allocations inside `captions_TRY`, and with a heap.
  After a stopped bulletin with no heap, the same atlas and previous bulletin gave the right pages.
  Valgrind found no memory error, and no leak with a heap.
- A C++ caller, a shared object called from Python, and a thread with just `captions_stet_stack`.
- Awkward sizes. 50,000 towns whose codes differ only in their high bits take 0.4 s, and so do 20,000
  towns of one name. A name of 50,000 characters takes 0.02 s, and regions 2,000 deep 4.5 s. With
  1,900 towns, a bulletin after each of 4,400 reports takes about 2 ms each.
