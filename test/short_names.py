"""Runs the C caller with short names."""
from functools import partial

import caller

check = partial(caller.check, width=32, height=2, short=True)
check_demo = partial(check, reports=caller.DEMO_REPORTS)
TOP = ["震度７　　志賀", "震度６強　七尾　輪島　珠洲　穴水"]


def listed(places):
    return places.split(", ")


def reports(towns, intensity):
    return ", ".join(f"report {town} {town} {intensity}" for town in towns)


check_demo(("lowest 5+", TOP + ["震度６弱　中能登", "震度５強　羽咋　宝達志水", "震度５強　富山県西部"]))

# More towns fit within a page limit.
check_demo(("pages 2", TOP + ["震度６弱　中能登", "ほか20市区町村　震度５強以下"]))
check_demo(
    ("pages 2", [
        "震度７　　志賀町", "震度６強　七尾市　輪島市　珠洲市", "震度６強　穴水町", "ほか21市区町村　震度６弱以下",
    ]),
    short=False,
)

# A name is the same with a mark, and under 取り消し.
check_demo(
    ("lowest 6-", TOP + ["震度６弱　中能登"]),
    ("correct 3 7, correct 2 6-, withdraw 6, report 27 16205 6-",
     ["震度７　　↑輪島　志賀", "震度６強　珠洲　穴水", "震度６弱　↓七尾　＋氷見", "取り消し　中能登"]),
)

# The safe width, and a screen that's too narrow, go by the short names.
ASAHI = ("report 1 16343 4", ["震度４　　富山県朝日"])
check(ASAHI, ("report 2 6323 3", ["震度４　　富山県朝日", "震度３　　＋山形県朝日"]), width=22)
check(
    ASAHI, ("report 2 6323 3", None), width=21, status=1,
    messages=["warning: some towns need 22 cells", "the screen is too narrow for the name of town 6323"],
)

# Only 市, 町 or 村 is left off, and only if four cells remain.
check(
    (reports([11, 12, 21, 22, 23, 31], 4), ["震度４　　津市　四日市　大町　白馬　栄村", "　　　　　千代田区"]),
    width=40, height=4, places=listed(
        "1 - 三重県, 11 1 津市, 12 1 四日市市, 13 1 菰野町, "
        "2 - 長野県, 21 2 大町市, 22 2 白馬村, 23 2 栄村, 24 2 松本市, "
        "3 - 東京都, 31 3 千代田区, 32 3 八王子市"
    ),
)

# A region's name is whole.
check(
    (reports([11, 12, 13, 2], 3), ["震度３　　相模原市　厚木"]),
    width=40, height=4,
    places=listed("1 - 相模原市, 11 1 相模原市緑区, 12 1 相模原市中央区, 13 1 相模原市南区, 2 - 厚木市"),
)

# 釧路 could be either town, even while just one has reported.
check(
    (reports([11, 13], 4), ["震度４　　釧路市　根室"]),
    (reports([12], 3), ["震度４　　釧路市　根室", "震度３　　＋釧路町"]),
    places=listed("1 - 北海道, 11 1 釧路市, 12 1 釧路町, 13 1 根室市"),
)

# The regions 石川県能登 and 石川県加賀 mustn't read as towns.
check((reports([17204, 17463, 17206], 4), ["震度４　　輪島　能登町　加賀市"]))

# 横浜 would read as the city of these wards, though it has no line of its own.
check(
    ("report 1 11 6+, report 2 12 4, report 3 22 1", ["震度６強　横浜町", "震度４　　むつ", "震度１　　横浜市中区"]),
    width=40, height=4,
    places=listed("1 - 青森県, 11 1 横浜町, 12 1 むつ市, 2 - 神奈川県, 21 2 横浜市西区, 22 2 横浜市中区"),
)

# A town mustn't read as a prefecture, even its own, or as a ward.
check(
    (reports([11, 22, 31, 32, 51], 4), ["震度４　　石川町　小松　長野市　中野市　小松島"]),
    width=60, height=4, places=listed(
        "1 - 福島県, 11 1 石川町, 12 1 郡山市, 2 - 石川県, 21 2 金沢市, 22 2 小松市, "
        "3 - 長野県, 31 3 長野市, 32 3 中野市, 33 3 松本市, 4 - 東京都, 41 4 中野区, 42 4 大田区, "
        "5 - 徳島県, 51 5 小松島市, 52 5 鳴門市"
    ),
)

# A meaning that the list lacks isn't known, so the caller lists a place that never reports.
AOMORI = "1 - 青森県, 11 1 東北町, 12 1 むつ市"
check(("report 1 11 6+", ["震度６強　東北"]), width=40, height=4, places=listed(AOMORI))
check(("report 1 11 6+", ["震度６強　東北町"]), width=40, height=4, places=listed(f"{AOMORI}, 2 - 東北"))

# Such a place counts as a town, so inside a region it keeps that region's name off the screen.
BOTH = reports([11, 12], 4)
check((BOTH, ["震度４　　青森県"]), width=40, height=4, places=listed(f"{AOMORI}, 2 - 東北"))
check((BOTH, ["震度４　　東北町　むつ"]), width=40, height=4, places=listed(f"{AOMORI}, 2 1 東北"))

# Short names, both limits and a fall come together.
check_demo(
    ("lowest 5-, pages 2", TOP + ["震度６弱　中能登", "ほか17市区町村　震度５強以下"]),
    ("correct 1 2", [TOP[1], "震度６弱　中能登", "震度２　　↓志賀", "ほか17市区町村　震度５強以下"]),
)
