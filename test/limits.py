"""Runs the C caller with a lowest intensity or a page limit, on the demo's first 26 reports."""
from functools import partial

import caller

check = partial(caller.check, width=40, height=2, reports=caller.DEMO_REPORTS)
TOP = ["震度７　　志賀町", "震度６強　七尾市　輪島市　珠洲市　穴水町"]

# A first step with no limits.
EVERYTHING = ("", TOP + [
    "震度６弱　中能登町",
    "震度５強　羽咋市　宝達志水町　富山県西部",
    "震度５弱　金沢市　小松市　加賀市",
    "　　　　　かほく市　白山市　能美市",
    "震度５弱　野々市市　川北町　津幡町",
    "震度４　　富山市　富山県朝日町",
    "震度３　　山形県朝日町",
])

# 富山県西部 counts as its six towns.
TWO_PAGES = ("pages 2", TOP + ["震度６弱　中能登町", "ほか20市区町村　震度５強以下"])
check(TWO_PAGES)

# An exact fit has no closing line, and towns below the lowest intensity aren't counted.
check(
    ("lowest 5+, pages 2", TOP + ["震度６弱　中能登町", "震度５強　羽咋市　宝達志水町　富山県西部"]),
    ("lowest 5-", TOP + ["震度６弱　中能登町", "ほか17市区町村　震度５強以下"]),
)

# A town that falls below the lowest intensity is shown once more.
REST = ["震度７　　志賀町", "震度６強　輪島市　珠洲市　穴水町"]
check(
    ("lowest 6+", TOP),
    ("correct 2 4, withdraw 26", REST + ["震度４　　↓七尾市"]),
    ("", REST),
    ("withdraw 2", REST + ["取り消し　七尾市"]),
)

# A town that comes back unchanged has no mark.
check(
    TWO_PAGES,
    ("pages 1", ["震度７　　志賀町", "ほか25市区町村　震度６強以下"]),
    ("pages 3, correct 3 7", [
        "震度７　　↑輪島市　志賀町",
        "震度６強　七尾市　珠洲市　穴水町",
        "震度６弱　中能登町",
        "震度５強　＋羽咋市　＋宝達志水町",
        "震度５強　＋富山県西部",
        "ほか12市区町村　震度５弱以下",
    ]),
)

# Overstated towns wait for as long as heavier names fill the limit.
HEAVIEST = TOP + ["震度６弱　中能登町", "ほか19市区町村　震度５強以下"]
check(EVERYTHING, ("pages 2, correct 25 2, withdraw 26", HEAVIEST), ("", HEAVIEST), ("", HEAVIEST))

# Withdrawals wait for room.
check(
    ("lowest 6-", TOP + ["震度６弱　中能登町"]),
    ("withdraw 2, withdraw 3, withdraw 4, withdraw 5, withdraw 6, pages 1",
     ["震度７　　志賀町", "ほか5市区町村　取り消し"]),
    ("pages -", ["震度７　　志賀町", "取り消し　七尾市　輪島市　珠洲市", "取り消し　中能登町　穴水町"]),
)

# A bulletin with no pages forgets nothing.
check(
    EVERYTHING,
    ("lowest 7, withdraw 1", ["取り消し　志賀町"]),
    ("", []),
    ("lowest 6+", ["震度６強　七尾市　輪島市　珠洲市　穴水町"]),
)

# The smallest screen that can have a page limit.
check(("pages 2", ["震度７　　志賀町", "ほか25市区町村　震度６強以下"]), width=28, height=1)

# Lifting the lowest intensity brings everything back, with no marks.
check(EVERYTHING, ("lowest 6+", TOP), ("lowest -", EVERYTHING[1]))

# A false 震度７ is taken back at once, even on a single page.
ONE_PAGE = ("pages 1", TWO_PAGES[1])
NEXT = [TOP[1], "震度６弱　中能登町"]
check(
    ONE_PAGE,
    ("withdraw 1", NEXT + ["取り消し　志賀町", "ほか20市区町村　震度５強以下"]),
    ("", NEXT + ["震度５強　＋羽咋市　＋宝達志水町", "ほか18市区町村　震度５強以下"]),
    height=4,
)
check(ONE_PAGE, ("correct 1 3", NEXT + ["震度３　　↓志賀町", "ほか20市区町村　震度５強以下"]), height=4)
check(
    ("pages 1", ["震度７　　志賀町", "ほか25市区町村　震度６強以下"]),
    ("withdraw 1", ["取り消し　志賀町", "ほか25市区町村　震度６強以下"]),
)

# A withdrawn 3 waits for a new 震度６強, and isn't lost.
NARROW_TOP = ["震度７　　志賀町", "震度６強　七尾市　輪島市　珠洲市"]
check(
    ("", NARROW_TOP + [
        "震度６強　穴水町",
        "震度６弱　中能登町",
        "震度５強　羽咋市　宝達志水町",
        "　　　　　富山県西部",
        "震度５弱　金沢市　小松市　加賀市",
        "　　　　　かほく市　白山市",
        "震度５弱　能美市　野々市市",
        "　　　　　川北町　津幡町",
        "震度４　　富山市　富山県朝日町",
        "震度３　　山形県朝日町",
    ]),
    ("pages 2, withdraw 26, report 40 17463 6+",
     NARROW_TOP + ["震度６強　穴水町　＋能登町", "ほか20市区町村　震度６弱以下"]),
    ("pages -, lowest 7", ["震度７　　志賀町", "取り消し　山形県朝日町"]),
    width=32,
)

# A tie goes to the overstated town.
check(
    ("pages 1", TOP + ["ほか21市区町村　震度６弱以下"]),
    ("withdraw 5", ["震度７　　志賀町", "取り消し　穴水町", "ほか24市区町村　震度６強以下"]),
    ("", ["震度７　　志賀町", "震度６強　七尾市　輪島市　珠洲市", "ほか21市区町村　震度６弱以下"]),
    height=3,
)

# A false alarm is taken back heaviest first.
check(
    ("lowest 6-", NARROW_TOP + ["震度６強　穴水町", "震度６弱　中能登町"]),
    ("pages 1, " + ", ".join(f"withdraw {report}" for report in range(1, 27)),
     ["取り消し　七尾市　輪島市　志賀町", "ほか3市区町村　取り消し"]),
    ("", ["取り消し　珠洲市　中能登町", "　　　　　穴水町"]),
    ("", []),
    width=32,
)

# A withdrawal that's undone while it waits for room leaves no mark.
STRONGEST = TOP + ["震度６弱　中能登町"]
check(
    ("lowest 6-", STRONGEST),
    ("pages 1, withdraw 6", ["震度７　　志賀町", "ほか4市区町村　震度６強以下"]),
    ("correct 6 6-, pages -", STRONGEST),
)
