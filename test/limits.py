"""Runs the C caller with limits, on the demo's towns and by default its first 26 reports.

    limits.py COMMAND...
"""
import subprocess
import sys

with open("demo/feed.txt", encoding="utf-8") as file:
    REPORTS = [line.strip() for line in file if line.startswith("report")][:26]
TOP = ["震度７　　志賀町", "震度６強　七尾市　輪島市　珠洲市　穴水町"]

# A first step with no limits.
EVERYTHING = ("", TOP + [
    "震度６弱　中能登町",
    "震度５強　羽咋市　宝達志水町　富山県西部",
    "震度５弱　金沢市　小松市　加賀市",
    "　　　　　かほく市　白山市　能美市",
    "震度５弱　野々市市　川北町　津幡町",
    "震度４　　富山市　富山県朝日町",
    "震度３　　山形県朝日町",
])


def check(*steps, width=40, height=2, reports=REPORTS):
    """Each step has what the feed says before an `air`, and the lines of that bulletin."""
    feed, expected = list(reports), []
    for number, (commands, lines) in enumerate(steps, 1):
        feed += commands.split(", ") + ["air"]
        pages = [lines[at:at + height] for at in range(0, len(lines), height)]
        if not pages:
            expected.append(f"[bulletin {number}, no pages]")
        for at, page in enumerate(pages, 1):
            expected += [f"[bulletin {number}, page {at} of {len(pages)}]"] + page
    output = subprocess.run(
        sys.argv[1:] + ["demo/places.txt", str(width), str(height)],
        input="\n".join(feed), stdout=subprocess.PIPE, encoding="utf-8", check=True,
    ).stdout
    assert output.splitlines() == expected, output


# 富山県西部 counts as its six towns.
TWO_PAGES = ("pages 2", TOP + ["震度６弱　中能登町", "ほか20市区町村　震度５強以下"])
check(TWO_PAGES)

# An exact fit has no closing line, and towns below the lowest intensity aren't counted.
check(
    ("lowest 5+, pages 2", TOP + ["震度６弱　中能登町", "震度５強　羽咋市　宝達志水町　富山県西部"]),
    ("lowest 5-", TOP + ["震度６弱　中能登町", "ほか17市区町村　震度５強以下"]),
)

# A town that falls below the lowest intensity is shown once more.
REST = ["震度７　　志賀町", "震度６強　輪島市　珠洲市　穴水町"]
check(
    ("lowest 6+", TOP),
    ("correct 2 4, withdraw 26", REST + ["震度４　　↓七尾市"]),
    ("", REST),
    ("withdraw 2", REST + ["取り消し　七尾市"]),
)

# A town that comes back unchanged has no mark.
check(
    TWO_PAGES,
    ("pages 1", ["震度７　　志賀町", "ほか25市区町村　震度６強以下"]),
    ("pages 3, correct 3 7", [
        "震度７　　↑輪島市　志賀町",
        "震度６強　七尾市　珠洲市　穴水町",
        "震度６弱　中能登町",
        "震度５強　＋羽咋市　＋宝達志水町",
        "震度５強　＋富山県西部",
        "ほか12市区町村　震度５弱以下",
    ]),
)

# Overstated towns wait for as long as heavier names fill the limit.
HEAVIEST = TOP + ["震度６弱　中能登町", "ほか19市区町村　震度５強以下"]
check(EVERYTHING, ("pages 2, correct 25 2, withdraw 26", HEAVIEST), ("", HEAVIEST), ("", HEAVIEST))

# Withdrawals wait for room.
check(
    ("lowest 6-", TOP + ["震度６弱　中能登町"]),
    ("withdraw 2, withdraw 3, withdraw 4, withdraw 5, withdraw 6, pages 1",
     ["震度７　　志賀町", "ほか5市区町村　取り消し"]),
    ("pages -", ["震度７　　志賀町", "取り消し　七尾市　輪島市　珠洲市", "取り消し　中能登町　穴水町"]),
)

# A bulletin with no pages forgets nothing.
check(
    EVERYTHING,
    ("lowest 7, withdraw 1", ["取り消し　志賀町"]),
    ("", []),
    ("lowest 6+", ["震度６強　七尾市　輪島市　珠洲市　穴水町"]),
)

# The smallest screen that can have a page limit.
check(("pages 2", ["震度７　　志賀町", "ほか25市区町村　震度６強以下"]), width=28, height=1)

# Lifting the lowest intensity brings everything back, with no marks.
check(EVERYTHING, ("lowest 6+", TOP), ("lowest -", EVERYTHING[1]))

# A false 震度７ is taken back at once, even on a single page.
ONE_PAGE = ("pages 1", TWO_PAGES[1])
NEXT = [TOP[1], "震度６弱　中能登町"]
check(
    ONE_PAGE,
    ("withdraw 1", NEXT + ["取り消し　志賀町", "ほか20市区町村　震度５強以下"]),
    ("", NEXT + ["震度５強　＋羽咋市　＋宝達志水町", "ほか18市区町村　震度５強以下"]),
    height=4,
)
check(ONE_PAGE, ("correct 1 3", NEXT + ["震度３　　↓志賀町", "ほか20市区町村　震度５強以下"]), height=4)
check(
    ("pages 1", ["震度７　　志賀町", "ほか25市区町村　震度６強以下"]),
    ("withdraw 1", ["取り消し　志賀町", "ほか25市区町村　震度６強以下"]),
)

# A withdrawn 3 waits for a new 震度６強, and isn't lost.
NARROW_TOP = ["震度７　　志賀町", "震度６強　七尾市　輪島市　珠洲市"]
check(
    ("", NARROW_TOP + [
        "震度６強　穴水町",
        "震度６弱　中能登町",
        "震度５強　羽咋市　宝達志水町",
        "　　　　　富山県西部",
        "震度５弱　金沢市　小松市　加賀市",
        "　　　　　かほく市　白山市",
        "震度５弱　能美市　野々市市",
        "　　　　　川北町　津幡町",
        "震度４　　富山市　富山県朝日町",
        "震度３　　山形県朝日町",
    ]),
    ("pages 2, withdraw 26, report 40 17463 6+",
     NARROW_TOP + ["震度６強　穴水町　＋能登町", "ほか20市区町村　震度６弱以下"]),
    ("pages -, lowest 7", ["震度７　　志賀町", "取り消し　山形県朝日町"]),
    width=32,
)

# A tie goes to the overstated town.
check(
    ("pages 1", TOP + ["ほか21市区町村　震度６弱以下"]),
    ("withdraw 5", ["震度７　　志賀町", "取り消し　穴水町", "ほか24市区町村　震度６強以下"]),
    ("", ["震度７　　志賀町", "震度６強　七尾市　輪島市　珠洲市", "ほか21市区町村　震度６弱以下"]),
    height=3,
)

# A town that falls to the rest of its region's intensity is named, and one that rises to it isn't.
WEST = ["report 9 16202 7"] + [report.replace("5+", "4") for report in REPORTS[9:14]]
OTHER_FIVE = ["震度４　　氷見市　砺波市　小矢部市", "　　　　　南砺市　射水市"]
check(
    ("", ["震度７　　高岡市"] + OTHER_FIVE),
    ("correct 9 4", ["震度４　　↓高岡市　氷見市　砺波市", "　　　　　小矢部市　南砺市　射水市"]),
    ("", ["震度４　　富山県西部"]),
    (", ".join(f"correct {report} 3" for report in range(9, 15)), ["震度３　　↓富山県西部"]),
    height=4, reports=WEST,
)
check(
    ("correct 9 3", OTHER_FIVE + ["震度３　　高岡市"]),
    ("correct 9 4", ["震度４　　＊富山県西部"]),
    height=4, reports=WEST,
)
