"""Runs the C caller with limits, on the demo's towns and its first 26 reports.

    limits.py COMMAND...
"""
import subprocess
import sys

with open("demo/feed.txt", encoding="utf-8") as file:
    REPORTS = [line.strip() for line in file if line.startswith("report")][:26]
TOP = ["震度７　　志賀町", "震度６強　七尾市　輪島市　珠洲市　穴水町"]

# A first step with no limits.
EVERYTHING = ("", TOP + [
    "震度６弱　中能登町",
    "震度５強　羽咋市　宝達志水町　富山県西部",
    "震度５弱　金沢市　小松市　加賀市",
    "　　　　　かほく市　白山市　能美市",
    "震度５弱　野々市市　川北町　津幡町",
    "震度４　　富山市　富山県朝日町",
    "震度３　　山形県朝日町",
])


def check(*steps, width=40, height=2):
    """Each step has what the feed says before an `air`, and the lines of that bulletin."""
    feed, expected = list(REPORTS), []
    for number, (commands, lines) in enumerate(steps, 1):
        feed += commands.split(", ") + ["air"]
        pages = [lines[at:at + height] for at in range(0, len(lines), height)]
        if not pages:
            expected.append(f"[bulletin {number}, no pages]")
        for at, page in enumerate(pages, 1):
            expected += [f"[bulletin {number}, page {at} of {len(pages)}]"] + page
    output = subprocess.run(
        sys.argv[1:] + ["demo/places.txt", str(width), str(height)],
        input="\n".join(feed), stdout=subprocess.PIPE, encoding="utf-8", check=True,
    ).stdout
    assert output.splitlines() == expected, output


# A town that falls below the lowest intensity is shown once more.
REST = ["震度７　　志賀町", "震度６強　輪島市　珠洲市　穴水町"]
check(
    ("lowest 6+", TOP),
    ("correct 2 4, withdraw 26", REST + ["震度４　　↓七尾市"]),
    ("", REST),
    ("withdraw 2", REST + ["取り消し　七尾市"]),
)

# A bulletin with no pages forgets nothing.
check(
    EVERYTHING,
    ("lowest 7, withdraw 1", ["取り消し　志賀町"]),
    ("", []),
    ("lowest 6+", ["震度６強　七尾市　輪島市　珠洲市　穴水町"]),
)

# Lifting the lowest intensity brings everything back, with no marks.
check(EVERYTHING, ("lowest 6+", TOP), ("lowest -", EVERYTHING[1]))
