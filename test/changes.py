"""Runs the C caller on corrections and withdrawals, with no limits."""
from functools import partial

import caller

check = partial(caller.check, width=40, height=4)

# A town that falls to the rest of its region's intensity is named, and one that rises to it isn't.
WEST = ["report 9 16202 7"] + [report.replace("5+", "4") for report in caller.DEMO_REPORTS[9:14]]
OTHER_FIVE = ["震度４　　氷見市　砺波市　小矢部市", "　　　　　南砺市　射水市"]
check(
    ("", ["震度７　　高岡市"] + OTHER_FIVE),
    ("correct 9 4", ["震度４　　↓高岡市　氷見市　砺波市", "　　　　　小矢部市　南砺市　射水市"]),
    ("", ["震度４　　富山県西部"]),
    (", ".join(f"correct {report} 3" for report in range(9, 15)), ["震度３　　↓富山県西部"]),
    reports=WEST,
)
check(
    ("correct 9 3", OTHER_FIVE + ["震度３　　高岡市"]),
    ("correct 9 4", ["震度４　　＊富山県西部"]),
    reports=WEST,
)

# A town with two stations falls to the weaker, is withdrawn with both, and comes back as new.
check(
    ("report 1 17204 7, report 2 17204 5+", ["震度７　　輪島市"]),
    ("withdraw 1", ["震度５強　↓輪島市"]),
    ("withdraw 2", ["取り消し　輪島市"]),
    ("correct 1 6-", ["震度６弱　＋輪島市"]),
)

# One fall brings out a region's other marks. Here 高岡市 falls, 氷見市 rises and 射水市 is new.
UNEVEN = ["report 1 16202 7", "report 2 16205 3", "report 3 16208 4", "report 4 16209 4", "report 5 16210 4"]
EVEN_OUT = "correct 1 4, correct 2 4, report 6 16211 4"
check(
    ("", ["震度７　　高岡", "震度４　　砺波　小矢部　南砺", "震度３　　氷見"]),
    (EVEN_OUT, ["震度４　　↓高岡　↑氷見　砺波　小矢部", "　　　　　南砺　＋射水"]),
    reports=UNEVEN, short=True,
)
check(
    ("correct 1 4", ["震度４　　高岡　砺波　小矢部　南砺", "震度３　　氷見"]),
    (EVEN_OUT, ["震度４　　＊富山県西部"]),
    reports=UNEVEN, short=True,
)
