"""Runs the C caller on corrections and withdrawals, with no limits."""
from functools import partial

import caller

check = partial(caller.check, width=40, height=4)

# A town that falls to the rest of its region's intensity is named, and one that rises to it isn't.
WEST = ["report 9 16202 7"] + [report.replace("5+", "4") for report in caller.DEMO_REPORTS[9:14]]
OTHER_FIVE = ["震度４　　氷見市　砺波市　小矢部市", "　　　　　南砺市　射水市"]
check(
    ("", ["震度７　　高岡市"] + OTHER_FIVE),
    ("correct 9 4", ["震度４　　↓高岡市　氷見市　砺波市", "　　　　　小矢部市　南砺市　射水市"]),
    ("", ["震度４　　富山県西部"]),
    (", ".join(f"correct {report} 3" for report in range(9, 15)), ["震度３　　↓富山県西部"]),
    reports=WEST,
)
check(
    ("correct 9 3", OTHER_FIVE + ["震度３　　高岡市"]),
    ("correct 9 4", ["震度４　　＊富山県西部"]),
    reports=WEST,
)
