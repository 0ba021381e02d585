"""Runs the C caller on a whole country, and checks its pages by their text alone.

The 47 prefectures come to 1,880 towns and 4,700 stations, which is about what Japan has. To try a
larger country, set PREFECTURES in the environment.
"""
import os
import random
import time
import unicodedata

import caller

PREFECTURES = int(os.environ.get("PREFECTURES", 47))
WIDTH, HEIGHT = 40, 4
SCALE = ["1", "2", "3", "4", "5-", "5+", "6-", "6+", "7"]
HEADINGS = ["震度１", "震度２", "震度３", "震度４", "震度５弱", "震度５強", "震度６弱", "震度６強", "震度７"]
rng = random.Random(1)
places, feed = [], []
towns_by_label = {}
short_labels = {}
levels = {}


def add_place(parent, name):
    places.append(f"{len(places)} {parent} {name}\n")
    return len(places) - 1


for p in range(PREFECTURES):
    prefecture_name = f"第{p}県"
    prefecture = add_place("-", prefecture_name)
    for r in range(4):
        region_name = f"{prefecture_name}{'東西南北'[r]}部"
        region = add_place(prefecture, region_name)
        for t in range(10):
            # Every prefecture has an 朝日町.
            is_shared = r == 0 and t == 0
            name = "朝日町" if is_shared else f"{len(places)}町"
            town = add_place(region, name)
            own_label = prefecture_name + name if is_shared else name
            # It takes four digits to fill four cells.
            if is_shared or town >= 1000:
                short_labels[own_label] = own_label[:-1]
            for label in own_label, region_name, prefecture_name:
                towns_by_label.setdefault(label, []).append(town)
            for _ in range(2 + t % 2):
                level = rng.randrange(9) if rng.random() < 0.05 else p % 9
                levels[len(feed)] = (town, level)
                feed.append(f"report {len(feed)} {town} {SCALE[level]}\n")

feed.append("air\n")
for report in rng.sample(sorted(levels), 200):
    levels[report] = (levels[report][0], rng.randrange(9))
    feed.append(f"correct {report} {SCALE[levels[report][1]]}\n")
feed.append("air\n")

expected = {}
for town, level in levels.values():
    expected[town] = max(level, expected.get(town, 0))


def check(limit, is_short):
    """Checks the second bulletin, and returns how many pages it has."""
    labels = short_labels if is_short else {}
    towns_by_name = {labels.get(label, label): towns for label, towns in towns_by_label.items()}
    whole_feed = (f"pages {limit}\n" if limit else "") + "".join(feed)
    start = time.monotonic()
    status, output, errors = caller.run("".join(places).encode(), whole_feed.encode(), WIDTH, HEIGHT, is_short)
    seconds = time.monotonic() - start
    assert (status, errors) == (0, ""), (status, errors)

    pages = [page.splitlines()[1:] for page in output.split("[bulletin 2, ")[1:]]
    for lines in pages:
        assert 1 <= len(lines) <= HEIGHT, lines
        for line in lines:
            assert sum(1 if unicodedata.east_asian_width(c) in ("Na", "H") else 2 for c in line) <= WIDTH, line

    closing_line = pages[-1].pop() if limit else None
    shown = []
    for lines in pages:
        level = None
        for line in lines:
            if heading := line[:4].strip():
                level = HEADINGS.index(heading)
            for name in line[4:].split():
                shown += [(town, level) for town in towns_by_name[name.lstrip("＋↑↓＊")]]

    left_out = []
    if limit:
        left_out = list(expected.items() - set(shown))
        strongest = HEADINGS[max(level for _, level in left_out)]
        assert closing_line == f"ほか{len(left_out)}市区町村　{strongest}以下", closing_line
        assert len(pages) == limit

    assert sorted(shown + left_out) == sorted(expected.items()), "a town is missing, repeated or at the wrong intensity"
    assert all(a[1] >= b[1] for a, b in zip(shown, shown[1:])), "weaker shaking came first"
    kind = "short" if is_short else "whole"
    print(f"{len(expected)} towns, {kind} names, {len(levels)} reports, {len(pages)} pages: two bulletins in {seconds * 1000:.0f} ms")
    return len(pages)


for is_short in False, True:
    page_count = check(None, is_short)
    for limit in 1, page_count // 2, page_count - 1:
        check(limit, is_short)
