"""Checks that the C caller never airs part of a damaged input as if it were all of it.

    damaged.py CALLER FOLDER

Each byte of the places and of the feed is overwritten in turn, and the caller has to refuse that.
"""
import subprocess
import sys

caller, folder = sys.argv[1:3]
PLACES = "# Places\n1 - 石川県\n\n2 1 輪島市\n3 1 珠洲市\n".encode()
FEED = b"# Feed\nreport 1 2 6+\n\nreport 20 3 4\nreport 2 3 7\ncorrect 1 7\nwithdraw 20\nair\n"


def run(places, feed):
    with open(f"{folder}/damaged.txt", "wb") as file:
        file.write(places)
    done = subprocess.run([caller, f"{folder}/damaged.txt", "40", "4"], input=feed, capture_output=True)
    return done.returncode, done.stdout.decode()


def zeroed(text):
    return [text[:at] + b"\0" + text[at + 1:] for at in range(len(text))]


assert run(PLACES, FEED) == (0, "[bulletin 1, page 1 of 1]\n震度７　　石川県\n")
for places in zeroed(PLACES):
    assert run(places, FEED) == (1, ""), places
for feed in zeroed(FEED):
    assert run(PLACES, feed) == (1, ""), feed
