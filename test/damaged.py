"""Checks that the C caller never airs part of a damaged input as if it were all of it.

Each byte of the places and of the feed is overwritten in turn, and the caller has to refuse that.
"""
import caller

PLACES = "# Places\n1 - 石川県\n\n2 1 輪島市\n3 1 珠洲市\n".encode()
FEED = b"# Feed\nreport 1 2 6+\n\nreport 20 3 4\nreport 2 3 7\ncorrect 1 7\nwithdraw 20\nair\n"


def run(places, feed):
    status, output, _ = caller.run(places, feed, width=40, height=4)
    return status, output


def zeroed(text):
    return [text[:at] + b"\0" + text[at + 1:] for at in range(len(text))]


assert run(PLACES, FEED) == (0, "[bulletin 1, page 1 of 1]\n震度７　　石川県\n")
for places in zeroed(PLACES):
    assert run(places, FEED) == (1, ""), places
for feed in zeroed(FEED):
    assert run(PLACES, feed) == (1, ""), feed
