"""Runs the C caller for the other scripts here, each of which hosts.sh starts like this:

    SCRIPT CALLER [MEMORY_CHECKER...]
"""
import subprocess
import sys
import tempfile
from pathlib import Path

CALLER, *MEMORY_CHECKER = sys.argv[1:]
DEMO_PLACES = Path("demo/places.txt").read_text(encoding="utf-8").splitlines()
DEMO_FEED = Path("demo/feed.txt").read_text(encoding="utf-8").splitlines()

# The 26 reports of the demo's first bulletin.
DEMO_REPORTS = [line for line in DEMO_FEED if line.startswith("report")][:26]


def run(places, feed, width, height, short=False, memory_checker=()):
    """Takes the places and the feed as bytes, and returns the exit status, the output and the messages."""
    with tempfile.NamedTemporaryFile() as file:
        file.write(places)
        file.flush()
        command = [*memory_checker, CALLER, file.name, str(width), str(height)] + (["short"] if short else [])
        done = subprocess.run(command, input=feed, capture_output=True)
    return done.returncode, done.stdout.decode(), done.stderr.decode()


def check(*steps, width, height, places=DEMO_PLACES, reports=(), short=False, messages=(), status=0):
    """Gives the caller the reports and then the steps, and checks all that it prints.

    Each step has what the feed says before an `air`, with commas between its lines. Then it has the
    lines of that bulletin, which fill each page in turn, or None if the bulletin is refused.
    """
    feed, expected = list(reports), []
    for number, (commands, lines) in enumerate(steps, 1):
        feed += commands.split(", ") + ["air"]
        if lines is not None:
            expected += printed(number, lines, height)

    exit_status, output, errors = run(
        "\n".join(places).encode(), "\n".join(feed).encode(), width, height, short, MEMORY_CHECKER,
    )
    assert errors.splitlines() == [f"caption: {message}" for message in messages], errors
    assert output.splitlines() == expected, output
    assert exit_status == status, exit_status


def printed(number, lines, height):
    """Returns what the caller prints for a bulletin that has these lines."""
    if not lines:
        return [f"[bulletin {number}, no pages]"]
    pages = [lines[at:at + height] for at in range(0, len(lines), height)]
    output = []
    for at, page in enumerate(pages, 1):
        output += [f"[bulletin {number}, page {at} of {len(pages)}]"] + page
    return output
