"""Runs each shell example in README.md, and checks that it prints the text that's shown below it."""
import re
import subprocess
import tempfile
from pathlib import Path

import caller

readme = Path("README.md").read_text(encoding="utf-8")
examples = re.findall(r"```sh\n([^`]*)```\n```text\n([^`]*)```", readme)
assert len(examples) == readme.count("```sh") > 0, "an example has no output"

with tempfile.TemporaryDirectory() as folder:
    Path(folder, "out").mkdir()
    Path(folder, "out/caption").symlink_to(Path(caller.CALLER).resolve())
    Path(folder, "demo").symlink_to(Path("demo").resolve())
    for commands, expected in examples:
        done = subprocess.run(["sh", "-ec", commands], cwd=folder, capture_output=True, encoding="utf-8")
        assert (done.returncode, done.stdout, done.stderr) == (0, expected, ""), done
