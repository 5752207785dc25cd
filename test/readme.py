#!/usr/bin/env python3
"""Runs README.md's examples in one shell, and checks that they print what it shows."""
import os
import re
import shutil
import subprocess
import sys
from datetime import date
from pathlib import Path

NEXT_EXAMPLE = "-- next example --"


def examples():
    """Returns each block of commands, with the output that's shown for it or None. The years are moved, so that the
    bookings are always in the future."""
    text = (Path(__file__).resolve().parent.parent / "README.md").read_text()
    text = re.sub(r"\b(20[34]0)-", lambda year: f"{int(year[1]) - 2029 + date.today().year}-", text)
    text = text.replace("stet build\n", "").replace(":8080", f":{os.environ['PORT']}")
    blocks = re.findall(r"^```(sh|text)\n(.*?)^```$", text, re.M | re.S) + [("end", "")]
    return [
        (body, following if next_kind == "text" else None)
        for (kind, body), (next_kind, following) in zip(blocks, blocks[1:])
        if kind == "sh"
    ]


def masked(output):
    return re.sub(r'"id":"\w+"|Correct at [^.]+', "...", output.strip())


def run(commands):
    """The examples write beside the project's folder, so it's one level down."""
    Path("project/tmp").mkdir(parents=True)
    Path("project/tmp/main").symlink_to(os.environ["PROGRAM"])
    script = "set -e; trap 'kill $(jobs -p) 2> /dev/null || true' EXIT\n" + f"echo '{NEXT_EXAMPLE}'\n".join(commands)
    shell = subprocess.run(["bash", "-c", script], cwd="project", stdout=subprocess.PIPE, text=True, check=True)
    return shell.stdout.split(NEXT_EXAMPLE)


def main():
    if not shutil.which("curl"):
        Path(os.environ["SKIP_FILE"]).write_text("the examples need curl")
        sys.exit()

    commands, shown = zip(*examples())
    for output, expected in zip(run(commands), shown, strict=True):
        if expected is None:
            assert '"error"' not in output, output
        else:
            assert masked(output) == masked(expected), output


main()
