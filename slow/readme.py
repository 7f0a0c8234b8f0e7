#!/usr/bin/env python3
"""Runs README.md's example on the built server, and checks that it gets the replies that are shown,
apart from their tickets and times. It takes just over a minute.

    stet build && slow/readme.py tmp/main
"""
import os
import pathlib
import re
import subprocess
import sys
import tempfile

readme = (pathlib.Path(__file__).parent.parent / "README.md").read_text()
example = re.search(r"```bash\n(.*?)```", readme, re.S)[1]
tokens = re.search(r"TOKENS=(\S+)", readme)[1]


def masked(replies):
    return [re.sub(r"(?<=ticket=)\S+|\b\d{10}\b", "…", reply) for reply in replies]


with tempfile.TemporaryDirectory() as data:
    server = subprocess.Popen(
        [sys.argv[1], "--listen", "127.0.0.1:0", "--data", data],
        env={**os.environ, "TOKENS": tokens},
        stdout=subprocess.PIPE,
    )
    try:
        port = int(server.stdout.readline().rsplit(b":", 1)[1])
        script = example.replace("/7000", f"/{port}")
        replies = subprocess.check_output(["bash", "-c", script], text=True, timeout=120)
    finally:
        server.terminate()
        server.wait()

print(replies, end="")
assert masked(replies.splitlines()) == masked(re.findall(r"^#> (.*)", example, re.M))
