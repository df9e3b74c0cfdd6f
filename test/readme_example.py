#!/usr/bin/env python3
"""Runs README.md's example as it's written, and checks that it ends with the roll that's shown."""
import json
import os
import pathlib
import re
import subprocess

readme = (pathlib.Path(__file__).parent.parent / "README.md").read_text()

# The first block builds the server and names a database, and a script is given both.
commands = "".join(re.findall(r"```sh\n(.*?)```", readme, re.S)[1:])
os.mkdir("tmp")
os.symlink(os.environ["PROGRAM"], "tmp/main")

stop_server = "trap 'kill $!; wait' EXIT\n"
printed = subprocess.check_output(["sh", "-ec", stop_server + commands], text=True, timeout=120)
replies = [json.loads(line) for line in printed.splitlines()]
assert not any("error" in reply for reply in replies), replies
assert [reply["total_owing"] for reply in replies if "total_owing" in reply] == [15]

shown = json.loads(re.search(r"```json\n(.*?)```", readme, re.S)[1])
assert replies[-1]["certified_at"] is not None
assert replies[-1] == {**shown, "certified_at": replies[-1]["certified_at"]}, replies[-1]
