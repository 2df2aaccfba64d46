#!/usr/bin/env python3
# Runs the example in README.md, and checks that it prints the replies that its comments show.
import os
import re
import subprocess
from pathlib import Path

from harness import MANAGER_PORT, STALL_PORT

TIME = r"\d{4}-\d\d-\d\dT[\d:.]+Z"

readme = (Path(__file__).parent.parent / "README.md").read_text()
example = re.search(r"```bash\n(.*?)```", readme, re.DOTALL)[1]
shown = re.findall(r"^(?:manager|stall) .*# (.*)$", example, re.MULTILINE)

ports = {"7000": STALL_PORT, "7001": MANAGER_PORT}
commands = re.sub(r"\b700[01]\b", lambda port: str(ports[port[0]]), example)
commands = commands.replace("tmp/main", '"$PROGRAM"') + "wait $!\n"
settings = {**os.environ, "TMPDIR": os.getcwd()}
printed = subprocess.check_output(["bash", "-c", commands], env=settings, text=True, timeout=60)

assert shown and re.sub(TIME, "<time>", printed).splitlines() == shown, printed
