#!/usr/bin/env python3
"""Runs the example in README.md, which has to print just what's shown there."""
import os
import re
import subprocess
import textwrap

from harness import project, read_file

section = read_file(f"{project}/README.md").split("## An example")[1].split("\n## ")[0]
_build, command, shown = map(textwrap.dedent, re.findall(r"(?:^    .*\n)+", section, re.MULTILINE))

os.mkdir("tmp")
os.symlink(os.environ["PROGRAM"], "tmp/main")
os.symlink(f"{project}/example", "example")
printed = subprocess.run(["sh", "-c", command], stdout=subprocess.PIPE, text=True, check=True).stdout
assert printed == shown, printed
