#!/usr/bin/env python3
# Runs each shell example in README.md as if it were pasted whole, in a folder of its own.
import os
import pathlib
import re
import subprocess

import harness

readme = (harness.example.parent / "README.md").read_text()
examples = re.findall(r"```sh\n(.*?)```", readme, re.DOTALL)
assert examples

for number, commands in enumerate(examples):
    folder = pathlib.Path(f"example-{number}")
    (folder / "tmp").mkdir(parents=True)
    os.symlink(harness.example, folder / "example")
    os.symlink(harness.program, folder / "tmp/main")  # This stands for `stet build`.
    script = commands.replace("stet build\n", "")
    run = subprocess.run(["sh", "-ec", script], cwd=folder, capture_output=True, text=True)
    assert run.returncode == 0 and run.stderr == "", run
    assert run.stdout == "Filled 978 of 978 slots.\n" * script.count("tmp/main"), run
