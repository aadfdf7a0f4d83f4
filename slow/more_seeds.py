#!/usr/bin/env -S python3 -B
"""Runs the managers' search of generated requests on the 96 seeds that the usual tests leave out.

Run it from the project's top. `stet test` would run any .tests file in the project, so this changes
the seeds in a copy.
"""
import shutil
import subprocess
import sys
import tempfile
from pathlib import Path

USUAL_SEEDS = "type SomeSeeds = u8 where it < 32\n"
OTHER_SEEDS = "type SomeSeeds = u8 where 32 <= it < 128\n"
TITLE = "no request makes the server panic or fail"

with tempfile.TemporaryDirectory() as copy:
    shutil.copy("package.stet", copy)
    for folder in ["saved", "src"]:
        shutil.copytree(folder, Path(copy, folder))

    tests = Path(copy, "src/access.tests")
    source = tests.read_text()
    assert USUAL_SEEDS in source and TITLE in source, "src/access.tests no longer matches this"
    tests.write_text(source.replace(USUAL_SEEDS, OTHER_SEEDS))
    sys.exit(subprocess.run(["stet", "test", "--thorough", "--only", TITLE], cwd=copy).returncode)
