#!/usr/bin/env python3
# Runs the example in README.md, which has to end with the line that's shown there.
import pathlib, shutil
from skewcam import run

project = pathlib.Path(__file__).resolve().parent.parent
shutil.copytree(project / "examples", "examples")
readme = (project / "README.md").read_text().splitlines()
commands = [line.split()[1:] for line in readme if line.startswith("    tmp/main ")]
[(_, rendered), (_, score)] = [run(*arguments) for arguments in commands]
assert rendered == "" and score.splitlines()[-1] in readme, score
