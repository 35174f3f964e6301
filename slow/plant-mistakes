#!/usr/bin/env python3
"""Plants each mistake of mistakes.txt in a copy of the project, and expects a test to fail.

Give it some words, and it plants only the mistakes whose headings have one of them.
"""
import re
import shutil
import subprocess
import sys
import tempfile
from pathlib import Path

HERE = Path(__file__).resolve().parent


def read_mistakes():
    lines = (HERE / "mistakes.txt").read_text().splitlines()
    lines = [line for line in lines if line and not line.startswith("#")]
    for heading, right, wrong in zip(lines[0::3], lines[1::3], lines[2::3], strict=True):
        assert right.startswith("- ") and wrong.startswith("+ "), heading
        yield heading, right[2:], wrong[2:]


def stet(project, *arguments):
    return subprocess.run(
        ["stet", *arguments],
        cwd=project,
        text=True,
        stdout=subprocess.PIPE,
        stderr=subprocess.STDOUT,
    )


def verdict(project, source):
    # The file's own tests usually catch its mistake, and take less time than all of them.
    own_tests = source.with_suffix(".tests")
    for selection in [[own_tests], []] if own_tests.exists() else [[]]:
        run = stet(project, "test", *selection)
        if failure := re.search(r"^(\S+): failed", run.stdout, re.MULTILINE):
            return f"caught at {failure[1]}"
        if run.returncode != 0:
            return f"NOT TRIED, since the tests didn't run:\n{run.stdout}"
    return "MISSED"


def plant(project, heading, right, wrong):
    source = project / "site/src" / heading.partition(":")[0]
    original = source.read_text()
    if original.count(right) != 1:
        return "NOT TRIED, since its text isn't in the file exactly once"
    source.write_text(original.replace(right, wrong))
    result = verdict(project, source)
    source.write_text(original)
    return result


def main(words):
    with tempfile.TemporaryDirectory() as scratch:
        project = Path(scratch) / "project"
        shutil.copytree(HERE.parent, project, ignore=shutil.ignore_patterns(".git", "tmp", "dist"))
        if stet(project, "test").returncode != 0:
            sys.exit("The tests fail even without a mistake.")

        results = []
        for heading, right, wrong in read_mistakes():
            if not words or any(word in heading for word in words):
                results.append(plant(project, heading, right, wrong))
                print(f"{heading}\n  {results[-1]}", flush=True)

    caught = sum(result.startswith("caught") for result in results)
    print(f"Caught {caught} of {len(results)}.")
    sys.exit(0 if 0 < caught == len(results) else 1)


main(sys.argv[1:])
