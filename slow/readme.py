#!/usr/bin/env python3
"""Runs each example in README.md, in a program that has added the package."""
import os, pathlib, re, subprocess, tempfile

readme = pathlib.Path("README.md").read_text(encoding="utf-8")
examples = re.findall(r"```stet\n([^`]*)```\n```text\n([^`]*)```", readme)
assert any("translate_in_parts" in code for code, _ in examples)
assert any(shown == "D [de] MMMM\n%S.%L\n" for _, shown in examples)
assert len(examples) == readme.count("```stet"), "an example doesn't show its output"

with tempfile.TemporaryDirectory() as folder:
    def stet(*args):
        return subprocess.run(["stet", *args], cwd=folder, check=True, stdout=subprocess.PIPE, text=True).stdout

    stet("new", ".", "tool", "empty")
    stet("add", os.getcwd(), "local/datepattern")
    for code, shown in examples:
        pathlib.Path(folder, "src/main.stet").write_text(code, encoding="utf-8")
        printed = stet("run", "src/main.stet")
        assert printed == shown, f"an example printed\n{printed}and README.md shows\n{shown}"
