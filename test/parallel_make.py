#!/usr/bin/env python3
"""A wrapped make works under `make -j` as it does with no wrapper."""
import os
import shutil
import unittest
from pathlib import Path

from harness import PROGRAM, Case

os.environ["turns"] = PROGRAM
for name in ("MAKEFLAGS", "MFLAGS", "MAKELEVEL"):
    os.environ.pop(name, None)


class ParallelMake(Case):
    def setUp(self):
        super().setUp()
        Path("tiles.mk").write_text("all: a b c\n\t@echo published $(zoom)\na b c:\n\t@sleep .01\n")
        Path("update.sh").write_text("make -f tiles.mk\nexit $?\n")

    def make(self, recipe, rest=""):
        Path("Makefile").write_text(f"all:\n\t{recipe}\n")
        return self.finish("sh", "-c", f"make -s -j2 {rest}")

    def test_as_a_job_as_a_step_from_a_script_and_with_a_plus(self):
        for recipe in (
            '"$(turns)" write queue make -f tiles.mk',
            '"$(turns)" write queue "$(turns)" write queue make -f tiles.mk',
            '"$(turns)" write queue sh update.sh',
            '+"$(turns)" write queue make -f tiles.mk',
        ):
            self.assertEqual(self.make(recipe)[:2], (0, b"published\n"), recipe)


if shutil.which("make"):
    unittest.main()
else:
    Path(os.environ["SKIP_FILE"]).write_text("make isn't installed")
