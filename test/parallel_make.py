#!/usr/bin/env python3
"""A wrapped make works under `make -j` as it does with no wrapper."""
import itertools
import os
import shutil
import unittest
from pathlib import Path

from harness import PROGRAM, Case

os.environ["turns"] = PROGRAM
for name in ("MAKEFLAGS", "MFLAGS", "MAKELEVEL"):
    os.environ.pop(name, None)


class ParallelMake(Case):
    def setUp(self):
        super().setUp()
        Path("tiles.mk").write_text("all: a b c\n\t@echo published $(zoom)\na b c:\n\t@sleep .01\n")
        Path("update.sh").write_text("make -f tiles.mk\nexit $?\n")

    def make(self, recipe, rest=""):
        Path("Makefile").write_text(f"all:\n\t{recipe}\n")
        return self.finish("sh", "-c", f"make -s -j2 {rest}")

    def test_as_a_job_as_a_step_from_a_script_and_with_a_plus(self):
        for recipe in (
            '"$(turns)" write queue make -f tiles.mk',
            '"$(turns)" write queue "$(turns)" write queue make -f tiles.mk',
            '"$(turns)" write queue sh update.sh',
            '+"$(turns)" write queue make -f tiles.mk',
        ):
            self.assertEqual(self.make(recipe)[:2], (0, b"published\n"), recipe)

    def test_whatever_else_is_open_and_however_it_is_wrapped(self):
        os.mkdir("other")
        job, other = '"$(turns)" write queue', '"$(turns)" read other'
        for plus, outside, inside in itertools.product(
            ("", "+"),
            ("", "3> log", "4> log", "3> /dev/null", "3> log 4> log", "3> log 5< /dev/null", "3> log 4> log 5> log"),
            ("", "3> log", "4> /dev/null", "5> /dev/null", "5> log"),
        ):
            if plus and inside:
                continue  # That would take the place of the jobserver, even with no wrapper.
            rest = f"'zoom=12 --jobserver-auth=4,5' {outside}"
            bare = self.make(f"{plus}make -f tiles.mk {inside}", rest)
            self.assertEqual(bare[:2], (0, b"published 12 --jobserver-auth=4,5\n"))
            for wrappers in (job, f"{job} {job}", f"{job} {other}"):
                with self.subTest(plus=plus, outside=outside, inside=inside, wrappers=wrappers):
                    self.assertEqual(self.make(f"{plus}{wrappers} make -f tiles.mk {inside}", rest), bare)

    def test_a_closed_jobserver_is_marked_for_a_job_and_a_step_unless_it_is_on_3_and_4(self):
        for given, openings, found in ("3,4", "", "3,4"), ("7,8", "", "-2,-2"), ("7,8", "7< tiles.mk 8> log", "7,8"):
            call = f'env MAKEFLAGS="-j2 --jobserver-auth={given}" "$turns" read queue printenv MAKEFLAGS {openings}'
            expected = 0, f"-j2 --jobserver-auth={found}\n".encode(), b""
            for line in call, f'"$turns" write queue {call}':
                self.assertEqual(self.finish("sh", "-c", line), expected, line)

    def test_with_nothing_else_open_its_variables_are_left_alone(self):
        for plus in ("", "+"):
            show = "printenv MAKEFLAGS MFLAGS"
            self.assertEqual(self.make(f'{plus}"$(turns)" read queue {show}'), self.make(plus + show))


if shutil.which("make"):
    unittest.main()
else:
    Path(os.environ["SKIP_FILE"]).write_text("make isn't installed")
