#!/usr/bin/env python3
"""A command starts, or fails to start, in the same way as a step and as a job."""
import itertools
import os
import shutil
import unittest
from pathlib import Path

from harness import PROGRAM, Case

VARIABLES = "map.style=night", "IFS=:", "OPTIND=7", "PS1=", "BASH_FUNC_f%%=() { :; }", b"\xff=\xfe", "STET_X=1"
JOBSERVER = b"MAKEFLAGS=s -j2 --jobserver-auth=7,8 -- zoom=\xff"
SIGNALS = "--block-signal=HUP,USR1", "--ignore-signal=PIPE,USR2"
NAMES = "draw", "zoom=12", "-", "-i", "--become", "a $b;"

# Given these, cat shows how it was started.
ARGUMENTS = "/proc/self/cmdline", "/proc/self/environ", "/proc/self/limits"


def files():
    """Programs and scripts, and many ways for one to be damaged."""
    program = Path(shutil.which("cat")).read_bytes()
    body = b'printf "[%s]" "$0" "$@"; export; exit 3\n'
    yield from (program, body, b"", bytes(4096), b"\0" + body, body + b"\0", b"#!\n" + body)
    for interpreter in (b"/bin/sh", shutil.which("cat").encode(), b"/no/such/file", b"/", b"/" + b"x" * 300):
        yield b"#!%s\n%s" % (interpreter, body)
    for size in (1, 4, 20, 63, 64, 100, 700):
        yield program[:size]
    for at in (0, 16, 18, 54, 57):  # its mark, its type, its processor, and its headers' size and count
        yield program[:at] + b"\xee" + program[at + 1:]


class Starting(Case):
    def expect_same(self, *words, program=PROGRAM):
        path = f"PATH=missing:{os.path.abspath('bin')}:/usr/bin:/bin"
        call = "env", "-i", *SIGNALS, path, *VARIABLES, JOBSERVER, "nice", "-n0", program, "read", "queue", "--", *words
        as_job = self.finish(*call), os.listdir()
        as_step = self.turns("write", "queue", *call), os.listdir()
        self.assertEqual(as_step, as_job, words)

    def test_whatever_its_file_holds_and_however_it_is_named(self):
        os.mkdir("bin")
        for (number, content), name in itertools.product(enumerate(files()), NAMES):
            Path("bin", name).write_bytes(content)
            for mode, prefix in (0o755, ""), (0o755, "bin/"), (0o644, ""):
                with self.subTest(file=number, mode=oct(mode), name=prefix + name):
                    Path("bin", name).chmod(mode)
                    self.expect_same(prefix + name, *ARGUMENTS)

    def test_wherever_this_program_is_installed(self):
        for folder in ("plain", "v=2", "a b", os.fsdecode(b"\xff")):
            os.mkdir(folder)
            program = shutil.copy(PROGRAM, folder)
            self.expect_same("cat", *ARGUMENTS, program=program)
            self.expect_same("grep", "^Sig[BI]", "/proc/self/status", program=program)

    def test_a_warning_changes_nothing_else(self):
        Path("plain").write_text("echo ran; exit 3")
        Path("plain").chmod(0o755)
        warning = b"turns: descriptor 3 can't be passed to the command\n"
        for words in ["cat", *ARGUMENTS], ["grep", "^Sig[BI]", "/proc/self/status"], ["./plain"], ["no-such"]:
            call = "env", "-i", *SIGNALS, *VARIABLES, PROGRAM, "read", "queue", *words
            status, output, errors = self.finish(*call)
            self.assertEqual(self.finish("sh", "-c", '"$@" 3< .', "sh", *call), (status, output, warning + errors))


unittest.main()
