#!/usr/bin/env python3
"""How a command starts, or fails to start, and that it does so in the same way as a step and as a job."""
import itertools
import os
import shutil
import unittest
from pathlib import Path

from harness import PROGRAM, Case

VARIABLES = "map.style=night", "IFS=:", "OPTIND=7", "PS1=", "BASH_FUNC_f%%=() { :; }", b"\xff=\xfe", "STET_X=1"
JOBSERVER = b"MAKEFLAGS=s -j2 --jobserver-auth=7,8 -- zoom=\xff"
SIGNALS = "--block-signal=HUP,USR1", "--ignore-signal=PIPE,USR2"
NAMES = "draw", "zoom=12", "-", "-i", "--become", "a $b;"

# Given these, cat shows how it was started.
ARGUMENTS = "/proc/self/cmdline", "/proc/self/environ", "/proc/self/limits"


def files():
    """Programs and scripts, and many ways for one to be damaged."""
    program = Path(shutil.which("cat")).read_bytes()
    body = b'printf "[%s]" "$0" "$@"; export; exit 3\n'
    yield from (program, body, b"", bytes(4096), b"\0" + body, body + b"\0", b"#!\n" + body)
    for interpreter in (b"/bin/sh", shutil.which("cat").encode(), b"/no/such/file", b"/", b"/" + b"x" * 300):
        yield b"#!%s\n%s" % (interpreter, body)
    for size in (1, 4, 20, 63, 64, 100, 700):
        yield program[:size]
    for at in (0, 16, 18, 54, 57):  # its mark, its type, its processor, and its headers' size and count
        yield program[:at] + b"\xee" + program[at + 1:]


class AsJob(Case):
    def test_commands_that_cannot_start(self):
        Path("plain").touch()
        self.assertEqual(
            self.turns("write", "queue", "no-such-program"),
            (127, b"", b'turns: "no-such-program": command not found\n'),
        )
        self.assertEqual(self.turns("write", "queue", "./plain")[0], 126)
        self.assertEqual(self.turns("write", "queue", "true")[0], 0)

    def test_a_script_that_names_no_interpreter_runs(self):
        Path("update").write_text('echo "updated $1"; exit 3\n')
        Path("update").chmod(0o755)
        self.assertEqual(self.turns("write", "queue", "./update", "a b"), (3, b"updated a b\n", b""))

    def test_the_wrapper_says_why_a_helper_failed(self):
        self.turns("write", "queue", "echo")
        arrival, backstop, *_ = Path("queue/ticket-1-writer").read_bytes().splitlines(keepends=True)
        for room in (15, len(backstop) + 15):  # for part of the backstop's line, or of the keeper's
            limit = f"--fsize={len(arrival) + room}"
            result = self.finish("prlimit", limit, PROGRAM, "write", "queue", "echo")
            self.assertEqual(result, (125, b"", b"turns: can't write to the ticket\n"), room)
        status, output, errors = self.finish("prlimit", "--nofile=24", PROGRAM, "write", "queue", "echo")
        self.assertEqual((status, output, errors[:19]), (125, b"", b"turns: can't start:"))

    def test_a_warning_changes_nothing_else(self):
        Path("plain").write_text("echo ran; exit 3")
        Path("plain").chmod(0o755)
        warning = b"turns: descriptor 3 can't be passed to the command\n"
        for words in ["cat", *ARGUMENTS], ["grep", "^Sig[BI]", "/proc/self/status"], ["./plain"], ["no-such"]:
            call = "env", "-i", *SIGNALS, *VARIABLES, PROGRAM, "read", "queue", *words
            status, output, errors = self.finish(*call)
            self.assertEqual(self.finish("sh", "-c", '"$@" 3< .', "sh", *call), (status, output, warning + errors))


class AsStep(Case):
    def expect_same(self, *words, program=PROGRAM):
        path = f"PATH=missing:{os.path.abspath('bin')}:/usr/bin:/bin"
        call = "env", "-i", *SIGNALS, path, *VARIABLES, JOBSERVER, "nice", "-n0", program, "read", "queue", "--", *words
        as_job = self.finish(*call), os.listdir()
        as_step = self.turns("write", "queue", *call), os.listdir()
        self.assertEqual(as_step, as_job, words)

    def test_whatever_its_file_holds_and_however_it_is_named(self):
        os.mkdir("bin")
        for (number, content), name in itertools.product(enumerate(files()), NAMES):
            Path("bin", name).write_bytes(content)
            for mode, prefix in (0o755, ""), (0o755, "bin/"), (0o644, ""):
                with self.subTest(file=number, mode=oct(mode), name=prefix + name):
                    Path("bin", name).chmod(mode)
                    self.expect_same(prefix + name, *ARGUMENTS)

    def test_wherever_this_program_is_installed(self):
        for folder in ("plain", "v=2", "a b", os.fsdecode(b"\xff")):
            os.mkdir(folder)
            program = shutil.copy(PROGRAM, folder)
            self.expect_same("cat", *ARGUMENTS, program=program)
            self.expect_same("grep", "^Sig[BI]", "/proc/self/status", program=program)

    def test_any_file_runs_or_fails_as_it_does_under_env(self):
        body = b'printf "[%s]" "$@"; exit 3\n'
        contents = dict(
            script=b"#!/bin/sh\n" + body,
            plain=body,
            killed=b"kill -TERM $$\n",
            empty=b"",
            orphan=b"#!/no/such/interpreter\n" + body,
        )
        os.mkdir("bin")
        search = "env", f"PATH=missing:bin:{os.environ['PATH']}"
        for kind, mode, prefix in itertools.product(contents, (0o755, 0o644), ("", "./bin/")):
            name = f"{kind} $x;{mode:o}"
            Path("bin", name).write_bytes(contents[kind])
            Path("bin", name).chmod(mode)
            words = prefix + name, "", "-c", "a b", "$HOME"
            wrapped = self.finish(*search, PROGRAM, "read", "queue", *words)
            self.assertEqual(wrapped[:2], self.finish(*search, *words)[:2], words[0])
            as_step = self.finish(*search, PROGRAM, "read", "queue", PROGRAM, "read", "queue", *words)
            self.assertEqual(as_step, wrapped, words[0])

    def test_a_step_whose_signals_are_reset_may_have_any_name(self):
        step = "env", "--ignore-signal=PIPE", f"PATH={os.getcwd()}", PROGRAM, "read", "queue", "--"
        for name in ("zoom=12", "-", "-i"):
            Path(name).write_text('#!/bin/sh\necho "ran $1"')
            Path(name).chmod(0o755)
            self.assertEqual(self.turns("read", "queue", *step, name, "north"), (0, b"ran north\n", b""), name)

    def test_a_step_whose_program_cannot_be_run_says_so_and_a_plain_script_still_runs(self):
        program = Path(shutil.which("ls")).read_bytes()
        foreign = program[:18] + b"\x02\x00" + program[20:]  # for a SPARC
        contents = dict(zeros=bytes(4096), cut=program[:100], foreign=foreign, plain=b"echo drawn $1\nexit 4\n")
        for name, content in contents.items():
            Path(name).write_bytes(content)
            Path(name).chmod(0o755)
            files = os.listdir()
            status, output, errors = self.turns("write", "queue", PROGRAM, "read", "queue", f"./{name}", "north")
            expected = (4, b"drawn north\n", False) if name == "plain" else (126, b"", True)
            self.assertEqual((status, output, bool(errors), os.listdir()), (*expected, files), name)

    def test_a_step_keeps_its_variables_although_its_path_has_an_equals_sign(self):
        os.mkdir("zoom=12")
        shutil.copy(shutil.which("printenv"), "zoom=12/show")
        Path("zoom=12/draw").write_text("#!/bin/bash\nshade\n")
        Path("zoom=12/draw").chmod(0o755)
        job = "env", "-u", "PWD", "map.style=night", "IFS=:", "OPTIND=7"
        step = PROGRAM, "read", "queue", "zoom=12/show", "map.style", "IFS", "OPTIND", "PWD"
        self.assertEqual(self.turns("write", "queue", *job, *step), (1, b"night\n:\n7\n", b""))
        line = 'shade() { echo shaded; }; export -f shade; "$0" read queue zoom=12/draw'
        self.assertEqual(self.turns("write", "queue", "bash", "-c", line, PROGRAM), (0, b"shaded\n", b""))

    def test_a_step_passes_what_a_job_does(self):
        for line in (
            """exec "$0" read queue sh -c 'kill -TERM $$'""",
            """ "$0" read queue -- printf '[%s]' '' 'a b' --help "$(printf '\\377')" """,
            """ "$0" read queue sh -c 'cat; echo a >&2; echo b >&3; echo c >&9' 3>&1 9>&2""",
            """ "$0" read queue sh -c 'echo secret >&3'""",
            """env -i 'odd-name=a b' STET_X=1 "$0" read queue /usr/bin/env""",
            """ "$0" read queue '' """,
            """ "$0" read --limit 0s queue echo never""",
        ):
            by_hand = self.finish("sh", "-c", line, PROGRAM, input=b"a\0b")
            self.assertEqual(self.turns("read", "queue", "sh", "-c", line, PROGRAM, input=b"a\0b"), by_hand, line)


unittest.main()
