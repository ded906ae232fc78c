#!/usr/bin/env python3
"""What passes through the wrapper, between the caller and the command."""
import itertools
import os
import shutil
import signal
import unittest
from pathlib import Path

from harness import PROGRAM, Case


class Passing(Case):
    def test_exit_codes(self):
        for code in (0, 1, 2, 125, 130, 255):
            self.assertEqual(self.turns("read", "queue", "sh", "-c", f"exit {code}"), (code, b"", b""))

    def test_a_command_that_dies_of_a_signal_takes_the_wrapper_with_it(self):
        for name in ("INT", "QUIT", "TERM", "KILL", "SEGV", "PIPE", "USR1"):
            result = self.turns("write", "queue", "sh", "-c", f"kill -{name} $$")
            self.assertEqual(result, (-signal.Signals[f"SIG{name}"], b"", b""))

    def test_streams(self):
        result = self.turns("read", "queue", "sh", "-c", "cat; echo oops >&2", input=b"a\0b")
        self.assertEqual(result, (0, b"a\0b", b"oops\n"))

    def test_arguments(self):
        result = self.turns("read", "queue", "--", "printf", "[%s]", "", "a b", "--help", "--", b"\xff")
        self.assertEqual(result, (0, b"[][a b][--help][--][\xff]", b""))

    def test_other_descriptors(self):
        script = 'for n; do echo "$n" >&"$n"; done'
        for numbers in ("3", "4", "3 4", "3 5", "4 5 6", "5", "4 6", "9"):
            redirections = " ".join(f"{n}>&1" for n in numbers.split())
            line = f'"$0" read queue sh -c "$1" sh {numbers} {redirections}'
            printed = "".join(f"{n}\n" for n in numbers.split()).encode()
            self.assertEqual(self.finish("sh", "-c", line, PROGRAM, script), (0, printed, b""))

    def test_a_descriptor_that_cannot_be_passed_is_reported(self):
        result = self.finish("sh", "-c", '"$0" read queue echo ran 3< .', PROGRAM)
        self.assertEqual(result, (0, b"ran\n", b"turns: descriptor 3 can't be passed to the command\n"))

    def test_the_callers_variables_reach_the_command_and_do_not_choose_our_tools(self):
        for tool in ("setsid", "stat"):
            Path(tool).write_text("#!/bin/sh\nexit 9\n")
            Path(tool).chmod(0o755)
        variables = [f"PATH={os.getcwd()}", "odd-name=a b", "BASH_FUNC_f%%=() { :; }"]
        job = "env", "-i", *variables, PROGRAM, "read", "queue", shutil.which("env")
        status, output, errors = self.finish("sh", "-c", '"$@" 3> /dev/null', "sh", *job)
        self.assertEqual((status, sorted(output.decode().splitlines()), errors), (0, sorted(variables), b""))

    def test_a_job_runs_although_the_program_was_removed_while_it_waited(self):
        self.job("write", "first")
        shutil.copy(PROGRAM, "turns")
        waiter = self.spawn("./turns", "write", "queue", "sh", "-c", "exit 7")
        os.remove("turns")
        self.release("first")
        self.expect_status(waiter, 7)

    def test_commands_that_cannot_start(self):
        Path("plain").touch()
        self.assertEqual(
            self.turns("write", "queue", "no-such-program"),
            (127, b"", b'turns: "no-such-program": command not found\n'),
        )
        self.assertEqual(self.turns("write", "queue", "./plain")[0], 126)
        self.assertEqual(self.turns("write", "queue", "true")[0], 0)

    def test_a_script_that_names_no_interpreter_runs(self):
        Path("update").write_text('echo "updated $1"; exit 3\n')
        Path("update").chmod(0o755)
        self.assertEqual(self.turns("write", "queue", "./update", "a b"), (3, b"updated a b\n", b""))

    def test_any_file_runs_or_fails_as_it_does_under_env(self):
        body = b'printf "[%s]" "$@"; exit 3\n'
        contents = dict(
            script=b"#!/bin/sh\n" + body,
            plain=body,
            killed=b"kill -TERM $$\n",
            empty=b"",
            orphan=b"#!/no/such/interpreter\n" + body,
        )
        os.mkdir("bin")
        search = "env", f"PATH=missing:bin:{os.environ['PATH']}"
        for kind, mode, prefix in itertools.product(contents, (0o755, 0o644), ("", "./bin/")):
            name = f"{kind} $x;{mode:o}"
            Path("bin", name).write_bytes(contents[kind])
            Path("bin", name).chmod(mode)
            words = prefix + name, "", "-c", "a b", "$HOME"
            wrapped = self.finish(*search, PROGRAM, "read", "queue", *words)
            self.assertEqual(wrapped[:2], self.finish(*search, *words)[:2], words[0])
            as_step = self.finish(*search, PROGRAM, "read", "queue", PROGRAM, "read", "queue", *words)
            self.assertEqual(as_step, wrapped, words[0])

    def test_a_step_whose_signals_are_reset_may_have_any_name(self):
        step = "env", "--ignore-signal=PIPE", f"PATH={os.getcwd()}", PROGRAM, "read", "queue", "--"
        for name in ("zoom=12", "-", "-i"):
            Path(name).write_text('#!/bin/sh\necho "ran $1"')
            Path(name).chmod(0o755)
            self.assertEqual(self.turns("read", "queue", *step, name, "north"), (0, b"ran north\n", b""), name)

    def test_a_step_whose_program_cannot_be_run_says_so_and_a_plain_script_still_runs(self):
        program = Path(shutil.which("ls")).read_bytes()
        foreign = program[:18] + b"\x02\x00" + program[20:]  # for a SPARC
        contents = dict(zeros=bytes(4096), cut=program[:100], foreign=foreign, plain=b"echo drawn $1\nexit 4\n")
        for name, content in contents.items():
            Path(name).write_bytes(content)
            Path(name).chmod(0o755)
            files = os.listdir()
            status, output, errors = self.turns("write", "queue", PROGRAM, "read", "queue", f"./{name}", "north")
            expected = (4, b"drawn north\n", False) if name == "plain" else (126, b"", True)
            self.assertEqual((status, output, bool(errors), os.listdir()), (*expected, files), name)

    def test_a_step_keeps_its_variables_although_its_path_has_an_equals_sign(self):
        os.mkdir("zoom=12")
        shutil.copy(shutil.which("printenv"), "zoom=12/show")
        Path("zoom=12/draw").write_text("#!/bin/bash\nshade\n")
        Path("zoom=12/draw").chmod(0o755)
        job = "env", "-u", "PWD", "map.style=night", "IFS=:", "OPTIND=7"
        step = PROGRAM, "read", "queue", "zoom=12/show", "map.style", "IFS", "OPTIND", "PWD"
        self.assertEqual(self.turns("write", "queue", *job, *step), (1, b"night\n:\n7\n", b""))
        line = 'shade() { echo shaded; }; export -f shade; "$0" read queue zoom=12/draw'
        self.assertEqual(self.turns("write", "queue", "bash", "-c", line, PROGRAM), (0, b"shaded\n", b""))

    def test_a_step_passes_what_a_job_does(self):
        for line in (
            """exec "$0" read queue sh -c 'kill -TERM $$'""",
            """ "$0" read queue -- printf '[%s]' '' 'a b' --help "$(printf '\\377')" """,
            """ "$0" read queue sh -c 'cat; echo a >&2; echo b >&3; echo c >&9' 3>&1 9>&2""",
            """ "$0" read queue sh -c 'echo secret >&3'""",
            """env -i 'odd-name=a b' STET_X=1 "$0" read queue /usr/bin/env""",
            """ "$0" read queue '' """,
            """ "$0" read --limit 0s queue echo never""",
        ):
            by_hand = self.finish("sh", "-c", line, PROGRAM, input=b"a\0b")
            self.assertEqual(self.turns("read", "queue", "sh", "-c", line, PROGRAM, input=b"a\0b"), by_hand, line)

    def test_mistakes_run_nothing(self):
        for words in (
            [],
            ["read"],
            ["read", "queue"],
            ["read", "queue", "--"],
            ["read", "queue", "-x", "echo"],
            ["read", "mistyped", "echo"],
            ["read", "--wait", "soon", "queue", "echo"],
            ["read", "--wait=-1s", "queue", "echo"],
            ["browse", "queue", "echo"],
        ):
            status, output, errors = self.turns(*words)
            self.assertEqual((status, output), (125, b""), words)
            self.assertTrue(errors, words)


unittest.main()
