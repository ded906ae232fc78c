#!/usr/bin/env python3
"""What passes through the wrapper, between the caller and the command."""
import os
import shutil
import signal
import unittest
from pathlib import Path

from harness import PROGRAM, Case


class Passing(Case):
    def test_exit_codes(self):
        for code in (0, 1, 2, 125, 130, 255):
            self.assertEqual(self.turns("read", "queue", "sh", "-c", f"exit {code}"), (code, b"", b""))

    def test_a_command_that_dies_of_a_signal_takes_the_wrapper_with_it(self):
        for name in ("INT", "QUIT", "TERM", "KILL", "SEGV", "PIPE", "USR1"):
            result = self.turns("write", "queue", "sh", "-c", f"kill -{name} $$")
            self.assertEqual(result, (-signal.Signals[f"SIG{name}"], b"", b""))

    def test_streams(self):
        result = self.turns("read", "queue", "sh", "-c", "cat; echo oops >&2", input=b"a\0b")
        self.assertEqual(result, (0, b"a\0b", b"oops\n"))

    def test_arguments(self):
        result = self.turns("read", "queue", "--", "printf", "[%s]", "", "a b", "--help", "--", b"\xff")
        self.assertEqual(result, (0, b"[][a b][--help][--][\xff]", b""))

    def test_other_descriptors(self):
        script = 'for n; do echo "$n" >&"$n"; done'
        for numbers in ("3", "4", "3 4", "3 5", "4 5 6", "5", "4 6", "9"):
            redirections = " ".join(f"{n}>&1" for n in numbers.split())
            line = f'"$0" read queue sh -c "$1" sh {numbers} {redirections}'
            printed = "".join(f"{n}\n" for n in numbers.split()).encode()
            self.assertEqual(self.finish("sh", "-c", line, PROGRAM, script), (0, printed, b""))

    def test_a_descriptor_that_cannot_be_passed_is_reported(self):
        result = self.finish("sh", "-c", '"$0" read queue echo ran 3< .', PROGRAM)
        self.assertEqual(result, (0, b"ran\n", b"turns: descriptor 3 can't be passed to the command\n"))

    def test_the_callers_variables_reach_the_command_and_do_not_choose_our_tools(self):
        for tool in ("setsid", "stat"):
            Path(tool).write_text("#!/bin/sh\nexit 9\n")
            Path(tool).chmod(0o755)
        variables = [f"PATH={os.getcwd()}", "odd-name=a b", "BASH_FUNC_f%%=() { :; }"]
        job = "env", "-i", *variables, PROGRAM, "read", "queue", shutil.which("env")
        status, output, errors = self.finish("sh", "-c", '"$@" 3> /dev/null', "sh", *job)
        self.assertEqual((status, sorted(output.decode().splitlines()), errors), (0, sorted(variables), b""))

    def test_a_job_runs_although_the_program_was_removed_while_it_waited(self):
        self.job("write", "first")
        shutil.copy(PROGRAM, "turns")
        waiter = self.spawn("./turns", "write", "queue", "sh", "-c", "exit 7")
        os.remove("turns")
        self.release("first")
        self.expect_status(waiter, 7)

    def test_an_option_after_the_queue_is_told_where_to_go(self):
        result = self.turns("read", "queue", "--wait", "1s", "echo", "never")
        self.assertEqual(result, (125, b"", b'turns: "--wait": options go before QUEUE\n'))

    def test_mistakes_run_nothing(self):
        for words in (
            [],
            ["read"],
            ["read", "queue"],
            ["read", "queue", "--"],
            ["read", "queue", "-x", "echo"],
            ["read", "mistyped", "echo"],
            ["read", "--wait", "soon", "queue", "echo"],
            ["read", "--wait=-1s", "queue", "echo"],
            ["browse", "queue", "echo"],
        ):
            status, output, errors = self.turns(*words)
            self.assertEqual((status, output), (125, b""), words)
            self.assertTrue(errors, words)


unittest.main()
