#!/usr/bin/env python3
"""Output that nobody reads never keeps a limit or a `stop` from freeing the line."""
import contextlib
import os
import select
import socket
import termios
import time
import unittest
from pathlib import Path

from harness import PATIENCE, PROGRAM, Case, eventually, take_terminal

# Each has something to say at some point in its turn. $0 is the program, and $@ starts a job.
SPEAKERS = [
    '"$@" no-such',
    '"$@" /',
    '"$@" sleep 60',
    '"$@" sleep 60 3< .',
    '"$@" no-such 3< . 4< /dev/zero',
    '"$@" sh -c "trap \'\' TERM; echo drawn >&2"',
    '"$@" "$0" read queue no-such',
    '"$@" "$0" read --limit 1h queue sleep 60',
    '"$@" "$0" read other no-such',
    # The backstop or the keeper can't sign the ticket, or can't get its descriptors.
    *(f'prlimit --fsize={size} "$@" sleep 60' for size in range(140, 240, 20)),
    *(f'prlimit --nofile={count} "$@" sleep 60' for count in (24, 27)),
]


def fill(descriptor):
    os.set_blocking(descriptor, False)
    with contextlib.suppress(BlockingIOError):
        while True:
            os.write(descriptor, bytes(4096))
    os.set_blocking(descriptor, True)


class Stalled(Case):
    def keep(self, descriptors):
        for descriptor in descriptors:
            self.addCleanup(os.close, descriptor)
        return descriptors

    def full_pipe(self):
        reading, writing = self.keep(os.pipe())
        fill(writing)
        return reading, writing

    def into_full_pipe(self):
        return "sh", dict(stderr=self.full_pipe()[1])

    def into_full_socket(self):
        _, writing = self.keep([end.detach() for end in socket.socketpair()])
        fill(writing)
        return "sh", dict(stderr=writing)

    def after_ctrl_s(self):
        _, device = self.keep(os.openpty())
        termios.tcflow(device, termios.TCOOFF)
        return "sh", dict(stderr=device)

    def in_the_background_with_tostop(self):
        _, device = self.keep(os.openpty())
        modes = termios.tcgetattr(device)
        modes[3] |= termios.TOSTOP
        termios.tcsetattr(device, termios.TCSANOW, modes)
        return "bash", dict(stdin=device, stderr=device, preexec_fn=take_terminal)

    def start_speakers(self, *options):
        """Starts each of them under each kind of stall, and returns their queues."""
        queues = {}
        for stall in self.into_full_pipe, self.into_full_socket, self.after_ctrl_s, self.in_the_background_with_tostop:
            for line in SPEAKERS:
                folder = Path(str(len(queues)))
                for name in ("queue", "other"):
                    (folder / name).mkdir(parents=True)
                shell, streams = stall()
                script = f"set -m; {line} & read _" if shell == "bash" else line
                self.spawn(shell, "-c", script, PROGRAM, PROGRAM, "write", *options, "queue", cwd=folder, **streams)
                eventually(lambda: os.listdir(folder / "queue"), line)
                queues[folder / "queue"] = stall.__name__, line
        time.sleep(1)  # By now they're stuck.
        return queues

    def test_a_job_that_cannot_say_that_its_command_is_missing(self):
        _, log = self.full_pipe()
        self.join("write", "no-such", options=("--limit", "1s", "--grace", "1s"), stderr=log)
        self.expect_line_clears()
        self.join("write", "no-such", options=("--grace", "1s"), stderr=log)
        self.assertIn(self.turns("stop", "queue", "3")[0], (0, 1))  # It may have left by itself.
        self.expect_line_clears()

    def test_a_limit_frees_the_line_whatever_is_stuck(self):
        for queue, case in self.start_speakers("--limit", "500ms", "--grace", "500ms").items():
            with self.subTest(case):
                self.expect_line_clears(queue)

    def test_a_stop_frees_the_line_whatever_is_stuck(self):
        for queue, case in self.start_speakers("--grace", "100ms").items():
            with self.subTest(case):
                self.assertIn(self.turns("stop", queue, "1")[0], (0, 1))
                self.expect_line_clears(queue)

    def test_a_message_waits_for_a_slow_reader_and_a_failure_does_so_out_of_line(self):
        for rest, status, said in (
            ("no-such", 127, b'turns: "no-such": command not found\n'),
            ("true 3< .", 0, b"turns: descriptor 3 can't be passed to the command\n"),
        ):
            reading, writing = self.full_pipe()
            wrapper = self.spawn("sh", "-c", f'exec "$0" write queue {rest}', PROGRAM, stderr=writing)
            time.sleep(1)
            if status != 0:
                self.expect_line_clears()
            heard = b""
            while not heard.endswith(b"\n"):
                self.assertTrue(select.select([reading], [], [], PATIENCE)[0], rest)
                heard += os.read(reading, 1 << 16)
            self.assertEqual(heard.lstrip(b"\0"), said)
            self.expect_status(wrapper, status)


unittest.main()
