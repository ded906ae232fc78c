#!/usr/bin/env python3
"""Output that nobody reads never keeps a limit or a `stop` from freeing the line."""
import contextlib
import os
import unittest

from harness import PROGRAM, Case


def fill(descriptor):
    os.set_blocking(descriptor, False)
    with contextlib.suppress(BlockingIOError):
        while True:
            os.write(descriptor, bytes(4096))
    os.set_blocking(descriptor, True)


class Stalled(Case):
    def keep(self, descriptors):
        for descriptor in descriptors:
            self.addCleanup(os.close, descriptor)
        return descriptors

    def full_pipe(self):
        reading, writing = self.keep(os.pipe())
        fill(writing)
        return reading, writing

    def expect_line_clears(self, queue="queue"):
        self.assertEqual(self.turns("read", "--wait", "10s", queue, "echo", "next"), (0, b"next\n", b""))

    def test_a_job_that_cannot_say_that_its_command_is_missing(self):
        _, log = self.full_pipe()
        self.join("write", "no-such", options=("--limit", "1s", "--grace", "1s"), stderr=log)
        self.expect_line_clears()
        self.join("write", "no-such", options=("--grace", "1s"), stderr=log)
        self.assertIn(self.turns("stop", "queue", "3")[0], (0, 1))  # It may have left by itself.
        self.expect_line_clears()


unittest.main()
