#!/usr/bin/env python3
"""A job that's suspended for longer than the runtime's 30 s limit on a write.

The gate doesn't run this. After `stet build`, run `PROGRAM=tmp/main slow/suspended.py`.
"""
import os
import signal
import sys
import time
import unittest
from pathlib import Path

sys.path.insert(0, str(Path(__file__).resolve().parent.parent / "test"))
from harness import PROGRAM, Case


def lines_in_ticket(number):
    ticket = Path(f"queue/ticket-{number}-writer")
    return ticket.read_text().count("\n") if ticket.exists() else 0


class Suspended(Case):
    def suspend_during_handover(self, *command):
        """Returns a wrapper whose backstop has started, and whose keeper lacks the command."""
        for number in range(1, 100):
            wrapper = self.spawn(PROGRAM, "write", "queue", *command)
            while lines_in_ticket(number) < 2 and wrapper.poll() is None:
                pass
            os.killpg(wrapper.pid, signal.SIGSTOP)
            time.sleep(0.1)
            if lines_in_ticket(number) == 2:
                return wrapper
            os.killpg(wrapper.pid, signal.SIGKILL)
        self.fail("the handover was always too quick")

    def test_a_job_that_is_suspended_while_it_hands_over_a_long_command_still_runs(self):
        wrapper = self.suspend_during_handover("sh", "-c", "exit 7", *["x" * 99] * 10000)
        wrapper.send_signal(signal.SIGCONT)
        time.sleep(100)
        os.killpg(wrapper.pid, signal.SIGCONT)
        self.expect_status(wrapper, 7)


unittest.main()
