#!/usr/bin/env python3
"""When --limit ends a job, and what its wrapper then says."""
import os
import signal
import subprocess
import time
import unittest
from pathlib import Path

from harness import PATIENCE, Case, gated

AT_LIMIT = b"turns: ticket 1 reached its limit\n"


class Limit(Case):
    def test_a_script_cleans_up_and_skips_its_next_line(self):
        job = "trap 'echo cleaning; sleep .5 && echo cleaned; exit 0' TERM; sleep 60 & wait; echo next line"
        result = self.turns("write", "--limit", "1s", "queue", "sh", "-c", job)
        self.assertEqual(result, (123, b"cleaning\ncleaned\n", AT_LIMIT))

    def test_waiting_in_line_does_not_count(self):
        self.join("write", "sleep", "2")
        result = self.turns("read", "--limit", "1s", "queue", "sh", "-c", "sleep .1; echo ran; exit 7")
        self.assertEqual(result, (7, b"ran\n", b""))

    def test_a_bad_time_takes_no_ticket(self):
        for option in ("limit=0s", "limit=0", "limit=-1s", "limit=soon", "grace=soon", "grace=-1s"):
            status, output, errors = self.turns("write", f"--{option}", "queue", "echo", "ran")
            self.assertEqual((status, output, os.listdir("queue")), (125, b"", []), option)
            self.assertIn(option[:5].encode(), errors)

    def test_the_shortest_and_the_longest_times(self):
        result = self.turns("read", "--limit", "1ms", "--grace", "0", "queue", "sleep", "60")
        self.assertEqual(result, (123, b"", AT_LIMIT))
        ages = "2000000h"
        self.assertEqual(self.turns("read", "--limit", ages, "queue", "sleep", ".1"), (0, b"", b""))
        self.assertEqual(self.turns("read", "--limit=1ms", "--grace", ages, "queue", "sleep", "60")[0], 123)

    def test_a_worker_in_another_session_has_its_grace_and_is_gone_before_the_next_turn(self):
        Path("worker.sh").write_text(
            "trap '' TERM; echo $$ > pid; touch worker.started; sleep 2; echo in the grace; sleep 60"
        )
        began = time.monotonic()
        options = "--limit", "1s", "--grace", "2s"
        wrapper = self.join("read", "sh", "-c", "setsid sh worker.sh & wait", options=options, stdout=subprocess.PIPE)
        self.expect_started("worker")
        writer = self.join("write", "sh", "-c", "! [ -e /proc/$(cat pid) ]")
        self.expect_status(wrapper, 123)
        self.assertGreater(time.monotonic() - began, 3)
        self.assertFalse(Path("/proc", Path("pid").read_text().strip()).exists())
        self.assertEqual(wrapper.communicate(timeout=PATIENCE)[0], b"in the grace\n")
        self.expect_status(writer, 0)

    def test_the_limit_covers_what_a_command_leaves_which_keeps_its_own_status(self):
        result = self.turns("read", "--limit", "1s", "queue", "sh", "-c", "(sleep 60; echo late) & exit 3")
        self.assertEqual(result, (3, b"", b""))
        self.expect_line_clears()

    def test_the_limit_outlasts_a_kill_of_the_group(self):
        worker = "touch worker.started; sleep 1; echo within the limit; sleep 60; echo late"
        command = "sh", "-c", 'setsid sh -c "$0" & wait', worker
        wrapper = self.join("write", *command, options=("--limit", "2s"), stdout=subprocess.PIPE)
        self.expect_started("worker")
        os.killpg(wrapper.pid, signal.SIGKILL)
        self.expect_line_clears()
        self.assertEqual(wrapper.communicate(timeout=PATIENCE)[0], b"within the limit\n")

    def test_being_suspended_counts_and_does_not_stretch_the_grace(self):
        job = "trap 'echo asked' TERM; while :; do kill -STOP 0; done"
        result = self.turns("write", "--limit", "500ms", "--grace", "500ms", "queue", "sh", "-c", job)
        self.assertEqual(result, (123, b"asked\n", AT_LIMIT))

    def test_a_damaged_ticket_does_not_lift_the_limit(self):
        job = "chmod u+w queue/*; echo scribble > queue/ticket-1-writer; sleep 60"
        result = self.turns("write", "--limit", "500ms", "queue", "sh", "-c", job)
        self.assertEqual(result, (123, b"", AT_LIMIT))

    def test_a_command_that_ends_while_its_wrapper_is_suspended_keeps_its_status(self):
        for send in (os.kill, os.killpg):
            name = send.__name__
            command = "setsid", "sh", "-c", f"{gated(name)}; exit 7"
            wrapper = self.join("write", *command, options=("--limit", "3s"), stderr=subprocess.PIPE)
            self.expect_started(name)
            time.sleep(0.2)
            send(wrapper.pid, signal.SIGSTOP)
            self.release(name)
            self.expect_line_clears()
            self.expect_status(wrapper, 7)
            self.assertEqual(wrapper.communicate(timeout=PATIENCE)[1], b"")

    def test_sigterm_to_a_wrapper_that_waits_for_leftovers_goes_to_them(self):
        worker = "trap 'trap - TERM; touch asked.started' TERM; while [ -d queue ]; do sleep .02; done"
        options = "--limit", "1s", "--grace", "1h"
        wrapper = self.join("write", "sh", "-c", f"({worker}) & wait", options=options)
        self.expect_started("asked")
        time.sleep(0.4)
        self.assertIsNone(wrapper.poll())
        wrapper.terminate()
        self.expect_status(wrapper, 123)


unittest.main()
