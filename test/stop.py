#!/usr/bin/env python3
"""Which jobs `turns stop` ends or refuses, and what it and the wrapper then say."""
import fcntl
import json
import os
import signal
import subprocess
import time
import unittest
from pathlib import Path

from harness import PATIENCE, PIPES, PROGRAM, WITHOUT_TICKET, Case, eventually, gated, helpers_of, state_of


def overwrite(ticket, text):
    ticket.chmod(0o644)
    ticket.write_text(text)


def was_stopped(number):
    return b"turns: ticket %d was stopped\n" % number


class Stop(Case):
    def expect_refused(self, reason):
        status, output, errors = self.turns("stop", "queue", "1")
        self.assertEqual((status, output), (125, b""))
        self.assertIn(reason, errors)
        self.assertNotIn(b"stopping", self.turns("status", "queue")[1])

    def test_only_the_job_with_that_ticket_is_ended(self):
        first = self.start("read", gated("first"))
        second = self.job("read", "second")
        self.expect_started("first", "second")
        self.stop(1)
        self.expect_result(first, 123, errors=was_stopped(1))
        for number in (1, 3):
            missing = b"turns: ticket %d isn't in line\n" % number
            self.assertEqual(self.turns("stop", "queue", str(number)), (1, b"", missing))
        for words in (["two"], ["0"], ["-2"], ["2.0"], [""], ["9" * 20], ["ticket-2-reader"], [], ["2", "2"]):
            status, output, errors = self.turns("stop", "queue", *words)
            self.assertEqual((status, output), (125, b""), words)
            self.assertTrue(errors, words)
        self.release("second")
        self.expect_status(second, 0)

    def test_a_waiter_leaves_the_line_even_if_it_is_suspended(self):
        self.job("read", "first")
        for number, sent in ((2, signal.SIGSTOP), (3, signal.SIGCONT)):
            writer = self.start("write", gated("never"))
            time.sleep(0.3)
            writer.send_signal(sent)
            self.stop(number)
            self.expect_result(writer, 124, errors=was_stopped(number))
        self.assertEqual(self.turns("read", "--wait", "0s", "queue", "echo", "third"), (0, b"third\n", b""))
        self.expect_waiting("never")

    def test_a_suspended_job_whose_turn_has_come_runs_nothing(self):
        first = self.job("read", "first")
        writer = self.start("write", gated("never"))
        writer.send_signal(signal.SIGSTOP)
        self.release("first")
        self.expect_status(first, 0)
        self.stop(2)
        self.expect_result(writer, 124, errors=was_stopped(2))
        self.expect_waiting("never")

    def test_a_job_is_stopped_wherever_in_its_start_it_was_suspended(self):
        for number in range(1, 151):
            job = "sh", "-c", f": > {number}.ran; exec sleep 60"
            wrapper = self.spawn(PROGRAM, "write", "--grace", "1h", "queue", *job, **PIPES)
            while not os.path.exists(f"queue/ticket-{number}-writer"):
                self.assertIsNone(wrapper.poll())
            time.sleep(number / 10000)
            if number % 3:
                os.killpg(wrapper.pid, signal.SIGSTOP)
                time.sleep(0.01)
            was_held_back = number % 3 and b"not started" in self.turns("status", "queue")[1]
            self.stop(number)
            wrapper.wait(PATIENCE)
            if was_held_back or wrapper.returncode == 124:
                self.expect_result(wrapper, 124, errors=was_stopped(number))
                self.assertFalse(os.path.exists(f"{number}.ran"))
            else:
                self.expect_result(wrapper, 123, errors=was_stopped(number))

    def test_a_suspended_job_is_continued_and_has_its_grace(self):
        job = "trap 'echo TERM >> asked' TERM; touch job.started; while [ -d queue ]; do sleep 1; done"
        wrapper = self.join("read", "sh", "-c", job, options=("--limit", "1h", "--grace", "3s"))
        self.expect_started("job")
        os.killpg(wrapper.pid, signal.SIGSTOP)
        stop = self.spawn(PROGRAM, "stop", "queue", "1", stdout=subprocess.PIPE)
        eventually(Path("asked").exists, "the SIGTERM")
        self.assertIn(b"  stopping  ", self.turns("status", "queue")[1])
        self.expect_status(wrapper, 123)
        self.assertEqual(stop.communicate(timeout=PATIENCE)[0], b"Stopped ticket 1.\n")
        self.assertEqual(Path("asked").read_text(), "TERM\n")

    def test_a_job_is_stopped_so_long_as_either_helper_is_left(self):
        kills = ["group"], ["wrapper"], ["keeper"], ["backstop"], ["wrapper", "backstop"]
        for number, names in enumerate(kills, 1):
            worker = f"echo $$ > pid; {gated(number)}"
            wrapper = self.join("write", "sh", "-c", f'setsid sh -c "$0" {WITHOUT_TICKET} & wait', worker)
            self.expect_started(number)
            backstop, keeper = helpers_of(wrapper)
            pids = dict(group=-wrapper.pid, wrapper=wrapper.pid, backstop=backstop, keeper=keeper)
            for name in names:
                os.kill(pids[name], signal.SIGKILL)
            self.stop(number)
            self.assertIsNone(state_of(int(Path("pid").read_text())), names)

    def test_a_command_that_has_ended_by_itself_keeps_its_status(self):
        wrapper = self.start("write", f"{gated('job')}; exit 7")
        self.expect_started("job")
        backstop, _ = helpers_of(wrapper)
        wrapper.send_signal(signal.SIGSTOP)
        self.release("job")
        eventually(lambda: state_of(backstop) == b"Z", "the helpers to end")
        self.stop(1)
        self.expect_result(wrapper, 7)

    def test_a_job_that_has_lost_both_helpers_is_refused(self):
        wrapper = self.join("write", "sh", "-c", f"({gated('worker')}) & wait")
        self.expect_started("worker")
        for pid in helpers_of(wrapper):
            os.kill(pid, signal.SIGKILL)
        wrapper.wait(PATIENCE)
        self.expect_refused(b"can't be told")

    def test_a_ticket_that_is_damaged_or_names_another_job_is_refused(self):
        wrappers = self.job("read", "first"), self.job("read", "second")
        self.expect_started("first", "second")
        for wrapper in wrappers:
            os.killpg(wrapper.pid, signal.SIGSTOP)
        others = Path("queue/ticket-2-reader").read_text()
        for text, reason in (("", b"damaged"), ("scribble\n", b"damaged"), (others, b"can't be told")):
            overwrite(Path("queue/ticket-1-reader"), text)
            self.expect_refused(reason)
        self.release("first", "second")
        for wrapper in wrappers:
            self.assertEqual(state_of(wrapper.pid), b"T")
            os.killpg(wrapper.pid, signal.SIGCONT)
            self.expect_status(wrapper, 0)

    def test_an_older_programs_job_is_shown_and_keeps_its_place_but_is_refused(self):
        pid = self.spawn("sleep", "60").pid
        start_time = int(Path(f"/proc/{pid}/stat").read_text().rpartition(")")[2].split()[19])
        own = dict(pid=pid, start_time=start_time)
        lines = dict(wrapper=own, time="2027-01-06T14:54:47.510637Z", command="update"), own, own
        with open("queue/ticket-1-writer", "w") as ticket:
            fcntl.flock(ticket, fcntl.LOCK_EX)
            print(*map(json.dumps, lines), sep="\n", file=ticket, flush=True)
            self.expect_refused(b"older")
            self.assertRegex(self.turns("status", "queue")[1], rb"1 +writer +%d .* running +update" % pid)
            self.assertEqual(self.turns("read", "--wait", "0s", "queue", "true")[0], 124)


unittest.main()
