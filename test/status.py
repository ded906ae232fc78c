#!/usr/bin/env python3
"""The status view of a real line."""
import os
import re
import signal
import time
import unittest
from pathlib import Path

from harness import PROGRAM, Case, eventually, gated, helpers_of


class Status(Case):
    def rows(self):
        """Returns each job's ticket, role, pid and state."""
        status, output, errors = self.turns("status", "queue")
        self.assertEqual((status, errors), (0, b""))
        cells = [re.split(r"  +", row.strip()) for row in output.decode().splitlines()[1:]]
        return [(int(row[0]), row[1], int(row[2]), row[4]) for row in cells]

    def test_who_waits_for_whom(self):
        first = self.job("read", "first")
        update = self.job("write", "update")
        last = self.job("read", "last")
        self.expect_started("first")
        self.assertEqual(self.rows(), [
            (1, "reader", first.pid, "running"),
            (2, "writer", update.pid, "waiting for 1"),
            (3, "reader", last.pid, "waiting for 2"),
        ])

        _, keeper = helpers_of(first)
        for wrapper in (first, update):
            wrapper.kill()
            wrapper.wait()
        self.expect_started("last")
        self.assertEqual(self.rows(), [
            (1, "reader", keeper, "running, wrapper gone"),
            (3, "reader", last.pid, "running"),
        ])

    def test_a_writer_is_shown_waiting_for_each_reader_and_runs_after_the_last(self):
        Path("gate.sh").write_text(f"{gated('$1')}; echo $1 >> log")
        with open("log", "a") as log:
            commands = "read sh gate.sh north", "read sh gate.sh south", "write echo updated", "read echo late"
            north, south, update, late = (self.join(*words.split(), stdout=log) for words in commands)
        self.expect_started("north", "south")
        rows = [row.split() for row in self.turns("status", "queue")[1].decode().splitlines()[1:]]
        self.assertEqual([" ".join(row[:2] + row[4:]) for row in rows], [
            "1 reader running sh gate.sh north",
            "2 reader running sh gate.sh south",
            "3 writer waiting for 1, 2 echo updated",
            "4 reader waiting for 3 echo late",
        ])

        self.release("south")
        self.expect_status(south, 0)
        time.sleep(0.3)
        self.release("north")
        for wrapper in (north, update, late):
            self.expect_status(wrapper, 0)
        self.assertEqual(Path("log").read_text(), "south\nnorth\nupdated\nlate\n")
        self.assertEqual(self.turns("status", "queue"), (0, b"Nobody is in line.\n", b""))

    def test_a_suspended_waiter_is_not_shown_as_running(self):
        first = self.job("read", "first")
        slow = self.job("write", "slow")
        last = self.job("read", "last")
        slow.send_signal(signal.SIGSTOP)
        self.release("first")
        self.expect_status(first, 0)
        behind = (3, "reader", last.pid, "waiting for 2")
        self.assertEqual(self.rows(), [(2, "writer", slow.pid, "not started"), behind])

        slow.send_signal(signal.SIGCONT)
        self.expect_started("slow")
        self.assertEqual(self.rows(), [(2, "writer", slow.pid, "running"), behind])

    def test_a_writer_that_is_waiting_for_its_ticket_is_shown_until_it_dies(self):
        self.lock_folder()
        writer = self.spawn(PROGRAM, "write", "queue", "true")
        shown = b"Nobody is in line.\nThe writer with PID %d is waiting for its ticket.\n" % writer.pid
        eventually(lambda: self.turns("status", "queue") == (0, shown, b""), "the notice")
        writer.kill()
        writer.wait()
        self.assertEqual(self.turns("status", "queue"), (0, b"Nobody is in line.\n", b""))

    def test_an_empty_line_is_left_as_it_is(self):
        self.turns("write", "queue", "true")
        self.assertEqual(self.turns("status", "queue"), (0, b"Nobody is in line.\n", b""))
        self.assertEqual(os.listdir("queue"), ["ticket-1-writer"])

    def test_other_users_can_test_a_ticket_and_none_can_write_it_whatever_the_umask(self):
        self.job("write", "private", umask=0o077)
        self.assertEqual(os.stat("queue/ticket-1-writer").st_mode & 0o777, 0o444)

    def test_only_a_running_job_shows_its_time_left(self):
        self.job("write", "update", options=("--limit", "1h"))
        self.job("read", "last", options=("--limit", "1h"))
        self.expect_started("update")
        running, waiting = (row[3] for row in self.rows())
        self.assertRegex(running, r"^running, 0:59:[345]\d left$")
        self.assertEqual(waiting, "waiting for 1")

    def test_a_job_in_its_grace_is_stopping(self):
        job = f"trap '' TERM; ({gated('worker')}) &"
        self.join("write", "sh", "-c", job, options=("--limit", "1s", "--grace", "1h")).wait()
        eventually(lambda: self.rows()[0][3] == "stopping, wrapper gone", "the limit")


unittest.main()
