#!/usr/bin/env python3
"""Who runs when, with real processes and real locks."""
import itertools
import os
import signal
import stat
import unittest
from pathlib import Path

from harness import PROGRAM, Case, eventually, gated, is_asleep


class Order(Case):
    def test_readers_run_together_and_never_pass_a_waiting_writer(self):
        self.job("read", "a")
        self.job("read", "b")
        self.job("write", "update")
        self.job("read", "c")
        self.job("read", "d")
        self.job("write", "last")
        self.expect_started("a", "b")
        self.release("b")
        self.expect_waiting("update", "c", "d", "last")
        self.release("a")
        self.expect_started("update")
        self.expect_waiting("c", "d", "last")
        self.release("update")
        self.expect_started("c", "d")
        self.expect_waiting("last")
        self.release("c", "d")
        self.expect_started("last")

    def test_a_suspended_waiter_keeps_its_place(self):
        self.job("read", "first")
        slow = self.job("write", "slow")
        self.job("read", "last")
        slow.send_signal(signal.SIGSTOP)
        self.release("first")
        self.expect_waiting("slow", "last")
        slow.send_signal(signal.SIGCONT)
        self.expect_started("slow")

    def test_no_reader_passes_a_writer_that_is_still_waiting_for_its_ticket(self):
        lock = self.lock_folder()
        writer = self.spawn(PROGRAM, "write", "queue", "sh", "-c", gated("update"))
        eventually(lambda: is_asleep(writer), "the writer to wait")
        self.expect_waiting("update")
        writer.send_signal(signal.SIGSTOP)  # so that the reader is sure to try the lock first
        self.spawn(PROGRAM, "read", "queue", "sh", "-c", gated("late"))
        lock.close()
        self.expect_waiting("late")
        writer.send_signal(signal.SIGCONT)
        self.expect_started("update")
        self.expect_waiting("late")
        self.release("update")
        self.expect_started("late")

    def test_a_dead_waiter_lets_its_neighbors_run_together(self):
        for number in (signal.SIGKILL, signal.SIGTERM, signal.SIGINT):
            self.job("read", f"before{number}")
            dead = self.job("write", "dead")
            self.job("read", f"after{number}")
            dead.send_signal(number)
            self.expect_status(dead, -number)
            self.expect_started(f"before{number}", f"after{number}")
        self.expect_waiting("dead")

    def test_a_reader_that_has_been_waiting_for_a_writer_runs_once_that_is_killed(self):
        first = self.job("read", "first")
        dead = self.job("write", "dead")
        beside = self.start("read", "touch beside.started; echo beside")
        self.expect_waiting("beside")
        dead.kill()
        self.expect_result(beside, 0, b"beside\n")
        self.release("first")
        self.expect_status(first, 0)
        self.expect_waiting("dead")

    def test_a_dead_waiter_lets_nobody_past_a_running_writer(self):
        self.job("write", "update")
        dead = self.job("write", "dead")
        self.job("read", "last")
        dead.kill()
        self.expect_waiting("last")
        self.release("update")
        self.expect_started("last")

    def test_a_waiter_that_gives_up_runs_nothing_and_leaves_the_line(self):
        self.job("read", "first")
        for wait in ("0s", "200ms"):
            result = self.turns("write", "--wait", wait, "queue", "echo", "ran")
            self.assertEqual(result, (124, b"", b"turns: gave up waiting for a turn\n"))
        self.assertEqual(self.turns("read", "-w", "0s", "queue", "echo", "ran"), (0, b"ran\n", b""))

    def test_the_wait_does_not_limit_the_command(self):
        self.assertEqual(self.turns("write", "--wait", "10ms", "queue", "sleep", "0.2")[0], 0)

    def test_the_turn_is_over_when_the_wrapper_returns(self):
        for _ in range(100):
            self.assertEqual(self.turns("write", "--wait", "0s", "queue", "true")[0], 0)

    def test_old_tickets_are_swept_up_before_the_command_runs_and_other_files_stay(self):
        for name, text in ("ticket-7-writer", ""), ("ticket-3-reader", "scribble\n"), ("tiles.db", ""):
            Path("queue", name).write_text(text)
        self.assertEqual(self.turns("write", "queue", "ls", "queue"), (0, b"ticket-8-writer\ntiles.db\n", b""))

    def test_only_a_file_can_be_a_ticket(self):
        os.mkfifo("queue/ticket-500-writer")
        os.mkdir("queue/ticket-501-writer")
        os.mknod("queue/ticket-502-writer", stat.S_IFSOCK | 0o600)
        os.symlink("nowhere", "queue/ticket-503-writer")
        os.symlink(PROGRAM, "queue/ticket-504-writer")
        os.makedirs("queue/ticket-505-writer/tiles")
        self.assertEqual(self.turns("status", "queue"), (0, b"Nobody is in line.\n", b""))
        for role in ("read", "write"):
            self.assertEqual(self.turns(role, "queue", "echo", "ran"), (0, b"ran\n", b""))
        self.assertEqual(sorted(os.listdir("queue")), ["ticket-505-writer", "ticket-507-writer"])
        self.assertEqual(os.listdir("queue/ticket-505-writer"), ["tiles"])

    def test_a_ticket_with_the_last_number_is_named(self):
        Path("queue/ticket-9223372036854775807-reader").touch()
        status, output, errors = self.turns("write", "queue", "echo", "ran")
        self.assertEqual((status, output), (125, b""))
        self.assertIn(b"ticket-9223372036854775807-reader", errors)

    def test_whatever_is_planted_jobs_run_or_say_what_to_remove(self):
        numbers = [0, 1, 2**31 - 1, 2**63 - 2, 2**63 - 1, 2**63]
        names = [f"ticket-{n}-writer" for n in numbers] + ["ticket-wanted-1-2"]
        names.append(f"ticket-draft-{os.geteuid()}")
        for case, (name, plant) in enumerate(itertools.product(names, (Path.touch, os.mkfifo))):
            queue = Path(f"queue{case}")
            queue.mkdir()
            plant(queue / name)
            for role in ("read", "write", "read"):
                result = self.turns(role, queue, "echo", "ran")
                for entry in queue.iterdir():
                    if entry.name.encode() in result[2]:
                        entry.unlink()
                        result = self.turns(role, queue, "echo", "ran")
                        break
                self.assertEqual(result, (0, b"ran\n", b""), name)


unittest.main()
