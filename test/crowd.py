#!/usr/bin/env python3
"""Many jobs at once. The commands check for overlaps themselves, with a lock of their own."""
import contextlib
import os
import random
import signal
import subprocess
import threading
import time
import unittest
from pathlib import Path

from harness import PATIENCE, PROGRAM, WITHOUT_TICKET, Case, children_of


def checked(role, work):
    """A command that holds the lock on `tiles` while it works, and reports if that was taken."""
    kind = "-s" if role == "read" else "-x"
    return "sh", "-c", f"exec 9>> tiles; flock -n {kind} 9 || touch overlap; {work}"


def eldest_child(pid):
    """Returns a list of at most one. A backstop's is its keeper, and not its waker."""
    return [int(word) for word in Path(f"/proc/{pid}/task/{pid}/children").read_text().split()[:1]]


class Crowd(Case):
    def test_a_stream_of_readers_cannot_shut_out_writers_while_wrappers_are_killed(self):
        stop = threading.Event()
        self.addCleanup(stop.set)
        statuses = []

        def keep_coming(role, seed):
            chance = random.Random(seed)
            while not stop.is_set():
                wrapper = subprocess.Popen([PROGRAM, role, "queue", *checked(role, "sleep 0.03")])
                if chance.random() < 0.3:
                    time.sleep(chance.choice([0.002, 0.02, 0.1]) * chance.random())
                    wrapper.kill()
                statuses.append(wrapper.wait())

        roles = ["read"] * 8 + ["write"]
        threads = [threading.Thread(target=keep_coming, args=(r, i)) for i, r in enumerate(roles)]
        for thread in threads:
            thread.start()
        for _ in range(30):
            self.assertEqual(self.turns("write", "queue", *checked("write", "sleep 0.02"))[0], 0)
        stop.set()
        for thread in threads:
            thread.join(PATIENCE)

        self.assertEqual(self.turns("write", "queue", "true")[0], 0)
        self.assertFalse(Path("overlap").exists())
        self.assertEqual(set(statuses), {0, -9})

    def test_no_overlap_whenever_a_wrapper_and_one_of_its_helpers_are_killed(self):
        # The worker has no lock of the job's, and its shell is the one that dies with the keeper.
        command = "sh", "-c", f'"$@" {WITHOUT_TICKET} & wait', "sh", *checked("write", "sleep 0.04")
        for attempt in range(60):
            wrapper = self.spawn(PROGRAM, "write", "queue", *command)
            time.sleep(attempt / 5000)
            os.killpg(wrapper.pid, signal.SIGSTOP)  # The keeper stands still while we look for it.
            backstops = children_of(wrapper.pid)
            keepers = [child for pid in backstops for child in eldest_child(pid)]
            for pid in [wrapper.pid, *[backstops, keepers][attempt % 2]]:
                with contextlib.suppress(ProcessLookupError):  # The job may have just ended.
                    os.kill(pid, signal.SIGKILL)
            os.killpg(wrapper.pid, signal.SIGCONT)
            self.assertEqual(self.turns("write", "queue", *checked("write", "sleep 0.01"))[0], 0)
        self.assertFalse(Path("overlap").exists())

    def test_no_overlap_and_no_jam_whenever_a_wrappers_group_is_killed(self):
        # The worker is in a session of its own, and has no lock of the job's.
        worker = "setsid", *checked("write", "sleep 0.04")
        line = f'(read pid _ < /proc/self/stat; echo $pid > pid; exec "$@" {WITHOUT_TICKET}) & wait'
        for attempt in range(150):
            Path("pid").write_text("")
            wrapper = self.spawn(PROGRAM, "write", "queue", "sh", "-c", line, "sh", *worker)
            time.sleep(attempt / 10000)
            for number in [[signal.SIGKILL], [signal.SIGSTOP, signal.SIGKILL], [32]][attempt % 3]:
                os.killpg(wrapper.pid, number)

            # A worker that the SIGSTOP caught as it left the group would rightly keep the turn for good.
            for pid in Path("pid").read_text().split():
                with contextlib.suppress(ProcessLookupError):
                    os.kill(int(pid), signal.SIGCONT)
            self.assertEqual(self.turns("write", "queue", *checked("write", "sleep 0.01"))[0], 0)
        self.assertFalse(Path("overlap").exists())

    def test_no_overlap_and_no_jam_while_limits_and_several_stops_end_jobs(self):
        wrappers = []
        for n in range(60):
            # The worker ignores SIGTERM, is in a session of its own, and has no lock of the job's.
            role = "read" if n % 3 else "write"
            worker = "setsid", *checked(role, "trap '' TERM; sleep 60 & sleep 60")
            options = "--limit", f"{1 + n * 2}ms", "--grace", f"{n % 4 * 20}ms"
            command = "sh", "-c", f'"$@" {WITHOUT_TICKET} & wait', "sh", *worker
            wrappers.append(self.spawn(PROGRAM, role, *options, "queue", *command, stderr=subprocess.DEVNULL))

        stops = []
        for number in [n for n in range(1, 61) if n % 5 < 2] * 2:
            quiet = dict(stdout=subprocess.DEVNULL, stderr=subprocess.DEVNULL)
            stops += [self.spawn(PROGRAM, "stop", "queue", str(number), **quiet) for _ in range(2)]
            time.sleep(0.02)
        self.assertLessEqual({stop.wait(PATIENCE) for stop in stops}, {0, 1})
        self.assertLessEqual({wrapper.wait(PATIENCE) for wrapper in wrappers}, {123, 124})
        self.assertEqual(self.turns("write", "--wait", "0s", "queue", *checked("write", "true"))[0], 0)
        self.assertFalse(Path("overlap").exists())

    def test_a_long_line_is_served_in_order(self):
        self.job("write", "gate")
        roles = ["write" if n % 10 == 0 else "read" for n in range(300)]
        wrappers = [
            self.join(role, *checked(role, f"echo {n} >> order")) for n, role in enumerate(roles)
        ]
        self.assertEqual(len(self.turns("status", "queue")[1].splitlines()), 302)
        self.release("gate")
        for wrapper in wrappers:
            self.expect_status(wrapper, 0)

        order = [int(n) for n in Path("order").read_text().split()]
        self.assertEqual(sorted(order), list(range(300)))
        self.assertEqual([(n // 10, n % 10 > 0) for n in order], [(n // 10, n % 10 > 0) for n in range(300)])
        self.assertFalse(Path("overlap").exists())

    def test_jobs_that_arrive_at_once_get_different_tickets(self):
        wrappers = [self.spawn(PROGRAM, "read", "queue", "true") for _ in range(200)]
        for wrapper in wrappers:
            self.expect_status(wrapper, 0)
        self.turns("write", "queue", "true")
        self.assertEqual(os.listdir("queue"), ["ticket-201-writer"])

    def test_a_megabyte_of_arguments(self):
        words = ["x" * 99] * 10000
        result = self.turns("read", "queue", "sh", "-c", "echo $#", "sh", *words)
        self.assertEqual(result, (0, b"10000\n", b""))

    def test_a_killed_wrapper_never_leaves_part_of_a_command_to_run(self):
        words = ["x" * 99] * 10000
        command = "sh", "-c", "echo $# >> counts", "sh", *words
        for attempt in range(50):
            wrapper = self.spawn(PROGRAM, "read", "queue", *command)
            time.sleep(attempt / 500)
            wrapper.kill()
        self.assertEqual(self.turns("write", "queue", *command)[0], 0)
        self.assertEqual(set(Path("counts").read_text().split()), {"10000"})

    def test_no_jam_if_a_keeper_is_killed_while_a_long_command_with_a_limit_is_handed_over(self):
        for _ in range(20):
            wrapper = self.spawn(PROGRAM, "write", "--limit", "1h", "queue", "true", *["x" * 99] * 10000)
            with contextlib.suppress(ProcessLookupError, FileNotFoundError):  # The job may have just ended.
                while wrapper.poll() is None:
                    if any(ticket.read_text().count("\n") == 2 for ticket in Path("queue").glob("*-writer")):
                        for keeper in [child for pid in eldest_child(wrapper.pid) for child in eldest_child(pid)]:
                            os.kill(keeper, signal.SIGKILL)
                        break
            self.assertEqual(self.turns("write", "queue", "true")[0], 0)


unittest.main()
