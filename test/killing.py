#!/usr/bin/env python3
"""A turn lasts as long as the job does, whichever of its processes are killed."""
import os
import signal
import sys
import unittest

from harness import Case, children_of, eventually, gated


def python(code):
    return sys.executable, "-c", f"import os, subprocess; {code}"


def relock(how):
    """A shell line that unlocks or shares every descriptor that it may have inherited."""
    return f"for n in $(seq 3 30); do flock {how} $n 2> /dev/null; done"


class Killing(Case):
    def expect_turn_lasts(self, name):
        """Nobody gets in while the gated job runs, and the line moves on once it ends."""
        self.job("write", "next")
        self.expect_waiting("next")
        self.release(name)
        self.expect_started("next")

    def kill_wrapper(self, wrapper):
        wrapper.kill()
        self.expect_status(wrapper, -signal.SIGKILL)

    def test_a_command_outlives_its_wrapper(self):
        wrapper = self.job("write", "update")
        self.expect_started("update")
        self.kill_wrapper(wrapper)
        self.expect_turn_lasts("update")

    def test_a_command_that_closes_its_descriptors_outlives_its_wrapper(self):
        code = f"os.closerange(3, 999); os.execvp('sh', ['sh', '-c', {gated('job')!r}])"
        wrapper = self.join("read", *python(code))
        self.expect_started("job")
        self.kill_wrapper(wrapper)
        self.expect_turn_lasts("job")

    def test_a_command_cannot_unlock_its_turn(self):
        self.join("write", "sh", "-c", f"{relock('-u')}; {gated('job')}")
        self.expect_started("job")
        self.expect_turn_lasts("job")

    def test_a_command_cannot_share_its_turn_after_its_wrapper_is_killed(self):
        wrapper = self.join("write", "sh", "-c", f"{relock('-s')}; {gated('job')}")
        self.expect_started("job")
        self.kill_wrapper(wrapper)
        self.expect_turn_lasts("job")

    def test_a_command_cannot_unlock_the_turn_of_what_it_leaves_behind(self):
        wrapper = self.join("write", "sh", "-c", f"{relock('-u')}; ({gated('worker')}) &")
        self.expect_status(wrapper, 0)
        self.expect_turn_lasts("worker")

    def test_a_command_does_not_inherit_the_kept_lock(self):
        _, details, _ = self.turns("write", "queue", "sh", "-c", "cat /proc/$$/fdinfo/*")
        kinds = {row.split()[2] for row in details.splitlines() if row.startswith(b"lock:")}
        self.assertEqual(kinds, {b"FLOCK"})

    def test_a_daemon_keeps_the_turn_but_not_the_wrapper_or_its_output(self):
        daemon = f"{gated('daemon')!r}, shell=True, start_new_session=True, stdout=-3, stderr=-3"
        result = self.turns("write", "queue", *python(f"subprocess.Popen({daemon}); exit(7)"))
        self.assertEqual(result, (7, b"", b""))
        self.expect_turn_lasts("daemon")

    def test_a_worker_outlives_a_killed_command(self):
        wrapper = self.join("write", *python(f"subprocess.run({gated('worker')!r}, shell=True)"))
        self.expect_started("worker")
        [keeper] = children_of(wrapper.pid)
        [command] = children_of(keeper)
        os.kill(command, signal.SIGKILL)
        self.expect_status(wrapper, -signal.SIGKILL)
        self.expect_turn_lasts("worker")

    def test_a_worker_outlives_a_killed_keeper(self):
        wrapper = self.join("write", "sh", "-c", f"({gated('worker')}) & wait")
        self.expect_started("worker")
        [keeper] = children_of(wrapper.pid)
        os.kill(keeper, signal.SIGKILL)
        self.expect_status(wrapper, -signal.SIGKILL)
        self.expect_turn_lasts("worker")

    def test_a_job_that_is_killed_outright_frees_the_line(self):
        wrapper = self.job("write", "update")
        self.expect_started("update")
        self.job("write", "next")
        os.killpg(wrapper.pid, signal.SIGKILL)
        self.expect_started("next")

    def test_orphans_are_reaped_while_the_command_runs(self):
        wrapper = self.join("read", "sh", "-c", f"(true &); (true &); {gated('job')}")
        self.expect_started("job")
        [keeper] = children_of(wrapper.pid)
        eventually(lambda: len(children_of(keeper)) == 1, "the orphans to be reaped")


unittest.main()
