#!/usr/bin/env python3
"""A turn lasts as long as the job does, whichever of its processes are killed."""
import contextlib
import fcntl
import itertools
import os
import signal
import subprocess
import sys
import time
import unittest
from pathlib import Path

from harness import PATIENCE, PROGRAM, Case, children_of, eventually, gated, helpers_of, stop_session


def python(code):
    return sys.executable, "-c", f"import os, subprocess; {code}"


def relock(how):
    """A shell line that unlocks or shares every descriptor that it may have inherited."""
    return f"for n in $(seq 3 30); do flock {how} $n 2> /dev/null; done"


def update_script(worker):
    """A command that runs a shell line under timeout, so in another group, and with no lock."""
    close = 'for n in {3..30}; do eval "exec $n>&-"; done'
    return "bash", "-c", f'{close}; timeout {2 * PATIENCE} sh -c "$0"; true', worker


class Killing(Case):
    def expect_turn_lasts(self, name):
        """Nobody gets in while the gated job runs, and the line moves on once it ends."""
        self.job("write", "next")
        self.expect_waiting("next")
        self.release(name)
        self.expect_started("next")

    def kill_wrapper(self, wrapper):
        wrapper.kill()
        self.expect_status(wrapper, -signal.SIGKILL)

    def kill(self, wrapper, *names):
        """Kills some of a job's processes, in this order."""
        backstop, keeper = helpers_of(wrapper)
        pids = dict(wrapper=wrapper.pid, backstop=backstop, keeper=keeper)
        for name in names:
            os.kill(pids[name], signal.SIGKILL)

    def start_worker(self, line=gated("worker")):
        """Returns the wrapper of a command whose child doesn't inherit the ticket."""
        wrapper = self.join("write", *python(f"subprocess.run({line!r}, shell=True); exit(7)"))
        self.expect_started("worker")
        return wrapper

    def test_a_command_outlives_its_wrapper(self):
        wrapper = self.job("write", "update")
        self.expect_started("update")
        self.kill_wrapper(wrapper)
        self.expect_turn_lasts("update")

    def test_a_command_outlives_a_wrapper_that_is_aborted(self):
        wrapper = self.job("write", "update")
        self.expect_started("update")
        wrapper.send_signal(signal.SIGABRT)
        self.expect_status(wrapper, -signal.SIGABRT)
        self.expect_turn_lasts("update")

    def test_a_command_that_closes_its_descriptors_outlives_its_wrapper(self):
        code = f"os.closerange(3, 999); os.execvp('sh', ['sh', '-c', {gated('job')!r}])"
        wrapper = self.join("read", *python(code))
        self.expect_started("job")
        self.kill_wrapper(wrapper)
        self.expect_turn_lasts("job")

    def test_a_command_cannot_unlock_its_turn(self):
        self.join("write", "sh", "-c", f"{relock('-u')}; {gated('job')}")
        self.expect_started("job")
        self.expect_turn_lasts("job")

    def test_a_command_cannot_share_its_turn_after_its_wrapper_is_killed(self):
        wrapper = self.join("write", "sh", "-c", f"{relock('-s')}; {gated('job')}")
        self.expect_started("job")
        self.kill_wrapper(wrapper)
        self.expect_turn_lasts("job")

    def test_a_command_cannot_unlock_the_turn_of_what_it_leaves_behind(self):
        wrapper = self.join("write", "sh", "-c", f"{relock('-u')}; ({gated('worker')}) &")
        self.expect_status(wrapper, 0)
        self.expect_turn_lasts("worker")

    def test_a_command_does_not_inherit_the_kept_lock(self):
        _, details, _ = self.turns("write", "queue", "sh", "-c", "cat /proc/$$/fdinfo/*")
        kinds = {row.split()[2] for row in details.splitlines() if row.startswith(b"lock:")}
        self.assertEqual(kinds, {b"FLOCK"})

    def test_a_daemon_keeps_the_turn_but_not_the_wrapper_or_its_output(self):
        daemon = f"{gated('daemon')!r}, shell=True, start_new_session=True, stdout=-3, stderr=-3"
        result = self.turns("write", "queue", *python(f"subprocess.Popen({daemon}); exit(7)"))
        self.assertEqual(result, (7, b"", b""))
        self.expect_turn_lasts("daemon")

    def test_a_worker_outlives_a_killed_command(self):
        wrapper = self.start_worker()
        _, keeper = helpers_of(wrapper)
        [command] = children_of(keeper)
        os.kill(command, signal.SIGKILL)
        self.expect_status(wrapper, -signal.SIGKILL)
        self.expect_turn_lasts("worker")

    def test_a_worker_outlives_a_killed_keeper(self):
        wrapper = self.join("write", "sh", "-c", f"({gated('worker')}) & wait")
        self.expect_started("worker")
        _, keeper = helpers_of(wrapper)
        os.kill(keeper, signal.SIGKILL)
        self.expect_status(wrapper, -signal.SIGKILL)
        self.expect_turn_lasts("worker")

    def test_a_worker_without_the_ticket_outlives_the_keeper(self):
        wrapper = self.start_worker()
        self.kill(wrapper, "keeper")
        self.expect_status(wrapper, -signal.SIGKILL)
        self.expect_turn_lasts("worker")

    def test_a_worker_without_the_ticket_outlives_the_wrapper_and_the_keeper(self):
        self.kill(self.start_worker(), "wrapper", "keeper")
        self.expect_turn_lasts("worker")

    def test_a_worker_without_the_ticket_outlives_the_wrapper_and_the_backstop(self):
        self.kill(self.start_worker(), "wrapper", "backstop")
        self.expect_turn_lasts("worker")

    def test_a_killed_backstop_costs_neither_the_turn_nor_the_exit_status(self):
        wrapper = self.start_worker()
        self.kill(wrapper, "backstop")
        self.expect_turn_lasts("worker")
        self.expect_status(wrapper, 7)

    def test_a_worker_outlives_a_kill_of_everything_that_names_its_command(self):
        wrapper = self.start_worker()
        backstop, keeper = helpers_of(wrapper)
        named = [
            pid for pid in (wrapper.pid, backstop, keeper, *children_of(keeper))
            if b"subprocess.run" in Path(f"/proc/{pid}/cmdline").read_bytes()
        ]
        for pid in named:  # as pkill -9 -f does
            os.kill(pid, signal.SIGKILL)
        self.expect_status(wrapper, -signal.SIGKILL)
        self.expect_turn_lasts("worker")

    def test_a_worker_with_the_ticket_outlives_all_three(self):
        wrapper = self.join("write", "sh", "-c", f"({gated('worker')}) & wait")
        self.expect_started("worker")
        self.kill(wrapper, "wrapper", "backstop", "keeper")
        self.expect_turn_lasts("worker")

    def test_a_command_that_closes_its_descriptors_dies_with_all_three(self):
        code = "os.closerange(3, 999); open('job.started', 'w'); os.execvp('sleep', ['sleep', '60'])"
        wrapper = self.join("write", *python(code), stdout=subprocess.PIPE)
        self.expect_started("job")
        self.kill(wrapper, "wrapper", "backstop", "keeper")
        self.assertEqual(wrapper.communicate(timeout=PATIENCE)[0], b"")

    def test_a_worker_that_has_lost_its_keeper_cannot_wait_for_its_own_job(self):
        inner = f"'{PROGRAM}' write queue true 2> /dev/null; echo $? > status; touch after.started"
        wrapper = self.start_worker(f"{gated('worker')}; {inner}")
        self.kill(wrapper, "keeper")
        self.expect_status(wrapper, -signal.SIGKILL)
        self.release("worker")
        self.expect_started("after")
        self.assertEqual(Path("status").read_text(), "0\n")

    def test_a_job_that_is_killed_outright_frees_the_line(self):
        wrapper = self.job("write", "update")
        self.expect_started("update")
        self.job("write", "next")
        os.killpg(wrapper.pid, signal.SIGKILL)
        self.expect_started("next")

    def test_a_worker_in_its_own_group_outlives_a_kill_of_the_wrappers_group(self):
        wrapper = self.join("write", *update_script(gated("worker")))
        self.expect_started("worker")
        os.killpg(wrapper.pid, signal.SIGKILL)
        self.expect_status(wrapper, -signal.SIGKILL)
        self.job("read", "next")
        self.expect_waiting("next")
        self.assertRegex(self.turns("status", "queue")[1], rb"1 +writer .* running, wrapper gone")
        self.release("worker")
        self.expect_started("next")

    def test_a_worker_in_its_own_group_outlives_a_timeout_around_the_wrapper(self):
        job = PROGRAM, "read", "queue", *update_script(gated("worker"))
        timeout = self.spawn("timeout", "-s", "KILL", "1h", *job)
        self.expect_started("worker")
        timeout.send_signal(signal.SIGALRM)  # The hour is up.
        self.expect_status(timeout, -signal.SIGKILL)
        self.expect_turn_lasts("worker")

    def test_the_line_moves_on_at_once_if_nothing_survives_a_kill_of_the_group(self):
        wrapper = self.join("write", "sh", "-c", "touch job.started; sleep 60; true")
        self.expect_started("job")
        os.killpg(wrapper.pid, signal.SIGKILL)
        result = self.turns("write", "--wait", "3s", "queue", "echo", "next")
        self.assertEqual(result, (0, b"next\n", b""))

    def test_a_worker_keeps_the_turn_whatever_signal_the_wrapper_or_its_group_is_sent(self):
        # Each job has its own folder and queue, so that they can all run at once.
        worker = "touch worker.started; flock -s ../gate true"
        gate = open("gate", "w")
        self.addCleanup(gate.close)
        fcntl.flock(gate, fcntl.LOCK_EX)
        jobs = {}
        for send, number in itertools.product((os.kill, os.killpg), range(1, 65)):
            folder = Path(f"{send.__name__}-{number}")
            (folder / "queue").mkdir(parents=True)
            words = "prlimit", "--core=0", PROGRAM, "write", "queue", *update_script(worker)
            jobs[folder] = self.spawn(*words, cwd=folder, stderr=subprocess.DEVNULL)
            self.expect_started(folder / "worker")
            send(jobs[folder].pid, number)

        time.sleep(0.4)
        for folder in jobs:
            status = self.turns("read", "--wait", "0s", folder / "queue", "true")[0]
            self.assertEqual(status, 124, f"a reader overlapped the worker after {folder}")
        gate.close()
        for folder, wrapper in jobs.items():
            with contextlib.suppress(ProcessLookupError):
                os.killpg(wrapper.pid, signal.SIGCONT)
            self.assertEqual(self.turns("read", folder / "queue", "true")[0], 0, folder)

    def stop_backstop_as_it_leaves(self, *command):
        """Does what a SIGSTOP to the group does now and then, and returns the wrapper."""
        for _ in range(500):
            wrapper = self.spawn(PROGRAM, "write", "queue", *command)
            children = Path(f"/proc/{wrapper.pid}/task/{wrapper.pid}/children")
            with contextlib.suppress(ProcessLookupError, FileNotFoundError):
                while wrapper.poll() is None and not (found := children.read_text().split()):
                    pass
                if wrapper.returncode is None:
                    backstop = int(found[0])
                    while os.getsid(backstop) != backstop:
                        pass
                    os.killpg(wrapper.pid, signal.SIGSTOP)
                    os.kill(backstop, signal.SIGSTOP)
                    time.sleep(0.01)
                    [ticket] = Path("queue").iterdir()
                    if ticket.read_text().count("\n") == 1:  # It hasn't signed, so it isn't ready.
                        return wrapper
                    os.kill(backstop, signal.SIGCONT)
            stop_session(wrapper)
            self.turns("write", "queue", "true")
        self.fail("the backstop was always too quick")

    def test_a_job_that_is_suspended_as_its_backstop_leaves_the_group_can_be_continued(self):
        wrapper = self.stop_backstop_as_it_leaves("sh", "-c", "exit 7")
        os.killpg(wrapper.pid, signal.SIGCONT)
        self.expect_status(wrapper, 7)

    def test_a_job_that_is_suspended_as_its_backstop_leaves_the_group_can_be_killed(self):
        wrapper = self.stop_backstop_as_it_leaves("true")
        os.killpg(wrapper.pid, signal.SIGKILL)
        self.assertEqual(self.turns("write", "queue", "true")[0], 0)

    def test_orphans_are_reaped_while_the_command_runs(self):
        wrapper = self.join("read", "sh", "-c", f"(true &); (true &); {gated('job')}")
        self.expect_started("job")
        _, keeper = helpers_of(wrapper)
        eventually(lambda: len(children_of(keeper)) == 1, "the orphans to be reaped")


unittest.main()
