#!/usr/bin/env python3
"""Who gets which signal when a job is ended, and when."""
import os
import re
import signal
import subprocess
import sys
import time
import unittest
from pathlib import Path

from harness import PROGRAM, WITHOUT_TICKET, Case, eventually, gated, helpers_of, state_of

# The wrapper's last words. A shell may have said "Terminated" before them.
STOPPED = re.compile(rb"turns: ticket \d+ was stopped\n$")
AT_LIMIT = re.compile(rb"turns: ticket \d+ reached its limit\n$")

# Logs each SIGTERM in NAME.heard, and only ends with the test. The pipe gets a byte for each.
STUBBORN = """
import os, select, signal, sys
heard, wakeup = os.pipe2(os.O_NONBLOCK)
signal.set_wakeup_fd(wakeup)
signal.signal(signal.SIGTERM, lambda *_: None)
with open(sys.argv[1] + ".heard", "w", buffering=1) as log:
    open(sys.argv[1] + ".started", "w").close()
    while os.path.isdir("queue"):
        if select.select([heard], [], [], 0.1)[0]:
            print(*os.read(heard, 1), file=log)
"""


class Ending(Case):
    def setUp(self):
        super().setUp()
        Path("stubborn").write_text(f"#!{sys.executable}{STUBBORN}")
        Path("stubborn").chmod(0o755)

    def await_sigterm(self, name):
        self.expect_started(name)
        eventually(Path(f"{name}.heard").read_text, f"a SIGTERM for {name}")

    def expect_sigterms(self, count, *names):
        for name in names:
            self.assertEqual(Path(f"{name}.heard").read_text(), "15\n" * count, name)

    def test_each_process_gets_one_sigterm_wherever_it_is_and_then_ten_seconds(self):
        threaded = "import os, threading; threading.Thread(target=os.system, args=['./stubborn threaded']).start()"
        wrapper = self.start("write", f"""
            ./stubborn child &
            setsid ./stubborn apart &
            (setsid ./stubborn orphan {WITHOUT_TICKET} &)
            ( (./stubborn deep; :); :) &
            '{sys.executable}' -c "{threaded}" &
            exec ./stubborn command
        """)
        names = "child", "apart", "orphan", "deep", "threaded", "command"
        self.expect_started(*names)
        began = time.monotonic()
        self.stop(1)
        self.assertTrue(10 < time.monotonic() - began < 15)
        self.expect_sigterms(1, *names)
        self.expect_result(wrapper, 123, errors=STOPPED)

    def test_a_steps_command_gets_one_sigterm_even_below_jobs_of_other_queues(self):
        wrapper = self.start("write", f"""
            turns='{PROGRAM}'; mkdir a b
            "$turns" read queue ./stubborn step &
            setsid "$turns" write queue "$turns" read queue ./stubborn nested &
            "$turns" read a "$turns" read queue ./stubborn below &
            "$turns" read a "$turns" read b "$turns" read queue ./stubborn lower &
            "$turns" read a sh -c '"$0" read queue ./stubborn left &' "$turns"
            "$turns" read a "$turns" read queue ./stubborn unwrapped &
            until [ -e unwrapped.started ]; do sleep .02; done; kill -KILL $!
            "$turns" read a sh -c '"$0" read queue ./stubborn unkept & kill -KILL $PPID' "$turns"
            exec "$turns" write queue ./stubborn command
        """, "--grace", "2s")
        names = "step", "nested", "below", "lower", "left", "unwrapped", "unkept", "command"
        self.expect_started(*names)
        self.stop(1)
        self.expect_sigterms(1, *names)
        self.expect_result(wrapper, 123, errors=STOPPED)

    def test_steps_and_jobs_of_other_queues_get_their_sigterm_however_far_they_have_got(self):
        for name in ("free", "busy"):
            os.mkdir(name)
        self.spawn(PROGRAM, "write", "busy", "sh", "-c", gated("busy"))
        self.expect_started("busy")
        line = f"""
            for q in busy queue free free free; do '{PROGRAM}' read $q '{PROGRAM}' read queue sleep 60 & done
            wait
        """
        for micros in range(200, 30000, 200):
            wrapper = self.start("write", line, "--limit", f"{micros}us", "--grace", "1h")
            self.expect_result(wrapper, 123, errors=AT_LIMIT)

    def test_no_script_goes_on_to_its_next_line(self):
        Path("nest.sh").write_text(
            'if [ $1 = 0 ]; then touch $2.started; sleep 60; else bash $3 nest.sh $(($1 - 1)) $2 $3; fi; echo next'
        )
        for number in range(1, 21):
            job_control = ["+m", "-m"][number % 2]
            wrapper = self.start("write", f"bash nest.sh 10 {number} {job_control}; echo next", "--grace", "1h")
            self.expect_started(number)
            self.stop(number)
            self.expect_result(wrapper, 123, errors=STOPPED)

    def test_a_suspended_worker_in_its_own_group_gets_to_clean_up(self):
        worker = 'trap "sleep .2; echo cleaned; exit" TERM; echo $$ > pid; touch worker.started; kill -STOP $$'
        wrapper = self.start("write", f"set -m; sh -c '{worker}' & set +m; sleep 60", "--grace", "1h", shell="bash")
        self.expect_started("worker")
        eventually(lambda: state_of(int(Path("pid").read_text())) == b"T", "the worker to be suspended")
        self.stop(1)
        self.expect_result(wrapper, 123, b"cleaned\n", STOPPED)

    def test_no_process_is_missed_by_being_started_just_before_the_sigterm(self):
        for number in range(1, 11):
            forks = "for n in $(seq 300); do sleep 60 & done; wait"
            wrapper = self.start("write", f"touch {number}.started; ({forks}) & {forks}", "--grace", "1h")
            self.expect_started(number)
            self.stop(number)
            self.expect_result(wrapper, 123, errors=STOPPED)

    def test_a_job_that_keeps_changing_its_pid_is_still_killed(self):
        hop = "while os.path.isdir('queue') and os.fork() == 0 and time.time() < end: pass\nos._exit(0)"
        Path("hop.py").write_text(f"import os, time; end = time.time() + 60; open('job.started', 'w')\n{hop}")
        wrapper = self.start("write", f"trap '' TERM; '{sys.executable}' hop.py; sleep 60", "--grace", "0")
        self.expect_started("job")
        self.stop(1)
        self.expect_result(wrapper, 123, errors=STOPPED)

    def test_a_neighbor_in_the_same_group_is_left_alone_even_if_the_wrapper_is_its_parent(self):
        line = './stubborn neighbor & echo $! > pid; exec "$0" write --grace 200ms queue ./stubborn job'
        wrapper = self.spawn("sh", "-c", line, PROGRAM, stderr=subprocess.DEVNULL)
        self.expect_started("neighbor", "job")
        os.killpg(wrapper.pid, signal.SIGSTOP)
        self.stop(1)
        self.expect_status(wrapper, 123)
        neighbor = int(Path("pid").read_text())
        self.assertEqual(state_of(neighbor), b"T")
        os.kill(neighbor, signal.SIGCONT)
        time.sleep(0.2)
        self.expect_sigterms(0, "neighbor")

    def test_no_signal_to_a_helper_counts_as_a_stop(self):
        wrapper = self.start("write", gated("job"), "--limit", "1h")
        self.expect_started("job")
        for pid in helpers_of(wrapper):
            for name in "CONT URG CHLD ALRM USR1 USR2 HUP RTMIN RTMAX".split():
                os.kill(pid, signal.Signals["SIG" + name])
        time.sleep(0.4)
        self.release("job")
        self.expect_result(wrapper, 0)

    def test_an_ending_outlasts_its_stop_and_neither_more_stops_nor_the_limit_change_it(self):
        wrapper = self.start("write", "exec ./stubborn job", "--limit", "4s", "--grace", "6s")
        self.expect_started("job")
        began = time.monotonic()
        first = self.spawn(PROGRAM, "stop", "queue", "1")
        self.await_sigterm("job")
        first.kill()
        time.sleep(3)
        for stop in [self.spawn(PROGRAM, "stop", "queue", "1", stdout=subprocess.DEVNULL) for _ in range(5)]:
            self.expect_status(stop, 0)
        self.assertTrue(6 < time.monotonic() - began < 9)
        self.expect_sigterms(1, "job")
        self.expect_result(wrapper, 123, errors=STOPPED)

    def test_an_ending_outlasts_the_backstop_and_the_wrapper_names_what_came_first(self):
        wrapper = self.start("write", "exec ./stubborn job", "--limit", "2s", "--grace", "3s")
        self.await_sigterm("job")
        os.kill(helpers_of(wrapper)[0], signal.SIGKILL)
        self.stop(1)
        self.expect_sigterms(1, "job")
        self.expect_result(wrapper, 123, errors=AT_LIMIT)

    def test_a_job_can_stop_itself(self):
        wrapper = self.start("write", f"'{PROGRAM}' stop queue 1; echo next")
        self.expect_result(wrapper, 123, errors=STOPPED)

    def test_ten_thousand_processes_get_their_sigterm_while_more_are_started(self):
        forks = "for n in $(seq %d); do read _ <&9 & done"
        line = f"mkfifo idle; exec 9<> idle; {forks % 10000}; touch job.started; {forks % 3000}; wait"
        wrapper = self.start("write", line, "--grace", "1h")
        self.expect_started("job")
        self.stop(1)
        self.expect_result(wrapper, 123, errors=STOPPED)


unittest.main()
