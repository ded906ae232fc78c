#!/usr/bin/env python3
"""Signals reach the command once, whether they come from kill or from a terminal."""
import itertools
import os
import signal
import subprocess
import sys
import time
import unittest
from pathlib import Path

from harness import PATIENCE, PROGRAM, Case, default_signals, eventually, gated, helpers_of, take_terminal

# Logs each signal, and exits with 3 at SIGTERM. The wakeup pipe gets a byte for every delivery.
LISTENER = """
import os, signal
heard, wakeup = os.pipe2(0)
os.set_blocking(wakeup, False)
signal.set_wakeup_fd(wakeup)
for name in "HUP INT QUIT USR1 USR2 ALRM WINCH RTMIN TERM".split():
    signal.signal(signal.Signals["SIG" + name], lambda *_: None)
with open("heard", "w", buffering=1) as log:
    open("listener.started", "w").close()
    while (number := os.read(heard, 1)[0]) != signal.SIGTERM:
        print(signal.Signals(number).name[3:], file=log)
exit(3)
"""


class Signals(Case):
    def listen(self, prelude="", **options):
        wrapper = self.join("write", sys.executable, "-c", prelude + LISTENER, **options)
        self.expect_started("listener")
        self.heard = []
        return wrapper

    def expect_heard(self, name):
        self.heard.append(name)
        log = Path("heard")
        eventually(lambda: len(log.read_text().split()) >= len(self.heard), name)
        time.sleep(0.05)  # A duplicate would come in this time.
        self.assertEqual(log.read_text().split(), self.heard)

    def terminal(self):
        """Returns the keyboard, and the options that put a process in the foreground."""
        keyboard, device = os.openpty()
        self.addCleanup(os.close, keyboard)
        self.addCleanup(os.close, device)
        return keyboard, dict(stdin=device, stdout=device, stderr=device, preexec_fn=take_terminal)

    def test_each_signal_is_passed_along_and_the_command_decides(self):
        wrapper = self.listen()
        for name in "HUP INT QUIT USR1 USR2 ALRM WINCH RTMIN INT".split():
            wrapper.send_signal(signal.Signals["SIG" + name])
            self.expect_heard(name)
        wrapper.terminate()
        self.expect_status(wrapper, 3)

    def test_a_signal_is_not_lost_however_early_it_comes(self):
        for attempt in range(100):
            wrapper = self.spawn(PROGRAM, "write", "queue", "sleep", "60")
            time.sleep(attempt / 20000)
            send, number = [(os.kill, signal.SIGTERM), (os.killpg, signal.SIGINT)][attempt % 2]
            send(wrapper.pid, number)
            self.expect_status(wrapper, -number)

    def test_a_signal_to_a_step_is_not_lost_however_early_it_comes(self):
        code = """if True:
            import subprocess, sys, time
            for n in range(500):
                step = subprocess.Popen([sys.argv[1], "read", "queue", "sleep", "10"])
                time.sleep(n / 100000)
                step.terminate()
                assert step.wait() == -15, step.returncode
        """
        self.assertEqual(self.turns("read", "queue", sys.executable, "-c", code, PROGRAM), (0, b"", b""))

    def test_a_sigquit_is_not_lost_while_this_program_restarts_to_become_a_command(self):
        def arrive_early():
            default_signals()
            signal.pthread_sigmask(signal.SIG_BLOCK, [signal.SIGQUIT])  # The runtime takes it all the same.
            os.kill(os.getpid(), signal.SIGQUIT)

        self.expect_status(self.spawn(PROGRAM, "--become", "true", preexec_fn=arrive_early), -signal.SIGQUIT)

    def test_keys_arrive_once_and_kill_still_works(self):
        keyboard, options = self.terminal()
        wrapper = self.listen(**options)
        for _ in range(3):
            os.write(keyboard, b"\x03")
            self.expect_heard("INT")
            os.write(keyboard, b"\x1c")
            self.expect_heard("QUIT")
            wrapper.send_signal(signal.SIGINT)
            self.expect_heard("INT")

    def test_a_signal_to_the_keeper_does_not_swallow_a_later_one_to_the_wrapper(self):
        wrapper = self.listen()
        _, keeper = helpers_of(wrapper)
        os.kill(keeper, signal.SIGINT)  # as the command's `kill -INT $PPID` does
        time.sleep(0.5)
        wrapper.send_signal(signal.SIGINT)
        self.expect_heard("INT")

    def test_whoever_was_signaled_before_a_signal_to_the_wrapper_arrives_once(self):
        wrapper = self.listen()
        backstop, keeper = helpers_of(wrapper)
        targets = dict(wrapper=wrapper.pid, backstop=backstop, keeper=keeper, group=-wrapper.pid)
        names = "INT QUIT WINCH HUP USR1".split()

        def send_to(target):
            for name in names:
                os.kill(targets[target], signal.Signals["SIG" + name])

        for earlier in itertools.product(targets, repeat=2):
            for target in earlier:
                send_to(target)
                time.sleep(0.02)
            time.sleep(0.4)
            before = len(Path("heard").read_text().split())

            def heard():
                return sorted(Path("heard").read_text().split()[before:])

            send_to("wrapper")
            eventually(lambda: len(heard()) >= len(names), f"the signals after those to {earlier}")
            time.sleep(0.05)  # A duplicate would come in this time.
            self.assertEqual(heard(), sorted(names), earlier)

    def test_a_signal_to_the_group_arrives_once_however_slow_the_wrapper_is(self):
        wrapper = self.listen()
        wrapper.send_signal(signal.SIGSTOP)
        for name in ("INT", "QUIT"):
            os.killpg(wrapper.pid, signal.Signals["SIG" + name])
            self.expect_heard(name)
        wrapper.send_signal(signal.SIGCONT)
        time.sleep(0.4)
        wrapper.send_signal(signal.SIGUSR1)
        self.expect_heard("USR1")

    def test_ctrl_c_reaches_a_command_that_has_left_the_group(self):
        keyboard, options = self.terminal()
        wrapper = self.listen("import os; os.setpgid(0, 0)", **options)
        os.write(keyboard, b"\x03")
        self.expect_heard("INT")
        wrapper.terminate()
        self.expect_status(wrapper, 3)

    def test_a_command_can_use_the_terminal(self):
        keyboard, options = self.terminal()
        wrapper = self.join("read", "sh", "-c", "read a; read b < /dev/tty; exit $a$b", **options)
        os.write(keyboard, b"4\n2\n")
        self.expect_status(wrapper, 42)

    def test_a_shell_can_suspend_a_job_and_bring_it_back_to_the_terminal(self):
        keyboard, options = self.terminal()
        job = "touch job.started; read a; exit $a"
        line = '"$0" write queue sh -c "$1"; touch suspended.started; read _; fg'
        shell = self.spawn("bash", "-mc", line, PROGRAM, job, **options)
        self.expect_started("job")
        os.write(keyboard, b"\x1a")
        self.expect_started("suspended")
        self.assertEqual(self.turns("read", "--wait", "0s", "queue", "true")[0], 124)
        os.write(keyboard, b"4\n2\n")
        self.expect_status(shell, 2)

    def test_nohup_still_protects_the_command(self):
        wrapper = self.spawn("nohup", PROGRAM, "read", "queue", "sh", "-c", gated("job"))
        self.expect_started("job")
        os.killpg(wrapper.pid, signal.SIGHUP)
        self.release("job")
        self.expect_status(wrapper, 0)

    def test_an_ignored_signal_to_the_group_does_no_harm_however_early_it_comes(self):
        numbers = signal.SIGHUP, signal.SIGINT, signal.SIGWINCH

        def ignore():
            for number in numbers:
                signal.signal(number, signal.SIG_IGN)

        for _ in range(50):
            wrapper = self.spawn(PROGRAM, "write", "queue", "sh", "-c", "exit 7", preexec_fn=ignore)
            for number in itertools.cycle(numbers):
                os.killpg(wrapper.pid, number)
                time.sleep(0.00005)
                if wrapper.poll() is not None:
                    break
            self.expect_status(wrapper, 7)

    def test_which_signals_a_command_starts_with_ignored_or_blocked(self):
        catchable = signal.valid_signals() - {signal.SIGKILL, signal.SIGSTOP}

        def found_by_command(disposition, blocked, before=()):
            """Returns the signals that it has blocked, and those that it ignores."""
            def prepare():
                for number in catchable:
                    signal.signal(number, disposition)
                signal.pthread_sigmask(signal.SIG_SETMASK, blocked)

            words = PROGRAM, "read", "queue", *before, "sed", "-n", "/^Sig[BI]/p", "/proc/self/status"
            wrapper = self.spawn(*words, preexec_fn=prepare, stdout=subprocess.PIPE)
            masks = wrapper.communicate(timeout=PATIENCE)[0].split()[1::2]
            return [{n for n in catchable if int(mask, 16) >> (n - 1) & 1} for mask in masks]

        still_ignored = catchable - {signal.SIGPIPE, signal.SIGXFSZ, signal.SIGCHLD}
        self.assertEqual(found_by_command(signal.SIG_IGN, []), [set(), still_ignored])
        self.assertEqual(found_by_command(signal.SIG_DFL, catchable), [set(), set()])

        for options, ignored in (
            ("--ignore-signal", still_ignored),
            ("--block-signal", set()),
            ("--ignore-signal=PIPE", set()),
            ("--block-signal=HUP,TERM --ignore-signal=HUP", {signal.SIGHUP}),
        ):
            as_step = "env", *options.split(), PROGRAM, "read", "queue"
            self.assertEqual(found_by_command(signal.SIG_DFL, [], as_step), [set(), ignored], options)

    def test_sigterm_to_the_keeper_stops_a_job_that_has_lost_its_wrapper(self):
        wrapper = self.job("write", "orphan")
        self.expect_started("orphan")
        _, keeper = helpers_of(wrapper)
        wrapper.kill()
        wrapper.wait()
        self.job("write", "next")
        os.kill(keeper, signal.SIGTERM)
        self.expect_started("next")

    def test_sigterm_to_the_backstop_stops_what_a_killed_keeper_left(self):
        wrapper = self.join("write", "sh", "-c", "sleep 60 & touch job.started; wait")
        self.expect_started("job")
        backstop, keeper = helpers_of(wrapper)
        os.kill(keeper, signal.SIGKILL)
        self.job("write", "next")
        self.expect_waiting("next")
        os.kill(backstop, signal.SIGTERM)
        self.expect_started("next")

    def test_sigterm_to_the_keeper_stops_what_a_command_left(self):
        line = "echo $PPID; sleep 60 > /dev/null 2>&1 &"
        _, keeper, _ = self.turns("write", "queue", "sh", "-c", line)
        self.job("write", "next")
        self.expect_waiting("next")
        os.kill(int(keeper), signal.SIGTERM)
        self.expect_started("next")


unittest.main()
