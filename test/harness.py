"""What the scripts share. Each test gets a new folder, with an empty queue in it."""
import contextlib
import fcntl
import os
import re
import signal
import subprocess
import tempfile
import termios
import time
import unittest
from pathlib import Path

PROGRAM = os.path.abspath(os.environ["PROGRAM"])
PATIENCE = 30  # seconds for something that should happen at once, on a machine that may be busy
PIPES = dict(stdout=subprocess.PIPE, stderr=subprocess.PIPE)

# A shell's redirections that close every descriptor at which a command may have its job's ticket.
WITHOUT_TICKET = "3>&- 4>&- 5>&-"


def eventually(condition, what):
    deadline = time.monotonic() + PATIENCE
    while not condition():
        assert time.monotonic() < deadline, f"still waiting for {what}"
        time.sleep(0.01)


def default_signals():
    """Undoes what a test runner that's in the background has inherited."""
    for number in (signal.SIGHUP, signal.SIGINT, signal.SIGQUIT):
        signal.signal(number, signal.SIG_DFL)


def take_terminal():
    """Makes standard input the controlling terminal of a process that's being started."""
    default_signals()
    fcntl.ioctl(0, termios.TIOCSCTTY, 0)


def gated(name):
    """A shell line that makes NAME.started, and runs until NAME.go exists or the test is over."""
    return f"touch {name}.started; while [ ! -e {name}.go ] && [ -d queue ]; do sleep 0.02; done"


def children_of(pid):
    """Includes those that have exited and haven't been reaped."""
    found = []
    for name in filter(str.isdigit, os.listdir("/proc")):
        stat = Path("/proc", name, "stat")
        try:
            if int(stat.read_bytes().rpartition(b")")[2].split()[1]) == pid:
                found.append(int(stat.parent.name))
        except OSError:
            pass  # It has gone since the listing.
    return found


def state_of(pid):
    """Returns None if there's no such process."""
    try:
        return Path(f"/proc/{pid}/stat").read_bytes().rpartition(b")")[2].split()[0]
    except (FileNotFoundError, ProcessLookupError):
        return None


def is_asleep(process):
    return state_of(process.pid) == b"S"


def helpers_of(wrapper):
    """Returns the pids of a running job's backstop and keeper."""
    [backstop] = children_of(wrapper.pid)
    [keeper] = children_of(backstop)
    return backstop, keeper


def stop_session(process):
    if process.returncode is not None and state_of(process.pid):
        return  # Its pid is someone else's by now, so its group must have been empty.
    try:
        os.killpg(process.pid, signal.SIGKILL)
    except ProcessLookupError:
        pass
    process.wait()


class Case(unittest.TestCase):
    def setUp(self):
        self.addCleanup(os.chdir, os.getcwd())
        folder = tempfile.TemporaryDirectory(dir=os.getcwd())
        self.addCleanup(folder.cleanup)
        os.chdir(folder.name)
        os.mkdir("queue")

    def spawn(self, *words, **options):
        """Starts a process in a session of its own, which ends with the test."""
        options.setdefault("stdin", subprocess.DEVNULL)
        options.setdefault("preexec_fn", default_signals)
        process = subprocess.Popen(words, start_new_session=True, **options)
        self.addCleanup(stop_session, process)
        return process

    def finish(self, *words, input=b""):
        """Runs a process to its end, and returns its status, its output and its errors."""
        process = self.spawn(*words, stdin=subprocess.PIPE, **PIPES)
        output, errors = process.communicate(input, timeout=PATIENCE)
        return process.returncode, output, errors

    def turns(self, *words, **options):
        return self.finish(PROGRAM, *words, **options)

    def join(self, role, *command, options=(), **process_options):
        """Starts a wrapper, and returns it once it has its ticket."""
        def tickets():
            return {name for name in os.listdir("queue") if name.endswith(("reader", "writer"))}

        before = tickets()
        wrapper = self.spawn(PROGRAM, role, *options, "queue", *command, **process_options)
        eventually(lambda: tickets() - before, "a ticket")
        return wrapper

    def job(self, role, name, **options):
        return self.join(role, "sh", "-c", gated(name), **options)

    def start(self, role, line, *options, shell="sh"):
        """Joins with a shell line, and keeps what it prints for `expect_result`."""
        return self.join(role, shell, "-c", line, options=options, **PIPES)

    def lock_folder(self):
        """Does what a job does while it takes its ticket. Close the result to let go early."""
        lock = contextlib.ExitStack()
        self.addCleanup(lock.close)
        folder = os.open("queue", os.O_RDONLY)
        lock.callback(os.close, folder)
        fcntl.flock(folder, fcntl.LOCK_EX)
        return lock

    def stop(self, number):
        self.assertEqual(self.turns("stop", "queue", str(number)), (0, b"Stopped ticket %d.\n" % number, b""))

    def release(self, *names):
        for name in names:
            Path(f"{name}.go").touch()

    def expect_started(self, *names):
        for name in names:
            eventually(Path(f"{name}.started").exists, f"{name} to start")

    def expect_waiting(self, *names):
        time.sleep(0.4)  # A waiter tests the lock ahead of it at least every 100 ms.
        for name in names:
            self.assertFalse(Path(f"{name}.started").exists(), f"{name} started out of turn")

    def expect_status(self, process, status):
        """A negative status is the signal that ended the process."""
        self.assertEqual(process.wait(PATIENCE), status)

    def expect_result(self, wrapper, status, output=b"", errors=b""):
        """Its errors have to be these bytes, or to have a match for this compiled pattern."""
        printed, said = wrapper.communicate(timeout=PATIENCE)
        if isinstance(errors, re.Pattern):
            self.assertRegex(said, errors)
            errors = said
        self.assertEqual((wrapper.returncode, printed, said), (status, output, errors))

    def expect_line_clears(self, queue="queue"):
        self.assertEqual(self.turns("write", "--wait", "10s", queue, "echo", "next"), (0, b"next\n", b""))
