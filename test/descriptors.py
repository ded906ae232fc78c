#!/usr/bin/env python3
"""What the command finds at each descriptor above 2, and that none of them writes to a ticket."""
import itertools
import os
import signal
import unittest
from pathlib import Path

from harness import PROGRAM, Case, gated, helpers_of

OPENINGS = dict(closed="{n}>&-", null="{n}<> /dev/null", file="{n}> log{n}", device="{n}<> /dev/zero")


def lost_devices(kinds):
    """The wrapper takes the three lowest numbers that aren't files, and needs one that isn't null."""
    taken = []
    for number, kind in kinds.items():
        if kind != "file" and (len(taken) < 3 or all(kinds[n] == "null" for n in taken)):
            taken.append(number)
    return [number for number in taken if kinds[number] == "device"]


class Descriptors(Case):
    def shell(self, line, job):
        """Runs a line in which $0 is the program, and job.sh has this text."""
        Path("job.sh").write_text(job)
        return self.finish("bash", "-c", line, PROGRAM)

    def test_what_is_thrown_away_stays_out_of_the_ticket(self):
        job = "echo secret >&3; echo wrote $?; cat <&4; echo read $?; cat queue/* | grep -c secret; :"
        result = self.shell('"$0" write queue sh job.sh 3> /dev/null 4< /dev/null', job)
        self.assertEqual(result, (0, b"wrote 0\nread 0\n0\n", b""))

    def test_a_copy_of_discarded_output_does_not_fill_the_ticket(self):
        line = '(exec 3>&1; "$0" write queue sh job.sh) > /dev/null 2>&1'
        self.assertEqual(self.shell(line, "head -c 1000000 /dev/zero >&3"), (0, b"", b""))
        self.assertLess(os.path.getsize("queue/ticket-1-writer"), 1000)

    def test_a_write_to_a_descriptor_that_was_never_opened_fails(self):
        job = """
            for n in 3 4 5; do (eval "echo secret >&$n") 2> /dev/null || echo $n failed; done
            cat queue/* | grep -c secret; :
        """
        result = self.shell('"$0" read queue sh job.sh', job)
        self.assertEqual(result, (0, b"3 failed\n4 failed\n5 failed\n0\n", b""))

    def test_a_write_to_a_descriptor_that_cannot_be_passed_fails(self):
        job = "(echo secret >&3) 2> /dev/null || echo 3 failed; echo kept >&6; exit 7"
        result = self.shell('"$0" read queue sh job.sh 3< . 6> log', job)
        warning = b"turns: descriptor 3 can't be passed to the command\n"
        self.assertEqual(result, (7, b"3 failed\n", warning))
        self.assertEqual(Path("log").read_text(), "kept\n")

    def test_a_warning_comes_before_a_failure_or_a_limit_and_the_line_then_clears(self):
        warning = b"turns: descriptor 3 can't be passed to the command\n"
        for words, status, said in (
            ("read queue no-such", 127, b'turns: "no-such": command not found\n'),
            ("write --limit 1s queue sleep 60", 123, b"turns: ticket 2 reached its limit\n"),
        ):
            self.assertEqual(self.finish("sh", "-c", f'"$0" {words} 3< .', PROGRAM), (status, b"", warning + said))
        self.assertEqual(self.turns("status", "queue"), (0, b"Nobody is in line.\n", b""))

    def test_whatever_is_open_each_write_goes_where_it_should_or_fails(self):
        job = """
            for n in 3 4 5 6 7 8 9; do (eval "echo secret $n >&$n") 2> /dev/null && echo $n; done
            for n; do eval "cat <&$n" || exit; done
            grep -qs FLOCK /proc/$$/fdinfo/*
        """
        for low in itertools.product(OPENINGS, repeat=4):
            kinds = dict(enumerate([*low, "closed", "closed", "null"], 3))
            lost = lost_devices(kinds)
            nulls = " ".join(str(n) for n, kind in kinds.items() if kind == "null")
            openings = " ".join(OPENINGS[kind].format(n=n) for n, kind in kinds.items())
            result = self.shell(f'"$0" write queue sh job.sh {nulls} {openings}', job)

            written = [n for n, kind in kinds.items() if kind != "closed" and n not in lost]
            printed = b"".join(b"%d\n" % n for n in written)
            warnings = b"".join(b"turns: descriptor %d can't be passed to the command\n" % n for n in lost)
            self.assertEqual(result, (0, printed, warnings), openings)
            for n in (n for n, kind in kinds.items() if kind == "file"):
                self.assertEqual(Path(f"log{n}").read_text(), f"secret {n}\n", openings)
            [ticket] = Path("queue").iterdir()
            self.assertNotIn("secret", ticket.read_text(), openings)

    def test_dev_null_works_at_any_number(self):
        job = 'for n; do echo secret >&"$n" && cat <&"$n" || exit; done'
        for numbers in (range(3, 64), [10, 63, 64, 200, 1000]):
            openings = " ".join(f"{n}<> /dev/null" for n in numbers)
            line = f'"$0" read queue bash job.sh {" ".join(map(str, numbers))} {openings}'
            self.assertEqual(self.shell(line, job), (0, b"", b""))

    def test_dev_null_passes_through_a_job_inside_another(self):
        os.mkdir("other")
        line = '"$0" read other "$0" read queue sh job.sh 3> /dev/null'
        job = "echo secret >&3 && ! (echo secret >&4) 2> /dev/null"
        self.assertEqual(self.shell(line, job), (0, b"", b""))

    def test_dev_null_costs_a_job_neither_its_signals_nor_its_locks(self):
        nulls = "3> /dev/null 4> /dev/null 5> /dev/null"
        job = f"flock -u 6; trap 'touch heard.started' USR1; {gated('job')}"
        wrapper = self.spawn("sh", "-c", f'exec "$0" write queue sh -c "$1" {nulls}', PROGRAM, job)
        self.expect_started("job")
        wrapper.send_signal(signal.SIGUSR1)
        self.expect_started("heard")
        for pid in (helpers_of(wrapper)[0], wrapper.pid):
            os.kill(pid, signal.SIGKILL)
        self.job("write", "next")
        self.expect_waiting("next")
        self.release("job")
        self.expect_started("next")


unittest.main()
