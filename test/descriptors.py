#!/usr/bin/env python3
"""What the command finds at each descriptor above 2, and that none of them writes to a ticket."""
import os
import unittest
from pathlib import Path

from harness import PROGRAM, Case


class Descriptors(Case):
    def shell(self, line, job):
        """Runs a line in which $0 is the program, and job.sh has this text."""
        Path("job.sh").write_text(job)
        return self.finish("bash", "-c", line, PROGRAM)

    def test_what_is_thrown_away_stays_out_of_the_ticket(self):
        job = "echo secret >&3; echo wrote $?; cat <&4; echo read $?; cat queue/* | grep -c secret; :"
        result = self.shell('"$0" write queue sh job.sh 3> /dev/null 4< /dev/null', job)
        self.assertEqual(result, (0, b"wrote 0\nread 0\n0\n", b""))

    def test_a_copy_of_discarded_output_does_not_fill_the_ticket(self):
        line = '(exec 3>&1; "$0" write queue sh job.sh) > /dev/null 2>&1'
        self.assertEqual(self.shell(line, "head -c 1000000 /dev/zero >&3"), (0, b"", b""))
        self.assertLess(os.path.getsize("queue/ticket-1-writer"), 1000)

    def test_a_write_to_a_descriptor_that_was_never_opened_fails(self):
        job = """
            for n in 3 4 5; do (eval "echo secret >&$n") 2> /dev/null || echo $n failed; done
            cat queue/* | grep -c secret; :
        """
        result = self.shell('"$0" read queue sh job.sh', job)
        self.assertEqual(result, (0, b"3 failed\n4 failed\n5 failed\n0\n", b""))

    def test_a_write_to_a_descriptor_that_cannot_be_passed_fails(self):
        job = "(echo secret >&3) 2> /dev/null || echo 3 failed; echo kept >&6; exit 7"
        result = self.shell('"$0" read queue sh job.sh 3< . 6> log', job)
        warning = b"turns: descriptor 3 can't be passed to the command\n"
        self.assertEqual(result, (7, b"3 failed\n", warning))
        self.assertEqual(Path("log").read_text(), "kept\n")


unittest.main()
