#!/usr/bin/env python3
"""A call from inside a job of the same queue runs at once, as a step of that job."""
import os
import signal
import subprocess
import unittest
from pathlib import Path

from harness import PATIENCE, PIPES, PROGRAM, WITHOUT_TICKET, Case, eventually, gated, helpers_of, state_of

os.environ["turns"] = PROGRAM
ROWS = '"$turns" status queue | sed 1d | while read number role rest; do echo $number $role; done'


class Steps(Case):
    def test_a_step_has_its_streams_its_variables_and_its_status(self):
        job = self.start("write", """
            echo north | zoom=12 "$turns" read queue sh -c 'cat; echo zoom $zoom; exit 7'
            echo preview $?
            "$turns" write queue echo indexed
            echo index $?
            exit 3
        """)
        self.expect_result(job, 3, b"north\nzoom 12\npreview 7\nindexed\nindex 0\n")

    def test_a_step_passes_a_waiting_writer_and_has_no_row_and_no_number(self):
        Path("rows.sh").write_text(ROWS)
        job = self.start("read", f'{gated("job")}; "$turns" read --wait 0s queue sh rows.sh')
        writer = self.start("write", "echo updated")
        self.release("job")
        self.expect_result(job, 0, b"1 reader\n2 writer\n")
        self.expect_result(writer, 0, b"updated\n")
        self.expect_result(self.start("read", ROWS), 0, b"3 reader\n")

    def test_a_step_waits_for_neither_the_folders_lock_nor_a_notice(self):
        job = self.start("read", f'{gated("job")}; "$turns" read queue echo ran')
        self.lock_folder()
        self.spawn(PROGRAM, "write", "queue", "touch", "writer.started")
        self.expect_waiting("writer")
        self.release("job")
        self.expect_result(job, 0, b"ran\n")

    def test_a_step_is_found_at_any_depth_and_by_any_path_with_nothing_inherited(self):
        os.symlink("queue", "alias")
        Path("job.sh").write_text(f"""
            exec {WITHOUT_TICKET}
            env -i "$turns" read alias /bin/sh -c 'echo deep; exit 5'
        """)
        self.expect_result(self.start("write", '"$turns" write "$PWD/queue/" sh job.sh'), 5, b"deep\n")

    def test_a_step_in_another_session_keeps_the_turn_after_the_wrapper_has_gone(self):
        Path("late.sh").write_text(f"""
            exec {WITHOUT_TICKET}
            {gated("late")}
            exec "$turns" read queue sh -c '{gated("step")}'
        """)
        self.expect_status(self.join("read", "sh", "-c", "setsid sh late.sh &"), 0)
        self.job("write", "next")
        self.release("late")
        self.expect_started("step")
        self.expect_waiting("next")
        self.release("step")
        self.expect_started("next")

    def test_only_the_jobs_own_terms_count(self):
        Path("step.sh").write_text("""
            trap 'echo term' TERM
            sleep .5
            echo still running
            for i in 1 2 3; do sleep 4 & wait; done 2> /dev/null
            echo too late
        """)
        line = 'exec "$turns" read --limit 100ms --grace 0s queue sh step.sh'
        errors = b"turns: --limit is ignored inside ticket 1\nturns: ticket 1 reached its limit\n"
        job = self.start("write", line, "--limit", "2s", "--grace", "1s")
        self.expect_result(job, 123, b"still running\nterm\n", errors)

    def test_a_step_gets_its_signals_and_fails_as_a_job_does(self):
        Path("step.sh").write_text(f"trap 'echo got usr1; exit 6' USR1; {gated('step')}")
        job = self.start("read", """
            exec 2> /dev/null
            "$turns" read queue sh step.sh &
            until [ -e step.started ]; do sleep .02; done
            kill -USR1 $!
            wait $!; echo step $?
            "$turns" read queue no-such-command; echo missing $?
            "$turns" read queue ./queue; echo not runnable $?
            "$turns" read --limit soon queue echo never; echo bad time $?
        """)
        self.expect_result(job, 0, b"got usr1\nstep 6\nmissing 127\nnot runnable 126\nbad time 125\n")

    def test_a_job_may_join_another_queue(self):
        os.mkdir("other")
        result = self.turns("write", "queue", PROGRAM, "write", "other", "echo", "ran")
        self.assertEqual(result, (0, b"ran\n", b""))

    def test_a_call_to_another_queue_waits_there_and_one_back_is_a_step(self):
        os.mkdir("other")
        self.spawn(PROGRAM, "write", "other", "sh", "-c", gated("busy"))
        self.expect_started("busy")
        job = self.start("write", '"$turns" read --wait 200ms other echo never')
        self.expect_result(job, 124, b"", b"turns: gave up waiting for a turn\n")
        self.release("busy")
        self.expect_result(self.start("write", '"$turns" read other "$turns" read queue echo back'), 0, b"back\n")

    def test_a_writer_inside_a_reader_is_refused_and_does_not_deadlock(self):
        inner = ("env", "-i", PROGRAM, "write", "./queue/", "echo", "ran")
        self.assertEqual(
            self.turns("read", "queue", "sh", "-c", '"$@"; exit $?', "sh", *inner),
            (125, b"", b"turns: can't write inside ticket 1, which is a reader's\n"),
        )

    def test_only_a_writers_job_may_have_a_step_that_writes(self):
        line = '"$turns" read queue "$turns" write --limit 1h queue echo wrote'
        self.expect_result(self.start("write", line), 0, b"wrote\n", b"turns: --limit is ignored inside ticket 1\n")
        self.job("read", "neighbor")
        refusal = b"turns: can't write inside ticket 3, which is a reader's\n"
        self.expect_result(self.start("read", line), 125, b"", refusal)

    def test_a_steps_own_role_does_not_count_and_a_refused_one_says_nothing_of_its_limit(self):
        result = self.turns("read", "queue", PROGRAM, "write", "--limit", "1h", "queue", "echo", "never")
        self.assertEqual(result, (125, b"", b"turns: can't write inside ticket 1, which is a reader's\n"))
        result = self.turns("write", "queue", PROGRAM, "read", "queue", PROGRAM, "write", "queue", "echo", "wrote")
        self.assertEqual(result, (0, b"wrote\n", b""))

    def test_a_job_may_clean_up_with_a_step_during_its_grace(self):
        line = """trap '"$turns" write queue echo cleaned; exit' TERM; sleep 60 & : > job.started; wait"""
        job = self.start("write", line)
        self.expect_started("job")
        self.stop(1)
        self.expect_result(job, 123, b"cleaned\n", b"turns: ticket 1 was stopped\n")

    def test_a_damaged_ticket_still_has_its_steps_and_lets_no_outsider_in(self):
        outsider = f'{gated("outsider")}; "$turns" read -w 0s queue true 2> /dev/null; echo outsider $?; touch job.go'
        job = f'exec {WITHOUT_TICKET}; {gated("job")}; "$turns" write -w 0s queue echo step'
        line = f'({outsider}) & exec "$turns" write queue sh -c "$0"'  # The wrapper is the outsider's parent.
        wrapper = self.spawn("sh", "-c", line, job, **PIPES)
        self.expect_started("job")
        os.chmod("queue/ticket-1-writer", 0o644)
        Path("queue/ticket-1-writer").write_text("scribble")
        self.release("outsider")
        self.expect_result(wrapper, 0, b"outsider 124\nstep\n")

    def test_a_job_is_not_inside_a_wrapper_that_its_shell_has_become(self):
        inner = 'while [ ! -e outer.started ]; do sleep 0.02; done; "$0" read queue touch outer.go'
        outer = f'exec "$0" read queue sh -c "{gated("outer")}"'
        self.assertEqual(self.finish("sh", "-c", f"({inner}) & {outer}", PROGRAM), (0, b"", b""))

    def test_a_call_whose_parent_became_a_wrapper_takes_its_own_ticket_even_as_that_ends(self):
        pair = 'mkdir x{}; "$turns" read x{} touch x{}/ran & exec "$turns" read x{} true'
        result = self.finish("sh", "-c", 'seq 1000 | xargs -P8 -I{} sh -c "$0"', pair)
        self.assertEqual((result, len(list(Path().glob("x*/ran")))), ((0, b"", b""), 1000))

    def test_whichever_helpers_are_killed_a_call_from_inside_never_waits(self):
        line = f"""(
            {gated("$0")}
            "$turns" write -w 0s queue echo with the lock
            (exec {WITHOUT_TICKET}; exec "$turns" write -w 0s queue echo without it 2>&1)
            echo $?
        ) & wait"""
        refusal = b"turns: can't run inside ticket 3, since it has lost both helpers\n125\n"
        for name, victims, rest in ("a", [0], b"without it\n0\n"), ("b", [1], b"without it\n0\n"), ("c", [0, 1], refusal):
            wrapper = self.join("write", "sh", "-c", line, name, stdout=subprocess.PIPE)
            self.expect_started(name)
            helpers = helpers_of(wrapper)
            for victim in victims:
                os.kill(helpers[victim], signal.SIGKILL)
                eventually(lambda: state_of(helpers[victim]) in (None, b"Z"), "the helper to die")
            self.release(name)
            self.assertEqual(wrapper.communicate(timeout=PATIENCE)[0], b"with the lock\n" + rest)

    def test_a_crowd_of_steps_is_found_while_their_ancestors_exit(self):
        Path("chain.sh").write_text("""
            chain() { if [ $1 = 0 ]; then exec "$turns" write -w 0s queue echo ran; fi; chain $(($1 - 1)) & sleep .00$1; }
            for n in $(seq 300); do chain 6 & [ $((n % 10)) != 0 ] || wait; done
        """)
        self.expect_result(self.start("write", f"exec {WITHOUT_TICKET}; sh chain.sh"), 0, b"ran\n" * 300)
        self.assertEqual(os.listdir("queue"), ["ticket-1-writer"])

    def test_steps_three_hundred_deep(self):
        Path("nest.sh").write_text('[ $1 = 0 ] && exit 7; "$turns" write queue sh nest.sh $(($1 - 1)); exit $?')
        self.expect_result(self.start("write", "sh nest.sh 300"), 7, b"")

    def test_a_megabyte_of_arguments(self):
        line = """ "$turns" read queue sh -c 'echo $#' sh $(seq -f %099g 10000)"""
        self.expect_result(self.start("read", line), 0, b"10000\n")


unittest.main()
