const ticket = Ticket { number: 4, role: :writer }

// Returns how the wrapper exits after reports of these statuses.
fn outcome(reported: List<ExitStatus>, backstop: ExitStatus?) -> ExitStatus {
  reports = reported.map(status => Report { status, is_staying: backstop is none })
  Heard { reports }.outcome(ticket, backstop)
}

test "the command's status is the wrapper's, even if it's one of the wrapper's own codes" {
  status = each<ExitStatus>(:exited(0), :exited(125), :killed(2))
  expect outcome([status, status], status) == status
  expect outcome([status], none) == status  // It has left something running.
  expect outcome([status], :killed(9)) == status
}

test "helpers that end with no report give the backstop's status, or can't have started" {
  expect outcome([], :killed(9)) == :killed(9)
  expect outcome(each([], [:exited(125)]), :exited(125)) fails Failure { code: 125, .. }
}

test "a cut outranks a failure, and a failure outranks a report" {
  reports: List<Report> = [Report { status: :exited(0), is_staying: false }]
  failed = Heard { reports, failure: Failure { code: 127, message: "not found" } }
  expect failed.outcome(ticket, :exited(0)) fails Failure { code: 127, .. }
  (cut, code) = each<(Cut, u8)>((:at_limit, 123), (:stopped, 123), (:before_start, 124))
  expect (Heard { ..failed, cut }.outcome(ticket, :exited(0)) catch e { :exited(e.code) })
    == :exited(code)
}
