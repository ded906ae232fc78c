import ./label { ProcessId }

fn words(line: Str) -> List<Text> { line.words().map(word => Text(word)) }

test "a helper's call reads back" (helper: Helper, orders: Orders) {
  call = OwnCall.helper(helper, orders)
  expect OwnCall.parse(call.arguments()) == call
}

test "a command reads back, even one that looks like a call" (lost: List<Int>, rest: List<Text>) {
  command = words(each("render", "--keeper", "--warn 3")) + rest
  call = each(OwnCall.become(command), OwnCall.warn(lost, command))
  expect OwnCall.parse(call.arguments()) == call
}

test "each call is spelled as it is in jobs that are already running" {
  terms = Terms { wrapper: ProcessId { pid: 10, start_time: 77 }, limit: none, grace: 10s }
  orders = Orders { terms, layout: Layout { link: 5, lent: 4, kept: 3, nulls: [3] } }
  command = words("render north")
  (line, call) = each<(Str, OwnCall)>(
    ("--backstop 10,77,,10000000 5 4 3 3", :helper(:backstop, orders)),
    ("--backstop-apart 12 13 10,77,,10000000 5 4 3 3", :helper(:backstop_apart(12, 13), orders)),
    ("--keeper 11 10,77,,10000000 5 4 3 3", :helper(:keeper(11), orders)),
    ("--waker", :waker),
    ("--become render north", :become(command)),
    ("--warn 3,4 render north", :warn([3, 4], command)),
  )
  expect call.arguments() == words(line)
  expect OwnCall.parse(words(line)) == call
}

test "a user's command line, or part of a call, isn't one" {
  line =
    each("", "read queue --waker", "--help", "--become", "--warn 3", "--keeper 11 10,77,,0 5 4")
  expect OwnCall.parse(words(line)) is none
}
