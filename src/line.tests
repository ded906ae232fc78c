// Makes a line from a letter for each job, such as "rrw".
fn line_of(letters: Str) -> List<Ticket> {
  var line = List<Ticket>()
  for letter in letters.bytes {
    role: Role = if letter == 'w' { :writer } else { :reader }
    line.push(next_ticket(line, role) else panic("a short line has numbers to spare"))
  }

  line
}

fn blockers_in(letters: Str) -> List<List<Int>> {
  line = line_of(letters)
  line.map(ticket => ticket.blockers(line).map(other => Int(other.number)))
}

test "a reader waits for the writers ahead, and a writer for everyone ahead" {
  expect "{blockers_in("rrr")}" == "[[], [], []]"
  expect "{blockers_in("ww")}" == "[[], [1]]"
  expect "{blockers_in("rrwrrw")}" == "[[], [], [1, 2], [3], [3], [1, 2, 3, 4, 5]]"
}

test "a newcomer goes behind the highest number, in whatever order they're listed" {
  issued = [Ticket { number: 10, role: :reader }, Ticket { number: 9, role: :writer }]
  expect next_ticket(issued, :reader) == Ticket { number: 11, role: :reader }
}

test "numbers don't wrap around" {
  expect next_ticket([Ticket { number: Int.max_value(), role: :reader }], :writer) is none
}
