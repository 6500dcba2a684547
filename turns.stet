// Which questions a retry asks when it has no room for them all.
//
// Some may go unanswered for good, and new ones may keep coming. So they wait in line, or those
// could crowd out the rest.

import ./wire { Message }

// The questions that were open at the last limited retry, with the next to be asked first. Those
// that have been answered since are left for the next one to sweep out, so other calls pay nothing.
pub type Turns { line: List<Message> }

pub fn Turns.new() -> Turns { Turns { line: [] } }

// Returns the open questions that are first in line, and moves them to the back.
pub fn Turns.choose(edit self, open: [Message], limit: Int) -> List<Message> {
  require limit >= 1
  claim result.size <= limit
  claim every question: Message {
    result.count_of(question) <= if open.has(question) { 1 } else { 0 }
  }

  claim result.size == limit or every question in open { result.has(question) }

  var line = @line_up(open)
  waiting = line.split_off(min(limit, line.size))
  @line = waiting + line
  line
}

// The open questions, once each. Those that were in line keep their order, ahead of the new ones.
fn Turns.line_up(self, open: [Message]) -> List<Message> {
  claim every question: Message {
    result.count_of(question) == if open.has(question) { 1 } else { 0 }
  }

  var unplaced = Set.of(open), line = List<Message>()
  for question in @line {
    invariant every other: Message {
      line.count_of(other) + (if unplaced.has(other) { 1 } else { 0 })
        == if open.has(other) { 1 } else { 0 }
    }

    if unplaced.swap_remove(question) { line.push(question) }
  }

  line + unplaced.keys()
}
