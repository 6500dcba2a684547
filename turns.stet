// Which questions a retry asks when it has no room for them all.
//
// Some may go unanswered for good, and new ones may keep coming. So they wait in line, or those
// could crowd out the rest.

import ./wire { Message }

// The questions that were open at the last limited retry, with the next to be asked first. Those
// that have been answered since are left for the next one to sweep out, so other calls pay nothing.
pub type Turns { line: List<Message> }

pub fn Turns.new() -> Turns { Turns { line: [] } }

// How many questions are ahead of this one, if it's in line.
pub fn Turns.place_of(self, question: Message) -> Int? { @line.find(question) }

pub spec fn Turns.count_of(self, question: Message) -> Int { @line.count_of(question) }

// Returns the open questions that are first in line, and moves them to the back.
pub fn Turns.choose(edit self, open: [Message], limit: Int) -> List<Message> {
  require limit >= 1
  claim result.size <= limit
  claim every question: Message {
    result.count_of(question) <= if open.has(question) { 1 } else { 0 }
  }

  claim result.size == limit or every question in open { result.has(question) }

  // Each open question is left in line once, and one that wasn't chosen has moved up by the limit.
  claim every question: Message {
    @count_of(question) == if open.has(question) { 1 } else { 0 }
  }

  claim every question in open {
    if (old self).place_of(question) is some(was) and not result.has(question) {
      @place_of(question) is some(now) and now <= was - limit
    }
  }

  var line = @line_up(open)
  waiting = line.split_off(min(limit, line.size))
  @line = waiting + line
  line
}

// The open questions, once each. Those that were in line keep their order, ahead of the new ones.
fn Turns.line_up(self, open: [Message]) -> List<Message> {
  claim every question: Message {
    result.count_of(question) == if open.has(question) { 1 } else { 0 }
  }

  claim every question in open {
    if @place_of(question) is some(was) { result.find(question) is some(now) and now <= was }
  }

  var unplaced = Set.of(open), line = List<Message>()
  for at, question in @line {
    invariant line.size <= at
    invariant every other in open {
      if @place_of(other) is some(was) and was < at { line.find(other) is some(now) and now <= was }
    }

    invariant every other: Message {
      line.count_of(other) + (if unplaced.has(other) { 1 } else { 0 })
        == if open.has(other) { 1 } else { 0 }
    }

    if unplaced.swap_remove(question) { line.push(question) }
  }

  line + unplaced.keys()
}
