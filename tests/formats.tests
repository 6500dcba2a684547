// Copies and control messages as they cross a real network, and refusals as a person reads them.

import bytes
import json
import remoterefs { Handoff, Message, ProcessId, Reference, Refusal }

test "copies and messages read back as they were written" (handoff: Handoff, message: Message) {
  expect json.decode<Handoff>(json.encode(handoff)) == handoff
  expect json.decode<Message>(json.encode(message)) == message
  expect bytes.try_decode<Handoff>(bytes.encode(handoff)) == handoff
  expect bytes.try_decode<Message>(bytes.encode(message)) == message
}

test "a message's JSON stays the same, and its numbers are checked" {
  reference = Reference { owner: ProcessId(1), object: 3 }
  text = `{"from":2,"to":1,"body":{"register":[{"owner":1,"object":3},7]}}`
  expect json.encode(Message {
    from: ProcessId(2),
    to: ProcessId(1),
    body: :register(reference, 7),
  }) == text

  expect json.try_decode<Message>(text.replace("7", "0")) is none
}

test "a refusal names the right object or process" {
  reference = Reference { owner: ProcessId(1), object: 7 }
  handoff = Handoff { reference, from: ProcessId(2), to: ProcessId(3), number: 4 }
  cases: List<(Refusal, Text)> = [
    (:not_held(reference), "this process doesn't hold object 7 of process 1"),
    (:not_owner(reference), "only its owner knows who holds object 7 of process 1"),
    (:not_sender(handoff), "only process 2 can recall the copy that it sent"),
    (:misdelivered(handoff.to), "this was meant for process 3"),
    (:spent_copy(handoff), "this copy of object 7 of process 1 was already received or recalled"),
    (:dead_process(handoff.from), "process 2 was reported dead"),
    (:own_death, "a process can't be told of its own death"),
    (:released(reference), "object 7 of process 1 has been released, or never existed"),
  ]

  for (refusal, text) in cases { expect "{refusal}" == text }
}
