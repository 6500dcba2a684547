// Copies and control messages as they cross a real network.

import bytes
import json
import remoterefs { Handoff, Message, ProcessId, Reference }

test "copies and messages read back as they were written" (handoff: Handoff, message: Message) {
  expect json.decode<Handoff>(json.encode(handoff)) == handoff
  expect json.decode<Message>(json.encode(message)) == message
  expect bytes.try_decode<Handoff>(bytes.encode(handoff)) == handoff
  expect bytes.try_decode<Message>(bytes.encode(message)) == message
}

test "a message's JSON stays the same, and its numbers are checked" {
  reference = Reference { owner: ProcessId(1), object: 3 }
  text = `{"from":2,"to":1,"body":{"register":[{"owner":1,"object":3},7]}}`
  expect json.encode(Message {
    from: ProcessId(2),
    to: ProcessId(1),
    body: :register(reference, 7),
  }) == text

  expect json.try_decode<Message>(text.replace("7", "0")) is none
}
