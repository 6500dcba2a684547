// Copies and control messages as they cross a real network, and refusals as a person reads them.

import bytes
import codec
import json
import remoterefs { Body, Handoff, Message, ProcessId, Reference, Refusal }

test "copies and messages read back as they were written" (handoff: Handoff, message: Message) {
  expect json.decode<Handoff>(json.encode(handoff)) == handoff
  expect json.decode<Message>(json.encode(message)) == message
  expect bytes.try_decode<Handoff>(bytes.encode(handoff)) == handoff
  expect bytes.try_decode<Message>(bytes.encode(message)) == message
}

test "a message's JSON stays the same, and its numbers are checked" {
  reference = Reference { owner: ProcessId(1), object: 3 }
  text = `{"from":2,"to":1,"body":{"register":[{"owner":1,"object":3},7]}}`
  expect json.encode(Message {
    from: ProcessId(2),
    to: ProcessId(1),
    body: :register(reference, 7),
  }) == text

  expect json.try_decode<Message>(text.replace("7", "0")) is none
}

test "copies and messages that the first version wrote still read" {
  reference = Reference { owner: ProcessId(1), object: 3 }
  registration_json = `[{"owner":1,"object":3},7]`
  registration_hex = "827cb4b3b9030107"

  handoff = Handoff { reference, from: ProcessId(2), to: ProcessId(4), number: 5 }
  handoff_json = `{"reference":{"owner":1,"object":3},"from":2,"to":4,"number":5}`
  handoff_hex = "84610ab815766b1ba9040205827cb4b3b90301"
  expect json.decode<Handoff>(handoff_json) == handoff
  expect bytes.try_decode<Handoff>(from_hex(handoff_hex)) == handoff

  bodies: List<(Body, Text, Text)> = [
    (:register(reference, 7), `"register":` + registration_json, "c2a85c{registration_hex}"),
    (:registered(reference, 7), `"registered":` + registration_json, "c28889{registration_hex}"),
    (:unregister(reference, 7), `"unregister":` + registration_json, "c26f14{registration_hex}"),
    (
      :unregistered(reference, 7),
      `"unregistered":` + registration_json,
      "c20e1b{registration_hex}",
    ),
    (:inquire(handoff), `"inquire":` + handoff_json, "c12815{handoff_hex}"),
    (:recall(handoff), `"recall":` + handoff_json, "c131e7{handoff_hex}"),
    (:settled(handoff), `"settled":` + handoff_json, "c1c667{handoff_hex}"),
    (:fence(ProcessId(6)), `"fence":6`, "c197fa06"),
    (:fenced(ProcessId(6)), `"fenced":6`, "c1f7d406"),
  ]

  for (body, body_json, body_hex) in bodies {
    message = Message { from: ProcessId(2), to: ProcessId(1), body }
    expect json.decode<Message>(`{"from":2,"to":1,"body":{` + body_json + "}}") == message
    expect bytes.try_decode<Message>(from_hex("83610ab815dfa20102{body_hex}")) == message
  }
}

fn from_hex(hex: Str) -> List<u8> { codec.from_hex(hex) else panic("the test's hex is wrong") }

test "a refusal names the right object or process" {
  reference = Reference { owner: ProcessId(1), object: 7 }
  handoff = Handoff { reference, from: ProcessId(2), to: ProcessId(3), number: 4 }
  cases: List<(Refusal, Text)> = [
    (:not_held(reference), "this process doesn't hold object 7 of process 1"),
    (:not_owner(reference), "only its owner knows who holds object 7 of process 1"),
    (:not_sender(handoff), "only process 2 can recall the copy that it sent"),
    (:misdelivered(handoff.to), "this was meant for process 3"),
    (:spent_copy(handoff), "this copy of object 7 of process 1 was already received or recalled"),
    (:dead_process(handoff.from), "process 2 was reported dead"),
    (:own_death, "a process can't be told of its own death"),
    (:released(reference), "object 7 of process 1 has been released, or never existed"),
    (:no_say(handoff.from), "process 2 has no say in what its message is about"),
    (:retiring, "this process is retiring"),
    (:unfinished(handoff.from), "process 2 hasn't finished retiring"),
    (:limit_too_low(-1), "a retry's limit has to be at least 1, not -1"),
  ]

  for (refusal, text) in cases { expect "{refusal}" == text }
}
