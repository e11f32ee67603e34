// Turns messages into bytes for the radio, and back.

part of courier

// Turns a message into bytes for the radio.
export fn encode(message: Message) -> List<u8> { frame(bytes.encode(message)) }

// Reads what `encode` wrote, in this build or an earlier one. Treat a damaged message as one that
// was lost.
export fn decode(framed: [u8]) -> Message fails Problem {
  contents = unframe(framed) else fail Problem.damaged
  if bytes.try_decode<Message>(contents) is some(message) { return message }

  earlier = bytes.try_decode<MessageV1>(contents) else fail Problem.damaged
  earlier.upgraded()
}

pub proof fn a_message_reads_back(message: Message) { claim decode(encode(message)) == message }
