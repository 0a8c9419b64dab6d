// Which change each request asks for. Only claims use this, to check the code in requests.stet.
import ./changes { Change }
import ./names { Label, Name }
import ./protocol { Request }

// Whether `keys` are those of the labels that were typed, with none added or left out.
spec fn are_keys_of(keys: [Text], labels: [Label]) -> Bool {
  (every label in labels { keys.has(names.key(label)) }) and every key in keys {
    any label in labels { key == names.key(label) }
  }
}

spec fn are_same(texts: [Text], typed: [Name]) -> Bool {
  texts.size == typed.size and every at, name in typed { texts[at] == name }
}

// Whether this is the change that the request asks for.
pub spec fn asks_for(request: Request, change: Change) -> Bool {
  match request {
    :add(asked) => change is :add_recording(name, speakers, _)
      and name == asked.name
      and are_keys_of(speakers, asked.speakers)
    :add_speaker(asked) => change is :add_speakers(recording, speakers)
      and recording == asked.recording
      and are_keys_of(speakers, asked.speakers)
    :permit(asked) => change is :permit(given)
      and given.speaker == names.key(asked.speaker)
      and are_same(given.recordings, asked.recordings)
      and are_keys_of(given.uses, asked.uses)
      and given.note == asked.note
      and given.is_again == asked.again
    :withdraw(asked) => change is :withdraw(taken)
      and taken.speaker == names.key(asked.speaker)
      and are_same(taken.recordings, asked.recordings)
      and are_keys_of(taken.uses, asked.uses)
      and taken.note == asked.note
    :run(asked) => change is :submit(order)
      and order.name == asked.name
      and order.use == names.key(asked.use)
      and are_same(order.inputs, asked.inputs)
      and order.command == asked.command
    :settle(asked) =>
      change is :settle(numbers, note) and numbers == asked.copies and note == asked.note
    :cancel(_) => change is :end_job(_, :failed(_, none))
    else => false
  }
}
