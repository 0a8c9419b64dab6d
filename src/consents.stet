// Who speaks in each recording, and what each of them has agreed to.

// One speaker's yes to one use of one recording.
pub data Grant { recording: Text, speaker: Text, use: Text }

// What a speaker takes back. An empty list stands for all of them.
pub data Withdrawal { speaker: Text, recordings: List<Text> = [], uses: List<Text> = [] }

pub fn Withdrawal.covers(self, grant: Grant) -> Bool {
  grant.speaker == @speaker
    and (@recordings.is_empty() or @recordings.has(grant.recording))
    and (@uses.is_empty() or @uses.has(grant.use))
}

pub type Consents {
  pub readonly speakers: Map<Text, List<Text>> = Map(),
  pub readonly grants: Set<Grant> = Set(),
  // Every use that has ever been granted, even if it was withdrawn later.
  pub readonly known_uses: Set<Text> = Set(),
}
  // Otherwise the withdrawal of a use could be refused as a misspelling.
  claim every grant in @grants { @known_uses.has(grant.use) }

pub fn Consents.new() -> Consents { Consents {} }

pub fn Consents.permits(self, recording: Str, use: Str) -> Bool {
  // It takes a yes from every speaker, and a recording with no known speakers permits nothing.
  claim result
    == (@speakers.get(recording) is some(all)
      and all.size > 0
      and every speaker in all { @grants.has(Grant { recording, speaker, use }) })

  speakers = @speakers.get(recording) else return false
  not speakers.is_empty()
    and speakers.all(speaker => @grants.has(Grant { recording, speaker, use }))
}

pub fn Consents.speaks_in(self, speaker: Str, recording: Str) -> Bool {
  claim result == any name, all in @speakers { name == recording and all.has(speaker) }

  @speakers.get(recording) is some(speakers) and speakers.has(speaker)
}

pub fn Consents.add_recording(edit self, recording: Str, speakers: [Text]) {
  require not @speakers.has(recording)
  claim @speakers.get(recording) == speakers and identical(@grants, old @grants)

  @speakers[recording] = speakers
}

pub fn Consents.grant(edit self, grant: Grant) {
  claim every other: Grant {
    @grants.has(other) == (other == grant or (old @grants).has(other))
  }

  @grants.add(grant)
  @known_uses.add(grant.use)
}

pub fn Consents.withdraw(edit self, withdrawal: Withdrawal) {
  claim every grant: Grant {
    @grants.has(grant) == ((old @grants).has(grant) and not withdrawal.covers(grant))
  }

  @grants.retain(grant => not withdrawal.covers(grant))
}
