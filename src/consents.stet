// Who speaks in each recording, and what each of them has agreed to.

// One speaker's yes to one use of one recording.
pub data Grant { recording: Text, speaker: Text, use: Text }

// One speaker's yes to each of these uses of each of these recordings.
pub data Permission {
  speaker: Text,
  recordings: List<Text>,
  uses: List<Text>,
  note: Text? = none,
  // Staff mean to give it, even if it was withdrawn.
  is_again: Bool = false,
}

// What a speaker takes back. An empty list stands for all of them.
pub data Withdrawal {
  speaker: Text,
  recordings: List<Text> = [],
  uses: List<Text> = [],
  note: Text? = none,
}

pub fn Withdrawal.covers(self, grant: Grant) -> Bool {
  grant.speaker == @speaker
    and (@recordings.is_empty() or @recordings.has(grant.recording))
    and (@uses.is_empty() or @uses.has(grant.use))
}

// When a change was made, and the Unix user who asked for it.
pub data Stamp { at: Moment, user: Int? }

pub type WishKind = gave | withdrew

// A permission or a withdrawal that took effect. `recordings` has all that it covered at the time,
// but a withdrawal with no `uses` covers every use, even a later one.
pub data Wish {
  kind: WishKind,
  speaker: Text,
  recordings: Set<Text>,
  uses: List<Text>,
  stamp: Stamp,
  note: Text?,
}

// A wish's place in the list. Staff know it by its number, which is one more.
pub type WishId = Size

pub fn Wish.is_for_all_uses(self) -> Bool { @kind is :withdrew and @uses.is_empty() }

pub spec fn mentions(wish: Wish, grant: Grant) -> Bool {
  grant.speaker == wish.speaker
    and wish.recordings.has(grant.recording)
    and (wish.uses.has(grant.use) or (wish.kind is :withdrew and wish.uses.size == 0))
}

// Whether the yes is left standing once the wishes are taken in order.
spec fn stands_after(wishes: [Wish], grant: Grant) -> Bool {
  last = wishes.last() else return false
  if mentions(last, grant) { return last.kind is :gave }
  stands_after(wishes[..wishes.size - 1], grant)
}

pub type Consents {
  pub readonly speakers: Map<Text, List<Text>> = Map(),
  pub readonly grants: Set<Grant> = Set(),
  // Every use that has ever been granted, even if it was withdrawn later.
  pub readonly known_uses: Set<Text> = Set(),
  // Everyone's, in the order that they took effect.
  pub readonly wishes: List<Wish> = [],
}
  // The wishes give exactly what's permitted today.
  claim every grant: Grant { @grants.has(grant) == stands_after(@wishes, grant) }
  // Each yes is from a speaker in that recording, so none is waiting for a recording to be added.
  claim every grant in @grants {
    @speakers.get(grant.recording) is some(all) and all.has(grant.speaker)
  }
  // Otherwise the withdrawal of a use could be refused as a misspelling.
  claim every grant in @grants { @known_uses.has(grant.use) }

pub fn Consents.new() -> Consents { Consents {} }

pub fn Consents.permits(self, recording: Str, use: Str) -> Bool {
  // It takes a yes from every speaker, and a recording with no known speakers permits nothing.
  claim result
    == (@speakers.get(recording) is some(all)
      and all.size > 0
      and every speaker in all { @grants.has(Grant { recording, speaker, use }) })

  speakers = @speakers.get(recording) else return false
  not speakers.is_empty()
    and speakers.all(speaker => @grants.has(Grant { recording, speaker, use }))
}

pub fn Consents.speaks_in(self, speaker: Str, recording: Str) -> Bool {
  claim result == any name, all in @speakers { name == recording and all.has(speaker) }

  @speakers.get(recording) is some(speakers) and speakers.has(speaker)
}

// The recordings that the withdrawal names, or else all that its speaker is in.
pub fn Consents.covered_by(self, withdrawal: Withdrawal) -> Set<Text> {
  claim every name: Text { result.has(name) == would_cover(self, withdrawal, name) }

  Withdrawal { speaker, recordings, .. } = withdrawal
  if recordings.is_empty() { @recordings_of(speaker) } else { Set.of(recordings) }
}

pub fn Consents.recordings_of(self, speaker: Str) -> Set<Text> {
  claim every name: Text { result.has(name) == @speaks_in(speaker, name) }

  var theirs = Set<Text>()
  for name, speakers in @speakers {
    if speakers.has(speaker) { theirs.add(name) }
  }

  theirs
}

spec fn would_cover(consents: Consents, withdrawal: Withdrawal, recording: Text) -> Bool {
  withdrawal.recordings.has(recording)
    or (withdrawal.recordings.size == 0 and consents.speaks_in(withdrawal.speaker, recording))
}

// The latest withdrawal that covered a yes that the permission would add.
pub fn Consents.undone_by(self, permission: Permission) -> WishId? {
  claim if result is some(id) {
    0 <= id < @wishes.size and undoes(self, permission, @wishes[id])
  }

  claim every id, wish in @wishes {
    if undoes(self, permission, wish) { result is some(latest) and latest >= id }
  }

  @wishes.find_last_where(wish => @would_undo(permission, wish))
}

fn Consents.would_undo(self, permission: Permission, wish: Wish) -> Bool {
  claim result == undoes(self, permission, wish)

  Permission { speaker, recordings, uses, .. } = permission
  if wish.kind is :gave or wish.speaker != speaker { return false }
  recordings.any(recording => {
    wish.recordings.has(recording) and uses.any(use => {
      (wish.is_for_all_uses() or wish.uses.has(use))
        and not @grants.has(Grant { recording, speaker, use })
    })
  })
}

// Whether the permission would add a yes that this wish withdrew.
pub spec fn undoes(consents: Consents, permission: Permission, wish: Wish) -> Bool {
  wish.kind is :withdrew and any grant: Grant {
    says_yes_to(permission, grant) and mentions(wish, grant) and not consents.grants.has(grant)
  }
}

pub fn Consents.add_recording(edit self, recording: Str, speakers: [Text]) {
  require not @speakers.has(recording)
  claim @speakers.get(recording) == speakers and identical(@grants, old @grants)

  @speakers[recording] = speakers
}

// Those who are new go after the others, in the order given. Returns whether there were any.
pub fn Consents.add_speakers(edit self, recording: Str, named: [Text]) -> Bool {
  claim result == any speaker in named { not (old self).speaks_in(speaker, recording) }
  claim if result {
    every use: Text { not @permits(recording, use) }
  }

  claim every name: Text, speaker: Text {
    @speaks_in(speaker, name)
      == ((old self).speaks_in(speaker, name) or (name == recording and named.has(speaker)))
  }

  known = Set.of(@speakers[recording])
  newcomers = Set.of(named).keys().filter(speaker => not known.has(speaker))
  if newcomers.is_empty() { return false }
  @speakers[recording].append(newcomers)
  true
}

pub fn Consents.permit(edit self, permission: Permission, stamp: Stamp) {
  require permission.recordings.all(name => @speaks_in(permission.speaker, name))
  claim every grant: Grant {
    @grants.has(grant) == (says_yes_to(permission, grant) or (old @grants).has(grant))
  }

  Permission { speaker, recordings, uses, note, .. } = permission
  for row, recording in recordings {
    invariant every grant: Grant {
      @grants.has(grant)
        == ((old @grants).has(grant)
          or (grant.speaker == speaker
            and recordings[..row].has(grant.recording)
            and uses.has(grant.use)))
    }

    spec earlier = @grants
    for column, use in uses {
      invariant every grant: Grant {
        @grants.has(grant)
          == (earlier.has(grant)
            or (grant.speaker == speaker
              and grant.recording == recording
              and uses[..column].has(grant.use)))
      }

      @grants.add(Grant { recording, speaker, use })
      @known_uses.add(use)
    }
  }

  @wishes.push(Wish { kind: :gave, speaker, recordings: Set.of(recordings), uses, stamp, note })
}

pub spec fn says_yes_to(permission: Permission, grant: Grant) -> Bool {
  grant.speaker == permission.speaker
    and permission.recordings.has(grant.recording)
    and permission.uses.has(grant.use)
}

pub fn Consents.withdraw(edit self, withdrawal: Withdrawal, stamp: Stamp) {
  claim every grant: Grant {
    @grants.has(grant) == ((old @grants).has(grant) and not withdrawal.covers(grant))
  }

  Withdrawal { speaker, uses, note, .. } = withdrawal
  recordings = @covered_by(withdrawal)
  @grants.retain(grant => not withdrawal.covers(grant))
  @wishes.push(Wish { kind: :withdrew, speaker, recordings, uses, stamp, note })
}

// Whether the wish is the record of just that permission.
pub spec fn records_permission(wish: Wish, permission: Permission, stamp: Stamp) -> Bool {
  wish.kind is :gave
    and wish.speaker == permission.speaker
    and (every name: Text { wish.recordings.has(name) == permission.recordings.has(name) })
    and wish.uses == permission.uses
    and wish.stamp == stamp
    and wish.note == permission.note
}

// Whether the wish is the record of just that withdrawal, made when the consents were `before`.
pub spec fn records_withdrawal(
  wish: Wish,
  withdrawal: Withdrawal,
  stamp: Stamp,
  before: Consents,
) -> Bool {
  wish.kind is :withdrew
    and wish.speaker == withdrawal.speaker
    and (every name: Text {
      wish.recordings.has(name) == would_cover(before, withdrawal, name)
    })
    and wish.uses == withdrawal.uses
    and wish.stamp == stamp
    and wish.note == withdrawal.note
}
