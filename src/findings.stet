// Finds what goes in a report, for reports.stet to print.
import ./consents { Grant, WishId, Withdrawal }
import ./ledger { Content, CopyId, FileId, JobId, Ledger, carries, is_about }
import ./names { likeness }

// The recordings that a report is about, and what it lists for them.
pub data Findings {
  recordings: Set<Text>,
  wishes: List<WishId> = [],
  jobs: List<JobId>,
  copies: List<CopyId>,
  near_misses: Set<Grant> = Set(),
}

pub fn for_withdrawal(ledger: Ledger, withdrawal: Withdrawal) -> Findings {
  claim every name: Text {
    result.recordings.has(name)
      == (withdrawal.recordings.has(name) or is_about(withdrawal, ledger.consents, name))
  }

  claim lists_just_the_affected(ledger, result)

  var found = affected_in(ledger, ledger.consents.covered_by(withdrawal))
  found.near_misses = near_misses(ledger, withdrawal)
  found
}

pub fn for_add_speaker(ledger: Ledger, recording: Str) -> Findings {
  claim every name: Text { result.recordings.has(name) == (name == recording) }
  claim lists_just_the_affected(ledger, result)

  affected_in(ledger, Set.of([Text(recording)]))
}

// Whether it has just the withdrawn jobs and recalled copies that come from its recordings, apart
// from any job that failed and left nothing to set aside.
spec fn lists_just_the_affected(ledger: Ledger, found: Findings) -> Bool {
  has_the_jobs = every id, job in ledger.jobs {
    found.jobs.has(id)
      == (job.is_withdrawn
        and job.outcome is not some(:failed(_, none))
        and any name in job.recordings { found.recordings.has(name) })
  }

  has_the_jobs and every id, each in ledger.copies {
    found.copies.has(id)
      == (each.is_recalled
        and any name in found.recordings { carries(ledger.jobs, each.handout.file, name) })
  }
}

// This describes where the recordings stand, and not what just changed. So if an acknowledgment is
// lost, asking again gives the same list.
fn affected_in(ledger: Ledger, take recordings: Set<Text>) -> Findings {
  jobs = ids_below(ledger.jobs.size).filter(id => {
    job = ledger.jobs[id]
    job.is_withdrawn
      and job.outcome is not some(:failed(_, none))
      and comes_from(ledger, :output(id), recordings)
  })

  copies = all_copies(ledger).filter(id => {
    each = ledger.copies[id]
    each.is_recalled and comes_from(ledger, each.handout.file, recordings)
  })

  Findings { recordings, jobs, copies }
}

pub fn for_account(ledger: Ledger, speaker: Str) -> Findings {
  // It has all that's theirs, and nothing that's only another's.
  claim every name: Text {
    result.recordings.has(name) == ledger.consents.speaks_in(speaker, name)
  }

  claim every id, wish in ledger.consents.wishes {
    result.wishes.has(id) == (wish.speaker == speaker)
  }

  claim every id in 0..ledger.jobs.size {
    result.jobs.has(id) == has_voice_of(ledger, :output(id), speaker)
  }

  claim every id, each in ledger.copies {
    result.copies.has(id) == has_voice_of(ledger, each.handout.file, speaker)
  }

  recordings = ledger.consents.recordings_of(speaker)
  all_wishes = ledger.consents.wishes
  wishes = ids_below(all_wishes.size).filter(id => all_wishes[id].speaker == speaker)
  jobs = ids_below(ledger.jobs.size).filter(id => comes_from(ledger, :output(id), recordings))
  copies =
    all_copies(ledger).filter(id => comes_from(ledger, ledger.copies[id].handout.file, recordings))

  // An account also tells staff what a withdrawal of everything would miss.
  missed = near_misses(ledger, Withdrawal { speaker })
  Findings { recordings, wishes, jobs, copies, near_misses: missed }
}

spec fn has_voice_of(ledger: Ledger, file: FileId, speaker: Str) -> Bool {
  match file {
    :recording(name) => ledger.consents.speaks_in(speaker, name)
    :output(id) => id < ledger.jobs.size
      and any name in ledger.jobs[id].recordings { ledger.consents.speaks_in(speaker, name) }
  }
}

// The yeses that the withdrawal left, but would have taken back if alike things were the same.
fn near_misses(ledger: Ledger, withdrawal: Withdrawal) -> Set<Grant> {
  claim every grant: Grant {
    result.has(grant)
      == (ledger.consents.grants.has(grant)
        and not withdrawal.covers(grant)
        and is_alike(ledger, withdrawal, grant))
  }

  speaker = likeness(withdrawal.speaker)
  contents = contents_of(ledger, withdrawal.recordings)
  uses = Set.of(withdrawal.uses.map(use => likeness(use)))
  ledger.consents.grants.filter(grant => {
    likeness(grant.speaker) == speaker
      and (withdrawal.recordings.is_empty() or contents.has(ledger.originals[grant.recording]))
      and (withdrawal.uses.is_empty() or uses.has(likeness(grant.use)))
      and not withdrawal.covers(grant)
  })
}

fn contents_of(ledger: Ledger, recordings: [Text]) -> Set<Content> {
  claim every content: Content {
    result.has(content) == any name in recordings { ledger.originals.get(name) == content }
  }

  var contents = Set<Content>()
  for name in recordings { contents.add(ledger.originals[name]) }
  contents
}

spec fn is_alike(ledger: Ledger, withdrawal: Withdrawal, grant: Grant) -> Bool {
  likeness(grant.speaker) == likeness(withdrawal.speaker)
    and (withdrawal.recordings.size == 0 or any name in withdrawal.recordings {
      ledger.originals.get(name) == ledger.originals.get(grant.recording)
    })
    and (withdrawal.uses.size == 0
      or any use in withdrawal.uses { likeness(use) == likeness(grant.use) })
}

pub fn all_copies(ledger: Ledger) -> List<CopyId> { ids_below(ledger.copies.size) }

pub fn open_copies(ledger: Ledger) -> List<CopyId> {
  claim every id, each in ledger.copies {
    result.has(id) == (each.is_recalled and each.settlement is none)
  }

  all_copies(ledger).filter(id => {
    each = ledger.copies[id]
    each.is_recalled and each.settlement is none
  })
}

pub fn numbered_copies(numbers: [Int]) -> List<CopyId> {
  Set.of(numbers).map(number => CopyId(number - 1)).sorted()
}

fn ids_below(count: Size) -> List<Size> { List.filled_by(count, id => id) }

fn comes_from(ledger: Ledger, file: FileId, recordings: Set<Text>) -> Bool {
  match file {
    :recording(name) => recordings.has(name)
    :output(id) => ledger.jobs[id].recordings.any(name => recordings.has(name))
  }
}
