// What staff are told about the ledger.
import json
import ./changes
import ./consents { Grant, Stamp, Withdrawal }
import ./ledger { Content, FileId, Handout, Job, Ledger, carries, reaches }
import ./names { likeness }

pub type Topic =
  | everything
  | copies
  | open_copies
  | numbered_copies(List<Int>)
  | file(Text)
  | permits(speaker: Text, recordings: List<Text>)
  | speakers(recording: Text, speakers: List<Text>)
  | withdrawal(Withdrawal)
  | account(speaker: Text)

pub fn write(ledger: Ledger, topic: Topic) -> Text {
  match topic {
    :everything => list(ledger)
    :copies => copies(ledger, ids_below(ledger.copies.size))
    :open_copies => copies(ledger, by_recipient(ledger, open_copies(ledger)))
    :numbered_copies(numbers) => copies(ledger, Set.of(numbers).map(number => number - 1).sorted())
    :file(name) => show(ledger, changes.find(ledger, name))
    :permits(speaker, recordings) => permits(ledger, speaker, recordings)
    :speakers(recording, speakers) => after_adding(ledger, recording, speakers)
    :withdrawal(withdrawal) => after_withdrawal(ledger, withdrawal)
    :account(speaker) => account(ledger, speaker)
  }
}

// A line for each recording and output, with its name, its state and the uses that it permits.
fn list(ledger: Ledger) -> Text {
  var report = ""
  for name, _ in ledger.originals {
    report.add("{name}\toriginal\t{permitted_uses(ledger, :recording(name))}\n")
  }

  for name, id in ledger.job_ids {
    if ledger.originals.has(name) { continue }  // The job made nothing, and gave its name up.
    report.add("{name}\t{state_of(ledger.jobs[id])}\t{permitted_uses(ledger, :output(id))}\n")
  }

  report
}

fn state_of(job: Job) -> Str {
  match job.outcome {
    none => if job.is_withdrawn { "stopped" } else { "pending" }
    some(:made(_)) => if job.is_withdrawn { "set aside" } else { "ready" }
    some(:failed(_, errors)) => if job.is_withdrawn and errors is not none {
      "set aside"
    } else {
      "failed"
    }
  }
}

fn show(ledger: Ledger, file: FileId) -> Text {
  var report = "name\t{ledger.name_of(file)}\npermits\t{permitted_uses(ledger, file)}\n"
  match file {
    :recording(name) => for speaker in ledger.consents.speakers[name] {
      report.add("speaker\t{speaker}\t{granted_uses(ledger, speaker, name)}\n")
    }
    :output(id) => {
      job = ledger.jobs[id]
      report.add("job\t{id}\t{state_of(job)}\nmade for\t{job.order.use}\n")
      report.add("command\t{json.encode(job.order.command)}\n")
      for input in job.order.inputs { report.add("input\t{input}\n") }
      for recording in job.recordings { report.add("recording\t{recording}\n") }
    }
  }

  report
}

fn permits(ledger: Ledger, speaker: Str, recordings: [Text]) -> Text {
  recordings
    .map(name => "permits\t{speaker}\t{name}\t{granted_uses(ledger, speaker, name)}\n")
    .join("")
}

fn after_withdrawal(ledger: Ledger, withdrawal: Withdrawal) -> Text {
  affected = affected_by(ledger, withdrawal)
  permits(ledger, withdrawal.speaker, affected.recordings.keys())
    + jobs(ledger, affected.jobs)
    + copies(ledger, affected.copies)
    + warnings(near_misses(ledger, withdrawal))
}

fn after_adding(ledger: Ledger, recording: Str, speakers: [Text]) -> Text {
  claim before affected_in(_, recordings) {
    every name: Text { recordings.has(name) == (name == recording) }
  }

  affected = affected_in(ledger, Set.of([Text(recording)]))
  speakers.sorted().map(speaker => permits(ledger, speaker, [recording])).join("")
    + jobs(ledger, affected.jobs)
    + copies(ledger, affected.copies)
}

fn account(ledger: Ledger, speaker: Str) -> Text {
  changes.check_speaker_is_known(ledger, speaker)
  theirs = holdings_of(ledger, speaker)
  permits(ledger, speaker, theirs.recordings.keys().sorted())
    + wishes(ledger, theirs.wishes)
    + jobs(ledger, theirs.jobs)
    + copies(ledger, theirs.copies)
    + warnings(near_misses(ledger, Withdrawal { speaker }))
}

data Holdings { recordings: Set<Text>, wishes: List<Int>, jobs: List<Int>, copies: List<Int> }

fn holdings_of(ledger: Ledger, speaker: Str) -> Holdings {
  // It has all that's theirs, and nothing that's only another's.
  claim every name: Text {
    result.recordings.has(name) == ledger.consents.speaks_in(speaker, name)
  }

  claim every id, wish in ledger.consents.wishes {
    result.wishes.has(id) == (wish.speaker == speaker)
  }

  claim every id in 0..ledger.jobs.size {
    result.jobs.has(id) == has_voice_of(ledger, :output(id), speaker)
  }

  claim every id, each in ledger.copies {
    result.copies.has(id) == has_voice_of(ledger, each.handout.file, speaker)
  }

  recordings = ledger.consents.covered_by(Withdrawal { speaker })
  all_wishes = ledger.consents.wishes
  Holdings {
    recordings,
    wishes: ids_below(all_wishes.size).filter(id => all_wishes[id].speaker == speaker),
    jobs: ids_below(ledger.jobs.size).filter(id => comes_from(ledger, :output(id), recordings)),
    copies: ids_below(ledger.copies.size)
      .filter(id => comes_from(ledger, ledger.copies[id].handout.file, recordings)),
  }
}

spec fn has_voice_of(ledger: Ledger, file: FileId, speaker: Str) -> Bool {
  match file {
    :recording(name) => ledger.consents.speaks_in(speaker, name)
    :output(id) => id < ledger.jobs.size
      and any name in ledger.jobs[id].recordings { ledger.consents.speaks_in(speaker, name) }
  }
}

// A line for each wish and each recording that it covered.
fn wishes(ledger: Ledger, ids: [Int]) -> Text {
  var report = ""
  for id in ids {
    wish = ledger.consents.wishes[id]
    uses = if wish.is_for_all_uses() { "(all uses)" } else { show_uses(wish.uses) }
    details = "{uses}\t{show_stamp(wish.stamp)}\t{wish.note else "(no note)"}"
    for recording in wish.recordings.keys().sorted() {
      report.add("{wish.kind.name}\twish {id + 1}\t{recording}\t{details}\n")
    }
  }

  report
}

fn show_stamp(stamp: Stamp) -> Text {
  if stamp.user is some(user) { "{stamp.at}\tuser {user}" } else { "{stamp.at}\t(no user)" }
}

fn jobs(ledger: Ledger, ids: [Int]) -> Text {
  var report = ""
  for id in ids {
    job = ledger.jobs[id]
    report.add("{state_of(job)}\tjob {id}\t{job.order.name}\n")
  }

  report
}

// The yeses that the withdrawal left, but would have taken back if alike things were the same.
fn near_misses(ledger: Ledger, withdrawal: Withdrawal) -> Set<Grant> {
  claim every grant: Grant {
    result.has(grant)
      == (ledger.consents.grants.has(grant)
        and not withdrawal.covers(grant)
        and is_alike(ledger, withdrawal, grant))
  }

  speaker = likeness(withdrawal.speaker)
  contents = contents_of(ledger, withdrawal.recordings)
  uses = Set.of(withdrawal.uses.map(use => likeness(use)))
  ledger.consents.grants.filter(grant => {
    likeness(grant.speaker) == speaker
      and (withdrawal.recordings.is_empty() or contents.has(ledger.originals[grant.recording]))
      and (withdrawal.uses.is_empty() or uses.has(likeness(grant.use)))
      and not withdrawal.covers(grant)
  })
}

fn contents_of(ledger: Ledger, recordings: [Text]) -> Set<Content> {
  claim every content: Content {
    result.has(content) == any name in recordings { ledger.originals.get(name) == content }
  }

  var contents = Set<Content>()
  for name in recordings { contents.add(ledger.originals[name]) }
  contents
}

spec fn is_alike(ledger: Ledger, withdrawal: Withdrawal, grant: Grant) -> Bool {
  likeness(grant.speaker) == likeness(withdrawal.speaker)
    and (withdrawal.recordings.size == 0 or any name in withdrawal.recordings {
      ledger.originals.get(name) == ledger.originals.get(grant.recording)
    })
    and (withdrawal.uses.size == 0
      or any use in withdrawal.uses { likeness(use) == likeness(grant.use) })
}

// A line for each speaker and recording.
fn warnings(missed: Set<Grant>) -> Text {
  var uses = Map<(Text, Text), List<Text>>(), report = ""
  for grant in missed {
    uses.get_or_insert((grant.speaker, grant.recording), []).push(grant.use)
  }

  for (speaker, recording) in uses.keys().sorted() {
    report.add("check\t{speaker}\t{recording}\t{show_uses(uses[(speaker, recording)])}\n")
  }

  report
}

data Affected { recordings: Set<Text>, jobs: List<Int>, copies: List<Int> }

// This describes where the speaker's recordings stand, and not what just changed. So if an
// acknowledgment is lost, asking again gives the same list.
fn affected_by(ledger: Ledger, withdrawal: Withdrawal) -> Affected {
  // A job that failed and left nothing to set aside is the only thing that's left out.
  claim every id, job in ledger.jobs {
    if job.is_withdrawn and reaches(withdrawal, ledger.consents, ledger.jobs, :output(id)) {
      result.jobs.has(id) or job.outcome is some(:failed(_, none))
    }
  }

  claim every id, each in ledger.copies {
    if each.is_recalled and reaches(withdrawal, ledger.consents, ledger.jobs, each.handout.file) {
      result.copies.has(id)
    }
  }

  affected_in(ledger, ledger.consents.covered_by(withdrawal))
}

fn affected_in(ledger: Ledger, take recordings: Set<Text>) -> Affected {
  claim every id, job in ledger.jobs {
    result.jobs.has(id)
      == (job.is_withdrawn
        and job.outcome is not some(:failed(_, none))
        and any name in job.recordings { recordings.has(name) })
  }

  claim every id, each in ledger.copies {
    result.copies.has(id)
      == (each.is_recalled
        and any name in recordings { carries(ledger.jobs, each.handout.file, name) })
  }

  withdrawn = ids_below(ledger.jobs.size).filter(id => {
    job = ledger.jobs[id]
    job.is_withdrawn
      and job.outcome is not some(:failed(_, none))
      and comes_from(ledger, :output(id), recordings)
  })

  recalled = ids_below(ledger.copies.size).filter(id => {
    each = ledger.copies[id]
    each.is_recalled and comes_from(ledger, each.handout.file, recordings)
  })

  Affected { recordings, jobs: withdrawn, copies: recalled }
}

fn ids_below(count: Size) -> List<Int> { List.filled_by(count, id => id) }

fn comes_from(ledger: Ledger, file: FileId, recordings: Set<Text>) -> Bool {
  match file {
    :recording(name) => recordings.has(name)
    :output(id) => ledger.jobs[id].recordings.any(name => recordings.has(name))
  }
}

fn open_copies(ledger: Ledger) -> List<Int> {
  claim every id, each in ledger.copies {
    result.has(id) == (each.is_recalled and each.settlement is none)
  }

  ids_below(ledger.copies.size).filter(id => {
    each = ledger.copies[id]
    each.is_recalled and each.settlement is none
  })
}

fn by_recipient(ledger: Ledger, ids: [Int]) -> List<Int> {
  claim is_permutation(result, ids)

  ids.sorted_by(id => (ledger.copies[id].handout.recipient[..], id))
}

fn copies(ledger: Ledger, ids: [Int]) -> Text {
  var report = ""
  for id in ids {
    each = ledger.copies[id]
    Handout { file, use, recipient, user, at } = each.handout
    details = "copy {id + 1}\t{ledger.name_of(file)}\t{use}\t{recipient}\t{at}\tuser {user}"
    report.add(match each.settlement {
      some(settled) => "settled\t{details}\t{show_stamp(settled.stamp)}\t{settled.note}\n"
      none => if each.is_recalled { "recall\t{details}\n" } else { "permitted\t{details}\n" }
    })
  }

  report
}

fn granted_uses(ledger: Ledger, speaker: Str, recording: Str) -> Text {
  describe_uses(ledger, use => ledger.consents.grants.has(Grant { recording, speaker, use }))
}

fn permitted_uses(ledger: Ledger, file: FileId) -> Text {
  describe_uses(ledger, use => ledger.permits(file, use))
}

fn describe_uses(ledger: Ledger, is_included: fn(Str) -> Bool) -> Text {
  show_uses(ledger.consents.known_uses.keys().filter(use => is_included(use)))
}

fn show_uses(uses: [Text]) -> Text {
  if uses.is_empty() { "(no uses)" } else { uses.sorted().join(", ") }
}
