// How staff are told about the ledger. findings.stet decides what goes in each report.
import json
import ./changes
import ./consents { Grant, Stamp, WishId, Withdrawal }
import ./findings { Findings }
import ./ledger { CopyId, FileId, Handout, Job, JobId, Ledger }

pub type Topic =
  | everything
  | copies
  | open_copies
  | numbered_copies(numbers: List<Int>)
  | file(Text)
  | permits(speaker: Text, recordings: List<Text>)
  | add_speaker(recording: Text, speakers: List<Text>)
  | withdrawal(Withdrawal)
  | account(speaker: Text)

pub fn write(ledger: Ledger, topic: Topic) -> Text {
  match topic {
    :everything => list(ledger)
    :copies => copies(ledger, findings.all_copies(ledger))
    :open_copies => copies(ledger, by_recipient(ledger, findings.open_copies(ledger)))
    :numbered_copies(numbers) => copies(ledger, findings.numbered_copies(numbers))
    :file(name) => show(ledger, changes.find(ledger, name))
    :permits(speaker, recordings) => permits(ledger, speaker, recordings)
    :add_speaker(recording, speakers) => after_add_speaker(ledger, recording, speakers)
    :withdrawal(withdrawal) => after_withdrawal(ledger, withdrawal)
    :account(speaker) => account(ledger, speaker)
  }
}

// A line for each recording and output, with its name, its state and the uses that it permits.
fn list(ledger: Ledger) -> Text {
  var report = ""
  for name, _ in ledger.originals {
    report.add("{name}\toriginal\t{permitted_uses(ledger, :recording(name))}\n")
  }

  for name, id in ledger.job_ids {
    if ledger.originals.has(name) { continue }  // The job made nothing, and gave its name up.
    report.add("{name}\t{state_of(ledger.jobs[id])}\t{permitted_uses(ledger, :output(id))}\n")
  }

  report
}

fn state_of(job: Job) -> Str {
  match job.outcome {
    none => if job.is_withdrawn { "stopped" } else { "pending" }
    some(:made(_)) => if job.is_withdrawn { "set aside" } else { "ready" }
    some(:failed(_, errors)) => if job.is_withdrawn and errors is not none {
      "set aside"
    } else {
      "failed"
    }
  }
}

fn show(ledger: Ledger, file: FileId) -> Text {
  var report = "name\t{ledger.name_of(file)}\npermits\t{permitted_uses(ledger, file)}\n"
  match file {
    :recording(name) => for speaker in ledger.consents.speakers[name] {
      report.add("speaker\t{speaker}\t{granted_uses(ledger, speaker, name)}\n")
    }
    :output(id) => {
      job = ledger.jobs[id]
      report.add("job\t{id}\t{state_of(job)}\nmade for\t{job.order.use}\n")
      report.add("command\t{json.encode(job.order.command)}\n")
      for input in job.order.inputs { report.add("input\t{input}\n") }
      for recording in job.recordings { report.add("recording\t{recording}\n") }
    }
  }

  report
}

fn permits(ledger: Ledger, speaker: Str, recordings: [Text]) -> Text {
  recordings
    .map(name => "permits\t{speaker}\t{name}\t{granted_uses(ledger, speaker, name)}\n")
    .join("")
}

fn after_withdrawal(ledger: Ledger, withdrawal: Withdrawal) -> Text {
  found = findings.for_withdrawal(ledger, withdrawal)
  permits(ledger, withdrawal.speaker, found.recordings.keys()) + lines_of(ledger, found)
}

fn after_add_speaker(ledger: Ledger, recording: Str, speakers: [Text]) -> Text {
  claim before findings.for_add_speaker(_, reported) { reported == recording }

  speakers.sorted().map(speaker => permits(ledger, speaker, [recording])).join("")
    + lines_of(ledger, findings.for_add_speaker(ledger, recording))
}

fn account(ledger: Ledger, speaker: Str) -> Text {
  changes.check_speaker_is_known(ledger, speaker)
  found = findings.for_account(ledger, speaker)
  permits(ledger, speaker, found.recordings.keys().sorted()) + lines_of(ledger, found)
}

// What follows a report's `permits` lines.
fn lines_of(ledger: Ledger, found: Findings) -> Text {
  wishes(ledger, found.wishes)
    + jobs(ledger, found.jobs)
    + copies(ledger, found.copies)
    + near_misses(found.near_misses)
}

// A line for each wish and each recording that it covered.
fn wishes(ledger: Ledger, ids: [WishId]) -> Text {
  var report = ""
  for id in ids {
    wish = ledger.consents.wishes[id]
    uses = if wish.is_for_all_uses() { "(all uses)" } else { show_uses(wish.uses) }
    details = "{uses}\t{show_stamp(wish.stamp)}\t{wish.note else "(no note)"}"
    for recording in wish.recordings.keys().sorted() {
      report.add("{wish.kind.name}\twish {id + 1}\t{recording}\t{details}\n")
    }
  }

  report
}

fn show_stamp(stamp: Stamp) -> Text {
  if stamp.user is some(user) { "{stamp.at}\tuser {user}" } else { "{stamp.at}\t(no user)" }
}

fn jobs(ledger: Ledger, ids: [JobId]) -> Text {
  var report = ""
  for id in ids {
    job = ledger.jobs[id]
    report.add("{state_of(job)}\tjob {id}\t{job.order.name}\n")
  }

  report
}

// A `check` line for each speaker and recording.
fn near_misses(missed: Set<Grant>) -> Text {
  var uses = Map<(Text, Text), List<Text>>(), report = ""
  for grant in missed {
    uses.get_or_insert((grant.speaker, grant.recording), []).push(grant.use)
  }

  for (speaker, recording) in uses.keys().sorted() {
    report.add("check\t{speaker}\t{recording}\t{show_uses(uses[(speaker, recording)])}\n")
  }

  report
}

fn by_recipient(ledger: Ledger, ids: [CopyId]) -> List<CopyId> {
  claim is_permutation(result, ids)

  ids.sorted_by(id => (ledger.copies[id].handout.recipient[..], id))
}

fn copies(ledger: Ledger, ids: [CopyId]) -> Text {
  var report = ""
  for id in ids {
    each = ledger.copies[id]
    Handout { file, use, recipient, user, at } = each.handout
    details = "copy {id + 1}\t{ledger.name_of(file)}\t{use}\t{recipient}\t{at}\tuser {user}"
    report.add(match each.settlement {
      some(settled) => "settled\t{details}\t{show_stamp(settled.stamp)}\t{settled.note}\n"
      none => if each.is_recalled { "recall\t{details}\n" } else { "permitted\t{details}\n" }
    })
  }

  report
}

fn granted_uses(ledger: Ledger, speaker: Str, recording: Str) -> Text {
  describe_uses(ledger, use => ledger.consents.grants.has(Grant { recording, speaker, use }))
}

fn permitted_uses(ledger: Ledger, file: FileId) -> Text {
  describe_uses(ledger, use => ledger.permits(file, use))
}

fn describe_uses(ledger: Ledger, is_included: fn(Str) -> Bool) -> Text {
  show_uses(ledger.consents.known_uses.keys().filter(use => is_included(use)))
}

fn show_uses(uses: [Text]) -> Text {
  if uses.is_empty() { "(no uses)" } else { uses.sorted().join(", ") }
}
