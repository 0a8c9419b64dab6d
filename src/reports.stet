// What staff are told about the ledger.
import ./ledger { FileId, Ledger }

// A line for each recording and output, with its name, its state and the uses that it permits.
pub fn list(ledger: Ledger) -> Text {
  var report = ""
  for name, _ in ledger.originals {
    report.add("{name}\toriginal\t{permitted_uses(ledger, :recording(name))}\n")
  }

  report
}

fn permitted_uses(ledger: Ledger, file: FileId) -> Text {
  describe_uses(ledger.consents.known_uses.filter(use => ledger.permits(file, use)).keys())
}

fn describe_uses(uses: [Text]) -> Text {
  if uses.is_empty() { "(no uses)" } else { uses.sorted().join(", ") }
}
