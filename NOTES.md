# Notes

## What must always hold
1. Something made from recordings permits only the uses that all its sources permit.
2. If a speaker hasn't said yes to a use, the answer is no.
3. Once a withdrawal is acknowledged, nothing that it affects is released, even by a job that was
   finishing at that moment, and even after a power cut.
4. A withdrawal stops the affected jobs, sets aside what they made, and lists every affected copy
   that was handed out.
5. An original recording is never altered.
6. A job gets no recording but those that it named.
7. No number of waiting clients keeps a withdrawal from being heard.
8. A withdrawal lists every alike yes that it leaves, and takes none of them back.
9. A daemon that starts has every withdrawal, added speaker, recording and job that it acknowledged,
   however often it was restarted before, unless its tally was lost or a backup restored.
10. An account shows every acknowledged wish of its speaker, just as it was recorded. Taken in
    order, its wishes give exactly what the speaker permits today.
11. No yes that a withdrawal covered is given again without `--again`.
12. A recalled copy stays open until staff settle that very copy. Settling permits nothing, and
    drops no copy from a withdrawal's list.
13. Adding a speaker drops no other speaker, and changes nobody's wishes.
14. Once `add-speaker` has exited with 0, those people are speakers in that recording for good, and
    nothing from it is released without their yes.
15. No option that staff typed is dropped in favor of a later one.
16. The daemon never deletes or replaces a file that's set aside, or one that was in the data folder
    before its first start.
17. No job or command fails just because many `add`s or `get`s arrived at once.

## Other rules
### What staff type
- Speakers and uses are compared without regard to case, spacing or how a macron is encoded, and are
  shown in lower case. Macrons count, so Hemi and Hēmi are two people.
- Files' names, notes and recipients are kept as they're typed, and one that's blank or has a
  control character is mistyped. `copies --open` sorts by recipient, with Te Kura and te kura apart.
- `add`, `add-speaker` and `permit` refuse a speaker or use with an invisible character, such as a
  soft hyphen. One that's already in the ledger can only be withdrawn by pasting it exactly.
- Only letters and digits count toward being alike. A stroke is an accent, so Søren is like Soren,
  and ʻ and ʼ are punctuation. Other letters stay, so Ŋata isn't like Ngata.
- Repeating an option that takes one value is mistyped, even with the same value.

### Speakers and wishes
- Every `permit` or `withdraw` that takes effect is a wish, even a repeat. Wishes are numbered from
  1, across all speakers.
- A withdrawal covers a use whether or not the speaker had said yes to it. It's refused whole if it
  names anything unknown, such as a use that nobody has ever permitted.
- A `permit` that lacks `--again` is told the latest wish that it would undo. An `add-speaker` with
  alike names adds nobody, and is told each one, with the latest speaker that it's like.
- `add-speaker` is refused for an unknown name or a job's. It adds nothing for someone who's already
  in the recording, and doesn't compare the new names with each other.
- `add-speaker` prints a `permits` line for each person named, and then the jobs and copies that a
  withdrawal from that recording would list, even if nobody is new. It prints no `check` lines.
- Those `permits` lines are in byte order, as are `check` lines, of which there's one for each
  speaker and recording. `show` lists speakers in the order that they were entered.
- Adding a speaker isn't a wish, and an earlier withdrawal of theirs doesn't cover that recording.
  Nor does it reach the same bytes under another name.

### Jobs and their outputs
- A job's inputs have to be ready when it's submitted. Jobs start in order, two at a time unless
  `--jobs` says otherwise, with no limit on their time, memory or output.
- A job's folder is removed when it ends, or else at the next start, which empties scratch/.
- A job that's interrupted when the daemon stops is run again when it starts. Its new output
  replaces any earlier one that wasn't set aside.
- The name of a job that failed or was stopped can be used again. No other name can.
- A failed command's errors may quote a recording. So their last 64 KiB are kept under the job's
  restrictions, and reading them counts as a copy. A successful command's errors are discarded.
- A withdrawal of one use sets aside the files that were made for that use, and all that was made
  from them. Any other output stays, and loses or gains uses as its sources do.
- A file that's set aside moves to set-aside/ under its job's number, and no command gives it out.
  If job 7's name is taken there, it gets the first free one of 7.2, 7.3 and so on. A power cut
  during the move can leave the same output there twice.

### Copies
- A copy is listed even if it's cut off. `get` saves it so that only its user can read it.
- Every copy of a file that's set aside is listed for recall, whatever it was handed out for.
- `settle` is refused whole if a copy is unknown or was never recalled. Settling a copy again
  succeeds, and every list shows it as `settled`, with the time, user and note of the first time.

### Clients
- `add`, `get` and `errors` take their turns in order, and other commands don't wait for those. Each
  is checked when its turn comes, so a `get` that's still queued at a withdrawal is refused.
- A `wait` on a job that has ended is always answered, and a command waits for a busy or suspended
  daemon for as long as that takes.
- The daemon drops a client whose request is over 16 MiB. Neither that nor the limit on stalling
  bounds a recording's size or a `wait`.
- Log lines that nobody reads in time are dropped, so that they can't hold up a withdrawal.

### The disk
- If the disk can't save a withdrawal or an added speaker, or move its files, it holds at once but
  isn't acknowledged. The daemon keeps trying, and grants nothing and starts no copy until it's
  saved. A restart finishes the moves of one that was saved.
- A `permit` or a settlement that the disk can't save changes nothing, though it may be there after
  a restart if the failed write couldn't be erased. An `add` or a `run` that's saved but can't be
  tallied exits with 3, though it has taken effect. If a save hangs for some 30 seconds, the daemon
  exits.
- The daemon starts without a message if its journal has lost only a `permit`, a settlement or a
  job's end, since that releases nothing. Despite rule 10, the account then lacks that wish. That
  copy is open again, and that job runs again, even if it was canceled. The number of a wish that
  was lost or never saved goes to the next one.
- A folder has no ledger if ledger.0 and ledger.1 are both missing or empty. If it then has a file
  or a link under or named one of the daemon's four folders, `serve` exits with 3, names the place
  and changes nothing.
- A data folder from an earlier release opens as it is, and its wishes count like any others, though
  that release may then refuse it. If that release didn't tally its `add`s and `run`s, the loss of
  its last ones can go unnoticed.
