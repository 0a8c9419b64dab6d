# Notes

## Open questions about the spec
None.

## What must always hold
1. Something made from recordings permits only the uses that all its sources permit.
2. If a speaker hasn't said yes to a use, the answer is no.
3. Once a withdrawal is acknowledged, nothing that it affects is released, even by a job that was
   finishing at that moment, and even after a power cut.
4. A withdrawal stops the affected jobs, sets aside what they made, and lists every affected copy
   that was handed out.
5. An original recording is never altered.
6. A job gets no recording but those that it named.
7. No number of waiting clients keeps a withdrawal from being heard.
8. A withdrawal lists every alike yes that it leaves, and takes none of them back.
9. A daemon that starts has every withdrawal, added speaker, recording and job that it acknowledged,
   however often it was restarted before, unless its tally was lost or a backup restored.
10. An account shows every acknowledged wish of its speaker, just as it was recorded. Taken in
    order, its wishes give exactly what the speaker permits today.
11. No yes that a withdrawal covered is given again without `--again`.
12. A recalled copy stays open until staff settle that very copy. Settling permits nothing, and
    drops no copy from a withdrawal's list.
13. Adding a speaker drops no other speaker, and changes nobody's wishes.
14. Once `add-speaker` has exited with 0, those people are speakers in that recording for good, and
    nothing from it is released without their yes.
15. No option that staff typed is dropped in favor of a later one.
16. The daemon never deletes or replaces a file that's set aside, or one that was in the data folder
    before its first start.
17. No job or command fails just because many `add`s or `get`s arrived at once.

## Other rules
- Anyone who can open the socket may record a family's wishes. Staff are trusted to name a
  recording's speakers, and the true use and recipient.
- Permission is given for each recording, so a new one permits nothing. A withdrawal may cover one,
  several or all of a speaker's.
- Speakers and uses are compared without regard to case, spacing or how a macron is encoded, and are
  shown in lower case. Macrons count, so Hemi and Hēmi are two people. Files' names are exact.
- `add`, `add-speaker` and `permit` refuse a speaker or use with an invisible character, such as a
  soft hyphen. One that's already in the ledger can only be withdrawn by pasting it exactly.
- A speaker can't be removed. To correct one, withdraw the recording and add it under a new name.
- `add-speaker` is refused for an unknown name or a job's. Naming someone who already speaks in the
  recording adds nothing for them. It prints a `permits` line for each person named, in byte order.
- When `add-speaker` refuses alike names, it gives every such name, each with the latest speaker
  that it's like.
- `show` lists a recording's speakers in the order that they were entered.
- Adding a speaker isn't a wish, and an earlier withdrawal of theirs doesn't cover that recording.
  Nor does it reach the same bytes under another name.
- The rules below for a withdrawal that the disk can't save or can't finish, and for a client that's
  keeping a copy, hold for `add-speaker` too.
- Every `permit` or `withdraw` that takes effect is a wish, even a repeat. Wishes are numbered from
  1, across all speakers. Those in an older data folder count like any others.
- A note is kept as it's typed. One that's blank or has a control character is mistyped.
- `withdraw` with no `--recording` covers all that the speaker was in at that time, and with no
  `--use` every use, even a later one. It covers them whether or not the speaker had said yes.
- A `permit` that would add a covered yes is refused whole without `--again`, and names the latest
  withdrawal that covered one. A yes that already stands isn't added, so it needs no `--again`.
- A withdrawal is refused whole if it names an unknown speaker, a recording that they aren't in, or
  a use that nobody has ever permitted, since that's probably a misspelling.
- A withdrawal doesn't reach a near spelling, which could be another person. Nor does one from a
  recording reach the same bytes under another name, which is how speakers are corrected.
- For a `check` line, a stroke is an accent, so Søren is like Soren. The apostrophes that Unicode
  calls letters, such as ʻ and ʼ, are dropped like any other. Other letters stay, so Ŋata isn't like
  Ngata.
- There's one `check` line for each speaker and recording, sorted by those in byte order.
- A withdrawal's list includes what earlier ones did to the same recordings, so it can be repeated.
- If the disk can't save a withdrawal, it holds at once but isn't acknowledged. The daemon keeps
  trying to save it, and grants nothing and starts no copy until it has. If it's restarted before
  then, it starts without that withdrawal, whose number goes to the next wish.
- If the disk keeps a withdrawal from moving its files, it isn't acknowledged either. The daemon
  keeps trying to move them, and so does its next start.
- A withdrawal of one use sets aside the files that were made for that use, and all that was made
  from them. A file that was made for another use stays, and no longer permits the withdrawn one.
- Permission that's given again brings nothing back. What was stopped, set aside or listed for
  recall stays so, and staff run the job again.
- Permission that's given later reaches outputs that already exist, unless they're set aside.
- A copy is listed from before its first byte is sent, even if it's then cut off.
- A withdrawal waits up to 20 seconds for a client that has been told to keep a copy. One that's
  suspended for longer can still name its file after the acknowledgment, which lists it for recall.
- Every copy of a file that's set aside is listed for recall, whatever it was handed out for.
- Recipients are kept as they're typed, so `copies --open` lists Te Kura and te kura apart.
- `settle` is refused whole if a copy is unknown or was never recalled. Settling a copy again
  succeeds, and keeps its first settlement.
- A settlement is acknowledged only once it's saved, and one that the disk can't save changes
  nothing. If the disk can't even erase the failed write, and the daemon is restarted before it can,
  that settlement may then be there. So may a `permit` that failed in that way.
- No command gives out a file that's set aside.
- A failed command's errors may quote a recording. So their last 64 KiB are kept under the job's
  restrictions, and reading them counts as a copy. A successful command's errors are discarded.
- A job's inputs have to be ready when it's submitted. Jobs start in order, two at a time unless
  `--jobs` says otherwise, with no limit on their time, memory or output.
- A job's folder is removed when it ends, or if the disk fails then, at the next start.
- A job that's interrupted when the daemon stops is run again when it starts. Its new output
  replaces any earlier one that wasn't set aside.
- The name of a job that failed or was stopped can be used again. No other name can.
- `get` refuses to replace a file, and saves the copy so that only its user can read it.
- A `wait` for which there's no room exits at once with 3, and leaves its job alone.
- The daemon drops a client that stalls for ten minutes, or whose request is over 16 MiB. Neither
  limits a recording's size or a `wait`.
- `add`, `get` and `errors` take their turns in order. Each is checked when its turn comes, so a
  `get` that's still queued at a withdrawal is refused.
- A command waits for a busy or suspended daemon for as long as that takes.
- Stalled clients other than `wait`s aren't limited in number, so they can fill the daemon's places
  until they're dropped.
- A folder has no ledger if ledger.0 and ledger.1 are both missing or empty.
- The daemon won't start if its journal has a whole entry that it can't replay, since that might be
  a withdrawal.
- It does start if damage has cost its journal only a `permit`, a settlement or a job's end, since
  that releases nothing. Despite rule 10, the account then lacks that wish, whose number goes to the
  next one. That copy is open again, and that job runs again, even if it was canceled.
- An `add` or a `run` that's saved but can't be tallied exits with 3, though it has taken effect.
- Log lines that nobody reads in time are dropped, so that they can't hold up a withdrawal.
- The daemon exits if saving one change hangs for some 30 seconds.
