# Notes

## Open questions about the spec
- **What counts as an accent or a letter, for a `check` line?** A stroke is an accent, so Søren is
  like Soren. The apostrophes that Unicode calls letters, such as ʻ and ʼ, are dropped like any
  other. Other letters stay, so Ŋata isn't like Ngata.
- **Should stalled clients other than `wait`s be limited too?** They aren't, since the ticket gives
  no such limit. Hundreds of idle connections, or of suspended `get`s or `add`s, could fill the
  places that waits leave, until they're dropped after ten minutes.

## What must always hold
1. Something made from recordings permits only the uses that all its sources permit.
2. If a speaker hasn't said yes to a use, the answer is no.
3. Once a withdrawal is acknowledged, nothing that it affects is released, even by a job that was
   finishing at that moment, and even after a power cut.
4. A withdrawal stops the affected jobs, sets aside what they made, and lists every affected copy
   that was handed out.
5. An original recording is never altered.
6. A job gets no recording but those that it named.
7. No number of waiting clients keeps a withdrawal from being heard.
8. A withdrawal lists every alike yes that it leaves, and takes none of them back.
9. A daemon that starts has every withdrawal that it acknowledged, however often it was restarted
   before, unless its tally was lost or a backup restored.

## Other rules
- Anyone who can open the socket may record a family's wishes. Staff are trusted to name a
  recording's speakers, and the true use and recipient.
- Permission is given for each recording, so a new one permits nothing. A withdrawal may cover one,
  several or all of a speaker's.
- Speakers and uses are compared without regard to case, spacing or how a macron is encoded, and are
  shown in lower case. Macrons count, so Hemi and Hēmi are two people. Files' names are exact.
- `add` and `permit` refuse a new speaker or use with an invisible character, such as a soft hyphen.
  One that's already in the ledger can only be withdrawn by pasting it exactly.
- A recording's speakers can't be changed. To correct them, withdraw it and add it under a new name.
- `withdraw` with no `--recording` covers all of the speaker's, and with no `--use` every use.
- A withdrawal is refused whole if it names an unknown speaker, a recording that they aren't in, or
  a use that nobody has ever permitted, since that's probably a misspelling.
- A withdrawal doesn't reach a near spelling, which could be another person. Nor does one from a
  recording reach the same bytes under another name, which is how speakers are corrected.
- There's one `check` line for each speaker and recording, sorted by those in byte order.
- A withdrawal's list includes what earlier ones did to the same recordings, so it can be repeated.
- If the disk can't save a withdrawal, it holds at once but isn't acknowledged. The daemon keeps
  trying to save it, and grants nothing and starts no copy until it has. If it's restarted before
  then, it starts without that withdrawal.
- If the disk keeps a withdrawal from moving its files, it isn't acknowledged either. The daemon
  keeps trying to move them, and so does its next start.
- A withdrawal of one use sets aside the files that were made for that use, and all that was made
  from them. A file that was made for another use stays, and no longer permits the withdrawn one.
- Permission that's given again brings nothing back. What was stopped, set aside or listed for
  recall stays so, and staff run the job again.
- Permission that's given later reaches outputs that already exist, unless they're set aside.
- A copy is listed from before its first byte is sent, even if it's then cut off.
- A withdrawal waits up to 20 seconds for a client that has been told to keep a copy. One that's
  suspended for longer can still name its file after the acknowledgment, which lists it for recall.
- Every copy of a file that's set aside is listed for recall, whatever it was handed out for.
- Files that are set aside move to set-aside/ in the data folder, under their job's number. They're
  never deleted, and no command gives them out.
- A failed command's errors may quote a recording. So their last 64 KiB are kept under the job's
  restrictions, and reading them counts as a copy. A successful command's errors are discarded.
- A job's inputs have to be ready when it's submitted. Jobs start in order, two at a time unless
  `--jobs` says otherwise, with no limit on their time, memory or output.
- A job's folder is removed when it ends, or if the disk fails then, at the next start.
- A job that's interrupted when the daemon stops is run again when it starts.
- The name of a job that failed or was stopped can be used again. No other name can.
- `get` refuses to replace a file, and saves the copy so that only its user can read it.
- A `wait` for which there's no room exits at once with 3, and leaves its job alone.
- The daemon drops a client that stalls for ten minutes, or whose request is over 16 MiB. Neither
  limits a recording's size or a `wait`.
- The daemon won't start if its journal has a whole entry that it can't replay, since that might be
  a withdrawal.
- Log lines that nobody reads in time are dropped, so that they can't hold up a withdrawal.
- The daemon exits if saving one change hangs for some 30 seconds.
