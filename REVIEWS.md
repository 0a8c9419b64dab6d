# Reviews

## 2027-01-08, at 5d2164d
I ran the built program on odd names, repeated options, links, pipes, an empty recording, ordinary
and hostile jobs, a job that floods its output, a limit on file size, a second daemon, a journal
that was cut short or replaced while in use, and a large archive. I also raced 200 withdrawals and
added speakers against jobs and `get`s, with 40 kills of the daemon. No copy appeared after an
acknowledgment or went unlisted in those races, and no job got out of the sandbox.

### Bugs, worst first
In each, the data folder starts empty, file `s` has "he korero", and file `k` has "he karakia".

**1. `get` silently drops all but the last `--use` and `--to`, so a copy goes out for a withdrawn
use, and recalls are missed.**

    consent add a s --speaker Mere
    consent permit Mere --recording a --use radio --use teaching
    consent get a --use radio --use teaching --to Station --out one
    consent withdraw Mere --use radio
    consent get a --use radio --use teaching --to Station --to Kura --out two
    consent withdraw Mere

- Right: each `get` is refused as mistyped, or else every use and recipient counts. Staff have named
  the true ones, in the way that `permit` and `withdraw` take several uses. By NOTES.md's rules 3
  and 4, nothing goes out for radio after its withdrawal, and a copy that did before is listed.
- Seen: both `get`s exit with 0 and save the recording. The withdrawal of radio lists no copy, and
  `copies` shows both as `permitted`, for teaching alone. The last withdrawal lists copy 2 for Kura
  alone. With the two uses in the other order, the second `get` is refused. `run` drops a use in the
  same way, `errors` a use or a recipient, and `withdraw` the first of two `--note`s.

**2. After README.md's steps for a journal that lost its end, a set-aside file is overwritten.**

    consent add a s --speaker Mere
    consent permit Mere --recording a --use teaching
    consent run clip --use teaching --input a -- cat a; consent wait clip
    consent withdraw Mere

Stop the daemon, and cut the journal after the `permit`, by
`truncate -s $(head -n 6 data/ledger.0 | wc -c) data/ledger.0`. It rightly won't start. Remove the
tally, start it and repeat the withdrawal, as README.md says. Then:

    consent add b k --speaker Tama
    consent permit Tama --recording b --use teaching
    consent run two --use teaching --input b -- cat b; consent wait two
    consent withdraw Tama

- Right: set-aside/ has both files. NOTES.md says that they're never deleted.
- Seen: it has only `0`, which held Mere's "he korero" and now holds Tama's "he karakia". Nothing is
  said. Hers survives only in the copy of the folder that staff were told to take before the steps.

**3. A journal that's cut short loses recordings and jobs without a word, and a withdrawal then
leaves an output in derived/.** Take the first three lines of bug 2, and
`consent add b k --speaker Tama`. Stop the daemon, cut the journal as there, start it, and
`consent withdraw Mere`.
- Right: the daemon refuses to start or says what happened, and Mere's clip is set aside (rule 4).
  README.md and NOTES.md allow a silent start where only permissions or settlements were lost.
- Seen: it logs only that it's listening. `b` and `clip` are gone from `list`. The withdrawal exits
  with 0 and lists no job, and Mere's clip stays in derived/0, with set-aside/ empty.

**4. A restart takes minutes, and gigabytes, when many jobs read one output of the whole archive.**
Add 6,000 tiny recordings, shared among 200 speakers, and permit each for teaching, radio and
research. For teaching, make one word list from all of them, and then run a job on each recording
with that list as its second input. Then 100 speakers withdraw radio, which affects no job.
- Right: seconds and megabytes, as README.md reports for a ledger with more recordings, jobs and
  withdrawals (10 to 20 s, 30 MB). This journal is only 2.9 MB.
- Seen: the daemon holds 2.5 GB, each withdrawal takes 1.8 s, and a restart takes 161 s, during
  which no withdrawal can be heard. With 3,000 recordings, it's 0.66 GB, 0.4 s and 38 s.

### Gaps for the owner to decide
README.md or NOTES.md names all but the last of these. I tried each, and each could hurt a family.
- **A slip in `add-speaker` can't be undone.** `add-speaker a --speaker Mēre`, for Mere, recalls the
  copy of `a` and adds a speaker for good. It prints only a `permits` line, with no word of the
  recall or the alike name.
- **The same bytes under another name stay available.** With Mere in `a`, and Mere and Ana in the
  identical `a2`, `withdraw Ana` prints no `check` line, and `get a` succeeds. The workaround from
  before `add-speaker` leaves such pairs, unless the first was withdrawn.
- **So do other spellings.** After `withdraw Hēmi` exits with 0, Hemi's and Heemi's recordings are
  still handed out. Only Hemi gets a `check` line, though a doubled vowel often stands for a macron.
- **One unknown use refuses a whole withdrawal.** If nobody has permitted advertising, a withdrawal
  of that and a permitted use exits with 1 and leaves the permitted one standing.
- **A restart forgets a withdrawal that couldn't be saved.** It exits with 3 and says that it's "in
  force", but after a restart `get` succeeds. Restoring a backup silently undoes even a saved one.
- **Idle clients hold off a withdrawal.** Under 1,024 open files, one got no answer in the 10 s that
  I held 512 idle connections.
- **A suspended `get` can outlast a withdrawal.** If it has been told to keep its copy, the
  withdrawal exits with 0 after 20 s, and lists that copy for recall.
- **`--use "radio, teaching"` is one use, but prints just as two do.** If anyone has permitted plain
  radio, `withdraw --use radio` then exits with 0, takes nothing back and prints no `check` line.
