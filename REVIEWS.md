# Reviews

## 2027-01-08, at 5d2164d
I ran the built program on odd names, repeated options, links, pipes, an empty recording, ordinary
and hostile jobs, a job that floods its output, a limit on file size, a second daemon, a journal
that was cut short or replaced while in use, and a large archive. I also raced 200 withdrawals and
added speakers against jobs and `get`s, with 40 kills of the daemon. No copy appeared after an
acknowledgment or went unlisted in those races, and no job got out of the sandbox.

### Bugs, worst first
In each, the data folder starts empty, file `s` has "he korero", and file `k` has "he karakia".

**1. `get` silently drops all but the last `--use` and `--to`, so a copy goes out for a withdrawn
use, and recalls are missed.**

    consent add a s --speaker Mere
    consent permit Mere --recording a --use radio --use teaching
    consent get a --use radio --use teaching --to Station --out one
    consent withdraw Mere --use radio
    consent get a --use radio --use teaching --to Station --to Kura --out two
    consent withdraw Mere

- Right: each `get` is refused as mistyped, or else every use and recipient counts. Staff have named
  the true ones, in the way that `permit` and `withdraw` take several uses. By NOTES.md's rules 3
  and 4, nothing goes out for radio after its withdrawal, and a copy that did before is listed.
- Seen: both `get`s exit with 0 and save the recording. The withdrawal of radio lists no copy, and
  `copies` shows both as `permitted`, for teaching alone. The last withdrawal lists copy 2 for Kura
  alone. With the two uses in the other order, the second `get` is refused. `run` drops a use in the
  same way, `errors` a use or a recipient, and `withdraw` the first of two `--note`s.

**2. After README.md's steps for a journal that lost its end, a set-aside file is overwritten.**

    consent add a s --speaker Mere
    consent permit Mere --recording a --use teaching
    consent run clip --use teaching --input a -- cat a; consent wait clip
    consent withdraw Mere

Stop the daemon, and cut the journal after the `permit`, by
`truncate -s $(head -n 6 data/ledger.0 | wc -c) data/ledger.0`. It rightly won't start. Remove the
tally, start it and repeat the withdrawal, as README.md says. Then:

    consent add b k --speaker Tama
    consent permit Tama --recording b --use teaching
    consent run two --use teaching --input b -- cat b; consent wait two
    consent withdraw Tama

- Right: set-aside/ has both files. NOTES.md says that they're never deleted.
- Seen: it has only `0`, which held Mere's "he korero" and now holds Tama's "he karakia". Nothing is
  said. Hers survives only in the copy of the folder that staff were told to take before the steps.

**3. A journal that's cut short loses recordings and jobs without a word, and a withdrawal then
leaves an output in derived/.** Take the first three lines of bug 2, and
`consent add b k --speaker Tama`. Stop the daemon, cut the journal as there, start it, and
`consent withdraw Mere`.
- Right: the daemon refuses to start or says what happened, and Mere's clip is set aside (rule 4).
  README.md and NOTES.md allow a silent start where only permissions or settlements were lost.
- Seen: it logs only that it's listening. `b` and `clip` are gone from `list`. The withdrawal exits
  with 0 and lists no job, and Mere's clip stays in derived/0, with set-aside/ empty.

**4. A restart takes minutes, and gigabytes, when many jobs read one output of the whole archive.**
Add 6,000 tiny recordings, shared among 200 speakers, and permit each for teaching, radio and
research. For teaching, make one word list from all of them, and then run a job on each recording
with that list as its second input. Then 100 speakers withdraw radio, which affects no job.
- Right: seconds and megabytes, as README.md reports for a ledger with more recordings, jobs and
  withdrawals (10 to 20 s, 30 MB). This journal is only 2.9 MB.
- Seen: the daemon holds 2.5 GB, each withdrawal takes 1.8 s, and a restart takes 161 s, during
  which no withdrawal can be heard. With 3,000 recordings, it's 0.66 GB, 0.4 s and 38 s.

### Gaps for the owner to decide
README.md or NOTES.md names all but the last of these. I tried each, and each could hurt a family.
- **A slip in `add-speaker` can't be undone.** `add-speaker a --speaker Mēre`, for Mere, recalls the
  copy of `a` and adds a speaker for good. It prints only a `permits` line, with no word of the
  recall or the alike name.
- **The same bytes under another name stay available.** With Mere in `a`, and Mere and Ana in the
  identical `a2`, `withdraw Ana` prints no `check` line, and `get a` succeeds. The workaround from
  before `add-speaker` leaves such pairs, unless the first was withdrawn.
- **So do other spellings.** After `withdraw Hēmi` exits with 0, Hemi's and Heemi's recordings are
  still handed out. Only Hemi gets a `check` line, though a doubled vowel often stands for a macron.
- **One unknown use refuses a whole withdrawal.** If nobody has permitted advertising, a withdrawal
  of that and a permitted use exits with 1 and leaves the permitted one standing.
- **A restart forgets a withdrawal that couldn't be saved.** It exits with 3 and says that it's "in
  force", but after a restart `get` succeeds. Restoring a backup silently undoes even a saved one.
- **Idle clients hold off a withdrawal.** Under 1,024 open files, one got no answer in the 10 s that
  I held 512 idle connections.
- **A suspended `get` can outlast a withdrawal.** If it has been told to keep its copy, the
  withdrawal exits with 0 after 20 s, and lists that copy for recall.
- **`--use "radio, teaching"` is one use, but prints just as two do.** If anyone has permitted plain
  radio, `withdraw --use radio` then exits with 0, takes nothing back and prints no `check` line.

## 2027-01-08, a second review, at 43c191c
The code is the same, so I looked where the review above didn't, and didn't retry its bugs. I tried
a data folder that already had files, one inside another, and bursts of real clients. These held:
- Links in place of the data folder or originals/, each journal file missing, two daemons on one
  socket, closed standard streams, and a file that changes during `add`.
- Odd words in a job's command, odd names for its inputs, and an 11-minute job with its `wait`.
- Killing the daemon under a fenced pipeline, and stopping the daemon and its job together.
- A job that tries to share memory, or to change the daemon's limits or an original's attributes.
- 4,500 jobs with a `wait` each, and a speaker with 30,000 recordings and 1,000 uses. Her slowest
  command was a withdrawal that named 20,000 of them, at 6 s.

### Bugs, worst first
File `s` has "he korero", and file `k` has "he karakia".

**5. The first `serve` on an existing folder deletes all that's in its scratch/, without a word.**

    mkdir -p archive/scratch
    cp s archive/scratch/interview.wav
    consent serve --data archive

- Right: it refuses the folder, or leaves the file alone. The folder has no ledger, so nothing in it
  can be the daemon's. `--help` calls it "the folder for the recordings and the ledger", and neither
  README.md nor NOTES.md says that it has to be new, or mentions scratch/.
- Seen: it starts, and interview.wav is gone for good. It's deleted even if `serve` then exits with
  3 because it can't listen. A stopped daemon's whole data folder, in archive/scratch/pilot, went
  the same way, with its originals and ledger. The first job also overwrites an existing derived/0.

**6. A burst of `add`s or `get`s fails nearly every queued job for good, and a withdrawal too.**
Start the daemon on an empty folder under `ulimit -n 1024`, a limit that README.md gives figures
for. File `big` has 20 MB. No client is idle or suspended.

    consent add a s --speaker Mere; consent add b k --speaker Tama
    consent permit Mere --recording a --use teaching
    for n in $(seq 200); do consent run j$n --use teaching --input a -- sleep 1; done
    for n in $(seq 400); do consent add r$n big --speaker Ana & done
    consent withdraw Tama

- Right: all of it succeeds, perhaps late. README.md says that 512 clients are answered at once
  under that limit, and warns only of delay. One person's import shouldn't cost others their jobs.
- Seen, in three runs of three: 197 to 199 of the 200 jobs are `failed`, and `wait j200` says "too
  many files are open". The withdrawal holds, but exits with 3 for the same reason. 86 or 87 `add`s
  fail, nearly all saying only "the connection is closed for writing".
- With 500 `get`s of a 20 MB recording in place of the `add`s, 199 jobs failed, and a restart ran
  none again. After that burst, `withdraw Mere` exited with 0 while a job's copy of her recording
  was still in scratch/.
- Under 20,000 open files, the 400 `add`s all succeed and no job fails.

### More gaps for the owner to decide
I tried each. The first two rest on NOTES.md's trust in staff.
- **A copy that's saved in a `--tools` folder loses its restrictions.** I saved a word list made
  from Mere's recording there, and a job on Tama's recording read it. `withdraw Mere` recalls that
  copy, but doesn't list the job, and `get` still hands out its output with her words in it. A speech
  model that's trained on the archive would be used in just this way.
- **So does an output that's added back as a recording,** as a corrected transcript would be. Even
  with Mere as its speaker, `withdraw Mere --recording a` leaves it available, with no `check` line.
- **A `get` that's killed leaves part of the recording in a hidden file.** After a withdrawal cut off
  a suspended `get`, and `kill -9` ended it, 114 MB stayed in `.NAME.….saving~` beside `--out`. The
  copy is listed for recall, but staff who look for it by name will find nothing.
- **Settling the wrong number can't be undone.** That recall leaves `copies --open` for good.
- **A recall doesn't say which job it means, or that it's for errors.** If a failed `clip`'s errors
  were read and the name was used again, `copies` shows one `clip` as `recall` and another as
  `permitted`, for the same use and recipient. The recipient could destroy the wrong one.
- **A damaged original can't be mended by adding the good file again,** under any name. That `add`
  exits with 3, and README.md has no steps for it.
