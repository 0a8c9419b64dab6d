#!/bin/sh
# Damages the data folder, and takes the steps that README.md gives for what the daemon then says.
set -eu
. "$(dirname "$0")/helpers.sh"
readme=$(dirname "$0")/../README.md

# damage flip|cut FILE TEXT: flips a bit of the last TEXT in the file, or ends the file there.
damage() {
  python3 - "$@" << 'END'
import pathlib, sys
how, file, text = sys.argv[1], pathlib.Path(sys.argv[2]), sys.argv[3].encode()
contents = bytearray(file.read_bytes())
at = contents.rindex(text)
contents[at] ^= 1
file.write_bytes(contents[:at] if how == "cut" else contents)
END
}

# refuses MESSAGE: the daemon won't start however often it's tried, and README.md knows the message.
refuses() {
  for _ in 1 2; do
    exits 3 timeout 20 "$PROGRAM" serve --data data
    grep -qF "$1" err || fail "expected \"$1\": $(cat err)"
  done
  grep -qF "$1" "$readme" || fail "README.md has no steps for \"$1\""
}

# recovers SPEAKER...: the daemon starts, and once these withdraw again, nothing is permitted.
recovers() {
  start_daemon
  for speaker in "$@"; do exits 0 consent withdraw "$speaker"; done
  stop_daemon
  start_daemon
  for speaker in mere tama ana; do
    exits 1 consent get "$speaker" --use teaching --to Kura --out copy
  done
  stop_daemon
}

put_back() {
  rm -rf data
  cp -a "$1" data
}

# Mere withdraws before the backup, and then Tama and Ana do.
start_daemon
for speaker in mere tama ana; do
  echo "$speaker" > recording
  exits 0 consent add "$speaker" recording --speaker "$speaker"
  exits 0 consent permit "$speaker" --recording "$speaker" --use teaching
done
exits 0 consent withdraw mere
stop_daemon
cp -a data backup
start_daemon
exits 0 consent withdraw tama
exits 0 consent withdraw ana
stop_daemon
cp -a data whole

damage cut data/ledger.0 tama
refuses "entries, and has lost a withdrawal or a copy"
grep -qF "only 7 of its 9 entries" err || fail "wrong counts: $(cat err)"
rm data/tally.0 data/tally.1
recovers tama ana

put_back whole
damage flip data/ledger.0 ana
refuses "the journal is damaged, in ledger.0 or ledger.1"
rm data/tally.0 data/tally.1
refuses "the journal is damaged, in ledger.0 or ledger.1"
put_back backup
recovers tama ana

put_back whole
rm data/ledger.0 data/ledger.1
refuses "there's no ledger, but there are files"
put_back backup
recovers tama ana

put_back whole
damage flip data/tally.0 " 9"
refuses "the journal is damaged, in tally.0 or tally.1"
rm data/tally.0 data/tally.1
recovers

# The journal loses an added speaker.
put_back whole
start_daemon
exits 0 consent add duet recording --speaker mere
exits 0 consent permit mere --recording duet --use teaching
exits 0 consent add-speaker duet --speaker rangi
stop_daemon
damage cut data/ledger.0 rangi
refuses "has lost a withdrawal or a copy, or an added speaker"
rm data/tally.0 data/tally.1
start_daemon
exits 0 consent add-speaker duet --speaker rangi
exits 1 consent get duet --use teaching --to Kura --out copy
stop_daemon

# The journal loses a finished job and a recording.
put_back whole
start_daemon
exits 0 consent permit mere --recording mere --use teaching --again
exits 0 consent run clip --use teaching --input mere -- cat mere
exits 0 consent wait clip
exits 0 consent add later recording --speaker tama
stop_daemon
damage cut data/ledger.0 clip
refuses "or an added speaker, recording or job"
rm data/tally.0 data/tally.1
recovers mere
test -z "$(ls data/derived)"
test "$(cat data/set-aside/0)" = mere
