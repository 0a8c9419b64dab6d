#!/bin/sh
# What a real command can and can't reach from its job.
set -eu
. "$(dirname "$0")/helpers.sh"

mkdir tools
printf '#!/bin/sh\nexec tr a-z A-Z < "$1"\n' > tools/shout

# A client that a job can run. Its folder is data/scratch/ID/inputs.
cp "$PROGRAM" tools/consent
printf '#!/bin/sh\nCONSENT_SOCKET=../../../../socket exec "%s" "$@"\n' "$PWD/tools/consent" > tools/ask
chmod +x tools/shout tools/ask
exits 3 consent serve --data tools/data --tools tools

export DAEMON_SECRET=hush
start_daemon --tools tools
echo "he korero" > story.wav
echo "he karakia" > karakia.wav
consent add story story.wav --speaker Mere
consent add karakia karakia.wav --speaker Tama
consent permit Mere --recording story --use teaching
original=$PWD/data/originals/$(sha256sum story.wav | cut -d ' ' -f 1)
other=$PWD/data/originals/$(sha256sum karakia.wav | cut -d ' ' -f 1)

job() {
  name=$1
  shift
  consent run "$name" --use teaching --input story -- "$@"
  consent wait "$name"
}

# denied MESSAGE COMMAND...: the job fails, and its errors have the message.
denied() {
  message=$1
  shift
  exits 1 job attempt "$@"
  consent errors attempt --use teaching --to tester > errors
  grep -qi "$message" errors || fail "$*: $(cat errors)"
}

job loud "$PWD/tools/shout" story
consent get loud --use teaching --to Kura --out loud.txt
test "$(cat loud.txt)" = "HE KORERO"

# The program's limits let it save a copy in any folder.
mkdir elsewhere
consent get loud --use teaching --to Kura --out "$PWD/elsewhere/loud.txt"
test "$(stat -c %a elsewhere/loud.txt) $(ls -A elsewhere)" = "600 loud.txt"

job variables env
consent get variables --use teaching --to tester --out variables.txt
exits 1 grep -e DAEMON_SECRET -e CONSENT_SOCKET variables.txt

denied "permission denied" cat "$other"
denied "permission denied" ls ../..
denied "permission denied" sh -c "echo changed >> '$original'"
denied "permission denied" sh -c "exec cat story > '$PWD/leak'"
denied "not permitted\|permission denied" rm -f "$original"
denied "not permitted" chmod 666 "$original"
denied "not permitted" sh -c "kill $daemon"
denied "not permitted\|permission denied" bash -c "exec 3<> /dev/tcp/127.0.0.1/$PORT"
denied "not permitted\|permission denied" truncate -s 0 "$original"
denied "not permitted\|permission denied" mv "$original" moved
denied "not permitted\|permission denied" ln "$other" linked
denied "no such file" no-such-program

# Through the daemon's socket, a job could ask for any recording. It inherits no connection or file
# of the daemon's either.
denied "connecting to the peer isn't allowed" "$PWD/tools/ask" list
job descriptors bash -c 'for fd in {3..99}; do if true <&$fd; then exit 1; fi; done'

# Nor can it read the ledger, another job's output, or the inputs of one that's running.
consent permit Tama --recording karakia --use prayer
consent run neighbour --use prayer --input karakia -- sleep 60
eventually sh -c 'test -e data/scratch/*/inputs/karakia'
denied "permission denied" cat "$PWD"/data/scratch/*/inputs/karakia
consent cancel neighbour
denied "permission denied" cat "$PWD/data/derived/0"
denied "permission denied" cat "$PWD/data/ledger.0"

# An original is read-only, and adding the same bytes again doesn't replace it.
inode=$(stat -c %i "$original")
consent add retold story.wav --speaker Tama
test "$(stat -c '%i %a' "$original")" = "$inode 400"
cmp story.wav "$original"
test ! -e leak
test "$(stat -c %a socket data | tr '\n' ' ')" = "700 700 "
stop_daemon

# A fence that confines nothing still runs a job on copies, and a withdrawal kills all it started.
printf '#!/bin/sh\nexec "$@"\n' > fence
chmod +x fence
start_daemon --fence fence --staff-group "$(id -g)"
test "$(stat -c %a socket)" = 660
job overwrite sh -c 'echo changed > story; cat story | cat'
cmp story.wav "$original"
job asking "$PWD/tools/ask" list  # So it was the sandbox that refused this above.

consent run long --use teaching --input story -- sh -c "setsid sleep 60 & echo \$! > '$PWD/pid'; wait"
eventually test -s pid
consent withdraw Mere | grep -q '^stopped.*long$'
test ! -e "/proc/$(cat pid)"
test -z "$(ls data/derived)$(ls data/scratch)"
stop_daemon
