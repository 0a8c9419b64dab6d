#!/bin/sh
# What a real command can and can't reach from its job.
set -eu
. "$(dirname "$0")/helpers.sh"

mkdir tools
printf '#!/bin/sh\nexec tr a-z A-Z < "$1"\n' > tools/shout
chmod +x tools/shout
exits 3 consent serve --data tools/data --tools tools

export DAEMON_SECRET=hush
start_daemon --tools tools
echo "he korero" > story.wav
echo "he karakia" > karakia.wav
consent add story story.wav --speaker Mere
consent add karakia karakia.wav --speaker Tama
consent permit Mere --recording story --use teaching
original=$PWD/data/originals/$(sha256sum story.wav | cut -d ' ' -f 1)
other=$PWD/data/originals/$(sha256sum karakia.wav | cut -d ' ' -f 1)

job() {
  name=$1
  shift
  consent run "$name" --use teaching --input story -- "$@"
  consent wait "$name"
}

# denied MESSAGE COMMAND...: the job fails, and its errors have the message.
denied() {
  message=$1
  shift
  exits 1 job attempt "$@"
  consent errors attempt --use teaching --to tester > errors
  grep -qi "$message" errors || fail "$*: $(cat errors)"
}

job loud "$PWD/tools/shout" story
consent get loud --use teaching --to Kura --out loud.txt
test "$(cat loud.txt)" = "HE KORERO"

job variables env
consent get variables --use teaching --to tester --out variables.txt
exits 1 grep -e DAEMON_SECRET -e CONSENT_SOCKET variables.txt

denied "permission denied" cat "$other"
denied "permission denied" ls ../..
denied "permission denied" sh -c "echo changed >> '$original'"
denied "permission denied" sh -c "exec cat story > '$PWD/leak'"
denied "not permitted\|permission denied" rm -f "$original"
denied "not permitted" chmod 666 "$original"
denied "not permitted" sh -c "kill $daemon"
denied "not permitted\|permission denied" bash -c "exec 3<> /dev/tcp/127.0.0.1/$PORT"
denied "no such file" no-such-program
cmp story.wav "$original"
test ! -e leak
test "$(stat -c %a socket data | tr '\n' ' ')" = "700 700 "
stop_daemon

# A fence that confines nothing still runs a job on copies, and a withdrawal kills all it started.
printf '#!/bin/sh\nexec "$@"\n' > fence
chmod +x fence
start_daemon --fence fence --staff-group "$(id -g)"
test "$(stat -c %a socket)" = 660
job overwrite sh -c 'echo changed > story; cat story | cat'
cmp story.wav "$original"

consent run long --use teaching --input story -- sh -c "setsid sleep 60 & echo \$! > '$PWD/pid'; wait"
eventually test -s pid
consent withdraw Mere | grep -q '^stopped.*long$'
test ! -e "/proc/$(cat pid)"
test -z "$(ls data/derived)$(ls data/scratch)"
stop_daemon
