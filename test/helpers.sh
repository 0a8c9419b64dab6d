# Shared by the scripts beside it, which run in an empty folder with the built program in $PROGRAM.
export CONSENT_SOCKET=socket

consent() { "$PROGRAM" "$@"; }
fail() { echo "$*" >&2; exit 1; }

# eventually TEST...: waits up to twenty seconds for the test to pass.
eventually() {
  for _ in $(seq 400); do
    if "$@"; then return; fi
    sleep 0.05
  done
  fail "still not true: $*"
}

# exits CODE COMMAND...: checks the command's exit code.
exits() {
  expected=$1
  shift
  code=0
  "$@" > out 2> err || code=$?
  [ "$code" = "$expected" ] || fail "$*: exit code $code, not $expected: $(cat err)"
}

start_daemon() {
  : > log
  "$PROGRAM" serve --data data "$@" 2>> log &
  daemon=$!
  trap 'kill $daemon 2> /dev/null || true' EXIT
  eventually grep -q listening log
}

stop_daemon() {
  kill "$daemon"
  wait "$daemon"
}
