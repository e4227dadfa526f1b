# Checks on the built program, $PROGRAM, for the scripts to share. This has no #! line, so that it
# isn't run as one of them.

# Runs a command, saves what it prints in the files out and err, and checks its exit code.
expect_exit() {
  expected_code=$1
  shift
  code=0
  "$@" > out 2> err || code=$?
  if [ "$code" != "$expected_code" ]; then
    echo "$*: expected exit code $expected_code, but got $code: $(tail -c 300 err)"
    exit 1
  fi
}

expect_text() {
  grep -qF -- "$2" "$1" || { echo "expected '$2' in $1, but got: $(cat "$1")"; exit 1; }
}

# Runs a command that has to end with a message, and no report. If the runtime stopped the plan, it
# logs where, ahead of that message.
expect_stop() {
  message="cutlist: $1"
  shift
  expect_exit 2 "$@"
  if [ -s out ] || [ "$(tail -n 1 err)" != "$message" ]; then
    echo "$*: expected '$message' and no report, but got: $(tail -c 300 err)"
    exit 1
  fi
}

# The same, but the message has to be all that's printed.
expect_refusal() {
  expect_stop "$@"
  [ "$(cat err)" = "cutlist: $1" ] || { echo "expected only '$1', but got: $(head -c 300 err)"; exit 1; }
}
