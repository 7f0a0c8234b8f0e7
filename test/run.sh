#!/bin/bash
# Checks that what the built server has confirmed survives a kill, and that SIGTERM stops it.
# The test runner sets PROGRAM and PORT.
set -e
trap 'kill "$pid" 2> /dev/null || true' EXIT

export TOKENS=owner:owner-token-for-tests,workers:worker-token-for-tests

connect() { exec 3<> "/dev/tcp/127.0.0.1/$PORT"; }

start_server() {
  "$PROGRAM" --listen "127.0.0.1:$PORT" &
  pid=$!
  for _ in $(seq 100); do
    (connect) 2> /dev/null && break
    sleep 0.1
  done
  connect
  ask 'AUTH owner-token-for-tests' 'OK owner'
}

# Sends the request $1, and exits with an error unless the reply matches the pattern $2.
ask() {
  printf '%s\n' "$1" >&3
  read -r -t 10 reply <&3 || reply='no reply'
  [[ $reply == $2 ]] || { echo "$1 gave $reply"; exit 1; }
}

start_server
ask "SUBMIT film 100 $(($(date +%s) + 86400)) scene-1" OK
ask 'BUDGET 500' OK
ask 'WORK ann cheap 30 100' 'OK job=film ticket=*'
ticket=${reply#*ticket=}
ticket=${ticket%% *}
ask "CHECKPOINT $ticket 40 frame-40" 'OK continue'

kill -9 "$pid"
wait "$pid" 2> /dev/null || true
start_server
ask "HEARTBEAT $ticket" 'OK continue'
ask 'WORK ann cheap 30 100' 'OK job=film * done=40 * data=frame-40'
ask "HEARTBEAT $ticket" 'ERR ended'

kill "$pid"
wait "$pid"
