#!/bin/sh
# Sends a file through the built relay with the example client, as README.md does.
set -e

meet() { python3 "$(dirname "$0")/../examples/meet.py" "127.0.0.1:$PORT" "$@"; }

# Waits up to 30 seconds for a line that begins with the word, and prints the rest of it.
after_word() {
  for _ in $(seq 300); do
    if grep -qs "^$1 " "$2"; then sed -n "s/^$1 //p" "$2"; return; fi
    sleep 0.1
  done
  echo "$2 has no $1 line" >&2
  return 1
}

"$PROGRAM" --listen "127.0.0.1:$PORT" > relay.out &
relay=$!
trap 'kill $relay' EXIT
after_word listening relay.out

head -c 3000000 /dev/urandom > sent
meet open < sent > answer 2> opener.out &
opener=$!
code=$(after_word code opener.out)
echo thanks | meet join "$code" > received
wait $opener
cmp sent received
test "$(cat answer)" = thanks

ticket=$(after_word joined opener.out)
test "$(meet counts "$ticket" 2>&1)" = "counts opener 3000000 finished joiner 7 finished"
if meet join "$code" < /dev/null; then exit 1; fi

trap - EXIT
kill $relay
wait $relay
