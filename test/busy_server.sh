#!/bin/sh
# Runs each command on a tenth of a busy server's trace. The checksums are of what the first, plain
# version of the program printed.
set -eu

awk -v objects=1000000 -f "$(dirname "$0")/busy_server.awk" > trace

expect_sum() {
  expected=$1
  shift
  timeout 60 "$PROGRAM" "$@" > out
  [ "$(cksum < out)" = "$expected" ] || { echo "$*: got $(head -n 30 out)"; exit 1; }
}

expect_sum '4060355743 912' report trace --heap 64M --fixed-cost 100000
expect_sum '3548256443 628' report trace --heap 64M --fixed-cost 100000 --rule growth:30
expect_sum '3403759822 27721631' live trace
expect_sum '3403759822 27721631' live - < trace
cat trace | expect_sum '3403759822 27721631' live -

expect_sum '2051756745 164' schedule trace --heap 64M --fixed-cost 100000
replayed=$("$PROGRAM" replay trace out --heap 64M --fixed-cost 100000)
[ "$replayed" = 'total 9850304 for 2 collections' ] || { echo "replay: got $replayed"; exit 1; }
