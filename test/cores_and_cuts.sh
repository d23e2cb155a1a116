#!/bin/sh
# The output, the message and the exit code mustn't depend on the number of cores, on where the trace
# is cut into pieces, or on whether it comes from a file or a pipe.
set -eu

# It has about 60 pieces, and enough points for the later stages to use every core too.
awk -v objects=140000 -f "$(dirname "$0")/busy_server.awk" > good

# The second mistake is found as its piece is scanned, and the first only once the others are in.
awk 'NR == 200000 { print "drop 0x1" } NR == 215000 { print "free" } { print }' good > bad

"$PROGRAM" advise good --heap 3M --fixed-cost 1000 > hints
grep -qv '^#' hints

# A comment of another length moves every cut, and no line number.
shifted() { printf "#%$1s\n" ''; cat "$2"; }

answer() {
  code=0
  if [ "$source" = pipe ]; then
    cat "$trace" 2> /dev/null | timeout 60 "$PROGRAM" "$@" 2>&1 || code=$?
  else
    timeout 60 "$PROGRAM" "$@" < "$trace" 2>&1 || code=$?
  fi
  echo "exit code $code"
}

answers() {
  export STET_CORES="$1"
  source=$2
  shifted "$3" good > good.shifted
  shifted "$3" bad > bad.shifted

  trace=good.shifted
  answer live -
  answer schedule - --heap 3M --fixed-cost 1000
  answer report - --heap 3M --fixed-cost 1000 --rule occupancy:90 --top 3000
  answer advise - --heap 3M --fixed-cost 1000
  answer report - --heap 3M --fixed-cost 1000 --hints hints
  answer schedule - --heap 1M
  trace=bad.shifted
  answer live -
}

answers 1 file 1 > expected
codes=$(sed -n 's/^exit code //p' expected | tr -d '\n')
[ "$codes" = 0000012 ] || { echo "the exit codes were $codes"; grep '^moments' expected; exit 1; }
grep -qF ':200001: object 1 was never allocated' expected

for way in '2 file 2' '3 file 77' '4 file 131072' '8 file 262143' '1 pipe 1000' '4 pipe 300000'; do
  answers $way > got
  cmp -s expected got || { echo "with $way: $(diff expected got | head)"; exit 1; }
done
