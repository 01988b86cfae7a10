#!/bin/sh
# Runs the built program, $PROGRAM, against a real file server. It starts in an empty folder.
set -eu

mkdir -p site/products site/temperature
printf 'units: C bar\noven C 150 220\nfeed bar 1.5 4\n' > site/base.limits
printf 'oven C 160 200\n' > site/products/widget.limits
printf 'feed bar 1.5 3.5\n' > site/temperature/hot.limits

timeout 120 python3 -m http.server "$PORT" --bind 127.0.0.1 --directory site > server.log 2>&1 &
server=$!
trap 'kill $server' EXIT
export LIMITS_URL="$URL"

# This also waits for the server to start.
tries=0
until "$PROGRAM" widget hot > out 2> err; do
  tries=$((tries + 1))
  [ "$tries" -lt 50 ] || { cat err; exit 1; }
  sleep 0.2
done

printf 'set merged\nlimit oven C 160 200 product\nlimit feed bar 1.5 3.5 temperature\nend\n' > expected
grep -v '^revision ' out | diff expected -

code=0
"$PROGRAM" gadget hot > out 2> err || code=$?
[ "$code" = 3 ]
[ ! -s out ]
grep -q 'product layer: the server responded with status 404' err
