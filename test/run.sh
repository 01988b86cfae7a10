#!/bin/sh
# Runs the built program, $PROGRAM, against a real file server. It starts in an empty folder.
set -eu

mkdir -p site/products site/temperature
printf 'units: C bar\noven C 150 220\nfeed bar 1.5 4\n' > site/base.limits
printf 'oven C 160 200\n' > site/products/widget.limits
printf 'feed bar 1.5 3.5\n' > site/temperature/hot.limits

timeout 120 python3 -m http.server "$PORT" --bind 127.0.0.1 --directory site > server.log 2>&1 &
server=$!
trap 'kill $server' EXIT
export LIMITS_URL="$URL"

# This also waits for the server to start.
tries=0
until "$PROGRAM" widget hot > out 2> err; do
  tries=$((tries + 1))
  [ "$tries" -lt 50 ] || { cat err; exit 1; }
  sleep 0.2
done

printf 'set merged\nlimit oven C 160 200 product\nlimit feed bar 1.5 3.5 temperature\nend\n' > expected
grep -v '^revision ' out | diff expected -

code=0
"$PROGRAM" gadget hot > out 2> err || code=$?
[ "$code" = 3 ]
[ ! -s out ]
grep -q 'product layer: the server responded with status 404' err

# The files may be in a folder of the server, whose URL may end with a slash.
mkdir site/line-2
cp -R site/products site/temperature site/line-2
printf 'units: C bar\nfan C 1 2\n' > site/line-2/base.limits
for folder in line-2 line-2/; do
  LIMITS_URL="$URL/$folder" "$PROGRAM" widget hot > out
  grep -qx 'limit fan C 1 2 base' out
done

# A file in another encoding.
printf 'oven C 160 200\n# in \260C\n' > site/products/latin.limits
code=0
"$PROGRAM" latin hot > out 2> err || code=$?
[ "$code" = 1 ]
[ ! -s out ]
grep -qx "error: product line 2: the text isn't UTF-8" err

# README.md's example.
cp -R "$(dirname "$0")/../example" site/example
export LIMITS_URL="$URL/example"
"$PROGRAM" widget hot > out
cat > expected <<END
set merged
revision base DATE
revision product DATE
revision temperature DATE
limit oven.temp C 160 200 product
limit feed.pressure bar 1.5 4 base
limit coolant.temp C 2 12.5 temperature
end
END
sed 's/^\(revision [a-z]*\) .* GMT$/\1 DATE/' out | diff expected -

code=0
"$PROGRAM" gadget hot > out 2> err || code=$?
[ "$code" = 1 ]
[ ! -s out ]
echo 'error: oven.temp: low 210 (product line 1) is above high 190 (product line 1)' | diff - err
