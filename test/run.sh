#!/bin/sh
# Tests the output and exit codes of the built program, $PROGRAM. It runs in an empty folder.
set -eu

# Runs a command, saves what it prints in the files out and err, and checks its exit code.
expect_exit() {
  expected_code=$1
  shift
  code=0
  "$@" > out 2> err || code=$?
  if [ "$code" != "$expected_code" ]; then
    echo "$*: expected exit code $expected_code, but got $code: $(cat err)"
    exit 1
  fi
}

expect_text() {
  grep -qF -- "$2" "$1" || { echo "expected '$2' in $1, but got: $(cat "$1")"; exit 1; }
}

printf 'room a, b\nstart a\nfinish b\n' > map
expect_exit 1 "$PROGRAM" map
expect_text out 'No route exists'

echo 'passage a -> b 1:02.5' >> map
expect_exit 0 "$PROGRAM" - < map
expect_text out 'Fastest route'
expect_text out '1:02.500  go to b'

expect_exit 4 "$PROGRAM" map --budget 1
expect_text out 'No route found before the budget ran out'

if [ -w /dev/full ]; then
  expect_exit 3 sh -c '"$PROGRAM" map > /dev/full'
fi

# The map can't be saved over by any name.
cp map map.before
ln -s map soft
ln map hard
for name in map ./map "$PWD/map" soft hard; do
  expect_exit 2 "$PROGRAM" map --save "$name"
  expect_text err 'would replace the map'
  expect_exit 2 "$PROGRAM" - --save "$name" < map
  expect_text err 'would replace the map'
done
cmp map map.before

# Nor can it be when standard input doesn't say which file it is.
{ echo '# A title'; cat map; } > titled
cp titled titled.before
for command in '{ read -r title; "$PROGRAM" - --save titled; } < titled' \
  '"$PROGRAM" - --save titled <> titled' 'cat titled | "$PROGRAM" - --save titled'; do
  expect_exit 2 sh -c "$command"
  expect_text err 'would replace'
  cmp /dev/null out
  cmp titled titled.before
done

# A route is saved however the map comes, and through a link.
ln -s route link
for command in '"$PROGRAM" map' '"$PROGRAM" - < map' 'cat map | "$PROGRAM" -'; do
  echo 'go to old' > route
  expect_exit 0 sh -c "$command --save link"
  echo 'go to b' | cmp - route
done
expect_exit 0 "$PROGRAM" map --route - --save route < route
expect_text out 'The planned route is yours.'

expect_exit 0 "$PROGRAM" map --save /dev/null

ln -s loop loop
mkfifo pipe
for name in . missing/route map/route loop pipe; do
  expect_exit 3 "$PROGRAM" map --save "$name"
  expect_text out 'Fastest route'
  expect_text err "the route wasn't saved"
done

expect_exit 2 "$PROGRAM" missing
expect_text err 'no such file or folder'

expect_exit 0 "$PROGRAM" --help
expect_text out usage
