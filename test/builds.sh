#!/bin/sh
# Checks that a caller gets the same answers however it's built. It runs in the package's folder.
set -e

# It works on a copy, since hosts.sh builds into hosts/go at the same time.
work=$(mktemp -d)
trap 'rm -rf "$work"' EXIT
tar -c --exclude hosts/go/lib hosts/go test/caller | tar -x -C "$work"
stet build --lib c basket.stet -o "$work/hosts/go/lib"

expect_answers() {
  go run "$@" . > got.txt
  diff answers.txt got.txt
}

cd "$work/test/caller"
expect_answers
expect_answers -race

# A vendored build has all that stet wrote, and does without the original.
go mod vendor
diff -r "$work/hosts/go/lib" vendor/basket/lib
mv "$work/hosts" "$work/away"
expect_answers
expect_answers -race
mv "$work/away" "$work/hosts"

# The race detector also checks each pointer that Go converts. The tests that call skipIfShort
# pass no other kind of value, and take minutes under it, so slow/race.sh has those.
cd "$work/hosts/go"
go test -race -count=1 -short ./...
