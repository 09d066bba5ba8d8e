#!/bin/sh
# Checks that a caller gets the same answers however it's built, and that README.md's example runs as
# shown. It runs in the package's folder.
set -e

# It works on a copy, since hosts.sh builds into hosts/go at the same time.
top=$(mktemp -d)
trap 'rm -rf "$top"' EXIT
work=$top/basket
mkdir "$work"
tar -c --exclude hosts/go/lib README.md hosts/go test/caller | tar -x -C "$work"
stet build --lib c basket.stet -o "$work/hosts/go/lib"

expect_answers() {
  go run "$@" . > got.txt
  diff answers.txt got.txt
}

# Prints README.md's one fenced block in this language.
readme_block() {
  sed -n '/^```'"$1"'$/,/^```$/p' "$work/README.md" | sed '1d;$d'
}

cd "$work"
eval "$(readme_block sh)"
readme_block go > main.go
readme_block text > answers.txt
expect_answers

cd "$work/test/caller"
expect_answers
expect_answers -race

# A vendored build has all that stet wrote, and does without the original.
go mod vendor
diff -r "$work/hosts/go/lib" vendor/basket/lib
mv "$work/hosts" "$work/away"
expect_answers
expect_answers -race
mv "$work/away" "$work/hosts"

# The race detector also checks each pointer that Go converts. The tests that call skipIfShort
# pass no other kind of value, and take minutes under it, so slow/race.sh has those.
cd "$work/hosts/go"
go test -race -count=1 -short ./...
