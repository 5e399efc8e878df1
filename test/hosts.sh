#!/bin/sh
# Builds the library for Go, and runs the Go tests and README.md's example against it.
set -e

stet build --lib c quantity.stet -o go/quantity/lib
go -C go vet ./...
go -C go test -count=1 ./...

# Prints README.md's block of code in a language.
block() { sed -n '/^```'"$1"'$/,/^```$/p' README.md | sed '/^```/d'; }

work=$(mktemp -d)
trap 'rm -r "$work"' EXIT
ln -s "$PWD" "$work/quantity"
mkdir "$work/report"
block gomod > "$work/report/go.mod"
block go > "$work/report/main.go"
go -C "$work/report" run . > "$work/printed"
block text | diff - "$work/printed"
