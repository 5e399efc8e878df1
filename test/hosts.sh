#!/bin/sh
# Builds the library for Go, and runs the Go tests against it.
set -e

stet build --lib c quantity.stet -o go/quantity/lib
cd go
go vet ./...
go test -count=1 ./...
