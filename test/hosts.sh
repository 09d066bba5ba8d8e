#!/bin/sh
# Builds the library for Go, and runs the Go tests. It runs in the package's folder.
set -e

stet build --lib c basket.stet -o hosts/go/lib
cd hosts/go
go vet ./...
export GOEXPERIMENT=cgocheck2
go test -count=1 -skip '^TestCrowd' ./...

# Go keeps a crowd's threads, and so many would slow the other tests down.
go test -count=1 -run '^TestCrowd' .
