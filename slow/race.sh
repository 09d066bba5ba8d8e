#!/bin/sh
# Runs all the Go tests under the race detector, which takes minutes. Run it in the package's folder.
set -e

stet build --lib c basket.stet -o hosts/go/lib
cd hosts/go
go test -race -count=1 -skip '^TestCrowd' ./...
go test -race -count=1 -run '^TestCrowd' .
