#!/bin/sh
# Builds the library into the Go package, and runs the Go tests against it.
set -e

stet build forecaster.stet --lib c -o go/forecaster/lib
cd go
go vet ./...
go test -race -count=1 ./...
