#!/bin/sh
# Builds the library for Go, and runs the Go tests. It runs in the package's folder.
set -eu

stet build rivertrips.stet --lib c -o go/lib
cd go
go vet ./...
go test -race -count=1 ./...
go run ./cmd/lodge -book | grep -qx 'Booked party 100 on trip 11.'
