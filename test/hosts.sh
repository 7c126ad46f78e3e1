#!/bin/sh
# Builds the library for Go, and runs the Go tests. It runs in the package's folder.
set -eu

stet build rivertrips.stet --lib c -o go/lib
cd go
go vet ./...
go test -race -count=1 ./...
go run ./cmd/lodge -book | grep -qx 'Booked party 100 on trip 11.'

# The README's example, as a module of its own that vendors the package.
package=$PWD
caller=$(mktemp -d)
trap 'rm -rf "$caller"' EXIT
cd "$caller"
sed -n '/^```go$/,/^```$/{/^```/!p;}' "$package/../README.md" >main.go
go mod init caller
go mod edit -require rivertrips@v0.0.0 -replace "rivertrips=$package"
go mod vendor
go run . | grep -qx 'at the airstrip at 07:57'
