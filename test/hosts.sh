#!/bin/sh
# Builds the Go package, and runs the Go caller and its tests. It runs in the project's folder.
set -eu

stet build --lib go placements.stet -o dist/go
cd hosts/go
go vet .
go test -count=1 .
go run . | grep -q '^Dear Ada, you have a place at Rye Street Bakery'
go run . | grep -q '^Dear Finn, you have a place at Spoke & Chain'
go run . | grep -q "^Dear Gus, we're sorry that we couldn't place you"
