module example/letters

go 1.24

require stet/placements v0.0.0

replace stet/placements => ../../dist/go
