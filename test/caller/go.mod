module caller

go 1.24

require basket v0.0.0

replace basket => ../../hosts/go
