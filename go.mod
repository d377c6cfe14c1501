module errdecode

go 1.23
