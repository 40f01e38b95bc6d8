import ./samples { at }

expect rounded(at(360.0, -1e-9).vector()).dec.to_fixed(1) == "0.0"
