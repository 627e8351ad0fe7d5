# Contract Terms Kept Straight

A TCP server that annotates a streaming contract's defined terms and clause references.
