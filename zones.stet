// A read-only store of DNS zones, for many domains whose records look alike.

pub module
