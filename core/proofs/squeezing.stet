part of squeezing

spec fn pair_bytes(plain: [u8], decoded: [u8]) -> [u8] {
  wire.string_bytes(plain) + wire.string_bytes(decoded)
}

// Whether some runs end after their base64, so that more can follow them.
spec fn has_whole_pairs(runs: [u8]) -> Bool {
  decreases runs.size

  if runs.is_empty() { return true }
  second = after_string(runs)
  runs == pair_bytes(first_string(runs), first_string(second)) + after_string(second)
    and has_whole_pairs(after_string(second))
}

proof fn pair_reads_back(plain: [u8], decoded: [u8], rest: [u8]) {
  spec runs = pair_bytes(plain, decoded) + rest
  claim restored_runs(runs) == plain + base64_of(decoded) + restored_runs(rest)
  claim has_whole_pairs(runs) == has_whole_pairs(rest)

  wire.string_reads_back(plain, wire.string_bytes(decoded) + rest)
  wire.string_reads_back(decoded, rest)
}

proof fn pairs_add_up(runs: [u8], more: [u8]) {
  require has_whole_pairs(runs)
  decreases runs.size
  claim restored_runs(runs + more) == restored_runs(runs) + restored_runs(more)
  claim has_whole_pairs(runs + more) == has_whole_pairs(more)

  if not runs.is_empty() {
    spec plain = first_string(runs)
    spec decoded = first_string(after_string(runs))
    spec rest = after_string(after_string(runs))
    pair_reads_back(plain, decoded, rest + more)
    pairs_add_up(rest, more)
  }
}

proof fn fields_read_back(squeezed: [u8], base: Int, start: Int, end: Int, runs: [u8]) {
  require base >= 0, start >= 0, end >= 0
  require squeezed
    == wire.number_bytes(base) + wire.number_bytes(start) + wire.number_bytes(end) + runs

  spec fields = after_number(squeezed)
  claim first_number(squeezed) == base and first_number(fields) == start
  claim first_number(after_number(fields)) == end and after_number(after_number(fields)) == runs

  spec last = wire.number_bytes(end) + runs
  wire.number_reads_back(base, wire.number_bytes(start) + last)
  wire.number_reads_back(start, last)
  wire.number_reads_back(end, runs)
}
