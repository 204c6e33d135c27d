part of pattern

pub proof fn unmarked_is_kept(text: [u8], spelling: [u8]) {
  claim text.has(mark) or expanded(text, spelling) == text
}

// A match that ends at `rest` becomes a mark, and the `run` bytes after it are moved down.
proof fn cut_goes_on(
  text: [u8],
  before: [u8],
  bytes: [u8],
  start: Int,
  done: Int,
  rest: Int,
  run: Int,
  spelling: [u8],
) {
  require spelling.size > 0, is_cut(text, before, start, done, rest - spelling.size, spelling)
  require appears_at(text, spelling, rest - spelling.size), 0 <= run, rest + run <= text.size
  require bytes == before[..done] + [mark] + before[rest..rest + run] + before[done + 1 + run..]
  claim is_cut(text, bytes, start, done + 1 + run, rest + run, spelling)

  spec moved = text[rest..rest + run]
  unmarked_is_kept(moved, spelling)
  prove bytes[start..done + 1 + run] == before[start..done] + [mark] + moved
}
