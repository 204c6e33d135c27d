// Finds the records in a row, as tokens. rows.stet has the layout.
import ./dictionary { Token, first_term }
import ./domain_set { has_bit }
import ./owners { Wanted }
import ./packed { Packed }
import ./row_meaning { Terms, after_terms, edited, kept, listed_records }
import ./rows { line_size }
import ./wire { Reader }

part proofs/walking

// A record as it's kept.
pub data Kept { head: Token, value: Token }

pub spec fn Kept.terms(self, row: [u8]) -> Terms {
  Terms { head: @head.term(row), value: @value.term(row) }
}

pub inline fn Kept.read(edit tokens: Reader) -> Kept {
  claim result.terms(tokens.bytes) == row_meaning.first_record((old tokens).left())
  claim tokens.left() == row_meaning.after_record((old tokens).left())
  claim tokens.bytes == old tokens.bytes
  claim result.head.end <= tokens.bytes.size and result.value.end <= tokens.bytes.size

  head = Token.read(edit tokens)
  Kept { head, value: Token.read(edit tokens) }
}

// Which of a template's lines to read: all, those whose tags a name may have, or those with a bit.
pub type Wants = every_line | tagged(Wanted) | marked([u8])

// A bit for each of the 32 lines from `first`.
inline fn Wants.bits_from(self, first: Size, tags: [u8]) -> u32 {
  match self {
    :every_line => u32.max_value()
    :tagged(wanted) => wanted.matches(tags[first..])
    :marked(bits) => u32.wrap(bits.load_le64(first / 8) >> (first % 8))
  }
}

// Sets `found` to a row's records, in order, but skips the template's lines that aren't wanted.
pub inline fn walk(take row: Reader, definitions: Packed, wants: Wants, edit found: List<Kept>) {
  spec bytes = (old row).bytes
  spec whole = (old row).left()
  spec records = row_meaning.records_in(whole, row_meaning.template_lines(whole, definitions))
  spec wants_all = wants is :every_line

  // It finds only the row's own records, and all of them if no line is skipped.
  claim is_part_of(terms_of(found, bytes), records, wants_all)

  found.clear()
  code = row.number()
  if code == 0 { return add_listed(row, edit found) }

  var edits = if code % 2 == 0 { row.part() } else { Reader(row.bytes[..0]) }
  var lines = Lines(Reader(definitions.item((code - 1) / 2)), row), next: Size = 0
  spec filled = lines.filled()
  spec var passed: [Terms] = []
  loop {
    invariant lines.row.bytes == bytes
      and lines.filled() == filled
      and edits.bytes.is_prefix_of(bytes)
    invariant records == passed + edited(filled, edits.left(), next)
    invariant is_part_of(terms_of(found, bytes), passed, wants_all)

    is_last = edits.is_at_end()
    action = if is_last { 2 * max(lines.count - next, 0) } else { edits.number() }
    end = next + action / 2
    lines.add_wanted(next, end, wants, edit found)
    spec passed = passed + kept(filled, next, end)
    if is_last { break }

    if action % 2 == 0 {
      next = edits.number()
    } else {
      next = end
      added = Kept.read(edit edits)
      prove added.terms(edits.bytes) == added.terms(bytes)
      spec passed = passed + [added.terms(bytes)]
      found.push(added)
    }
  }
}

inline fn add_listed(take tokens: Reader, edit found: List<Kept>) {
  spec bytes = (old tokens).bytes
  spec all = terms_of(old found, bytes) + listed_records((old tokens).left())
  claim terms_of(found, bytes) == all

  while not tokens.is_at_end() {
    invariant tokens.bytes == bytes
      and terms_of(found, bytes) + listed_records(tokens.left()) == all

    found.push(Kept.read(edit tokens))
  }
}

// A template's lines, with one row's blanks. Those are only read as far as they're needed.
type Lines {
  count: Size,
  tags: [u8],
  lines: [u8],
  blanks: List<Token>,
  row: Reader,
  tokens: ProofOnly<List<u8>>,
}
  claim @lines.size == @count * line_size and @row.left() == after_terms(@tokens, @blanks.size)
  claim every blank, token in @blanks {
    token.term(@row.bytes) == first_term(after_terms(@tokens, blank))
  }

spec fn Lines.filled(self) -> [Terms] {
  range_list(0, @count)
    .map(number => row_meaning.filled_line(row_meaning.line_in(@lines, number), @tokens))
}

// `row` is at its first blank.
inline fn Lines.new(take definition: Reader, take row: Reader) -> Lines {
  claim result.filled()
    == row_meaning.filled(row_meaning.lines_in((old definition).left()), row.left())
  claim result.row.bytes == row.bytes

  count = definition.number()
  tags = definition.rest()
  lines = tags[count..][..count * line_size]
  spec tokens = row.left()
  Lines { count, tags, lines, blanks: [], row, tokens: proof_only(tokens) }
}

// Whether it has only read more blanks.
spec fn Lines.is_like(self, earlier: Lines) -> Bool {
  @count == earlier.count
    and @lines == earlier.lines
    and @tokens == earlier.tokens
    and @row.bytes == earlier.row.bytes
}

inline fn Lines.add_wanted(
  edit self,
  start: Size,
  end: Size,
  wants: Wants,
  edit found: List<Kept>,
) {
  spec wants_all = wants is :every_line
  spec filled = (old self).filled()
  claim @is_like(old self) and (old found).is_prefix_of(found)
  claim is_part_of(
    terms_of(found[old found.size..], @row.bytes),
    kept(filled, start, end),
    wants_all,
  )

  var first = start
  while first < end {
    invariant @is_like(old self)
      and (old found).is_prefix_of(found)
      and start <= first <= max(start, end)
    invariant is_part_of(
      terms_of(found[old found.size..], @row.bytes),
      kept(filled, start, first),
      wants_all,
    )

    count = min(end - first, 32)
    @add_chosen(first, count, wants.bits_from(first, @tags), edit found)
    prove kept(filled, start, first + count)
      == kept(filled, start, first) + kept(filled, first, first + count)
    first += count
  }
}

// `chosen` has a bit for each of the `count` lines from `first`.
inline fn Lines.add_chosen(
  edit self,
  first: Size,
  count: Size,
  chosen: u32,
  edit found: List<Kept>,
) {
  require count <= 32
  spec all = kept((old self).filled(), first, first + count)
  spec is_whole = chosen == u32.max_value()
  claim @is_like(old self) and (old found).is_prefix_of(found)
  claim is_part_of(terms_of(found[old found.size..], @row.bytes), all, is_whole)

  var left = u64(chosen) & ((u64(1) << count) - 1)
  while left != 0 {
    spec done = found.size - old found.size

    invariant every bit in 0..64 {
      if has_bit(left, bit) { bit < count }
    }

    invariant if is_whole {
      done <= count
        and (every bit in 0..64 { has_bit(left, bit) == (done <= bit < count) })
        and (every at in 0..done { found[old found.size + at].terms(@row.bytes) == all[at] })
    }

    proof domain_set.lowest_bit_is_cleared(left)
    one = @line(first + left.trailing_zeros())
    prove one.terms(@row.bytes) == all[left.trailing_zeros()]
    found.push(one)
    left &= left - 1
  }

  prove not has_bit(left, found.size - old found.size)
}

inline fn Lines.line(edit self, number: Size) -> Kept {
  claim @is_like(old self) and number < @count and result.terms(@row.bytes) == @filled()[number]

  head = Token.of_number(@lines.load_le32(number * line_size))
  slot = Size(@lines.load_le32(number * line_size + 4))
  if slot % 2 == 0 { return Kept { head, value: Token.of_number(slot / 2) } }

  @blanks.reserve(12 - @blanks.size)
  while @blanks.size <= slot / 2 { @blanks.push(Token.read(edit @row)) }

  Kept { head, value: @blanks[slot / 2] }
}
