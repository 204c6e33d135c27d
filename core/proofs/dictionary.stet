part of dictionary

pub spec fn is_valid(term: Term) -> Bool { term is not :numbered(number) or number >= 0 }

// A token reads back, whatever follows it.
pub proof fn term_reads_back(term: Term, rest: [u8]) {
  require is_valid(term)
  claim first_term(token_bytes(term) + rest) == term
    and after_term(token_bytes(term) + rest) == rest

  if term is :numbered(number) { wire.number_reads_back(2 * number, rest) }
  if term is :spelled(string) { wire.number_reads_back(2 * string.size + 1, string + rest) }
}

// Whether the bytes are one whole token.
spec fn is_token(bytes: [u8]) -> Bool { bytes == token_bytes(first_term(bytes)) }

spec fn kept_token(words: [u64], long: [List<u8>], id: Int) -> [u8] {
  word = words.get(id) else return []
  token_in(word, long.get(id / batch_size) else [])
}

// The token that a word stands for, given its batch's long tokens.
spec fn token_in(word: u64, long: [u8]) -> [u8] {
  if word & 7 == 0 { long_token_in(word, long) } else { (word >> 8).le_bytes()[..Int(word & 7)] }
}

spec fn long_token_in(word: u64, long: [u8]) -> [u8] {
  wire.first_string(long[min(Int(word >> 8), long.size)..])
}

// Whether all of a word's token has been written, so that more can follow it.
spec fn is_settled(word: u64, long: [u8]) -> Bool {
  word & 7 != 0 or appears_at(long, wire.string_bytes(long_token_in(word, long)), Int(word >> 8))
}

proof fn settled_token_is_kept(word: u64, long: [u8], longer: [u8]) {
  require is_settled(word, long), long.is_prefix_of(longer)
  claim is_settled(word, longer) and token_in(word, longer) == token_in(word, long)

  if word & 7 == 0 {
    spec start = Int(word >> 8)
    spec written = wire.string_bytes(long_token_in(word, long))
    wire.string_reads_back(long_token_in(word, long), longer[start + written.size..])
  }
}

proof fn short_word_reads_back(bytes: u64, size: Int) {
  require 0 < size < 8
  claim ((bytes <<% 8) | u64(size)) & 7 == size
  claim if bytes < 1 << 56 { ((bytes <<% 8) | u64(size)) >> 8 == bytes }
}

spec fn is_numbering(numbers: [u32?], strings: Packed, supplied: Packed) -> Bool {
  every id, number in numbers {
    if number is some(known) {
      known < strings.count() and strings.at(known) == supplied.at(id)
    }
  }
}

// Whether the term is the string's number, or if it has none, the string itself.
spec fn is_written(term: Term, number: u32?, string: [u8], squeezer: read Squeezer?) -> Bool {
  if number is some(known) { return term == :numbered(known) }
  term is :spelled(own)
    and if squeezer is some(taught) {
      values.is_shortened(own, string, taught.bases)
    } else {
      own == string
    }
}

spec fn is_token_for(token: [u8], number: u32?, string: [u8], squeezer: read Squeezer?) -> Bool {
  is_token(token) and is_written(first_term(token), number, string, squeezer)
}
