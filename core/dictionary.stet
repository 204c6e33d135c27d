// Strings that occur often are stored once, in a dictionary. There's one of heads and one of
// values. Everywhere else a string is a token, which starts with a number:
//
//   2n      it's string n of the dictionary
//   2n + 1  the string itself follows, and has n bytes
import parallel
import ./corpus { Strings }
import ./interner { Id }
import ./packed { Packed }
import ./squeezing { Squeezer }
import ./values
import ./wire {
  Reader, after_number, first_number, number_bytes, number_size, put_number, put_string,
}

part proofs/dictionary

pub const empty_token: u8 = 1

// What a token says.
pub spec type Term = numbered(Int) | spelled([u8])

pub spec fn token_bytes(term: Term) -> [u8] {
  claim result.size >= 1

  match term {
    :numbered(number) => number_bytes(2 * number)
    :spelled(string) => number_bytes(2 * string.size + 1) + string
  }
}

// The token that some bytes start with, and what comes after it.
pub spec fn first_term(bytes: [u8]) -> Term {
  claim is_valid(result)

  (code, rest) = (first_number(bytes), after_number(bytes))
  if code % 2 == 0 { :numbered(code / 2) } else { :spelled(rest[..min(code / 2, rest.size)]) }
}

pub spec fn after_term(bytes: [u8]) -> [u8] {
  claim bytes.is_empty() or result.size < bytes.size

  (code, rest) = (first_number(bytes), after_number(bytes))
  if code % 2 == 0 { rest } else { rest[min(code / 2, rest.size)..] }
}

pub data Dictionary { strings: Packed }

pub spec fn Dictionary.meaning(self, term: Term) -> [u8] {
  match term {
    :numbered(number) => @strings.at(number)
    :spelled(string) => string
  }
}

// The token for each of a corpus's heads, or each of its values.
//
// Each id has a word, with its token's size in the low byte. If the token is short, the rest of the
// word has its bytes. Otherwise the low byte is 0, and the rest says where it is in `long`.
pub type Tokens { words: List<u64>, long: List<List<u8>> }
  claim every id in 0..@words.size { is_token(kept_token(@words, @long, id)) }

pub spec fn Tokens.count(self) -> Int { @words.size }

pub spec fn Tokens.term(self, id: Int) -> Term {
  claim is_valid(result)

  if 0 <= id < @count() { first_term(kept_token(@words, @long, id)) } else { :spelled([]) }
}

// How many strings' tokens are written by one pass of a parallel loop.
pub const batch_size = 1 << 14

// How many values the squeezer is shown.
const lesson_count = 1024

// Every head that's repeated is numbered, so that it can be a template's.
pub fn of_heads(supplied: Strings) -> (Dictionary, Tokens) {
  // Each token stands for its head.
  claim every id: Id { result.0.meaning(result.1.term(id)) == supplied.items.at(id) }

  (strings, numbers) = choose(supplied, (_, _) => true)
  (strings, write(supplied, numbers, none))
}

// A repeated value that's in the vault is numbered too, so those in a row are that domain's alone.
// The values that aren't numbered are squeezed.
pub fn of_values(supplied: Strings, edit squeezer: Squeezer) -> (Dictionary, Tokens) {
  // Each token stands for its value, as it was or squeezed.
  claim every id: Id {
    values.is_shortened(result.0.meaning(result.1.term(id)), supplied.items.at(id), squeezer.bases)
  }

  claim squeezer.bases.extends(old squeezer.bases)

  (strings, numbers) = choose(supplied, (value, saving) => {
    saving > value.size + packed.bytes_per_item or values.place_in_vault(value) is not none
  })

  count = min(numbers.size, lesson_count)
  for lesson in 0..count {
    id = lesson * numbers.size / count
    value = supplied.items.item(id)
    if numbers[id] is none and values.may_squeeze(value) { squeezer.learn(value) }
  }

  (strings, write(supplied, numbers, squeezer))
}

// Numbers the repeated strings that are worth it, with the commonest first since they get the
// shortest tokens. `is_worth` is given a string, and the bytes that its tokens would save in all.
fn choose(supplied: Strings, is_worth: fn([u8], Int) -> Bool) -> (Dictionary, List<u32?>) {
  claim result.1.size == supplied.items.count()
    and is_numbering(result.1, result.0.strings, supplied.items)

  var repeated = List<Id>()
  for id, count in supplied.counts {
    if count > 1 { repeated.push(Id(id)) }
  }

  repeated.sort_by_int(id => -supplied.counts[id])
  var strings = Packed.new(), numbers = List<u32?>.filled(supplied.items.count(), none)
  for id in repeated {
    string = supplied.items.item(id)
    saving = number_size(2 * string.size + 1) + string.size - number_size(2 * strings.count())
    if is_worth(string, saving * supplied.counts[id]) {
      numbers[id] = u32(strings.count())
      strings.push(string)
    }
  }

  (Dictionary { strings }, numbers)
}

// A string that has no number is squeezed, if there's a squeezer.
inline fn write(supplied: Strings, numbers: [u32?], squeezer: read Squeezer?) -> Tokens {
  claim result.count() == numbers.size
  claim every id, number in numbers {
    is_written(result.term(id), number, supplied.items.at(id), squeezer)
  }

  var words = List.filled(numbers.size, u64(0))
  var long = List.filled(numbers.size.ceil_div(batch_size), List<u8>())
  parallel.each_index(long.size, batch => {
    invariant every id in 0..min(batch * batch_size, numbers.size) {
      is_token_for(kept_token(words, long, id), numbers[id], supplied.items.at(id), squeezer)
    }

    long[batch] = write_batch(
      supplied,
      numbers,
      squeezer,
      batch * batch_size,
      edit words.chunk_up_to(batch, batch_size),
    )
  })

  Tokens { words, long }
}

// Fills in the words for the ids from `first` on, and returns their long tokens.
inline fn write_batch(
  supplied: Strings,
  numbers: [u32?],
  squeezer: read Squeezer?,
  first: Size,
  edit words: [u64],
) -> List<u8> {
  claim every at, word in words {
    first + at < numbers.size
      and is_token_for(
        token_in(word, result),
        numbers[first + at],
        supplied.items.at(first + at),
        squeezer,
      )
  }

  var long = List<u8>(), token = List<u8>(), kept = List<u8>()
  for at in 0..words.size {
    write_token(
      numbers[first + at],
      supplied.items.item(first + at),
      squeezer,
      edit kept,
      edit token,
    )
    spec before = long
    words[at] = word_for(token, edit long)
    prove every done in 0..at {
      is_settled(words[done], long) and token_in(words[done], long) == token_in(words[done], before)
    } by {
      settled_token_is_kept(words[done], before, long)
    }
  }

  long
}

// Sets `token` to a string's. `kept` is scratch space.
inline fn write_token(
  number: u32?,
  string: [u8],
  squeezer: read Squeezer?,
  edit kept: List<u8>,
  edit token: List<u8>,
) {
  claim is_token_for(token, number, string, squeezer)

  token.clear()
  if number is some(known) {
    put_number(edit token, 2 * Int(known))
    return
  }

  own = if squeezer is some(taught) {
    values.shorten(string, taught, edit kept)
    kept[..]
  } else {
    string
  }

  put_number(edit token, 2 * own.size + 1)
  token.extend(own)
  proof term_reads_back(:spelled(own), [])
}

inline fn word_for(token: [u8], edit long: List<u8>) -> u64 {
  proved require not token.is_empty()
  claim (old long).is_prefix_of(long)
    and is_settled(result, long)
    and token_in(result, long) == token

  if token.size < 8 {
    proof short_word_reads_back(token.load_le64_padded(), token.size)
    return (token.load_le64_padded() << 8) | u64(token.size)
  }

  word = u64(long.size) << 8
  put_string(edit long, token)
  proof wire.string_reads_back(token, [])
  word
}

fn Tokens.long_token(self, id: Id) -> [u8] {
  claim id < @count() and result == long_token_in(@words[id], @long.get(id / batch_size) else [])

  var reader = Reader(@long[id / batch_size], Size(@words[id] >> 8))
  reader.string()
}

pub inline fn Tokens.size_of(self, id: Id) -> Size {
  claim result == token_bytes(@term(id)).size

  size = Size(@words[id] & 7)
  if size == 0 { @long_token(id).size } else { size }
}

pub inline fn Tokens.put(self, id: Id, edit out: List<u8>) {
  claim id < @count() and out == old out + token_bytes(@term(id))

  size = Size(@words[id] & 7)
  if size == 0 { return out.extend(@long_token(id)) }
  end = out.size + size
  out.put_le64(@words[id] >> 8)
  out.truncate(end)
}

// The string's number in the dictionary, if it's there.
pub fn Tokens.number_of(self, id: Id) -> Size? {
  claim if result is some(number) { id < @count() and @term(id) == :numbered(number) }

  var token = List<u8>()
  @put(id, edit token)
  var reader = Reader(token)
  Token.read(edit reader).number()
}

// A token that's been read. If it has its own string, that ends at `end` in the row.
pub data Token { code: Size, end: Int }

pub spec fn Token.term(self, row: [u8]) -> Term {
  if @code % 2 == 0 { return :numbered(@code / 2) }
  :spelled(if @code / 2 <= @end <= row.size { row[@end - @code / 2..@end] } else { [] })
}

pub inline fn Token.read(edit row: Reader) -> Token {
  claim result.term(row.bytes) == first_term((old row).left())
    and row.left() == after_term((old row).left())
  claim row.bytes == old row.bytes and result.end <= row.bytes.size

  code = row.mixed_number()
  _ = row.next_bytes((code & 1) * (code >> 1))
  Token { code, end: row.at }
}

pub inline fn Token.of_number(number: Size) -> Token { Token { code: 2 * number, end: 0 } }

pub inline fn Token.number(self) -> Size? {
  if @code % 2 == 0 { @code / 2 } else { none }
}

pub inline fn Dictionary.string(self, token: Token, row: [u8]) -> [u8] {
  claim result == @meaning(token.term(row))

  if token.number() is some(number) {
    @strings.item(number)
  } else {
    row[token.end - token.code / 2..token.end]
  }
}
