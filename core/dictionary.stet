// Strings that occur often are stored once, in a dictionary. There's one of heads and one of
// values. Everywhere else a string is a token, which starts with a number:
//
//   2n      it's string n of the dictionary
//   2n + 1  the string itself follows, and has n bytes
import parallel
import ./corpus { Strings }
import ./interner { Id }
import ./packed { Packed }
import ./squeezing { Squeezer }
import ./values
import ./wire { Reader, number_size, put_number, put_string }

pub const empty_token: u8 = 1

pub data Dictionary { strings: Packed }

// The token for each of a corpus's heads, or each of its values.
//
// Each id has a word, with its token's size in the low byte. If the token is short, the rest of the
// word has its bytes. Otherwise the low byte is 0, and the rest says where it is in `long`.
pub type Tokens { words: List<u64>, long: List<List<u8>> }

// How many strings' tokens are written by one pass of a parallel loop.
pub const batch_size = 1 << 14

// How many values the squeezer is shown.
const lesson_count = 1024

// Every head that's repeated is numbered, so that it can be a template's.
pub fn of_heads(supplied: Strings) -> (Dictionary, Tokens) {
  (strings, numbers) = choose(supplied, (_, _) => true)
  tokens = write(supplied, numbers, (head, edit out) => {
    out.clear()
    out.extend(head)
  })

  (strings, tokens)
}

// A repeated value that's in the vault is numbered too, so those in a row are that domain's alone.
// The values that aren't numbered are squeezed.
pub fn of_values(supplied: Strings, edit squeezer: Squeezer) -> (Dictionary, Tokens) {
  (strings, numbers) = choose(supplied, (value, saving) => {
    saving > value.size + packed.bytes_per_item or values.place_in_vault(value) is not none
  })

  count = min(numbers.size, lesson_count)
  for lesson in 0..count {
    id = lesson * numbers.size / count
    value = supplied.items.item(id)
    if numbers[id] is none and values.may_squeeze(value) { squeezer.learn(value) }
  }

  (
    strings,
    write(supplied, numbers, (value, edit out) => values.shorten(value, squeezer, edit out)),
  )
}

// Numbers the repeated strings that are worth it, with the commonest first since they get the
// shortest tokens. `is_worth` is given a string, and the bytes that its tokens would save in all.
fn choose(supplied: Strings, is_worth: fn([u8], Int) -> Bool) -> (Dictionary, List<u32?>) {
  var repeated = List<Id>()
  for id, count in supplied.counts {
    if count > 1 { repeated.push(Id(id)) }
  }

  repeated.sort_by_int(id => -supplied.counts[id])
  var strings = Packed.new(), numbers = List<u32?>.filled(supplied.counts.size, none)
  for id in repeated {
    string = supplied.items.item(id)
    saving = number_size(2 * string.size + 1) + string.size - number_size(2 * strings.count())
    if is_worth(string, saving * supplied.counts[id]) {
      numbers[id] = u32(strings.count())
      strings.push(string)
    }
  }

  (Dictionary { strings }, numbers)
}

// `keep` sets a list to the form in which a string that has no number is kept.
inline fn write(supplied: Strings, numbers: [u32?], keep: pure fn([u8], edit List<u8>)) -> Tokens {
  var words = List.filled(numbers.size, u64(0))
  var long = List.filled(numbers.size.ceil_div(batch_size), List<u8>())
  parallel.each_index(long.size, batch => {
    var strings = List<u8>(), token = List<u8>(), kept = List<u8>()
    for at, edit word in words.chunk_up_to(batch, batch_size) {
      id = batch * batch_size + at
      token.clear()
      if numbers[id] is some(number) {
        put_number(edit token, 2 * Int(number))
      } else {
        keep(supplied.items.item(id), edit kept)
        put_number(edit token, 2 * kept.size + 1)
        token.extend(kept)
      }

      if token.size < 8 {
        word = (token.load_le64_padded() << 8) | u64(token.size)
      } else {
        word = u64(strings.size) << 8
        put_string(edit strings, token)
      }
    }

    long[batch] = strings
  })

  Tokens { words, long }
}

fn Tokens.long_token(self, id: Id) -> [u8] {
  var reader = Reader(@long[id / batch_size], Int(@words[id] >> 8))
  reader.string()
}

pub inline fn Tokens.size_of(self, id: Id) -> Size {
  size = Size(@words[id] & 7)
  if size == 0 { @long_token(id).size } else { size }
}

pub inline fn Tokens.put(self, id: Id, edit out: List<u8>) {
  claim out.size == old out.size + @size_of(id)

  size = Size(@words[id] & 7)
  if size == 0 { return out.extend(@long_token(id)) }
  end = out.size + size
  out.put_le64(@words[id] >> 8)
  out.truncate(end)
}

// The string's number in the dictionary, if it's there.
pub fn Tokens.number_of(self, id: Id) -> Size? {
  var token = List<u8>()
  @put(id, edit token)
  var reader = Reader(token)
  Token.read(edit reader).number()
}

// A token that's been read. If it has its own string, that ends at `end` in the row.
pub data Token { code: Size, end: Int }

pub inline fn Token.read(edit row: Reader) -> Token {
  code = row.mixed_number()
  row.skip((code & 1) * (code >> 1))
  Token { code, end: row.at }
}

pub inline fn Token.of_number(number: Size) -> Token { Token { code: 2 * number, end: 0 } }

pub inline fn Token.number(self) -> Size? {
  if @code % 2 == 0 { @code / 2 } else { none }
}

pub inline fn Dictionary.string(self, token: Token, row: [u8]) -> [u8] {
  if token.number() is some(number) {
    @strings.item(number)
  } else {
    row[token.end - token.code / 2..token.end]
  }
}
