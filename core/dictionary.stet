// Strings that occur often are stored once, in a dictionary. There's one of heads and one of
// values. Everywhere else a string is a token, which starts with a number:
//
//   2n      it's string n of the dictionary
//   2n + 1  the string itself follows, and has n bytes
import ./corpus { Strings }
import ./interner { Id }
import ./packed { Packed }
import ./values
import ./wire { Reader, number_size, put_number }

pub const empty_token: u8 = 1

pub data Dictionary { strings: Packed }

// The token for each of a corpus's heads, or each of its values.
pub type Tokens { by_id: Packed }

// Every head that's repeated is numbered, so that it can be a template's.
pub fn of_heads(heads: Strings) -> (Dictionary, Tokens) { choose(heads, (_, _) => true) }

// A repeated value that's in the vault is numbered too, so those in a row are that domain's alone.
pub fn of_values(supplied: Strings) -> (Dictionary, Tokens) {
  choose(
    supplied,
    (string, saving) => saving > string.size + packed.bytes_per_item
      or values.place_in_vault(string) is not none,
  )
}

// Numbers the repeated strings that are worth it, with the commonest first since they get the
// shortest tokens. `is_worth` is given a string, and the bytes that its tokens would save in all.
fn choose(supplied: Strings, is_worth: fn([u8], Int) -> Bool) -> (Dictionary, Tokens) {
  var repeated = List<Id>()
  for id, count in supplied.counts {
    if count > 1 { repeated.push(Id(id)) }
  }

  repeated.sort_by_int(id => -supplied.counts[id])
  var strings = Packed.new()
  var codes = List.filled_by(supplied.counts.size, id => 2 * supplied.items.item(id).size + 1)
  for id in repeated {
    code = 2 * strings.count()
    string = supplied.items.item(id)
    saving = number_size(codes[id]) + string.size - number_size(code)
    if is_worth(string, saving * supplied.counts[id]) {
      codes[id] = code
      strings.push(string)
    }
  }

  var by_id = Packed.new(), token = List<u8>()
  for id, code in codes {
    token.clear()
    put_number(edit token, code)
    if code % 2 == 1 { token.extend(supplied.items.item(id)) }
    by_id.push(token)
  }

  (Dictionary { strings }, Tokens { by_id })
}

pub inline fn Tokens.size_of(self, id: Id) -> Size { @by_id.item(id).size }

pub inline fn Tokens.put(self, id: Id, edit out: List<u8>) { out.extend(@by_id.item(id)) }

// The string's number in the dictionary, if it's there.
pub fn Tokens.number_of(self, id: Id) -> Size? {
  var reader = Reader(@by_id.item(id))
  Token.read(edit reader).number()
}

pub data Token { code: Size, string: [u8] }

pub inline fn Token.read(edit reader: Reader) -> Token {
  code = reader.number()
  Token { code, string: reader.next_bytes((code % 2) * (code / 2)) }
}

pub inline fn Token.of_number(number: Size) -> Token { Token { code: 2 * number, string: [] } }

pub inline fn Token.number(self) -> Size? {
  if @code % 2 == 0 { @code / 2 } else { none }
}

pub inline fn Dictionary.string(self, token: Token) -> [u8] {
  if token.number() is some(number) { @strings.item(number) } else { token.string }
}
