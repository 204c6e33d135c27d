// Strings that occur often are stored once, in the dictionary. Everywhere else a string is a token,
// which starts with a number:
//
//   2n + 1  the string itself follows, and has n bytes
//   2n + 2  it's string n of the dictionary
import ./corpus { Corpus, Parts, StringId }
import ./packed { Packed }
import ./wire { Reader, number_size, put_number, string_size }

pub const empty_token: u8 = 1

pub data Dictionary { strings: Packed }

// The token for each string of a corpus.
pub type Tokens { by_id: Packed }

// Numbers the strings that are worth it, with the commonest first since they get the shortest
// tokens.
pub fn choose(corpus: Corpus) -> (Dictionary, Tokens) {
  var repeated = List<StringId>()
  for id in 0..corpus.string_count() {
    if corpus.occurrences(StringId(id)) > 1 { repeated.push(StringId(id)) }
  }

  repeated.sort_by_int(id => -corpus.occurrences(id))
  var strings = Packed.new()
  var codes = List.filled_by(corpus.string_count(), id => 2 * corpus.string(StringId(id)).size + 1)
  for id in repeated {
    code = 2 * strings.count() + 2
    string = corpus.string(id)
    saving = number_size(codes[id]) + string.size - number_size(code)
    if saving * corpus.occurrences(id) > string_size(string) {
      codes[id] = code
      strings.push(string)
    }
  }

  var by_id = Packed.new(), token = List<u8>()
  for id, code in codes {
    token.clear()
    put_number(edit token, code)
    if code % 2 == 1 { token.extend(corpus.string(StringId(id))) }
    by_id.push(token)
  }

  (Dictionary { strings }, Tokens { by_id })
}

pub inline fn Tokens.size_of(self, id: StringId) -> Size { @by_id.item(id).size }

pub inline fn Tokens.put(self, id: StringId, edit out: List<u8>) {
  token = @by_id.item(id)
  if token.size == 1 { out.push(token[0]) } else { out.extend(token) }
}

pub fn Tokens.put_record(self, record: Parts, edit out: List<u8>) {
  for id in record { @put(id, edit out) }
}

// Reads one token, and returns the string that it stands for.
pub inline fn Dictionary.read(self, edit reader: Reader) -> [u8] {
  code = reader.number()
  if code % 2 == 1 { reader.next_bytes(code / 2) } else { @strings.item(code / 2 - 1) }
}
