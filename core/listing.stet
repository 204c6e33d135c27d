// Every domain with its row, in the order of their names. A store is built through this form, and
// saved in it.
//
// It's cut into runs, which can be written and read side by side. An entry in a run is:
//
//   number  how many leading bytes its name shares with the one before it in the run
//   number  twice the size of the rest of its name, and 1 more if it's a parent
//   bytes   the rest of its name
//   string  its row
//
// No name is a prefix of the one before it, so the rest is never empty. A size of 0 there says that
// the whole name follows as a string, with the capitals that its zone gives it.
import parallel
import ./wire { Reader, put_number, put_string }

// How many entries each run has, apart from the last.
pub const run_size = 4096

// A parent is a domain with another domain under it. `spelling` is how the zone spells its domain,
// if that's with capitals.
pub data Entry { domain: [u8], spelling: [u8]?, is_parent: Bool, row: [u8] }

pub data Listing { size: Size, runs: List<[u8]> }

pub type Run { bytes: List<u8> = [], previous: List<u8> = [] }

pub inline fn Run.add(edit self, entry: Entry) {
  shared = entry.domain.common_prefix(@previous).size
  rest = entry.domain[shared..]
  if entry.spelling is some(spelling) {
    put_number(edit @bytes, 0)
    put_number(edit @bytes, Int(entry.is_parent))
    put_string(edit @bytes, spelling)
  } else {
    put_number(edit @bytes, shared)
    put_number(edit @bytes, 2 * rest.size + Int(entry.is_parent))
    @bytes.extend(rest)
  }

  put_string(edit @bytes, entry.row)
  @previous.truncate(shared)
  @previous.extend(rest)
}

// Writes one of the runs for `size` domains. `fill` adds those from one position up to another.
pub inline fn write_run(number: Int, size: Size, fill: fn(Size, Size, edit Run)) -> List<u8> {
  var run = Run {}
  fill(number * run_size, min((number + 1) * run_size, size), edit run)
  take run.bytes
}

pub inline fn write(size: Size, fill: pure fn(Size, Size, edit Run)) -> List<List<u8>> {
  parallel.filled_by(size.ceil_div(run_size), number => write_run(number, size, fill))
}

pub fn Listing.of(size: Size, runs: [List<u8>]) -> Listing {
  Listing { size, runs: runs.map(run => run[..]) }
}

// Visits each entry of one run, with its position in the whole listing.
pub inline fn Listing.each_in(self, run: Int, visit: fn(Size, Entry)) {
  var reader = Reader(@runs[run]), domain = List<u8>(), position = run * run_size
  while not reader.is_at_end() {
    domain.truncate(reader.number())
    code = reader.number()
    domain.extend(reader.next_bytes(code / 2))
    spelling = if code / 2 == 0 { some(reader.string()) } else { none }
    if spelling is some(own) { domain = own.lower_ascii() }
    visit(position, Entry { domain, spelling, is_parent: code % 2 == 1, row: reader.string() })
    position += 1
  }
}
