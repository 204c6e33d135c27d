// Writes every zone's row, and drops the templates that don't pay for themselves.
import parallel
import ./corpus { Corpus }
import ./dictionary
import ./discovery
import ./large_zones
import ./packed { Packed }
import ./rows { Vocabulary, Writer }
import ./shared { Shared }
import ./values { Long, Vault }
import ./wire { Reader }

// How many zones' rows are written by one pass of a parallel loop.
pub const batch_size = 8192

// Each zone's row, by the zone's number. `large` has the zones that are to be indexed.
pub type Rows { batches: List<Packed>, pub readonly large: List<Size> }

pub inline fn Rows.of(self, zone: Size) -> [u8] {
  @batches[zone / batch_size].item(zone % batch_size)
}

pub inline fn Rows.prefetch_end(self, zone: Size) {
  @batches[zone / batch_size].prefetch_end(zone % batch_size)
}

pub inline fn Rows.prefetch(self, zone: Size) {
  @batches[zone / batch_size].prefetch(zone % batch_size)
}

// Each template that's kept saves its zones more room than its own definition takes. The corpus
// and the long values are emptied, each part as soon as it's done with.
pub fn pack(edit zones: Corpus, edit long: Long) -> (Rows, Shared) {
  (heads, head_tokens) = dictionary.of_heads(zones.heads)
  (values, value_tokens) = dictionary.of_values(zones.values, edit long.squeezer)
  zones.values.items = Packed.new()
  tokens = Vocabulary { heads: head_tokens, values: value_tokens }
  plan = discovery.discover(zones, tokens)

  var batches = List.filled(zones.zone_count().ceil_div(batch_size), Packed.new())
  var savings = List.filled(batches.size, List<Int>())
  parallel.each_index(batches.size, number => {
    var writer = Writer.new(), written = Packed.new(), saved = List.filled(plan.templates.size, 0)
    for zone in number * batch_size..min((number + 1) * batch_size, zones.zone_count()) {
      zones.prefetch_shapes_after(zone)
      records = zones.records(zone)
      choice = plan.choice(zones.shape_ids[zone], records)
      saving = writer.write(records, choice, plan.templates, tokens)
      if choice is some(template) { saved[template] += saving }
      written.push(writer.row)
    }

    batches[number] = written
    savings[number] = saved
  })

  // The templates that are left keep their order, so no number grows, and nor does any row.
  var definitions = Packed.new(), numbers = List<Size?>()
  for number, template in plan.templates {
    is_paid = savings.sum(saved => saved[number]) > discovery.cost(template)
    numbers.push(if is_paid { definitions.count() } else { none })
    if is_paid { definitions.push(rows.definition(template, zones, tokens)) }
  }

  if definitions.count() < numbers.size {
    batches.parallel_each((number, edit batch) => {
      batch = renumbered(batch, number * batch_size, numbers, zones, tokens)
    })
  }

  var large = List<Size>()
  for zone in 0..zones.zone_count() {
    if zones.record_count(zone) < large_zones.fewest_records { continue }
    row = batches[zone / batch_size].item(zone % batch_size)
    if rows.template_of(Reader(row)) is none { large.push(zone) }
  }

  (zones.value_ids, zones.ends, zones.shapes) = ([], [], Packed.new())
  vault = Vault { bases: long.squeezer.bases, bytes: long.bytes.take() }
  (Rows { batches, large }, Shared { heads, values, definitions, vault })
}

// A row whose template has no new number is stored outright. `first` is the first row's zone.
fn renumbered(
  batch: Packed,
  first: Size,
  numbers: [Size?],
  zones: Corpus,
  tokens: Vocabulary,
) -> Packed {
  var written = Packed.new(), row = List<u8>()
  for index in 0..batch.count() {
    before = Reader(batch.item(index))
    row.clear()
    match rows.template_of(before).map(template => numbers[template]) {
      none => row.extend(before.rest())
      some(none) => row = rows.outright(zones.records(first + index), tokens)
      some(some(number)) => rows.put_renumbered(before, number, edit row)
    }

    written.push(row)
  }

  written
}
