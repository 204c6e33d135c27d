// Writes every zone's row, and drops the templates that don't pay for themselves.
import parallel
import ./corpus { Corpus, Records }
import ./dictionary
import ./discovery { Plan }
import ./large_zones
import ./packed { Packed }
import ./row_meaning { Terms, outright_row, stores, template_in, template_lines }
import ./rows { Vocabulary, Writer }
import ./shared { Shared }
import ./template { Template }
import ./values { Long, Vault }
import ./wire { Reader }

part proofs/packing

// How many zones' rows are written by one pass of a parallel loop.
pub const batch_size = 8192

// Each zone's row, by the zone's number. `large` has the zones that are to be indexed.
pub type Rows { batches: List<Packed>, pub readonly large: List<Size> }

pub spec fn Rows.at(self, zone: Int) -> [u8] { row_in(@batches, zone) }

pub inline fn Rows.of(self, zone: Size) -> [u8] {
  claim result == @at(zone)

  @batches[zone / batch_size].item(zone % batch_size)
}

pub inline fn Rows.prefetch_end(self, zone: Size) {
  @batches[zone / batch_size].prefetch_end(zone % batch_size)
}

pub inline fn Rows.prefetch(self, zone: Size) {
  @batches[zone / batch_size].prefetch(zone % batch_size)
}

// Each template that's kept saves its zones more room than its own definition takes. The corpus
// and the long values are emptied, each part as soon as it's done with.
pub fn pack(edit zones: Corpus, edit long: Long) -> (Rows, Shared) {
  spec shared = result.1

  // Each zone's row has its heads and values, in order, and no others.
  claim every zone in 0..old zones.zone_count() {
    has_strings(shared.terms_in(result.0.at(zone)), shared, (old zones).records_at(zone), old zones)
  }

  claim shared.vault.bytes == old long.bytes and shared.vault.bases.extends(old long.squeezer.bases)

  // A row that's stored has a template only if it takes less room than its records would outright.
  claim every zone in 0..old zones.zone_count() { takes_less_room(result.0.at(zone), shared) }

  (heads, head_tokens) = dictionary.of_heads(zones.heads)
  (values, value_tokens) = dictionary.of_values(zones.values, edit long.squeezer)
  zones.values.items = Packed.new()
  tokens = Vocabulary { heads: head_tokens, values: value_tokens }
  (batches, definitions) = final_rows(zones, discovery.discover(zones, tokens), tokens)
  large = large_zones_in(batches, zones)

  (zones.value_ids, zones.ends, zones.shapes) = ([], [], Packed.new())
  vault = Vault { bases: long.squeezer.bases, bytes: long.bytes.take() }
  (Rows { batches, large }, Shared { heads, values, definitions, vault })
}

// Whether some tokens stand for the strings of a zone's records.
spec fn has_strings(terms: [Terms], shared: Shared, records: Records, zones: Corpus) -> Bool {
  terms.size == records.values.size and every index, one in terms {
    shared.heads.meaning(one.head) == zones.heads.items.at(records.head_at(index))
      and shared.pattern_for(one.value) == values.pattern_of(
        zones.values.items.at(records.values[index]),
        shared.vault.bases,
        shared.vault.bytes,
      )
  }
}

spec fn takes_less_room(row: [u8], shared: Shared) -> Bool {
  template_in(row) is none or row.size < outright_row(shared.terms_in(row)).size
}

// The batches of rows, and the definitions of the templates that they keep.
fn final_rows(zones: Corpus, plan: Plan, tokens: Vocabulary) -> (List<Packed>, Packed) {
  claim every zone in 0..zones.zone_count() {
    is_final(row_in(result.0, zone), zone, result.1, zones, tokens)
  }

  var (batches, savings) = first_rows(zones, plan, tokens)
  paid = Paid.among(plan.templates, savings, zones, tokens)
  spec definitions = paid.definitions
  if paid.definitions.count() < plan.templates.size {
    spec drafts = batches
    batches.parallel_each((number, edit batch) => {
      invariant batches.size == drafts.size and batches[number..] == drafts[number..]
      invariant every done in 0..number {
        is_final_batch(batches[done], done, definitions, zones, tokens)
      }

      batch = renumbered(batch, number, paid, zones, tokens)
    })
  }

  prove every number, batch in batches { is_final_batch(batch, number, definitions, zones, tokens) }
  (batches, take paid.definitions)
}

// Each batch of rows as it's first written, and how much room each template saves it.
fn first_rows(zones: Corpus, plan: Plan, tokens: Vocabulary) -> (List<Packed>, List<List<Int>>) {
  claim result.0.size == zones.zone_count().ceil_div(batch_size)
  claim every number, batch in result.0 {
    is_first_batch(batch, number, plan.templates, zones, tokens)
  }

  var batches = List.filled(zones.zone_count().ceil_div(batch_size), Packed.new())
  var savings = List.filled(batches.size, List<Int>())
  parallel.each_index(batches.size, number => {
    invariant batches.size == zones.zone_count().ceil_div(batch_size)
    invariant every done in 0..number {
      is_first_batch(batches[done], done, plan.templates, zones, tokens)
    }

    (batches[number], savings[number]) = first_batch(number, zones, plan, tokens)
  })

  (batches, savings)
}

fn first_batch(number: Size, zones: Corpus, plan: Plan, tokens: Vocabulary) -> (Packed, List<Int>) {
  claim is_first_batch(result.0, number, plan.templates, zones, tokens)

  var writer = Writer.new(), written = Packed.new(), saved = List.filled(plan.templates.size, 0)
  first = number * batch_size
  for index in 0..min(zones.zone_count() - first, batch_size) {
    invariant written.count() == index

    zone = first + index
    zones.prefetch_shapes_after(zone)
    records = zones.records(zone)
    choice = plan.choice(zones.shape_ids[zone], records)
    saving = writer.write(records, choice, plan.templates, tokens)
    if choice is some(template) { saved[template] += saving }
    written.push(writer.row)
  }

  (written, saved)
}

// The definitions of the templates that pay for themselves, and each template's new number. They
// keep their order, so no number grows, and nor does any row.
data Paid { definitions: Packed, numbers: List<Size?>, templates: ProofOnly<List<Template>> }

fn Paid.among(
  templates: [Template],
  savings: [List<Int>],
  zones: Corpus,
  tokens: Vocabulary,
) -> Paid {
  claim identical(result.templates, templates) and result.numbers.size == templates.size
  claim is_renumbering(result.numbers, templates, result.definitions, tokens)

  var definitions = Packed.new(), numbers = List<Size?>()
  for number, template in templates {
    invariant numbers.size == number and is_renumbering(numbers, templates, definitions, tokens)

    is_paid = savings.sum(saved => saved[number]) > discovery.cost(template)
    numbers.push(if is_paid { definitions.count() } else { none })
    if is_paid { definitions.push(rows.definition(template, zones, tokens)) }
  }

  Paid { definitions, numbers, templates: proof_only(templates) }
}

// A row whose template has no new number is stored outright.
fn renumbered(
  batch: Packed,
  number: Size,
  paid: Paid,
  zones: Corpus,
  tokens: Vocabulary,
) -> Packed {
  spec definitions = paid.definitions
  proved require is_first_batch(batch, number, paid.templates, zones, tokens)
  proved require is_renumbering(paid.numbers, paid.templates, definitions, tokens)
  claim is_final_batch(result, number, definitions, zones, tokens)

  var written = Packed.new(), row = List<u8>()
  first = number * batch_size
  for index in 0..batch.count() {
    invariant written.count() == index
    invariant every done in 0..index {
      is_final(written.at(done), first + done, definitions, zones, tokens)
    }

    before = Reader(batch.item(index))
    row.clear()
    match rows.template_of(before).map(template => paid.numbers[template]) {
      none => row.extend(before.rest())
      some(none) => row = rows.outright(zones.records(first + index), tokens)
      some(some(template)) => rows.put_renumbered(before, template, edit row)
    }

    proof row_meaning.outright_reads_back(rows.terms_of(zones.records_at(first + index), tokens))
    prove is_final(row, first + index, definitions, zones, tokens)
    written.push(row)
  }

  written
}

// The zones that are to be indexed.
fn large_zones_in(batches: [Packed], zones: Corpus) -> List<Size> {
  var large = List<Size>()
  for zone in 0..zones.zone_count() {
    if zones.record_count(zone) < large_zones.fewest_records { continue }
    row = batches[zone / batch_size].item(zone % batch_size)
    if rows.template_of(Reader(row)) is none { large.push(zone) }
  }

  large
}
