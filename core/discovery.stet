// Decides which templates a store has, and which one each zone is offered. Every size here is found
// by writing the row.
import parallel
import ./catalog { Catalog }
import ./corpus { Corpus, Records }
import ./families { Family }
import ./interner { Id }
import ./packed
import ./rows { Vocabulary, Writer }
import ./splitting
import ./template { Template }

pub type Plan {
  pub readonly templates: List<Template>,
  // The number of each shape's template, if it has one.
  choices: List<u32?>,
  // Where each of those templates leads, if it's been split.
  forks: List<Fork?> = [],
}

// The narrow template for each value of the first record with this head.
data Fork { head: Id, by_value: Map<Id, Size> }

// The template to offer a zone.
pub inline fn Plan.choice(self, shape: Id, records: Records) -> Size? {
  broad = Size(try @choices[shape])
  fork = @forks[broad] else return broad
  fork.by_value.get(splitting.key_of(records, fork.head) else return broad) else broad
}

// How many zones have a say in how the templates are split.
const split_sample_size = 4096

// How many families, from the largest down, may put a template on trial.
const trial_families = 128

// How many of the smaller families are served by one pass of a parallel loop.
const batch_size = 256

// The plan is made from samples, so some of its templates may turn out not to pay for themselves.
pub fn discover(zones: Corpus, tokens: Vocabulary) -> Plan {
  groups = families.group(zones)

  // Every lookup reads a template, and is quicker if there are few enough to stay in the cache. So
  // a template also has to save this many bytes.
  rent = zones.zone_count() / 256

  var known = Catalog.new(), writer = Writer.new(), choices = List.filled(groups.count(), Choice {})
  may_found = parallel.filled_by(groups.count(), number => {
    family = groups.members(number)
    number < trial_families
      or family.size * rows.outright_size(zones.records(family[0]), tokens) > rent
  })

  search = Search { zones, tokens, rent }
  for number, is_founder in may_found {
    if is_founder {
      search.serve(
        groups.members(number),
        number < trial_families,
        edit known,
        edit writer,
        edit choices[number],
      )
    }
  }

  choices.parallel_chunks(batch_size, (first, edit batch) => {
    var scratch = Writer.new()
    for offset, edit choice in batch {
      if not may_found[first + offset] {
        zone = zones.records(groups.members(first + offset)[0])
        choice = search.best_known([zone], known, edit scratch)
      }
    }
  })

  by_shape = groups.by_shape.map(family => choices[family].template)
  var plan = Plan { templates: known.templates, choices: by_shape }
  plan.split(zones, tokens, rent)
  plan
}

fn Plan.split(edit self, zones: Corpus, tokens: Vocabulary, rent: Int) {
  count = min(zones.zone_count(), split_sample_size)
  var samples = List.filled(@templates.size, List<Records>())
  for n in 0..count {
    zone = n * zones.zone_count() / count
    number = @choices[zones.shape_ids[zone]] else continue
    if @templates[number].may_suit(zones.records(zone)) {
      samples[number].push(zones.records(zone))
    }
  }

  splits = parallel.filled_by(samples.size, number => {
    price = (cost(@templates[number]) + rent) * count / zones.zone_count()
    splitting.best(@templates[number], samples[number], price, tokens.values)
  })

  @forks.grow_by(splits.size, none)
  for number, found in splits {
    split = found else continue
    var by_value = Map<Id, Size>()
    for branch in split.branches {
      by_value[branch.value] = @templates.size
      @templates.push(branch.template)
    }

    @forks[number] = Fork { head: split.head, by_value }
  }
}

// The room that a template takes.
pub fn cost(template: Template) -> Int { rows.definition_size(template) + packed.bytes_per_item }

// `saving` is how much smaller a sample's rows are than their outright ones.
data Choice { template: u32? = none, saving: Int = 0 }

type Search { zones: read Corpus, tokens: read Vocabulary, rent: Int }

// A family's own template is kept if it pays for itself. If it doesn't, but the known ones do next
// to nothing for the family, it's kept on trial, since other families may yet pay for it.
fn Search.serve(
  self,
  family: Family,
  allows_trial: Bool,
  edit known: Catalog,
  edit writer: Writer,
  edit choice: Choice,
) {
  sample = families.sample_of(family, @zones)
  choice = @best_known(sample, known, edit writer)
  draft = families.draft(sample, @zones, @tokens)
  saving = @saving(sample, known.templates.size, draft, edit writer)
  gain = saving - choice.saving
  pays = gain * family.size / sample.size > cost(draft) + @rent
  if pays or (allows_trial and saving > 8 * choice.saving) {
    choice = Choice { template: u32(known.add(draft)), saving }
  }
}

fn Search.best_known(self, sample: [Records], known: Catalog, edit writer: Writer) -> Choice {
  var best = Choice {}
  for number in known.shortlist(sample[0]) {
    saving = @saving(sample, number, known.templates[number], edit writer)
    if saving > best.saving { best = Choice { template: u32(number), saving } }
  }

  best
}

fn Search.saving(
  self,
  sample: [Records],
  number: Size,
  template: Template,
  edit writer: Writer,
) -> Int {
  var total = 0
  for records in sample {
    if not template.may_suit(records) { continue }
    writer.write_templated(records, number, template, @tokens)
    total += max(rows.outright_size(records, @tokens) - writer.row.size, 0)
  }

  total
}
