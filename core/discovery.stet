// Decides which templates a store has, and which one each zone is offered. Every size here is found
// by writing the row.
import parallel
import ./catalog { Catalog }
import ./corpus { Corpus, Records }
import ./families { Family }
import ./interner { Id }
import ./packed
import ./rows { Vocabulary, Writer }
import ./splitting
import ./template { Template }

pub type Plan {
  pub readonly templates: List<Template>,
  // The number of each shape's template, if it has one.
  choices: List<u32?>,
  // Where each of those templates leads, if it's been split.
  forks: List<Fork?> = [],
}

// The narrow template for each value of the first record with this head.
data Fork { head: Id, by_value: Map<Id, Size> }

// The template to offer a zone.
pub inline fn Plan.choice(self, shape: Id, records: Records) -> Size? {
  broad = Size(try @choices[shape])
  fork = @forks[broad] else return broad
  fork.by_value.get(splitting.key_of(records, fork.head) else return broad) else broad
}

// How many zones have a say in how the templates are split.
const split_sample_size = 4096

// How many families, from the largest down, are served one by one, and may put a template on trial.
const leading_families = 128

// How many of the other families are served by one pass of a parallel loop.
const batch_size = 64

// The plan is made from samples, so some of its templates may turn out not to pay for themselves.
pub fn discover(zones: Corpus, tokens: Vocabulary) -> Plan {
  groups = families.group(zones)

  // Every lookup reads a template, and is quicker if there are few enough to stay in the cache. So
  // a template also has to save this many bytes.
  rent = zones.zone_count() / 256

  search = Search { zones, tokens, rent }
  leaders = min(groups.count(), leading_families)
  var known = Catalog.new()
  var choices =
    List.filled_by(leaders, number => { search.serve(groups.members(number), true, edit known) })

  // Few of the others would pay for a template, so those are picked out in parallel.
  founders = parallel.filled_by(groups.count() - leaders, rank => {
    search.would_found(groups.members(leaders + rank), known)
  })

  choices.grow_to(groups.count(), none)
  for rank, is_founder in founders {
    if is_founder {
      choices[leaders + rank] = search.serve(groups.members(leaders + rank), false, edit known)
    }
  }

  choices[leaders..].parallel_chunks(batch_size, (first, edit batch) => {
    var writer = Writer.new()
    firsts =
      List.filled_by(batch.size, at => zones.records(groups.members(leaders + first + at)[0]))
    for records in firsts { records.prefetch() }
    for at, edit choice in batch {
      if not founders[first + at] {
        choice = search.best_known(firsts[at..at + 1], known, edit writer).template
      }
    }
  })

  var plan = Plan {
    templates: known.templates,
    choices: groups.by_shape.map(family => choices[family]),
  }

  plan.split(zones, tokens, rent)
  plan
}

fn Plan.split(edit self, zones: Corpus, tokens: Vocabulary, rent: Int) {
  count = min(zones.zone_count(), split_sample_size)
  var samples = List.filled(@templates.size, List<Records>())
  for n in 0..count {
    zone = n * zones.zone_count() / count
    number = @choices[zones.shape_ids[zone]] else continue
    if @templates[number].may_suit(zones.records(zone)) {
      samples[number].push(zones.records(zone))
    }
  }

  splits = parallel.filled_by(samples.size, number => {
    price = (cost(@templates[number]) + rent) * count / zones.zone_count()
    splitting.best(@templates[number], samples[number], price, tokens.values)
  })

  @forks.grow_by(splits.size, none)
  for number, found in splits {
    split = found else continue
    var by_value = Map<Id, Size>()
    for branch in split.branches {
      by_value[branch.value] = @templates.size
      @templates.push(branch.template)
    }

    @forks[number] = Fork { head: split.head, by_value }
  }
}

// The room that a template takes.
pub fn cost(template: Template) -> Int { rows.definition_size(template) + packed.bytes_per_item }

// `saving` is how much smaller a sample's rows are than their outright ones.
data Choice { template: u32? = none, saving: Int = 0 }

type Search { zones: read Corpus, tokens: read Vocabulary, rent: Int }

// A family's own template is kept if it pays for itself. If it doesn't, but the known ones do next
// to nothing for the family, it's kept on trial, since other families may yet pay for it.
fn Search.serve(self, family: Family, allows_trial: Bool, edit known: Catalog) -> u32? {
  Offer { best, draft, saving, pays } = @offer(family, known)
  if pays or (allows_trial and saving > 8 * best.saving) {
    u32(known.add(draft))
  } else {
    best.template
  }
}

fn Search.would_found(self, family: Family, known: Catalog) -> Bool {
  // A template seldom saves more than three bytes a record.
  family.size * 3 * @zones.record_count(family[0]) > @rent and @offer(family, known).pays
}

// The best known template for a family, and one of its own, with what that saves a sample.
data Offer { best: Choice, draft: Template, saving: Int, pays: Bool }

fn Search.offer(self, family: Family, known: Catalog) -> Offer {
  sample = families.sample_of(family, @zones)
  for records in sample { records.prefetch() }
  var writer = Writer.new()
  best = @best_known(sample, known, edit writer)
  draft = families.draft(sample, @zones, @tokens)
  saving = @saving(sample, known.templates.size, draft, edit writer)
  pays = (saving - best.saving) * family.size / sample.size > cost(draft) + @rent
  Offer { best, draft, saving, pays }
}

fn Search.best_known(self, sample: [Records], known: Catalog, edit writer: Writer) -> Choice {
  var best = Choice {}
  for number in known.shortlist(sample[0]) {
    saving = @saving(sample, number, known.templates[number], edit writer)
    if saving > best.saving { best = Choice { template: u32(number), saving } }
  }

  best
}

fn Search.saving(
  self,
  sample: [Records],
  number: Size,
  template: Template,
  edit writer: Writer,
) -> Int {
  var total = 0
  for records in sample {
    if not template.may_suit(records) { continue }
    writer.write_templated(records, number, template, @tokens)
    total += max(rows.outright_size(records, @tokens) - writer.row.size, 0)
  }

  total
}
