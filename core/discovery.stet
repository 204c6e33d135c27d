// Decides which templates a store has, and which one each zone uses. Every size here is found by
// writing the row.
import ./catalog { Catalog }
import ./corpus { Corpus, Parts }
import ./dictionary { Tokens }
import ./families { Family, Grain }
import ./packed
import ./rows
import ./template { Difference, Template }

// `choices` has the number of each zone's template, if it has one.
pub data Plan { templates: List<Template>, choices: List<Size?> }

// Each template in the plan saves its zones more room than its own definition takes.
pub fn discover(zones: Corpus, tokens: Tokens) -> Plan {
  coarse = families.group(zones, :coarse)
  fine = families.group(zones, :fine)
  var search = Search { zones, tokens, choices: List.filled(zones.zone_count(), Choice {}) }

  // Broad templates go first, so that a narrow one has to earn its place against them.
  for family in coarse { search.serve(family, :coarse) }
  for family in fine { search.serve(family, :fine) }

  search.drop_unpaid_templates()
  for family in fine {
    search.try_known_templates(family.filter(zone => search.choices[zone].template is none))
  }

  Plan { templates: search.known.templates, choices: search.choices.map(choice => choice.template) }
}

// `saving` is how much smaller the zone's row is than its outright one.
data Choice { template: Size? = none, saving: Int = 0 }

type Search {
  zones: read Corpus,
  tokens: read Tokens,
  choices: List<Choice>,
  known: Catalog = Catalog.new(),
  scale: Scale = Scale {},
}

fn Search.serve(edit self, family: Family, grain: Grain) {
  @try_known_templates(family)
  @try_new_template(family, grain)
}

fn Search.try_known_templates(edit self, family: Family) {
  shortlist = @known.shortlist(family.first() else return, @zones)
  if shortlist.is_empty() { return }
  for zone in family {
    records = @zones.records(zone)
    outright = rows.outright_size(records, @tokens)
    for number in shortlist {
      // Each blank takes a byte, so there's no need to fit a small zone to a huge template.
      if @known.templates[number].blank_count >= outright { continue }

      saving = outright - @scale.row_size(@known.templates[number], number, records, @tokens)
      if saving > @choices[zone].saving { @choices[zone] = Choice { template: number, saving } }
    }
  }
}

// A family's own template is kept if it pays for itself. If it doesn't, but would more than double
// what the family saves, it's kept on trial, since other families may yet pay for it.
fn Search.try_new_template(edit self, family: Family, grain: Grain) {
  outright_sizes = family.map(zone => rows.outright_size(@zones.records(zone), @tokens))
  saved = family.sum(zone => @choices[zone].saving)

  // A lone zone could only put a template on trial.
  if family.size == 1 and 2 * saved >= outright_sizes[0] { return }

  draft = families.draft(@zones, @tokens, family, grain)
  number = @known.templates.size
  var savings = List<Int>(), gain = 0
  for n, zone in family {
    saving = outright_sizes[n] - @scale.row_size(draft, number, @zones.records(zone), @tokens)
    savings.push(saving)
    gain += max(saving - @choices[zone].saving, 0)
  }

  is_on_trial = gain > saved and @known.would_list(draft, @zones)
  if gain <= @cost(draft) and not is_on_trial { return }

  _ = @known.add(draft, @zones)
  for n, zone in family {
    if savings[n] > @choices[zone].saving {
      @choices[zone] = Choice { template: number, saving: savings[n] }
    }
  }
}

// The templates that are left keep their order, so no number grows, and nor does any row.
fn Search.drop_unpaid_templates(edit self) {
  var savings = List.filled(@known.templates.size, 0)
  for choice in @choices { savings[choice.template else continue] += choice.saving }

  var paid = Catalog.new(), numbers = List<Size?>()
  for number, template in @known.templates {
    numbers.push(if savings[number] > @cost(template) { paid.add(template, @zones) } else { none })
  }

  @known = paid
  for edit choice in @choices {
    choice.template = numbers[choice.template else continue]
    if choice.template is none { choice.saving = 0 }
  }
}

fn Search.cost(self, template: Template) -> Int {
  rows.definition(template, @tokens).size + packed.bytes_per_item
}

// Weighs rows, in scratch space that it keeps.
type Scale { difference: Difference = Difference {}, row: List<u8> = [] }

fn Scale.row_size(
  edit self,
  template: Template,
  number: Size,
  records: [Parts],
  tokens: Tokens,
) -> Size {
  template.fit(records, edit @difference)
  @row.clear()
  rows.put_templated(number, @difference, records, tokens, edit @row)
  @row.size
}
