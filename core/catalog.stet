// The templates that have been found so far, with a quick way to guess which ones suit a zone.
import ./corpus { Corpus, StringId }
import ./families { Grain }
import ./template { Template }

const grain: Grain = :fine

// A feature leads to only the first few templates that have it. Those are the largest families'.
const listed_per_feature = 32

// How many templates a zone is measured against.
const shortlist_size = 3

pub type Catalog {
  pub readonly templates: List<Template> = [],
  feature_counts: List<Size> = [],
  by_feature: Map<StringId, List<Size>> = Map(),
  // How many features each template shares with a zone. These are 0 between calls.
  shared: List<Int> = [],
}

pub fn Catalog.new() -> Catalog { Catalog {} }

// Returns the template's number.
pub fn Catalog.add(edit self, take template: Template, zones: Corpus) -> Size {
  number = @templates.size
  features = template_features(template, zones)
  for feature in features {
    edit listed = @by_feature.get_or_insert(feature, [])
    if listed.size < listed_per_feature { listed.push(number) }
  }

  @templates.push(template)
  @feature_counts.push(features.size)
  @shared.push(0)
  number
}

// Whether a shortlist could ever have the template, if it were added.
pub fn Catalog.would_list(self, template: Template, zones: Corpus) -> Bool {
  template_features(template, zones)
    .any(feature => { (@by_feature.get(feature)?.size else 0) < listed_per_feature })
}

// The templates whose features differ least from the zone's.
pub fn Catalog.shortlist(edit self, zone: Size, zones: Corpus) -> List<Size> {
  var met = List<Size>()
  for feature in zone_features(zone, zones) {
    for number in @by_feature.get(feature) else continue {
      if @shared[number] == 0 { met.push(number) }
      @shared[number] += 1
    }
  }

  var best = List<Size>()
  while best.size < shortlist_size {
    at = met.find_max_by(number => 2 * @shared[number] - @feature_counts[number]) else break
    best.push(met.remove(at))
  }

  for number in met + best { @shared[number] = 0 }
  best
}

fn zone_features(zone: Size, zones: Corpus) -> List<StringId> {
  var features = List<StringId>()
  for record in zones.records(zone) {
    if not grain.is_common(zones, record) { continue }
    for at, id in record {
      if grain.is_feature(zones, at, id) { features.push(id) }
    }
  }

  distinct(features)
}

fn template_features(template: Template, zones: Corpus) -> List<StringId> {
  var features = List<StringId>()
  for line in template.lines {
    for at, slot in line {
      if slot is :fixed(id) and grain.is_feature(zones, at, id) { features.push(id) }
    }
  }

  distinct(features)
}

fn distinct(take ids: List<StringId>) -> List<StringId> {
  ids.sort()
  ids.dedup()
  ids
}
