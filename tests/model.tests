// The plain version of the store, which searches the zones as they were supplied. It knows the
// kinds of record that a made-up fleet has.
import zones { Record }
import ./helpers { Zone }

fn plain(name: Str) -> Text { name.trim_suffix(".").lower_ascii() }

fn is_under(name: Str, domain: Str) -> Bool { ".{name}".ends_with(".{domain}") }

pub fn full_name(written: Str, domain: Str) -> Text {
  if written == "@" or written == "" { return domain }
  if written.ends_with(".") or is_under(plain(written), domain) { return plain(written) }
  "{plain(written)}.{domain}"
}

fn answering(hosted: [Zone], name: Str) -> Zone? {
  hosted.filter(zone => is_under(name, zone.domain)).max_by(zone => zone.domain.size)
}

pub fn lookup(hosted: [Zone], name: Str) -> List<Record>? {
  zone = try answering(hosted, name)
  zone.records.filter(record => full_name(record.name, zone.domain) == name)
}

pub fn points_at(record: Record, domain: Str) -> List<Text> {
  words = record.value.words().list()
  host = match record.kind.upper_ascii() {
    "A" | "AAAA" => return [plain(record.value).replace(":0::", "::")]
    "TXT" if words[0] == "v=spf1" => return [words[1].trim_prefix("ip4:")]
    "TXT" => return []
    "MX" => words[1]
    "SRV" => words[3]
    else => words[0]
  }

  if host == "." { return [] }
  if host.has('.') { [full_name(host, domain), plain(host)] } else { [full_name(host, domain)] }
}

pub fn domains_using(hosted: [Zone], server: Str) -> List<Text> {
  hosted
    .filter(zone => zone.records.any(record => points_at(record, zone.domain).has(server)))
    .map(zone => zone.domain)
    .sorted()
}

// Every name and server that the zones mention, and some that they don't.
pub fn names_to_try(hosted: [Zone]) -> List<Text> {
  var names = Set<Text>()
  names.extend(["192.0.2.99", "com", "absent.d0.com", "b.a.www.d1.com"])
  for zone in hosted {
    names.add(zone.domain)
    for record in zone.records {
      names.add(full_name(record.name, zone.domain))
      names.extend(points_at(record, zone.domain))
    }
  }

  names.keys()
}

// What a name resolves to in one step.
fn resolve(hosted: [Zone], name: Str, targets: fn(Record, Str) -> List<Text>) -> List<Text> {
  zone = answering(hosted, name) else return []
  owners = zone.records.map(record => full_name(record.name, zone.domain)) + [zone.domain]
  var closest = name
  while not owners.any(owner => is_under(owner, closest)) { closest = closest.split_n('.', 2)[1] }
  source = if closest == name { name } else { "*.{closest}" }

  zone.records
    .filter(record => full_name(record.name, zone.domain) == source)
    .filter(record => record.kind.upper_ascii() is "A" | "AAAA" | "CNAME")
    .flat_map(record => targets(record, zone.domain))
}

// Everything that a zone's records point at, and all that those resolve to.
pub fn depends_on(
  hosted: [Zone],
  zone: Zone,
  targets: fn(Record, Str) -> List<Text>,
) -> List<Text> {
  var reached = zone.records.flat_map(record => targets(record, zone.domain)), done = 0
  while done < reached.size {
    for target in resolve(hosted, reached[done], targets) { reached.push_unique(target) }
    done += 1
  }

  reached
}
