// The plain version of the store, which searches the zones as they were supplied. It's written from
// NOTES.md and README.md, and shares no code with the package.
import addr
import zones { Record }
import ./helpers { Zone }

fn plain(name: Str) -> Text { name.trim_suffix(".").lower_ascii() }

fn is_under(name: Str, domain: Str) -> Bool { ".{name}".ends_with(".{domain}") }

pub fn full_name(written: Str, domain: Str) -> Text {
  if written == "@" or written == "" { return domain }
  if written.ends_with(".") or is_under(plain(written), domain) { return plain(written) }
  "{plain(written)}.{domain}"
}

pub fn answering(hosted: [Zone], name: Str) -> Zone? {
  hosted.filter(zone => is_under(name, zone.domain)).max_by(zone => zone.domain.size)
}

// The same among many zones.
pub fn closest(by_domain: Map<Text, Zone>, name: Str) -> Text? {
  var rest = name
  while not by_domain.has(rest) { rest = try rest.cut('.').1 }
  rest
}

pub fn lookup(hosted: [Zone], name: Str) -> List<Record>? {
  zone = try answering(hosted, name)
  zone.records.filter(record => full_name(record.name, zone.domain) == name)
}

fn address(word: Str) -> Text? { addr.parse(plain(word)).map(found => "{found.unmapped()}") }

// How a server is spelled, whether it's an address or a complete host name.
pub fn server_named(word: Str) -> Text { address(word) else plain(word) }

pub fn is_address(server: Str) -> Bool { address(server) == server }

// A value with a space for each of its brackets and comments.
pub fn uncommented(value: Str) -> Text {
  var kept = "", rest = value
  while not rest.is_empty() {
    size = piece_size(rest)
    kept.add(if rest[0] is '(' | ')' | ';' { " " } else { rest[..size] })
    rest = rest[size..]
  }

  kept
}

// The size of the comment, the quoted string or the one character that some text starts with.
fn piece_size(text: Str) -> Int {
  if text[0] == ';' { return text.find('\n') else text.size }
  if text[0] != '"' { return character_size(text) }
  var size = 1
  while size < text.size and text[size] != '"' { size += character_size(text[size..]) }
  min(size + 1, text.size)
}

// A backslash goes with the character after it.
fn character_size(text: Str) -> Int {
  start = Int(text[0] == '\\')
  start + (text[start..].chars.first()?.utf8_size() else 0)
}

pub fn points_at(record: Record, domain: Str) -> List<Text> {
  readings(record, domain).flat_map(own => copy own)
}

// The one or two readings of each host or address in a record.
pub fn readings(record: Record, domain: Str) -> List<List<Text>> {
  value = uncommented(record.value)
  words = value.words().list()
  if words.is_empty() { return [] }
  match record.kind.upper_ascii() {
    "A" | "AAAA" => if words[0] == "." { [] } else { [[server_named(words[0])]] }
    "SOA" => [hosts(words[0], domain)]
    "NS" | "MX" | "CNAME" | "DNAME" | "ALIAS" | "ANAME" | "PTR" | "SRV" | "NAPTR" | "KX"
      | "AFSDB" => [hosts(words[words.size - 1], domain)]
    "HTTPS" | "SVCB" => [hosts(words.get(1) else ".", domain)].list()
      + singly(words.flat_map(hints).filter_map(((_, hint)) => address(hint)))
    "TXT" | "SPF" => singly(senders(value))
    else => []
  }
}

fn singly(servers: [Text]) -> List<List<Text>> { servers.map(server => [copy server].list()) }

fn hosts(word: Str, domain: Str) -> List<Text> {
  if word == "." { return [] }
  if address(word) is some(found) { return [found] }
  full = full_name(word, domain)
  if word.has('.') and full != plain(word) { [full, plain(word)] } else { [full] }
}

// Each of a parameter's hints as it's written, after its key.
pub fn hints(parameter: Str) -> List<(Text, Text)> {
  [key, list] = parameter.split_n('=', 2) else return []
  if key is not "ipv4hint" | "ipv6hint" { return [] }
  list.trim_chars("\"").split(',').map(hint => (copy key, copy hint))
}

fn senders(value: Str) -> List<Text> {
  // Every other part is outside quotes.
  parts = value.lower_ascii().split('"').map(part => copy part)
  strings = List.filled_by(parts.size, n => if n % 2 == 0 { parts[n].trim() } else { parts[n][..] })
  terms = strings.join("").words().map(term => copy term)
  if terms.first() != "v=spf1" { return [] }
  terms.filter_map(term => sender(term.trim_prefix("+")))
}

fn sender(term: Str) -> Text? {
  [mechanism, target] = term.split_n(':', 2) else return none
  (host, length) = target.cut('/')
  if host is "" | "." { return none }
  match (mechanism, length) {
    ("a", _) | ("ip4" | "ip6", none) | ("ip4", some("32")) | ("ip6", some("128")) =>
      server_named(host)
    else => none
  }
}

pub fn domains_using(hosted: [Zone], server: Str) -> List<Text> {
  hosted
    .filter(zone => zone.records.any(record => points_at(record, zone.domain).has(server)))
    .map(zone => zone.domain)
    .sorted()
}

// Every name and server that the zones mention, and some that they don't.
pub fn names_to_try(hosted: [Zone]) -> List<Text> {
  var names = Set<Text>()
  names.extend(["192.0.2.99", "com", "absent.d0.com", "b.a.www.d1.com"])
  for zone in hosted {
    names.add(zone.domain)
    for record in zone.records {
      names.add(full_name(record.name, zone.domain))
      names.extend(points_at(record, zone.domain))
    }
  }

  names.keys()
}

// What a name resolves to in one step.
pub fn resolve(hosted: [Zone], name: Str) -> List<Text> {
  zone = answering(hosted, name) else return []
  followed(zone, name).flat_map(record => points_at(record, zone.domain))
}

// The records that make a name in a zone resolve. Nobody looks an address up.
pub fn followed(zone: Zone, name: Str) -> List<Record> {
  if is_address(name) { return [] }
  owners = zone.records.map(record => full_name(record.name, zone.domain)) + [zone.domain]
  var nearest = name
  while not owners.any(owner => is_under(owner, nearest)) { nearest = nearest.split_n('.', 2)[1] }
  source = if nearest == name { name } else { "*.{nearest}" }

  zone.records
    .filter(record => full_name(record.name, zone.domain) == source)
    .filter(record => record.kind.upper_ascii() is "A" | "AAAA" | "CNAME" | "ALIAS" | "ANAME")
}

// Everything that a zone's records point at, and all that those resolve to.
pub fn depends_on(hosted: [Zone], zone: Zone) -> List<Text> {
  var reached = zone.records.flat_map(record => points_at(record, zone.domain)), done = 0
  while done < reached.size {
    for target in resolve(hosted, reached[done]) { reached.push_unique(target) }
    done += 1
  }

  reached
}
