// Which servers a record points at. A server is an IP address or a host name.
import addr
import bitset { BitSet }
import ./names
import ./pattern
import ./record { Record }

// Where a kind of record has its servers.
pub type Role = ipv4 | ipv6 | alias | first_word | last_word | service | sender_policy

const roles: List<(Text, Role)> = [
  ("A", :ipv4),
  ("NS", :last_word),
  ("MX", :last_word),
  ("TXT", :sender_policy),
  ("CNAME", :alias),
  ("SOA", :first_word),
  ("AAAA", :ipv6),
  ("SRV", :last_word),
  ("HTTPS", :service),
  ("SVCB", :service),
  ("ALIAS", :alias),
  ("ANAME", :alias),
  ("DNAME", :last_word),
  ("PTR", :last_word),
  ("NAPTR", :last_word),
  ("KX", :last_word),
  ("AFSDB", :last_word),
  ("SPF", :sender_policy),
]

pub fn role_of(kind: Str) -> Role? {
  for (name, role) in roles {
    if kind.size == name.size and kind.equals_no_case_ascii(name) { return role }
  }

  none
}

// The role of a kind of record that retiring follows, which makes its name resolve to its servers.
pub fn followed_role(kind: Str) -> Role? {
  role = try role_of(kind)
  if role is :ipv4 | :ipv6 | :alias { role } else { none }
}

// The one spelling of a server that the store compares.
pub fn canonical(server: Str) -> Text { address_in(server) else names.canonical(server) }

fn address_in(word: Str) -> Text? { "{(try addr.parse(word.trim_suffix("."))).unmapped()}" }

// The address that a canonical server is, unless it's a host. A relative host can be completed into
// another spelling of an IPv6 address, and is still a host.
pub fn as_address(server: Str) -> addr.Addr? {
  address = try addr.parse(server)
  if address is :v4(_) or "{address.unmapped()}" == server { address } else { none }
}

const address_bytes = ascii_set("0123456789abcdef.:")

// Whether an address could be within a canonical domain, as 192.0.2.1 is within "2.1".
pub inline fn may_end_address(domain: [u8]) -> Bool {
  domain.skip(0, address_bytes) == domain.size
    and (domain.has(':') or domain[domain.size - 1].is_digit())
}

// The canonical spelling of each server in a record of the domain, maybe more than once.
pub fn in_record(record: Record, domain: Str) -> List<Text> {
  in_value(role_of(record.kind) else return [], record.value, domain)
}

pub fn in_value(role: Role, value: Str, domain: Str) -> List<Text> {
  // The null host, whose canonical spelling is empty, is never a server.
  claim every server in result { not server.is_empty() }

  var found = with_fields(value, fields => in_fields(role, fields, domain))
  found.retain(server => not server.is_empty())
  found
}

// What one record points at. `unusable` has the positions of the servers that can't give a spare,
// as the record has them. They're listed and routed like any others.
pub data Answer { servers: List<Text>, unusable: BitSet = BitSet.new() }

pub fn Answer.new(role: Role, value: Str, domain: Str) -> Answer {
  match role {
    :ipv4 | :ipv6 => {
      address = address_of(role, value)
        else address_of(role, without_layout(value).trim())
        else return Answer { servers: in_value(role, value, domain), unusable: BitSet.of([0]) }
      Answer { servers: [address] }
    }
    :service => with_fields(value, fields => in_service(fields, domain))
    else => Answer.of_hosts(in_value(role, value, domain))
  }
}

// No resolver uses an address where a record should have a host.
fn Answer.of_hosts(take hosts: List<Text>) -> Answer {
  var unusable = BitSet.new()
  for at, host in hosts {
    if as_address(host) is not none { unusable.add(at) }
  }

  Answer { servers: hosts, unusable }
}

// The canonical address, if the whole of some text is one of this family. A mapped one never is.
fn address_of(family: Role, written: Str) -> Text? {
  address = try addr.parse(written)
  is_right = address == address.unmapped() and (address is :v4(_)) == (family is :ipv4)
  if is_right { "{address}" } else { none }
}

const layout_bytes = ascii_set("();")

// Passes a value to `use` without its layout, and doesn't copy it if it has none.
inline fn with_fields<R: Owned>(value: Str, use: fn(Str) -> R) -> R {
  if value.bytes.find_in(layout_bytes) is none { use(value) } else { use(without_layout(value)) }
}

// A zone file may put a value's fields in brackets, with a comment from a semicolon to the end of
// any line. This turns those into spaces, unless they're quoted or come after a backslash.
fn without_layout(value: Str) -> Text {
  var out = "", is_comment = false, is_quoted = false, is_escaped = false
  for char in value.chars {
    is_bare = not (is_comment or is_quoted or is_escaped)
    is_comment = if is_comment { char != '\n' } else { is_bare and char == ';' }
    if not (is_comment or is_escaped) and char == '"' { is_quoted = not is_quoted }
    is_escaped = not (is_comment or is_escaped) and char == '\\'
    out.push_char(if is_comment or (is_bare and char is '(' | ')') { ' ' } else { char })
  }

  out
}

fn in_fields(role: Role, value: Str, domain: Str) -> List<Text> {
  match role {
    :ipv4 | :ipv6 => if value.words().first() is some(word) { [canonical(word)] } else { [] }
    :first_word => readings(value.words().first(), domain)
    :alias | :last_word => readings(value.words().last(), domain)
    :service => in_service(value, domain).servers
    :sender_policy => in_policy(value)
  }
}

const ordinary_bytes = ascii_set("abcdefghijklmnopqrstuvwxyz0123456789-_.")

// Whether a canonical domain is only ever read as a part of a host's name. It then has nothing that
// separates words, and with a dot and a final letter, it can't be a part of a keyword or an
// address.
pub inline fn is_ordinary(domain: Str) -> Bool {
  domain.bytes.skip(0, ordinary_bytes) == domain.size
    and domain.has('.')
    and domain[domain.size - 1].is_letter()
}

// This is read like an ordinary domain, but its first byte shows where it's ended up.
const stand_in = "\u{1}.z"

// The servers that a value's pattern points at for every ordinary domain, leaving out some that are
// within the domain. The result is none if there could be others, which depend on the domain.
pub fn in_pattern(role: Role, value: [u8]) -> List<Text>? {
  require value.split(pattern.mark).all(piece => piece.utf8() is not none)

  if value.has(stand_in[0]) { return none }
  var found = in_value(role, pattern.expand(value, stand_in), stand_in)
  found.retain(server => not names.is_within(server, stand_in))
  if found.any(server => server.has(stand_in[0])) { none } else { found }
}

// A host such as "ns.host.net" is relative by a zone file's rules, but complete in many exports.
// It's read both ways, so that nobody is left off a list.
fn readings(word: Str?, domain: Str) -> List<Text> {
  host = word else return []
  if host == "." { return [] }
  if address_in(host) is some(address) { return [address] }

  var complete = ""
  names.complete(host, domain, edit complete)
  is_ambiguous = host.has('.') and complete.size > host.size
  if is_ambiguous { [complete, names.canonical(host)] } else { [complete] }
}

// Whether the first two of a record's servers are the readings of one host. This is for any record
// but a policy, since the others have one host at most, which comes before any address hints.
pub fn starts_with_two_readings(found: [Text]) -> Bool {
  found.get(1) is some(second) and as_address(second) is none
}

// The value is like `1 cdn.example. alpn=h2 ipv4hint=192.0.2.1,192.0.2.2`.
fn in_service(value: Str, domain: Str) -> Answer {
  var found = Answer.of_hosts(readings(value.words().get(1), domain))
  for word in value.words() {
    hints = word.strip_prefix("ipv4hint=") else word.strip_prefix("ipv6hint=") else continue
    family: Role = if word.starts_with("ipv4") { :ipv4 } else { :ipv6 }
    for hint in hints.trim_chars("\"").split(',') {
      if address_of(family, hint) is some(address) {
        found.servers.push(address)
      } else if address_in(hint) is some(address) {
        found.unusable.add(found.servers.size)
        found.servers.push(address)
      }
    }
  }

  found
}

// The senders that an SPF policy allows one by one. A wider network isn't any one server.
// pointing.stet relies on text with no colon having none.
fn in_policy(value: Str) -> List<Text> {
  if not value.trim_chars(padding).first_bytes(1).equals_no_case_ascii("v") { return [] }
  policy = unquoted(value).lower_ascii()
  if policy.words().first() != "v=spf1" { return [] }

  var found = List<Text>()
  for term in policy.words() {
    (mechanism, target) = term.trim_prefix("+").cut(':')
    sender = match mechanism {
      "a" => (target else continue).cut('/').0
      "ip4" => (target else continue).trim_suffix("/32")
      "ip6" => (target else continue).trim_suffix("/128")
      else => continue
    }

    if not sender.has('/') { found.push(canonical(sender)) }
  }

  found
}

const padding = ascii_set(" \t\r\n\u{c}\"")

// A zone file may give text as several strings, which are joined with nothing between them. Each
// stretch outside quotes is one too, without the spaces at its ends.
fn unquoted(value: Str) -> Text {
  if not value.has('"') { return value }
  var joined = "", is_inside = false
  for part in value.split('"') {
    joined.add(if is_inside { part } else { part.trim() })
    is_inside = not is_inside
  }

  joined
}
