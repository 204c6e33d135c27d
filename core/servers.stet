// Which servers a record points at. A server is an IP address or a host name.
import addr
import ./names
import ./pattern

// Where a kind of record has its servers.
pub type Role = ipv4 | ipv6 | alias | first_word | last_word | service | sender_policy

const roles: List<(Text, Role)> = [
  ("A", :ipv4),
  ("NS", :last_word),
  ("MX", :last_word),
  ("TXT", :sender_policy),
  ("CNAME", :alias),
  ("SOA", :first_word),
  ("AAAA", :ipv6),
  ("SRV", :last_word),
  ("HTTPS", :service),
  ("SVCB", :service),
  ("ALIAS", :alias),
  ("ANAME", :alias),
  ("DNAME", :last_word),
  ("PTR", :last_word),
  ("NAPTR", :last_word),
  ("KX", :last_word),
  ("AFSDB", :last_word),
  ("SPF", :sender_policy),
]

pub fn role_of(kind: Str) -> Role? {
  for (name, role) in roles {
    if kind.size == name.size and kind.equals_no_case_ascii(name) { return role }
  }

  none
}

// The role of a kind of record that retiring follows, which makes its name resolve to its servers.
pub fn followed_role(kind: Str) -> Role? {
  role = try role_of(kind)
  if role is :ipv4 | :ipv6 | :alias { role } else { none }
}

// The one spelling of a server that the store compares.
pub fn canonical(server: Str) -> Text { loose_address(server) else names.canonical(server) }

// The canonical spelling of any word that means an address, even if it's mapped or has a final dot.
inline fn loose_address(word: Str) -> Text? {
  bare = word.trim_suffix(".")
  if ends_like_address(bare) { "{(try addr.parse(bare)).unmapped()}" } else { none }
}

// The same, but only for text that's exactly an address of this family. A mapped one never is.
fn strict_address(written: Str, family: Role) -> Text? {
  address = try addr.parse(written)
  is_right = address == address.unmapped() and (address is :v4(_)) == (family is :ipv4)
  if is_right { "{address}" } else { none }
}

// The address that a canonical server is, unless it's a host. A relative host can be completed into
// another spelling of an IPv6 address, and is still a host.
pub fn address_from_canonical(server: Str) -> addr.Addr? {
  address = try addr.parse(server)
  if address is :v4(_) or "{address.unmapped()}" == server { address } else { none }
}

// This rules out nearly every host, far more quickly than parsing it would.
inline fn ends_like_address(name: [u8]) -> Bool { name.last() is some('0'..='9') or name.has(':') }

const address_bytes = ascii_set("0123456789abcdef.:")

// Whether an address could be within a canonical domain, as 192.0.2.1 is within "2.1".
pub inline fn may_end_address(domain: [u8]) -> Bool {
  domain.skip(0, address_bytes) == domain.size and ends_like_address(domain)
}

// Whether a canonical server that's within the domain is an address.
pub inline fn is_address_within(server: Str, domain: Str) -> Bool {
  may_end_address(domain) and address_from_canonical(server) is not none
}

// One host or address that a record points at, in its canonical spelling.
pub data Pointee {
  server: Text,
  // Whether `server` could give a spare, as the record has it. It's listed and routed either way.
  is_usable: Bool,
  // If a host is read both ways, `server` is its relative reading and this is its complete one.
  // That's never an address, so it's always usable.
  other_reading: Text? = none,
}

// Whether a server with this spelling is among them, by any reading.
pub spec fn is_among(server: [u8], pointees: [Pointee]) -> Bool {
  any pointee in pointees {
    pointee.server.bytes == server
      or (pointee.other_reading is some(other) and other.bytes == server)
  }
}

// Whether either reading is this server.
pub inline fn Pointee.has(self, server: [u8]) -> Bool {
  @server.bytes == server or (@other_reading is some(other) and other.bytes == server)
}

pub inline fn Pointee.each_server(self, visit: fn(Str)) {
  visit(@server)
  if @other_reading is some(other) { visit(other) }
}

// What a value in the domain's zone points at. A server may come more than once.
pub fn in_value(role: Role, value: Str, domain: Str) -> List<Pointee> {
  // The null host, whose canonical spelling is empty, is never a server.
  claim not is_among([], result)

  var found = with_fields(value, fields => in_fields(role, fields, domain))
  found.retain(pointee => not pointee.has(""))
  found
}

const layout_bytes = ascii_set("();")

// Passes a value to `use` without its layout, and doesn't copy it if it has none.
inline fn with_fields<R: Owned>(value: Str, use: fn(Str) -> R) -> R {
  if value.bytes.find_in(layout_bytes) is none { use(value) } else { use(without_layout(value)) }
}

// A zone file may put a value's fields in brackets, with a comment from a semicolon to the end of
// any line. This turns those into spaces, unless they're quoted or come after a backslash.
fn without_layout(value: Str) -> Text {
  var out = "", is_comment = false, is_quoted = false, is_escaped = false
  for char in value.chars {
    is_bare = not (is_comment or is_quoted or is_escaped)
    is_comment = if is_comment { char != '\n' } else { is_bare and char == ';' }
    if not (is_comment or is_escaped) and char == '"' { is_quoted = not is_quoted }
    is_escaped = not (is_comment or is_escaped) and char == '\\'
    out.push_char(if is_comment or (is_bare and char is '(' | ')') { ' ' } else { char })
  }

  out
}

fn in_fields(role: Role, value: Str, domain: Str) -> List<Pointee> {
  match role {
    :ipv4 | :ipv6 => in_address_record(value, role)
    :first_word => in_host(value.words().first(), domain)
    :alias | :last_word => in_host(value.words().last(), domain)
    :service => in_service(value, domain)
    :sender_policy => in_policy(value)
  }
}

// A value that's anything but one address of its family still points at its first word.
fn in_address_record(value: Str, family: Role) -> List<Pointee> {
  if strict_address(value.trim(), family) is some(server) {
    return [Pointee { server, is_usable: true }]
  }

  [Pointee { server: canonical(value.words().first() else return []), is_usable: false }]
}

// No resolver uses an address where a record should have a host, so that's never usable.
fn in_host(word: Str?, domain: Str) -> List<Pointee> {
  host = word else return []
  if host == "." { return [] }
  if loose_address(host) is some(server) { return [Pointee { server, is_usable: false }] }

  var server = ""
  names.complete(host, domain, edit server)

  // By now it can only be an address if it's had the domain added, as "192" has in "0.2.1".
  is_usable = not is_address_within(server, domain)

  // A host such as "ns.host.net" is relative by a zone file's rules, but complete in many exports.
  // It's read both ways, so that nobody is left off a list.
  is_ambiguous = host.has('.') and server.size > host.size
  other_reading = if is_ambiguous { some(names.canonical(host)) } else { none }
  [Pointee { server, is_usable, other_reading }]
}

// The value is like `1 cdn.example. alpn=h2 ipv4hint=192.0.2.1,192.0.2.2`.
fn in_service(value: Str, domain: Str) -> List<Pointee> {
  var found = in_host(value.words().get(1), domain)
  for word in value.words() {
    hints = word.strip_prefix("ipv4hint=") else word.strip_prefix("ipv6hint=") else continue
    family: Role = if word.starts_with("ipv4") { :ipv4 } else { :ipv6 }
    for hint in hints.trim_chars("\"").split(',') {
      if strict_address(hint, family) is some(server) {
        found.push(Pointee { server, is_usable: true })
      } else if loose_address(hint) is some(server) {
        found.push(Pointee { server, is_usable: false })
      }
    }
  }

  found
}

// The senders that an SPF policy allows one by one. A wider network isn't any one server.
// pointing.stet relies on text with no colon having none.
fn in_policy(value: Str) -> List<Pointee> {
  if not value.trim_chars(padding).first_bytes(1).equals_no_case_ascii("v") { return [] }
  policy = unquoted(value).lower_ascii()
  if policy.words().first() != "v=spf1" { return [] }

  var found = List<Pointee>()
  for term in policy.words() {
    (mechanism, target) = term.trim_prefix("+").cut(':')
    sender = match mechanism {
      "a" => (target else continue).cut('/').0
      "ip4" => (target else continue).trim_suffix("/32")
      "ip6" => (target else continue).trim_suffix("/128")
      else => continue
    }

    if not sender.has('/') {
      found.push(Pointee { server: canonical(sender), is_usable: false })
    }
  }

  found
}

const padding = ascii_set(" \t\r\n\u{c}\"")

// A zone file may give text as several strings, which are joined with nothing between them. Each
// stretch outside quotes is one too, without the spaces at its ends.
fn unquoted(value: Str) -> Text {
  if not value.has('"') { return value }
  var joined = "", is_inside = false
  for part in value.split('"') {
    joined.add(if is_inside { part } else { part.trim() })
    is_inside = not is_inside
  }

  joined
}

const ordinary_bytes = ascii_set("abcdefghijklmnopqrstuvwxyz0123456789-_.")

// Whether a canonical domain is only ever read as a part of a host's name. It then has nothing that
// separates words, and with a dot and a final letter, it can't be a part of a keyword or an
// address.
pub inline fn is_ordinary(domain: Str) -> Bool {
  domain.bytes.skip(0, ordinary_bytes) == domain.size
    and domain.has('.')
    and domain[domain.size - 1].is_letter()
}

// This is read like an ordinary domain, but its first byte shows where it's ended up.
const stand_in = "\u{1}.z"

// The servers that a value's pattern points at for every ordinary domain, leaving out some that are
// within the domain. The result is none if there could be others, which depend on the domain.
pub fn in_pattern(role: Role, value: [u8]) -> List<Text>? {
  require value.split(pattern.mark).all(piece => piece.utf8() is not none)

  if value.has(stand_in[0]) { return none }
  var found = List<Text>()
  for pointee in in_value(role, pattern.expand(value, stand_in), stand_in) {
    pointee.each_server(server => if not names.is_within(server, stand_in) { found.push(server) })
  }

  if found.any(server => server.has(stand_in[0])) { none } else { found }
}
