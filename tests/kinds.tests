// Writes every kind of record around servers that were chosen first, so which ones it points at is
// known without reading it. That checks the model as well as the store.
import random { Rng }
import zones { Record }
import ./helpers { Zone, store_of }
import ./model

// The first spelling of each server is the one that's asked for.
type Spellings = List<Text>

const hosts: List<Spellings> = [
  ["d0.com", "D0.com"],
  ["www.d0.com", "WWW.D0.COM"],
  ["www.d1.com"],
  ["any.d2.com"],
  ["cdn.example", "Cdn.Example"],
]

const ipv4_addresses: List<Spellings> = [["192.0.2.1"], ["192.0.2.10"], ["192.0.2.32"]]

const ipv6_addresses: List<Spellings> = [
  ["2001:db8::1", "2001:DB8:0:0::01"],
  ["2001:db8::128", "2001:0db8:0:0:0:0:0:0128"],
  ["192.0.2.1", "::ffff:192.0.2.1", "::FFFF:c000:201"],
]

// A semicolon that's quoted or escaped doesn't start a comment.
const expressions: List<Text> = [`""`, `"!(.*)!sip:\\1;x!"`, `"\";\""`, `"x\\"`, `a\;b`]

// A record, and the servers that were put in it for it to point at.
data Planted { record: Record, servers: List<Text> }

type Planter { rng: Rng, servers: List<Text> = [] }

fn Planter.pick(edit self, choices: [Str]) -> Text { helpers.pick(choices, edit @rng) }

// Spells a server that the record points at.
fn Planter.plant(edit self, choices: [Spellings]) -> Text {
  spellings = choices[@rng.below(choices.size)]
  @servers.push(spellings[0])
  spellings[@rng.below(spellings.size)]
}

// Spells one that it only mentions.
fn Planter.decoy(edit self, choices: [Spellings]) -> Text { choices[@rng.below(choices.size)][0] }

fn Planter.host(edit self) -> Text { "{@plant(hosts)}." }

fn Planter.service(edit self) -> Text {
  var value = "1 {if @rng.chance(0.3) { "." } else { @host() }}"
  for _ in 0..@rng.below(4) {
    quote = @pick(["", "\""])
    value.add(match @rng.below(4) {
      0 => " ipv4hint={quote}{@plant(ipv4_addresses)},{@plant(ipv4_addresses)}{quote}"
      1 => " ipv6hint={quote}{@plant(ipv6_addresses)}{quote}"
      2 => " key9={@decoy(ipv4_addresses)}"
      else => " alpn=h2,h3"
    })
  }

  value
}

fn Planter.policy(edit self) -> Text {
  var policy = @pick(["v=spf1", "V=SPF1"])
  for _ in 0..@rng.below(12) {
    policy.add(match @rng.below(8) {
      0 => " {@pick(["ip4", "+IP4"])}:{@plant(ipv4_addresses)}{@pick(["", "/32"])}"
      1 => " {@pick(["ip6", "+ip6"])}:{@plant(ipv6_addresses)}{@pick(["", "/128"])}"
      2 => " {@pick(["a", "+A"])}:{@plant(hosts)}{@pick(["", ".", "/24"])}"
      3 => " ip4:{@decoy(ipv4_addresses)}/24"
      4 => " ip6:{@decoy(ipv6_addresses)}/32"
      5 => " {@pick(["-", "~", "?"])}ip4:{@decoy(ipv4_addresses)}"
      6 => " {@pick(["include:", "mx:", "redirect="])}{@decoy(hosts)}"
      else => " a mx"
    })
  }

  match @rng.below(4) {
    0 => policy
    1 => "\"{policy}\""
    2 => @in_strings(policy)
    else => "( {@in_strings(policy)} )"
  }
}

// A zone file may cut text into strings anywhere, even in the middle of an address. One that's
// between quoted ones needs no quotes, unless it has a space at either end.
fn Planter.in_strings(edit self, text: Str) -> Text {
  var out = "", rest = text, was_bare = false
  while not rest.is_empty() {
    string = rest[..@rng.below(rest.size + 1)]
    rest = rest[string.size..]
    is_bare = not was_bare and string == string.trim() and @rng.chance(0.6)
    out.add(if is_bare { copy string } else { "\"{string}\"" })
    out.add(@pick(["", " ", "\t"]))
    was_bare = is_bare
  }

  out
}

// Lays a value out as a zone file may.
fn Planter.laid_out(edit self, value: Str) -> Text {
  comment = "; was {@decoy(hosts)}. ({@pick(["", "\""])} ip4:{@decoy(ipv4_addresses)}"
  gaps = [" ", "\t", "\n  ", "\r\n", "{comment}\n", " {comment}\r\n "]
  var out = "", quote_count = 0, is_open = @rng.chance(0.3)
  if is_open { out.add("({@pick([""] + gaps)}") }
  for char in value.chars {
    quote_count += Int(char == '"')
    if char != ' ' or quote_count % 2 == 1 {
      out.push_char(char)
    } else if is_open {
      out.add(@pick(gaps))
    } else {
      is_open = @rng.chance(0.3)
      out.add(if is_open { @pick(["(", " ( ", " (\n"]) } else { " " })
    }
  }

  if is_open { out.add("{@pick([""] + gaps)})") }
  out + @pick(["", comment, " {comment}"])
}

fn Planter.record(edit self) -> Planted {
  (kind, value) = match @rng.below(12) {
    0 => (@pick(["A", "a"]), @plant(ipv4_addresses))
    1 => (@pick(["AAAA"]), @plant(ipv6_addresses))
    2 | 3 => (@pick(["CNAME", "ALIAS", "ANAME", "aname"]), @host())
    4 => (@pick(["NS", "DNAME", "PTR"]), @host())
    5 => (@pick(["MX", "KX", "AFSDB"]), "10 {@host()}")
    6 => (@pick(["SRV"]), "0 5 443 {@host()}")
    7 => (@pick(["NAPTR"]), `10 0 "s" "SIP+D2U" ` + "{@pick(expressions)} {@host()}")
    8 => (@pick(["SOA"]), "{@host()} {@decoy(hosts)}. 1 7200 900 1209600 300")
    9 => (@pick(["HTTPS", "SVCB"]), @service())
    10 => (@pick(["TXT", "SPF"]), @policy())
    else =>
      (@pick(["TXT", "CAA", "URI"]), "{@decoy(ipv4_addresses)} a:{@decoy(hosts)} {@decoy(hosts)}.")
  }

  written = if @rng.chance(0.5) { value } else { @laid_out(value) }
  record = Record { name: @pick(["@", "www", "*"]), ttl: 60, kind, value: written }
  Planted { record, servers: @servers.take() }
}

test "each kind of record points at the servers that were put in it, and at no others" (seed: u64) {
  var planter = Planter { rng: random.new(seed) }
  plan = List.filled_by(5, _ => planter.record())
  planted = List.filled_by(10, _ => plan.map(one => {
    if planter.rng.chance(0.85) { one } else { planter.record() }
  }))

  hosted =
    List.filled_by(10, n => Zone { domain: "d{n}.com", records: planted[n].map(one => one.record) })

  store = store_of(hosted)
  needs = hosted.map(zone => (zone.domain[..], model.depends_on(hosted, zone)))
  for spellings in hosts + ipv4_addresses + ipv6_addresses {
    server = spellings[0]
    users = List
      .filled_by(10, n => n)
      .filter(n => planted[n].any(one => one.servers.has(server)))
      .map(n => "d{n}.com")
    expect model.domains_using(hosted, server) == users
    for spelling in spellings { expect store.domains_using(spelling) == users }
    expect store.affected_by_retiring(server)
      == needs.filter(need => need.1.has(server)).map(need => copy need.0)
  }
}
