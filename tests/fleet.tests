// Makes up a reseller's domains. They follow a few plans, and stray from them in every way. Names
// and addresses come from short lists, so that domains often meet.
import random { Rng }
import ./helpers { Zone, pick, zone }

pub type FleetSize = Int where 0 <= it <= 60

pub fn fleet(seed: u64, size: Int) -> List<Zone> {
  var rng = random.new(seed), zones = List<Zone>()
  plans = List.filled_by(1 + rng.below(3), _ => List.filled_by(rng.below(9), _ => line(edit rng)))
  for n in 0..size {
    var lines = copy plans[rng.below(plans.size)]
    while rng.below(5) < 2 { stray(edit lines, edit rng) }
    domain = if n % 10 == 9 { "www.d{n - 9}.com" } else { "d{n}.com" }
    own_address = address(edit rng)
    zones.push(zone(domain, lines.map(text => {
      text.replace("DOMAIN", domain).replace("OWN", own_address).replace("SERIAL", "{n * 7919}")
    })))
  }

  rng.shuffle(edit zones)
  zones
}

fn stray(edit lines: List<Text>, edit rng: Rng) {
  if lines.is_empty() or rng.below(4) == 0 {
    lines.insert(rng.below(lines.size + 1), line(edit rng))
    return
  }

  at = rng.below(lines.size)
  match rng.below(5) {
    0 => _ = lines.remove(at)
    1 => lines.push(lines[at])
    2 => rng.shuffle(edit lines)
    else => {
      [name, kind, _] = lines[at].split_n(' ', 3) else panic("a record has three fields")
      lines[at] = "{name} {kind} {value(kind, edit rng)}"
    }
  }
}

fn line(edit rng: Rng) -> Text {
  name =
    pick(["@", "@", "www", "mail", "Mail.DOMAIN.", "DOMAIN", "*", "a.www", "d0.com."], edit rng)
  kind = pick(["A", "A", "AAAA", "NS", "MX", "CNAME", "cname", "SRV", "SOA", "TXT"], edit rng)
  "{name} {kind} {value(kind, edit rng)}"
}

fn value(kind: Str, edit rng: Rng) -> Text {
  match kind {
    "A" => if rng.below(2) == 0 { "OWN" } else { address(edit rng) }
    "AAAA" => pick(["2001:db8::1", "2001:DB8:0::1", "2001:db8::2"], edit rng)
    "MX" => "{10 * rng.below(3)} {host(edit rng)}"
    "SRV" => "0 5 443 {host(edit rng)}"
    "SOA" => "{host(edit rng)} admin.DOMAIN. SERIAL 7200 900 1209600 300"
    "TXT" => pick(["v=spf1 ip4:OWN -all", "token=SERIAL", "192.0.2.1"], edit rng)
    else => host(edit rng)
  }
}

fn address(edit rng: Rng) -> Text { "192.0.2.{1 + rng.below(4)}" }

fn host(edit rng: Rng) -> Text {
  own = pick(["@", "mail", "mail.DOMAIN.", "www.DOMAIN", "a.www", "."], edit rng)
  other = pick(["ns.host.net.", "NS.Host.Net", "d0.com.", "mail.d1.com.", "www.d0.com."], edit rng)
  if rng.below(2) == 0 { own } else { other }
}
