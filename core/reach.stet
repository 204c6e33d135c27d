// What a server reaches by following hosted names, which may go round in loops.

// Whether it reached an IPv4 address before a retirement, and what it still reaches afterward.
// "Outside" is a host that's outside every stored domain.
pub data Reach {
  had_ipv4: Bool = false,
  keeps_ipv4_or_outside: Bool = false,
  keeps_ipv6: Bool = false,
}

// Adds what a target reaches. Nothing is kept through a way that the retirement closes.
pub fn Reach.joined(self, target: Reach, is_open: Bool) -> Reach {
  Reach {
    had_ipv4: @had_ipv4 or target.had_ipv4,
    keeps_ipv4_or_outside: @keeps_ipv4_or_outside or (is_open and target.keeps_ipv4_or_outside),
    keeps_ipv6: @keeps_ipv6 or (is_open and target.keeps_ipv6),
  }
}

pub fn Reach.is_spare(self) -> Bool { @keeps_ipv4_or_outside or (@keeps_ipv6 and not @had_ipv4) }

// A host resolves to a target. It's open if that still counts after the retirement.
pub data Passage { host: u32, target: u32, is_open: Bool }

// Gives each host all that its targets reach. The passages are in the order of their targets.
pub fn settle(passages: [Passage], edit reaches: [Reach]) {
  // A passage is tried again when its target gains something, which can happen three times.
  var due = List.filled_by(passages.size, at => at)
  while due.pop() is some(at) {
    Passage { host, target, is_open } = passages[at]
    joined = reaches[host].joined(reaches[target], is_open)
    if joined == reaches[host] { continue }
    reaches[host] = joined
    start = passages.partition_point(one => one.target < host)
    for next in start..passages.partition_point(one => one.target <= host) { due.push(next) }
  }
}
