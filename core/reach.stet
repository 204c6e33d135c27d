// What a server reaches by following hosted names, which may go round in loops.

// Whether it reached an IPv4 address before a retirement, and what it still reaches afterward.
// "Outside" is a host that's outside every stored domain.
pub data Reach {
  had_ipv4: Bool = false,
  keeps_ipv4_or_outside: Bool = false,
  keeps_ipv6: Bool = false,
}

// Adds what a target reaches. Nothing is kept through a way that the retirement closes.
pub fn Reach.joined(self, target: Reach, is_open: Bool) -> Reach {
  Reach {
    had_ipv4: @had_ipv4 or target.had_ipv4,
    keeps_ipv4_or_outside: @keeps_ipv4_or_outside or (is_open and target.keeps_ipv4_or_outside),
    keeps_ipv6: @keeps_ipv6 or (is_open and target.keeps_ipv6),
  }
}

pub fn Reach.is_spare(self) -> Bool { @keeps_ipv4_or_outside or (@keeps_ipv6 and not @had_ipv4) }

// A host resolves to a target. It's open if that still counts after the retirement.
pub data Passage { host: u32, target: u32, is_open: Bool }

spec fn is_within(part: Reach, whole: Reach) -> Bool {
  (whole.had_ipv4 or not part.had_ipv4)
    and (whole.keeps_ipv4_or_outside or not part.keeps_ipv4_or_outside)
    and (whole.keeps_ipv6 or not part.keeps_ipv6)
}

spec fn are_within(parts: [Reach], wholes: [Reach]) -> Bool {
  parts.size == wholes.size and every node, part in parts { is_within(part, wholes[node]) }
}

// Whether a host has the IPv4 that its target had, and keeps what that keeps if the way is open.
spec fn is_passed_on(passage: Passage, reaches: [Reach]) -> Bool {
  reaches.get(passage.host) is some(host)
    and reaches.get(passage.target) is some(target)
    and (host.had_ipv4 or not target.had_ipv4)
    and (is_within(target, host) or not passage.is_open)
}

spec fn is_settled(reaches: [Reach], passages: [Passage]) -> Bool {
  every passage in passages { is_passed_on(passage, reaches) }
}

spec fn is_by_target(passages: [Passage]) -> Bool {
  every later in 0..passages.size {
    every earlier in 0..later { passages[earlier].target <= passages[later].target }
  }
}

// Gives each host all that its targets reach. The passages are in the order of their targets.
pub fn settle(passages: [Passage], edit reaches: [Reach]) {
  proved require is_by_target(passages)

  // Nothing is missed, so a service's old IPv4 address is never overlooked.
  claim is_settled(reaches, passages) and are_within(old reaches, reaches)

  // Nothing is made up, even in a loop. Whatever each server truly reaches, if that has all that it
  // started with and all that its passages give it, then it has all that it ends with.
  claim every truth: List<Reach> {
    if is_settled(truth, passages) and are_within(old reaches, truth) { are_within(reaches, truth) }
  }

  // A passage is tried again when its target gains something, which can happen three times.
  var due = List.filled_by(passages.size, at => at)
  while due.pop() is some(at) {
    invariant every index, passage in passages { due.has(index) or is_passed_on(passage, reaches) }

    // A server only ever gains.
    invariant are_within(old reaches, reaches)

    Passage { host, target, is_open } = passages[at]
    joined = reaches[host].joined(reaches[target], is_open)
    if joined == reaches[host] { continue }
    reaches[host] = joined
    start = passages.partition_point(one => one.target < host)
    for next in start..passages.partition_point(one => one.target <= host) { due.push(next) }
  }
}
