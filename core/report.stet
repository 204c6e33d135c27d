// What a retirement would break. The servers' lists say which domains to look at, and each one's
// row is only read when the caller comes to it.
import ./contents { Contents }
import ./domain_set { DomainSet }
import ./host_graph { HostGraph, Target }
import ./names
import ./pattern
import ./question { Question }
import ./record { Record }
import ./routes { Routes }
import ./servers { Role }
import ./shared { Shared }
import ./spares { Spares }
import ./uses
import ./walking { Kept }
import ./wire { text }
import ./zone_table { Zone }

// What a retirement does to a record, worst first. A record's service is its domain's records of
// the same name and kind. That's lost unless it has a spare, which is an address or an outside host
// that it still reaches. An SOA, a PTR or an SPF policy is only a mention.
pub type Verdict = lost | spare | mention

// A record that depends on a retiring server. Its route is the servers from one that it points at
// to a retiring one, both included.
pub data Finding { record: Record, route: List<Text>, verdict: Verdict }

// One domain's part of a report. The findings are in the order that its records were supplied, and
// its verdict is the worst of theirs.
pub data Affected { domain: Text, verdict: Verdict, findings: List<Finding> }

pub type Report {
  contents: read Contents,
  question: Question,
  graph: HostGraph,
  routes: Routes,
  spares: Spares = Spares.new(),
  // The positions of the domains that may be affected, and how many have been looked at.
  candidates: List<u32>,
  done: Size = 0,
}

pub fn start(take question: Question, contents: Contents) -> Report {
  (table, index, graph) = (contents.table, contents.index, HostGraph(contents))
  (routes, reached) = Routes.new(question.listed_in(index), contents.aliases, graph)

  var found = DomainSet.new()
  for node in reached { index.add_listed_users(node, edit found) }

  // The lists may leave out the domain that answers for a retiring server. One that answers for a
  // host on the way points at the next, so it's been found already.
  for server in question.named {
    if table.closest(server) is some(owner) and table.name_index(owner) is none {
      found.add(table.domains.position_of(owner.domain))
    }
  }

  if question.has_networks() {
    for position in table.domains.address_like { found.add(position) }
  }

  Report { contents, question, graph, routes, candidates: found.list() }
}

pub Report is Iterator {
  fn next(edit self) -> Affected? {
    claim Shared.records never called

    table = @contents.table
    loop {
      domain = text(table.domains.domain_at(try @candidates.get(@done)))
      @done += 1
      findings = @findings(table.find(domain) else panic("each domain has a row"))
      verdict = findings.min_by(one => Int(one.verdict))?.verdict else continue
      return Affected { domain, verdict, findings }
    }
  }
}

// A record of a kind that points at servers.
data Pointer { kept: Kept, role: Role, targets: List<Target> }

fn Report.findings(edit self, zone: Zone) -> List<Finding> {
  shared = @contents.table.shared
  @graph.start_domain(zone.domain)
  @spares.start_domain(@graph)
  pointers = shared.kept_in(zone.row).filter_map(kept => {
    role = try servers.role_of(text(shared.head(kept.head, zone.row).kind))
    found = uses.servers_in_value(role, kept.value, zone, shared)
    Pointer { kept, role, targets: @graph.targets(found) }
  })

  @routes.add_own(edit @graph, server => @question.covers(server))

  // Only the services that the retirement touches are judged.
  var affected = List<(Kept, List<Text>, Text?)>(), services = Map<Text, List<Target>>()
  for pointer in pointers {
    route = @routes.best(pointer.targets, @graph) else continue
    service = service_of(pointer, zone, shared)
    if service is some(key) { services[key] = [] }
    affected.push((pointer.kept, route, service))
  }

  for pointer in pointers {
    edit targets = services.get(service_of(pointer, zone, shared) else continue) else continue
    targets.extend(pointer.targets)
  }

  var verdicts = Map<Text, Verdict>()
  for key, targets in services {
    verdicts[key] = if @spares.has_spare(targets, @routes, edit @graph) { :spare } else { :lost }
  }

  affected.map(((kept, route, service)) => Finding {
    record: shared.record(kept, zone.row, zone.domain),
    route,
    verdict: if service is some(key) { verdicts[key] } else { :mention },
  })
}

// One spelling of a record's kind and name, unless the record is only a mention.
fn service_of(pointer: Pointer, zone: Zone, shared: Shared) -> Text? {
  head = shared.head(pointer.kept.head, zone.row)
  kind = text(head.kind).upper_ascii()
  if pointer.role is :sender_policy or kind is "SOA" | "PTR" { return none }
  var owner = ""
  names.complete(pattern.expand(head.name, zone.domain), zone.domain, edit owner)
  "{kind} {owner}"
}
