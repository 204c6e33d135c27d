// What a retirement would break. The servers' lists say which domains to look at, and each one's
// row is only read when the caller comes to it.
import ./contents { Contents }
import ./domain_set { DomainSet }
import ./host_graph { HostGraph, Target }
import ./owners
import ./pointing
import ./question { Question }
import ./record { Record }
import ./routes { Routes }
import ./servers { Role }
import ./shared { Shared }
import ./spares { Spares }
import ./walking { Kept }
import ./wire { text }
import ./zone_table { Zone }

// What a retirement does to a record, worst first. A record's service is its domain's records of
// the same name and kind. That's lost unless it has a spare, which is a well-formed outside host
// that it still reaches, or an address in an A or AAAA record or a hint of the right family. An
// SOA, a PTR or an SPF policy is only a mention.
pub type Verdict = lost | spare | mention

// A record that depends on a retiring server. Its route is the servers from one that it points at
// to a retiring one, both included.
pub data Finding { record: Record, route: List<Text>, verdict: Verdict }

// One domain's part of a report. The findings are in the order that its records were supplied, and
// its verdict is the worst of theirs.
pub data Affected { domain: Text, verdict: Verdict, findings: List<Finding> }

pub type Report {
  contents: read Contents,
  question: Question,
  graph: HostGraph,
  routes: Routes,
  spares: Spares = Spares.new(),
  // The positions of the domains that may be affected, and how many have been looked at.
  candidates: List<u32>,
  done: Size = 0,
}

pub fn start(take question: Question, contents: Contents) -> Report {
  (table, index, graph) = (contents.table, contents.index, HostGraph(contents))
  (routes, reached) = Routes.new(question.listed_in(index), contents.aliases, graph)

  var found = DomainSet.new()
  for node in reached { index.add_listed_users(node, edit found) }

  // The lists may leave out the domain that answers for a retiring server. One that answers for a
  // host on the way points at the next, so it's been found already.
  for server in question.named() {
    if table.closest(server) is some(owner) and table.name_index(owner) is none {
      found.add(table.domains.position_of(owner.domain))
    }
  }

  if question.has_retiring_networks() {
    for position in table.domains.address_like { found.add(position) }
  }

  Report { contents, question, graph, routes, candidates: found.list() }
}

pub Report is Iterator {
  fn next(edit self) -> Affected? {
    claim Shared.records never called

    // A domain never comes without a record, and its verdict is the worst of its records'.
    claim if result is some(affected) {
      affected.findings.any(one => one.verdict == affected.verdict)
        and (affected.verdict is :lost or affected.findings.all(one => one.verdict is not :lost))
        and (affected.verdict is not :mention
          or affected.findings.all(one => one.verdict is :mention))
    }

    // Each record is in that domain's own row, so none is a template's that it has overridden.
    claim if result is some(affected) {
      @contents.table.find(affected.domain) is some(zone) and every found in affected.findings {
        is_own_record(found.record, zone, @contents.table.shared)
      }
    }

    table = @contents.table
    loop {
      domain = text(table.domains.domain_at(try @candidates.get(@done)))
      @done += 1
      findings = @findings(table.find(domain) else panic("each domain has a row"))
      verdict = findings.min_by(one => Int(one.verdict))?.verdict else continue
      return Affected { domain, verdict, findings }
    }
  }
}

// A record of a kind that points at servers.
data Pointer { kept: Kept, role: Role, targets: List<Target> }

// A record that has a route. A mention has no service.
data Hit { kept: Kept, role: Role, route: List<Text>, service: Text? }

fn Report.findings(edit self, zone: Zone) -> List<Finding> {
  claim every found in result {
    is_own_record(found.record, zone, (old @contents).table.shared)
  }

  claim identical(@contents, old @contents)

  shared = @contents.table.shared
  @graph.start_domain(zone.domain)
  @spares.start_domain(@graph)
  pointers = pointers_in(zone, shared, edit @graph)
  @routes.add_own(edit @graph, server => @question.retires(server))
  hits = hits_among(pointers, zone, shared, @routes, @graph)

  var verdicts = Map<Text, Verdict>()
  for service, targets in targets_by_service(hits, pointers, zone, shared) {
    verdicts[service] = if @spares.has_spare(targets, @routes, edit @graph) {
      :spare
    } else {
      :lost
    }
  }

  findings_of(hits, verdicts, zone, shared)
}

spec fn is_in_row(kept: Kept, zone: Zone, shared: Shared) -> Bool {
  shared.terms_in(zone.row).has(kept.terms(zone.row))
}

spec fn is_own_record(record: Record, zone: Zone, shared: Shared) -> Bool {
  any terms in shared.terms_in(zone.row) { shared.is_record(record, terms, zone.spelling) }
}

fn pointers_in(zone: Zone, shared: Shared, edit graph: HostGraph) -> List<Pointer> {
  claim every pointer in result { is_in_row(pointer.kept, zone, shared) }

  var pointers = List<Pointer>()
  for kept in shared.kept_in(zone.row) {
    role = pointing.role_of(kept.head, zone.row, shared) else continue
    pointees = pointing.in_value(role, kept.value, zone, shared)
    pointers.push(Pointer { kept, role, targets: graph.targets(pointees) })
  }

  pointers
}

fn hits_among(
  pointers: [Pointer],
  zone: Zone,
  shared: Shared,
  routes: Routes,
  graph: HostGraph,
) -> List<Hit> {
  claim every hit in result { pointers.any(pointer => pointer.kept == hit.kept) }

  pointers.filter_map(pointer => {
    route = try routes.best(pointer.targets, graph)
    Hit {
      kept: pointer.kept,
      role: pointer.role,
      route,
      service: service_of(pointer, zone, shared),
    }
  })
}

fn findings_of(
  take hits: List<Hit>,
  verdicts: Map<Text, Verdict>,
  zone: Zone,
  shared: Shared,
) -> List<Finding> {
  proved require every hit in hits { is_in_row(hit.kept, zone, shared) }
  claim every found in result { is_own_record(found.record, zone, shared) }

  var findings = List<Finding>()
  for hit in take hits {
    findings.push(Finding {
      record: shared.record(hit.kept, zone.row, zone.spelling),
      verdict: if hit.service is some(service) { verdicts[service] } else { :mention },
      route: hit.route,
    })
  }

  findings
}

// All that each service with a hit points at.
fn targets_by_service(
  hits: [Hit],
  pointers: [Pointer],
  zone: Zone,
  shared: Shared,
) -> Map<Text, List<Target>> {
  var services = Map<Text, List<Target>>(), roles = List<Role>()
  for hit in hits {
    services[hit.service else continue] = []
    roles.push_unique(hit.role)
  }

  for pointer in pointers {
    // Spelling a service is slow, and most records are of some other kind.
    if not roles.has(pointer.role) { continue }
    edit targets = services.get(service_of(pointer, zone, shared) else continue) else continue
    targets.extend(pointer.targets)
  }

  services
}

// One spelling of a record's kind and name, unless the record is only a mention.
fn service_of(pointer: Pointer, zone: Zone, shared: Shared) -> Text? {
  head = shared.head(pointer.kept.head, zone.row)
  kind = text(head.kind).upper_ascii()
  if pointer.role is :sender_policy or kind is "SOA" | "PTR" { return none }
  var owner = ""
  owners.full_name(head.name, zone.domain, edit owner)
  "{kind} {owner}"
}
