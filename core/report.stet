// What a retirement would break. The servers' lists say which domains to look at, and each one's
// row is only read when the caller comes to it.
import ./contents { Contents }
import ./domain_set { DomainSet }
import ./host_graph { HostGraph, Node }
import ./question { Question }
import ./record { Record }
import ./routes { Routes }
import ./servers
import ./shared { Shared }
import ./uses
import ./walking { Kept }
import ./wire { text }
import ./zone_table { Zone }

// A record that depends on a retiring server. Its route is the servers from one that it points at
// to a retiring one, both included.
pub data Finding { record: Record, route: List<Text> }

// One domain's part of a report. The findings are in the order that its records were supplied.
pub data Affected { domain: Text, findings: List<Finding> }

pub type Report {
  contents: read Contents,
  question: Question,
  graph: HostGraph,
  routes: Routes,
  // The positions of the domains that may be affected, and how many have been looked at.
  candidates: List<u32>,
  done: Size = 0,
}

pub fn start(take question: Question, contents: Contents) -> Report {
  (table, index, graph) = (contents.table, contents.index, HostGraph(contents))
  (routes, reached) = Routes.new(question.listed_in(index), contents.aliases, graph)

  var found = DomainSet.new()
  for node in reached { index.add_listed_users(node, edit found) }

  // The lists may leave out the domain that answers for a retiring server. One that answers for a
  // host on the way points at the next, so it's been found already.
  for server in question.named {
    if table.closest(server) is some(owner) and table.name_index(owner) is none {
      found.add(table.domains.position_of(owner.domain))
    }
  }

  if question.has_networks() {
    for position in table.domains.address_like { found.add(position) }
  }

  Report { contents, question, graph, routes, candidates: found.list() }
}

pub Report is Iterator {
  fn next(edit self) -> Affected? {
    claim Shared.records never called

    table = @contents.table
    loop {
      domain = text(table.domains.domain_at(try @candidates.get(@done)))
      @done += 1
      findings = @findings(table.find(domain) else panic("each domain has a row"))
      if not findings.is_empty() { return Affected { domain, findings } }
    }
  }
}

// A record that points at some servers.
data Pointer { kept: Kept, targets: List<Node> }

fn Report.findings(edit self, zone: Zone) -> List<Finding> {
  shared = @contents.table.shared
  @graph.start_domain(zone.domain)
  pointers = shared.kept_in(zone.row).filter_map(kept => {
    role = try servers.role_of(text(shared.head(kept.head, zone.row).kind))
    found = uses.servers_in_value(role, kept.value, zone, shared)
    Pointer { kept, targets: found.map(server => @graph.node(server)) }
  })

  @routes.add_own(edit @graph, server => @question.covers(server))
  pointers.filter_map(pointer => {
    route = try @routes.best(pointer.targets, @graph)
    Finding { record: shared.record(pointer.kept, zone.row, zone.domain), route }
  })
}
