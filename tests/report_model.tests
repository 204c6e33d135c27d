// The plain version of a report, which searches forward from every record. It's written from
// NOTES.md, and shares no code with the package.
import random { Rng }
import zones { Affected, Finding, Store }
import ./helpers { Zone }
import ./model

// Some zones in order, with what each server that they mention resolves to, if it's hosted.
pub type World { hosted: List<Zone>, servers: Set<Text>, targets: Map<Text, List<Text>> }

pub fn World.new(hosted: [Zone]) -> World {
  by_domain = Map.of(hosted, zone => (copy zone.domain, copy zone))
  var servers = Set<Text>(), targets = Map<Text, List<Text>>()
  for zone in hosted {
    servers.extend(zone.records.flat_map(record => model.points_at(record, zone.domain)))
  }

  for server in servers {
    domain = model.closest(by_domain, server) else continue
    targets[server] = model.resolve([by_domain[domain]], server)
  }

  World { hosted: hosted.sorted_by(zone => zone.domain[..]), servers, targets }
}

// The mentioned servers that a question covers.
pub fn World.covered(self, items: [Text]) -> Set<Text> {
  Set.of(items.map(item => model.server_named(item)).filter(server => @servers.has(server)))
}

pub fn World.report(self, items: [Text]) -> List<Affected> {
  retiring = @covered(items)
  @hosted.filter_map(zone => {
    findings = zone.records.filter_map(record => {
      Finding { record, route: try @route(model.points_at(record, zone.domain), retiring) }
    })

    if findings.is_empty() { none } else { Affected { domain: zone.domain, findings } }
  })
}

// Tries the routes of each length in turn, in the order of their bytes.
fn World.route(self, starts: [Text], retiring: Set<Text>) -> List<Text>? {
  var routes = starts.map(start => [copy start].list()), seen = Set<Text>()
  while not routes.is_empty() {
    var longer = List<List<Text>>()
    for route in routes.sorted() {
      last = route[route.size - 1]
      if retiring.has(last) { return route }
      if not seen.add(last) { continue }
      for target in @targets.get(last) else [] { longer.push(route + [target]) }
    }

    routes = longer
  }

  none
}

// A few of the mentioned servers.
pub fn World.any_question(self, edit rng: Rng) -> List<Text> {
  if @servers.is_empty() { return [] }
  List.filled_by(1 + rng.below(4), _ => "{@servers.key_at(rng.below(@servers.size))}.")
}

// A report has to be the model's, and to have the domains on the store's own lists.
pub fn World.expect_report(self, store: Store, items: [Text]) {
  report = store.retirement_report(items).list()
  expect report == @report(items)

  lists = @covered(items).keys().flat_map(server => store.affected_by_retiring("{server}."))
  expect report.map(one => one.domain) == Set.of(lists).keys().sorted()
}

pub fn expect_reports(store: Store, hosted: [Zone], count: Int, seed: u64) {
  world = World(hosted)
  var rng = random.new(seed)
  for _ in 0..count { world.expect_report(store, world.any_question(edit rng)) }
}
