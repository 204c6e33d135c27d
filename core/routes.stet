// Each server's best route to a retiring one: the shortest, and among equals the first by bytes.
// The rest of a best route is a best route too, so a server only has to know its next one.
import ./aliases { Aliases }
import ./host_graph { HostGraph, Node, Target }
import ./postings
import ./resolving { Step }

// A route's length counts both of its ends, and is 0 if there's no route. A wildcard isn't a step,
// so it has the hop that it gives to its hosts.
data Hop { length: u32 = 0, next: Node = 0 }

pub type Routes { hops: List<Hop> }

// Finds the routes of the index's servers, and also returns those that have one.
pub fn Routes.new(retiring: [Node], aliases: Aliases, graph: HostGraph) -> (Routes, List<Node>) {
  var routes = Routes { hops: List.filled(graph.listed_count(), Hop {}) }
  for node in retiring { routes.hops[node].length = 1 }
  reached = routes.spread(retiring, graph, target => {
    postings.decode(aliases.by_target.item(target)).map(host => Node(host))
  })

  (routes, reached)
}

// Finds the routes of one domain's own hosts, in place of the last domain's.
pub fn Routes.add_own(edit self, edit graph: HostGraph, is_retiring: fn(Str) -> Bool) {
  @hops.truncate(graph.listed_count())
  var steps = List<Step>()
  while @hops.size < graph.count() {
    host = Node(@hops.size)
    @hops.push(Hop { length: u32(Int(is_retiring(graph.name(host)))) })
    for target in graph.resolve(host) else [] { steps.push(Step { host, target: target.node }) }
  }

  steps.sort_by_int(step => step.target)
  var starts = steps.map(step => step.target).filter(target => @leads_to_retiring(target))
  starts.dedup()
  _ = @spread(starts, graph, target => hosts_among(steps, target))
}

// The steps are in the order of their targets.
fn hosts_among(steps: [Step], target: Node) -> List<Node> {
  start = steps.partition_point(step => step.target < target)
  steps[start..steps.partition_point(step => step.target <= target)].map(step => step.host)
}

// A node whose hop is to be passed on to its hosts. Shorter routes go first, so a hop is final by
// its turn.
data Turn { length: u32, node: Node }

fn is_sooner(a: Turn, b: Turn) -> Bool { a.length < b.length }

fn Routes.turn(self, node: Node) -> Turn { Turn { length: @hops[node].length, node } }

// Works back from nodes that have routes, and returns them with all the others that it reaches.
fn Routes.spread(
  edit self,
  starts: [Node],
  graph: HostGraph,
  hosts_of: fn(Node) -> List<Node>,
) -> List<Node> {
  var reached = List<Node>(), turns = Heap.of(starts.map(node => @turn(node)), is_sooner)
  while turns.pop(is_sooner) is some(Turn { node: target, .. }) {
    reached.push(target)
    own = @hops[target]
    offer = if graph.is_wildcard(target) {
      own
    } else {
      Hop { length: own.length + 1, next: target }
    }

    for host in hosts_of(target) {
      held = @hops[host]
      if held.length == 0 {
        @hops[host] = offer
        turns.push(@turn(host), is_sooner)
      } else if held.length == offer.length and graph.name(offer.next) < graph.name(held.next) {
        @hops[host] = offer
      }
    }
  }

  reached
}

pub fn Routes.retires(self, node: Node) -> Bool { @hops[node].length == 1 }

// Whether a server retires, or resolves to one that does in any number of steps.
pub fn Routes.leads_to_retiring(self, node: Node) -> Bool { @hops[node].length > 0 }

// The best route from any of a record's servers.
pub fn Routes.best(self, targets: [Target], graph: HostGraph) -> List<Text>? {
  starts = targets.map(target => target.node).filter(node => @leads_to_retiring(node))
  var at = try starts.min_by(node => (@hops[node].length, graph.name(node)))
  var route: List<Text> = [graph.name(at)]
  while @hops[at].length > 1 {
    at = @hops[at].next
    route.push(graph.name(at))
  }

  route
}
