// Whether a service would still reach something that works, once the retiring servers are gone.
import ./host_graph { HostGraph, Node, Target }
import ./names
import ./reach { Passage, Reach }
import ./routes { Routes }
import ./servers

// What each server reaches, for those that have been needed so far.
pub type Spares { reaches: List<Reach> = [], is_explored: List<Bool> = [] }

pub fn Spares.new() -> Spares { Spares {} }

// Forgets the last domain's own hosts.
pub fn Spares.start_domain(edit self, graph: HostGraph) {
  @reaches.truncate(graph.listed_count())
  @is_explored.truncate(graph.listed_count())
}

// `targets` are all that one service's records point at.
pub fn Spares.has_spare(
  edit self,
  targets: [Target],
  routes: Routes,
  edit graph: HostGraph,
) -> Bool {
  @explore(targets.map(target => target.node), routes, edit graph)
  var all = Reach {}
  for target in targets {
    all = all.joined(@reaches[target.node], is_trusted(target, routes))
  }

  all.is_spare()
}

// Whether a record can give a spare by way of a target.
fn is_trusted(target: Target, routes: Routes) -> Bool {
  if not target.is_usable { return false }

  // If a host is read both ways, only one reading is real, and it may be the one that's retiring.
  other = target.other_reading else return true
  not (routes.leads_to_retiring(target.node) or routes.leads_to_retiring(other))
}

// Works out what some servers reach, along with every server on the way.
fn Spares.explore(edit self, take due: List<Node>, routes: Routes, edit graph: HostGraph) {
  var passages = List<Passage>()
  while due.pop() is some(node) {
    @reaches.grow_to(graph.count(), Reach {})
    @is_explored.grow_to(graph.count(), false)
    if @is_explored[node] { continue }
    @is_explored[node] = true

    stays = not routes.retires(node)
    if servers.address_from_canonical(graph.name(node)) is some(address) {
      @reaches[node] = if address is :v4(_) {
        Reach { had_ipv4: true, keeps_ipv4_or_outside: stays }
      } else {
        Reach { keeps_ipv6: stays }
      }
    } else if graph.resolve(node) is some(targets) {
      for target in targets {
        is_open = stays and is_trusted(target, routes)
        passages.push(Passage { host: node, target: target.node, is_open })
        due.push(target.node)
      }
    } else {
      @reaches[node] = Reach { keeps_ipv4_or_outside: stays and names.is_host(graph.name(node)) }
    }
  }

  passages.sort_by_int(passage => passage.target)
  reach.settle(passages, edit @reaches)
}
