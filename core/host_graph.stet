// Numbers the servers that a report meets, and finds what each one resolves to.
//
// The index has every server that a domain points at, and all that those resolve to, apart from
// most domains' own hosts. Its servers keep their ids. The others come after them, and are
// forgotten when the report moves on to the next domain.
import ./contents { Contents }
import ./hash
import ./interner { Interner }
import ./large_zones
import ./name_tree { Tree }
import ./resolving
import ./servers { Pointee }
import ./wire { text }
import ./zone_table { Zone }

pub type Node = u32

// A server that a record points at. If it's one reading of a host that has two, this has the other.
// It's usable if it could give a spare, as the record has it.
pub data Target { node: Node, other_reading: Node?, is_usable: Bool }

// Once the trees that are quick to make again are of this many records, they're dropped.
pub const most_passing_records = 1 << 14

pub type HostGraph {
  contents: read Contents,
  // The domain that's being reported on, and its servers that the index doesn't have.
  domain: Text = "",
  own: Interner = Interner.new(),
  trees: Map<Text, HeldTree> = Map(),
  passing_records: Size = 0,
}

// A large zone's tree lasts once another domain has needed it, since many more may.
data HeldTree { tree: Tree, is_lasting: Bool }

pub fn HostGraph.new(contents: Contents) -> HostGraph { HostGraph { contents } }

pub fn HostGraph.start_domain(edit self, take domain: Text) {
  @domain = domain
  @own = Interner.new()
  if @passing_records > most_passing_records {
    @trees.retain((_, held) => held.is_lasting)
    @passing_records = 0
  }
}

pub fn HostGraph.listed_count(self) -> Size { @contents.index.servers.count() }

pub fn HostGraph.count(self) -> Size { @listed_count() + @own.count() }

fn HostGraph.node(edit self, server: Str) -> Node {
  key = hash.of(server)
  @contents.index.servers.find(server, key) else Node(@listed_count() + @own.intern(server, key))
}

// A target for each reading of each pointee.
pub fn HostGraph.targets(edit self, pointees: [Pointee]) -> List<Target> {
  var targets = List<Target>()
  for pointee in pointees {
    node = @node(pointee.server)
    other_reading = pointee.other_reading.map(server => @node(server))
    targets.push(Target { node, other_reading, is_usable: pointee.is_usable })
    if other_reading is some(other) {
      targets.push(Target { node: other, other_reading: node, is_usable: true })
    }
  }

  targets
}

pub fn HostGraph.name(self, node: Node) -> Str {
  own_id = Int(node) - @listed_count()
  text(if own_id < 0 { @contents.index.servers.string(node) } else { @own.string(own_id) })
}

pub fn HostGraph.is_wildcard(self, node: Node) -> Bool { name_tree.is_stand_in(@name(node)) }

// What a host resolves to in one step, or none if it's an address or is outside every domain.
pub fn HostGraph.resolve(edit self, host: Node) -> List<Target>? {
  (name, table) = (copy @name(host), @contents.table)
  zone = try resolving.zone_of(name, table)
  pointees = resolving.by_index(name, zone, table)
    else resolving.by_tree(name, zone, @tree(zone), table.shared)
  @targets(pointees)
}

fn HostGraph.tree(edit self, zone: Zone) -> edit Tree {
  edit held = @trees.get_or_insert_by(zone.domain, () => {
    tree = Tree(zone, @contents.table.shared)
    @passing_records += tree.record_count
    HeldTree { tree, is_lasting: false }
  })

  if zone.domain != @domain and held.tree.record_count >= large_zones.fewest_records {
    held.is_lasting = true
  }

  held.tree
}
