// All that a store holds, and how it's built.
import parallel
import ./aliases { Aliases }
import ./corpus { Collected, Collector, Domains }
import ./domain_table { DomainTable }
import ./listing { Listing }
import ./server_index { ServerIndex }
import ./uses { Source }
import ./zone_table { Draft, ZoneTable }

pub data Contents { table: ZoneTable, index: ServerIndex, aliases: Aliases }

pub fn Contents.new(take collected: Collector) -> Contents {
  Collected { domains: named, zones, long } = collected.finish()
  draft = Draft(named, zones, long)
  Domains { depths, children, .. } = take named

  listed = Listing.of(draft.size, draft.runs)
  source = Source { listed, shared: draft.shared, indexed: draft.indexed, children, depths }
  var (index, domains) =
    parallel.both_complete(() => ServerIndex(source), () => DomainTable(listed))
  table = ZoneTable(domains, depths, take draft.shared, take draft.indexed)
  aliases = Aliases.new(table, edit index)
  Contents { table, index, aliases }
}
