// Policies whose only colons are in their own domain's name.
import zones
import ./helpers { Zone, lines, store_of, zone }

const version_4_colons: [u8] = embed "golden/version-4-colons.zones"

fn policy(sender: Str, length: Int) -> Text { "@ TXT v=spf1 a:{sender}{" mx".repeat(length)}" }

// The second one's sender is a host of its own.
fn hosted(length: Int) -> List<Zone> {
  [zone("a:x.com", [policy("x.com", length)]), zone("a:y.com", [policy("y.com.a:y.com", length)])]
}

test "a listed domain is in the report, however long its policy is and whenever it was saved" {
  (store, length) =
    each((store_of(hosted(3)), 3), (store_of(hosted(50)), 50), (zones.open(version_4_colons), 50))
  expect store.domains_using("x.com") == ["a:x.com"]
  expect store.affected_by_retiring("x.com") == ["a:x.com"]
  expect lines(store, ["x.com"])
    == ["a:x.com, mention", "{policy("x.com", length)}: x.com, mention"]
}

test "such a domain is on the lists for a sender of its own" {
  store = each(store_of(hosted(3)), store_of(hosted(50)), zones.open(version_4_colons))
  expect store.domains_using("y.com.a:y.com") == ["a:y.com"]
  expect store.affected_by_retiring("y.com.a:y.com") == ["a:y.com"]
}
