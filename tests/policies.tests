// SPF policies that are only partly in quotes.
import zones
import ./helpers { Zone, lines, store_of, zone }

const ann = `@ TXT "v=spf1 " ip4:192.0.2.25 " -all"`
const bo = `@ TXT v=spf1 ip4:192.0.2.25 " "ip4:192.0.2.26 -all`
const cy = `@ TXT "v=spf1 ip4:192.0.2.2" 5 " -all"`

const version_3_policies: [u8] = embed "golden/version-3-policies.zones"

test "a stretch outside quotes is a part of the policy, even in a store that was saved earlier" {
  hosted: List<Zone> = [zone("ann.com", [ann]), zone("bo.org", [bo]), zone("cy.net", [cy])]
  store = each(store_of(hosted), zones.open(version_3_policies))
  for (sender, users) in [
    ("192.0.2.25", "ann.com bo.org cy.net"),
    ("192.0.2.26", "bo.org"),
    ("192.0.2.2", ""),
  ] {
    expect store.domains_using(sender).join(" ") == users
    expect store.affected_by_retiring(sender).join(" ") == users
  }

  expect lines(store, ["192.0.2.25"]) == [
    "ann.com, mention",
    "{ann}: 192.0.2.25, mention",
    "bo.org, mention",
    "{bo}: 192.0.2.25, mention",
    "cy.net, mention",
    "{cy}: 192.0.2.25, mention",
  ]
}
