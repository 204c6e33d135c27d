import zones { Store }
import ./fleet { FleetSize, fleet }
import ./helpers { Zone, store_of, zone }
import ./report_model

// Each domain, followed by each of its records with its route.
fn lines(store: Store, items: [Text]) -> List<Text> {
  var out = List<Text>()
  for affected in store.retirement_report(items) {
    out.push(affected.domain)
    for found in affected.findings {
      record = found.record
      out.push("  {record.name} {record.kind} {record.value}: {found.route.join(" > ")}")
    }
  }

  out
}

// With enough padding, a zone is indexed.
fn padding() -> List<Text> { List.filled_by(each(0, 200), n => "pad{n} TXT {n}") }

fn routes_of(domain: Str, store: Store, items: [Text]) -> List<Text> {
  affected = store.retirement_report(items).first_where(one => one.domain == domain) else return []
  affected.findings.map(found => found.route.join(" > "))
}

test "a fleet's reports are the model's" (seed: u64, size: FleetSize) {
  hosted = fleet(seed, size)
  report_model.expect_reports(store_of(hosted), hosted, 8, seed)
}

test "a domain's own hosts are followed, and its records come as supplied, repeats included" {
  own: List<Text> = ["WWW cname Web", "web CNAME x.pool", "*.pool A 192.0.2.1", "WWW cname Web"]
  store = store_of([zone("A.com.", own + padding())])
  expect lines(store, ["192.0.2.1"]) == [
    "a.com",
    "  WWW cname Web: web.a.com > x.pool.a.com > 192.0.2.1",
    "  web CNAME x.pool: x.pool.a.com > 192.0.2.1",
    "  *.pool A 192.0.2.1: 192.0.2.1",
    "  WWW cname Web: web.a.com > x.pool.a.com > 192.0.2.1",
  ]

  expect routes_of("a.com", store, ["Web.A.com."]) == ["web.a.com", "web.a.com"]
  expect lines(store, ["www.a.com", "*.pool.a.com", "a.com 2 WILDCARD"]).is_empty()
}

// The first record's route, which starts at "start", in its own zone or from another.
fn route_among(hosts: List<Text>, items: [Text]) -> Text {
  domain = each("h.net", "user.com")
  start: List<Text> = ["www CNAME start.h.net."]
  hosted: List<Zone> = if domain == "h.net" {
    [zone("h.net", start + hosts + padding())]
  } else {
    [zone(domain, start), zone("h.net", hosts + padding())]
  }

  routes_of(domain, store_of(hosted), items)[0].replace(".h.net", "")
}

test "a shorter route beats one that's first by bytes" {
  hosts: List<Text> = [
    "start CNAME a", "start CNAME z", "a CNAME b", "b A 10.0.0.1", "z A 10.0.0.2",
  ]
  expect route_among(hosts, ["10.0.0.1", "10.0.0.2"]) == "start > z > 10.0.0.2"
}

test "equal routes are compared from their first server, by bytes and not by value" {
  hosts: List<Text> = [
    "start CNAME b", "start CNAME a", "b A 1.0.0.1", "a A 9.0.0.1", "a A 10.0.0.1",
  ]
  expect route_among(hosts, ["1.0.0.1", "9.0.0.1", "10.0.0.1"]) == "start > a > 10.0.0.1"
}

test "a wildcard doesn't make a route longer" {
  hosts: List<Text> = ["start CNAME b", "start CNAME a.w", "b A 10.0.0.1", "*.w A 10.0.0.2"]
  expect route_among(hosts, ["10.0.0.1", "10.0.0.2"]) == "start > a.w > 10.0.0.2"
}

test "a route leaves a loop" {
  hosts: List<Text> = ["start CNAME a", "a CNAME start", "a AAAA 2001:DB8:0::01"]
  expect route_among(hosts, ["2001:db8::1"]) == "start > a > 2001:db8::1"
}
