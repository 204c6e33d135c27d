// Asks a store about every domain, name and server in some zones, and expects the model's answers.
// It also asks for one report. The model is only shown the zones that matter to each question, so
// this suits a large store.
import zones { Store }
import ./helpers { Zone, store_of }
import ./model
import ./report_model

// Builds the store, saves it and opens it again.
pub fn checked_store(hosted: [Zone]) -> ignorable Store {
  store = zones.open(store_of(hosted).to_bytes())
  expect_answers(store, hosted)
  store
}

pub fn expect_answers(store: Store, hosted: [Zone]) {
  by_domain = Map.of(hosted, zone => (copy zone.domain, copy zone))
  domains = by_domain.keys().sorted()
  expect store.domains() == domains

  var users = Map<Text, List<Text>>()
  for domain in domains {
    records = by_domain[domain].records
    expect store.records(domain) == records
    for name, own in records.group_by(record => model.full_name(record.name, domain)) {
      if model.closest(by_domain, name) == domain { expect store.lookup(name) == own }
    }

    for server in Set.of(records.flat_map(record => model.points_at(record, domain))) {
      users.get_or_insert(server, []).push(domain)
    }
  }

  var hosts = Map<Text, List<Text>>()
  for server, expected in users {
    expect store.domains_using(server) == expected
    domain = model.closest(by_domain, server) else continue
    for target in model.resolve([by_domain[domain]], server) {
      hosts.get_or_insert(target, []).push(server)
    }
  }

  for server, _ in users {
    var affected = leading_to(server, hosts).flat_map(host => copy users[host]).sorted()
    affected.dedup()
    expect store.affected_by_retiring(server) == affected
  }

  report_model.expect_reports(store, hosted, 1, u64(hosted.size))
}

// The server and every host that resolves to it, given those that do so in one step.
fn leading_to(server: Str, hosts: Map<Text, List<Text>>) -> List<Text> {
  var reached = Set<Text>(), done = 0
  reached.add(server)
  while done < reached.size {
    if hosts.get(reached.key_at(done)) is some(more) { reached.extend(more) }
    done += 1
  }

  reached.keys()
}
