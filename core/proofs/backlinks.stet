part of backlinks

// These read one of a Links' fields each.
spec fn is_inherited(inherited: [List<ServerId>?], template: Int, server: ServerId) -> Bool {
  inherited.get(template) is some(some(servers)) and servers.has(server)
}

spec fn is_direct(direct: [Postings], server: ServerId, domain: Int) -> Bool {
  direct.get(server) is some(list) and list.has(domain)
}

spec fn is_excluded(heirs: Map<ServerId, Heirs>, server: ServerId, domain: Int) -> Bool {
  heirs.get(server) is some(own) and own.excluded.has(domain)
}

spec fn templates_for(heirs: Map<ServerId, Heirs>, server: ServerId) -> [Size] {
  if heirs.get(server) is some(own) { own.templates } else { [] }
}
