import ./names
import ./pattern

type Scrap = Int where 0 <= it < 8
type Scraps = List<Scrap> where it.size <= 4

fn joined(scraps: Scraps) -> Text {
  choices = [".", "@", "b", "B.", "a.com", "A.Com", "É", "A-Label-Of-Over-Eight-Bytes"]
  scraps.map(scrap => choices[scrap]).join("")
}

test "a record is wanted if its full name is, and then its tag matches" (
  written: Scraps,
  other: Scraps,
) {
  domain = each("a.com", "b")
  name = joined(written)
  var full = "", cut = copy name.bytes
  names.complete(name, domain, edit full)
  var cutter = pattern.Cutter(domain, cut, 0, name.size)
  size = cutter.cut_name(edit cut, 0, name.size)
  for asked in [full, "{name.lower_ascii()}.{domain}", "{joined(other).lower_ascii()}.{domain}"] {
    if not names.is_within(asked, domain) { continue }
    wanted = Wanted(asked, domain)
    expect wanted.is_written_as(name) == (asked == full)
    expect asked != full or wanted.may_have(tag(cut[..size]))
  }
}

test "a full name doesn't depend on which spelling was cut out of it" (written: Scraps) {
  (domain, spelling) = each(("a.com", "a.com"), ("a.com", "A.Com"), ("b", "B"))
  name = joined(written)
  var expected = "", found = "", cut = copy name.bytes
  names.complete(name, domain, edit expected)
  var cutter = pattern.Cutter(spelling, cut, 0, name.size)
  size = cutter.cut_name(edit cut, 0, name.size)
  full_name(cut[..size], domain, edit found)
  expect found == expected
}
