import ./names
import ./pattern

type Scrap = Int where 0 <= it < 8
type Scraps = List<Scrap> where it.size <= 4

fn joined(scraps: Scraps) -> Text {
  choices = [".", "@", "b", "B.", "a.com", "A.Com", "É", "A-Label-Of-Over-Eight-Bytes"]
  scraps.map(scrap => choices[scrap]).join("")
}

test "a record is wanted if its full name is, and then its tag matches" (
  written: Scraps,
  other: Scraps,
) {
  domain = each("a.com", "b")
  name = joined(written)
  var full = "", cut = copy name.bytes
  names.complete(name, domain, edit full)
  var cutter = pattern.Cutter(domain, cut, 0, name.size)
  size = cutter.cut_name(edit cut, 0, name.size)
  for asked in [full, "{name.lower_ascii()}.{domain}", "{joined(other).lower_ascii()}.{domain}"] {
    if not names.is_within(asked, domain) { continue }
    wanted = Wanted(asked, domain)
    expect wanted.is_written_as(name) == (asked == full)
    expect asked != full or wanted.may_have(tag(cut[..size]))
  }
}
