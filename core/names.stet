// How domain names are compared.

// The one spelling of a name that the store compares: lower case, with no final dot.
pub fn canonical(name: Str) -> Text { name.trim_suffix(".").lower_ascii() }

const capitals = ascii_set("ABCDEFGHIJKLMNOPQRSTUVWXYZ")

// Passes a name's canonical spelling to `use`, without copying it if it has no capitals.
pub inline fn with_canonical<R: Owned, E>(name: Str, use: fn(Str) -> R fails E) -> R fails E {
  lowered = if name.bytes.find_in(capitals) is none { none } else { some(canonical(name)) }
  use(if lowered is some(own) { own[..] } else { name.trim_suffix(".") })
}

// Whether a canonical name has no empty label.
pub fn is_well_formed(name: Str) -> Bool {
  not (name.is_empty() or name.starts_with(".") or name.ends_with(".") or name.contains(".."))
}

const stray_bytes = ascii_set_where(byte => {
  not (byte.is_letter() or byte.is_digit() or byte is '-' | '_' | '.')
})

// Whether a canonical name is a well-formed host. A last label that starts with a digit is taken
// for a mistyped address.
pub fn is_host(name: Str) -> Bool {
  is_well_formed(name)
    and name.bytes.find_in(stray_bytes) is none
    and not name[(name.find_last('.') else -1) + 1].is_digit()
}

// Whether a canonical name is the domain or a name under it.
pub fn is_within(name: Str, domain: Str) -> Bool {
  before = name.strip_suffix(domain) else return false
  before.is_empty() or before.ends_with(".")
}

// How many labels a canonical name has.
pub inline fn depth(name: [u8]) -> Size { name.count(byte => byte == '.') + 1 }

// A canonical name without its first label.
pub fn parent(name: Str) -> Str? { name.cut('.').1 }

// Sets `out` to the canonical form of a name that's written in a domain's zone. As in a zone file,
// "@" is the domain, and a name with no final dot is relative to it. But many exports leave the dot
// off complete names, so one that already ends in the domain is taken as it is.
pub fn complete(name: Str, domain: Str, edit out: Text) {
  out.clear()
  if name.is_empty() or name == "@" {
    out.add(domain)
    return
  }

  out.add(name.trim_suffix("."))
  out.lower_from(0)
  if not name.ends_with(".") and not is_within(out, domain) { out.add(".{domain}") }
}
