// How domain names are compared.

// The one spelling of a name that the store compares: lower case, with no final dot.
pub fn canonical(name: Str) -> Text { name.trim_suffix(".").lower_ascii() }

// Whether a canonical name has no empty label.
pub fn is_well_formed(name: Str) -> Bool { name.split('.').all(label => not label.is_empty()) }
