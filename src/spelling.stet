// When two names of children, or of boat types, count as one.
import unicode

// Names have the same key if they differ only in case, in the spaces at a gap or at either end, in
// a hyphen (-) for a space, in the apostrophes ' and ’, or in characters that can't be seen.
// Accents count. So do other hyphens and apostrophes, a gap that only one name has, and the Turkish
// capitals of i and ı.
pub fn key_of(name: Str) -> Text {
  seen = unicode.split_where(name, c => unicode.is_default_ignorable(c) or c is '\'' | '’').join("")
  unicode.name_key(unicode.words(seen.replace("-", " ")).join(" "))
}

expect key_of(each("Lian", "Li Ann", "Li Ân")) != key_of("Li An")
