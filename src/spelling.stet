// When two names of children, or of boat types, count as one.
import unicode

// Names have the same key if they differ only in case, spacing, hyphens, apostrophes or characters
// that can't be seen. Accents count.
pub fn key_of(name: Str) -> Text {
  seen = unicode.split_where(name, c => unicode.is_default_ignorable(c) or c is '\'' | '’').join("")
  unicode.name_key(unicode.words(seen.replace("-", " ")).join(" "))
}

expect key_of(each("Lian", "Li Ann", "Li Ân")) != key_of("Li An")
