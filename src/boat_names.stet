// How boats' names are compared, in the results file and in `--if`.
import unicode

// Names have the same key if they differ only in case, spaces or characters that can't be seen.
pub fn name_key(name: Str) -> Text { folded(name, between_words: "") }

// This is the name's key, but with one plain space between its words.
pub fn spaced_key(name: Str) -> Text { folded(name, between_words: " ") }

fn folded(name: Str, between_words: Str) -> Text {
  visible = unicode.split_where(name, unicode.is_default_ignorable).join("")
  unicode.name_key(unicode.words(visible).join(between_words))
}
