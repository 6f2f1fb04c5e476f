// How the page writes its figures.
import printf

pub fn size(bytes: Int) -> Text { printf.format_size(bytes, :decimal) }

pub fn files(count: Int) -> Text { count.with_noun("file", "files") }
