// The kinds of document, and why one may be refused.

pub type Kind = page | style

// To pass such a document on as it is would leave its images live.
pub table Refusal     | message: Str {
  utf_16              | "UTF-16 isn't supported"
  iso_2022_jp         | "ISO-2022-JP isn't supported"
  doubtful_backslash  | "a backslash may be part of a character"
  token_too_large     | "a token is too large"
  too_many_references | "a token has too many references"
  too_many_missing    | "too many missing addresses"
  nested_too_deeply   | "documents are nested too deeply"
  split_style         | "markup cuts up an SVG style"
  ends_comment        | "a link would end a comment"
}

// How many times a document may be written inside another, in `srcdoc` or in a data: URL.
const max_nesting = 8

// `depth` counts the srcdocs, or else the data: URLs, that a document is inside.
pub fn check_depth(depth: Size) {
  if depth > max_nesting { fail Refusal.nested_too_deeply }
}
