// Finds the references in CSS, by following where each token is in the style sheet.
import ./address { Address }
import ./css_token { Kind, Token, name_of }
import ./document { Refusal }
import ./encoding
import ./reference { Allowance, Reference, Role }

// What has to be remembered from one piece of a style sheet to the next.
pub type Scanner {
  rule: Rule = :other,
  condition: Condition = Condition {},
  font_source: FontSource = :outside,
  parentheses: List<Bool> = [],  // for each open one, whether the strings in it are references
  is_after_colon: Bool = false,  // A `:` has come since the last `;` or brace, as in a value.
  is_excerpt: Bool = false,
}

// The at-rule whose first argument comes next. A namespace looks like an address, but is a name. A
// conditional rule lasts for the whole of its condition, in which nothing is loaded.
type Rule = import_rule | namespace_rule | conditional_rule | other

// What ends each bracket that's open in a conditional rule's condition.
type Condition { closers: List<u8> = [] }

// How far it is into a declaration such as `src: url(a.woff), url(a.ttf)`. That names a font, where
// any other address in CSS may be an image or a style sheet.
type FontSource = outside | after_name | among_fonts

const functions_of_addresses: [Str] = ["url", "src", "image", "image-set", "-webkit-image-set"]

pub fn Scanner.new() -> Scanner { Scanner {} }

// Returns the references in a whole style sheet or `style` attribute. An excerpt may begin inside
// a comment, so its tokens' encoding isn't judged.
pub fn references(
  css: [u8],
  base: Address,
  edit allowance: Allowance,
  is_excerpt: Bool = false,
) -> List<Reference> {
  claim if succeeds { reference.end_at_fragments(result, css) }

  var found = List<Reference>()
  scan_whole(css, base, edit allowance, is_excerpt, each => found.push(each))
  found
}

// Returns where each reference in a whole style sheet is, without holding their addresses.
pub fn reference_spans(css: [u8], base: Address) -> List<(Size, Size)> {
  var spans = List<(Size, Size)>(), allowance = reference.unlimited
  scan_whole(css, base, edit allowance, false, each => spans.push((each.start, each.end)))
  spans
}

fn scan_whole(
  css: [u8],
  base: Address,
  edit allowance: Allowance,
  is_excerpt: Bool,
  add: fn(take Reference),
) {
  var scanner = Scanner { is_excerpt }, at = 0
  while at < css.size {
    token = css_token.token_at(css, at)
    scanner.read_token(css, at, token, base, edit allowance, add)
    at = token.end
  }
}

// Adds any reference in the token at `at` to `found`, and returns where the token ends. Returns
// none if there's no token, or if it may be unfinished, which it can't be when `is_last`.
pub inline fn Scanner.scan_token(
  edit self,
  css: [u8],
  at: Size,
  is_last: Bool,
  base: Address,
  edit found: List<Reference>,
  edit allowance: Allowance,
) -> Size? {
  claim if succeeds and reference.end_at_fragments(old found, css) {
    reference.end_at_fragments(found, css)
  }

  if at == css.size { return none }
  token = css_token.token_at(css, at)
  if token.end == css.size and not is_last { return none }
  @read_token(css, at, token, base, edit allowance, each => found.push(each))
  token.end
}

// Takes the whole token at `at`, and gives any reference in it to `add`.
inline fn Scanner.read_token(
  edit self,
  css: [u8],
  at: Size,
  token: Token,
  base: Address,
  edit allowance: Allowance,
  add: fn(take Reference),
) {
  if token.kind is :blank { return }
  if not @is_excerpt and encoding.has_doubtful_backslash(css[at..token.end]) {
    fail Refusal.doubtful_backslash
  }

  if @address_in(token.kind) is some((start, end)) {
    role: Role = if @font_source is :among_fonts { :embed } else { :image_or_style }
    if read_reference(css, start, end, role, base, edit allowance) is some(each) { add(each) }
  }

  @pass(token.kind, css[at..token.end])
}

fn Scanner.address_in(self, kind: Kind) -> (Size, Size)? {
  if @rule is :namespace_rule | :conditional_rule { return none }
  match kind {
    :url(start, end) => (start, end)
    :string(start, end) if @rule is :import_rule or @parentheses.last() == true => (start, end)
    else => none
  }
}

// Reads the reference in the contents of a string or a url(), which are at `start..end`.
fn read_reference(
  css: [u8],
  start: Size,
  end: Size,
  role: Role,
  base: Address,
  edit allowance: Allowance,
) -> Reference? {
  value = css_token.unescape(css, start, end)
  found = try reference.read_at(value.bytes, 0, value.bytes.size, role, base, edit allowance)
  var written = found.in_source_of(value)
  if css[written.start - 1].to_digit(16) is not none { keep_out_of_escape(edit written, start) }
  written
}

// Takes a reference that comes straight after an escape such as \20, which would take in a new link
// that began with a hexadecimal digit. Only `data:` and `ftp:` do.
fn keep_out_of_escape(edit written: Reference, padding_start: Size) {
  match written.subject {
    // The escape is only padding, so it can be replaced too.
    :document(_) => written.start = padding_start
    // A font on a live host would be made absolute, so it's kept in the archive.
    :place(:web(found, :relative)) if written.role is :embed and found.text.starts_with("ftp:") =>
      written.role = :pinned_embed
    :place(_) => {}
  }
}

// Moves past a token that isn't blank. This and its steps run for each one, so they're inline.
inline fn Scanner.pass(edit self, kind: Kind, written: [u8]) {
  if @rule is :conditional_rule and @condition.continues_with(kind, written) { return }

  @font_source.follow(kind, written)
  @follow_rule(kind, written)
  @follow_punctuation(kind, written)
}

inline fn FontSource.follow(edit self, kind: Kind, written: [u8]) {
  match self {
    :outside => if kind is :word and written is ['s' | 'S', 'r' | 'R', 'c' | 'C'] {
      self = :after_name
    }
    :after_name => self = if written == ":" { :among_fonts } else { :outside }
    :among_fonts => if kind is :at_keyword | :other and written != "," { self = :outside }
  }
}

inline fn Scanner.follow_rule(edit self, kind: Kind, written: [u8]) {
  match kind {
    :blank | :word | :open | :close => {}
    :at_keyword => @rule = @rule_begun_by(name_of(written[1..]))
    :function => if @rule is not :other and function_name(written) != "url" { @rule = :other }
    :string(_, _) | :url(_, _) | :other => @rule = :other
  }
}

inline fn Scanner.follow_punctuation(edit self, kind: Kind, written: [u8]) {
  match kind {
    :function => @parentheses.push(functions_of_addresses.has(function_name(written)))
    :open => @parentheses.push(false)
    :close => _ = @parentheses.pop()
    :other if written[0] is ':' | ';' | '{' | '}' => @is_after_colon = written[0] == ':'
    else => {}
  }
}

// No condition can begin in a value or in parentheses, and what follows there may still load.
fn Scanner.rule_begun_by(self, name: Str) -> Rule {
  rule = rule_named(name)
  is_misplaced = rule is :conditional_rule and (@is_after_colon or not @parentheses.is_empty())
  if is_misplaced { :other } else { rule }
}

table rule_named(name: Str) -> Rule {
  "import"                                    => :import_rule
  "namespace"                                 => :namespace_rule
  "document" or "-moz-document" or "supports" => :conditional_rule
  else                                        => :other
}

// Takes a token, and returns false if it ends the condition. Inside brackets, nothing does.
fn Condition.continues_with(edit self, kind: Kind, written: [u8]) -> Bool {
  match if kind is :function { '(' } else { written[0] } {
    '{' | ';' | '}' if @closers.is_empty() => return false
    '(' => @closers.push(')')
    '[' => @closers.push(']')
    '{' => @closers.push('}')
    c => if @closers.last() == c { _ = @closers.pop() }
  }

  true
}

// A function's token ends with its `(`.
fn function_name(written: [u8]) -> Text { name_of(written[..written.size - 1]) }
