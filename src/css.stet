// Finds the references in CSS, by following where each token is in the style sheet.
import ./address { Address }
import ./document { Refusal }
import ./encoding
import ./reference { Allowance, Reference, Role }
import ./css_token { Kind, name_of }

// What has to be remembered from one piece of a style sheet to the next.
pub type Scanner {
  rule: Rule = :other,
  font_source: FontSource = :outside,
  parentheses: List<Bool> = [],      // for each open one, whether the strings in it are references
  condition_closers: List<u8> = [],  // what ends each bracket that's open in a condition
  is_in_value: Bool = false,         // A `:` has come since the last `;` or brace.
  is_excerpt: Bool = false,
}

// The at-rule whose first argument comes next. A namespace looks like an address, but is a name. A
// conditional rule lasts for the whole of its condition, in which nothing is loaded.
type Rule = import_rule | namespace_rule | conditional_rule | other

// How far it is into a declaration such as `src: url(a.woff), url(a.ttf)`. That names a font, where
// any other address in CSS may be an image or a style sheet.
type FontSource = outside | after_name | in_value

const functions_of_addresses: [Str] = ["url", "src", "image", "image-set", "-webkit-image-set"]

pub fn Scanner.new() -> Scanner { Scanner {} }

// Returns the references in a whole style sheet or `style` attribute. An excerpt may begin inside
// a comment, so its tokens' encoding isn't judged.
pub fn references(
  css: [u8],
  base: Address,
  edit allowance: Allowance,
  is_excerpt: Bool = false,
) -> List<Reference> {
  claim if succeeds { reference.end_at_fragments(result, css) }

  var scanner = Scanner { is_excerpt }, found = List<Reference>(), at = 0
  while scanner.scan_token(css, at, true, base, edit found, edit allowance) is some(end) {
    at = end
  }

  found
}

// Returns where each reference in a whole style sheet is, without holding their addresses.
pub fn reference_spans(css: [u8], base: Address) -> List<(Size, Size)> {
  var scanner = Scanner {}, found = List<Reference>(), allowance = reference.unlimited
  var spans = List<(Size, Size)>(), at = 0
  while scanner.scan_token(css, at, true, base, edit found, edit allowance) is some(end) {
    if found.pop() is some(each) { spans.push((each.start, each.end)) }
    at = end
  }

  spans
}

// Adds any reference in the token at `at` to `found`, and returns where the token ends. Returns
// none if there's no token, or if it may be unfinished, which it can't be when `is_last`.
pub inline fn Scanner.scan_token(
  edit self,
  css: [u8],
  at: Size,
  is_last: Bool,
  base: Address,
  edit found: List<Reference>,
  edit allowance: Allowance,
) -> Size? {
  claim if succeeds and reference.end_at_fragments(old found, css) {
    reference.end_at_fragments(found, css)
  }

  if at == css.size { return none }
  token = css_token.token_at(css, at)
  if token.end == css.size and not is_last { return none }

  is_judged = not @is_excerpt and token.kind is not :blank
  if is_judged and encoding.has_doubtful_backslash(css[at..token.end]) {
    fail Refusal.doubtful_backslash
  }

  if @address_in(token.kind) is some((start, end)) {
    value = css_token.unescape(css, start, end)
    role: Role = if @font_source is :in_value { :embed } else { :image_or_style }
    if reference.read_at(value.bytes, 0, value.bytes.size, role, base, edit allowance)
        is some(each) {
      var written = each.in_source_of(value)

      if css[written.start - 1].to_digit(16) is not none {
        // Padding such as \20 would take in the d of a new data: URL, so it's replaced too.
        if written.subject is :document(_) { written.start = start }

        // It would take in the f of a font that's made absolute, so that one stays in the archive.
        if written.subject is :place(:web(font, :relative)) and font.text.starts_with("ftp:") {
          written.role = :image_or_style
        }
      }

      found.push(written)
    }
  }

  @pass(token.kind, css[at..token.end])
  token.end
}

fn Scanner.address_in(self, kind: Kind) -> (Size, Size)? {
  if @rule is :namespace_rule | :conditional_rule { return none }
  match kind {
    :url(start, end) => (start, end)
    :string(start, end) if @rule is :import_rule or @parentheses.last() == true => (start, end)
    else => none
  }
}

inline fn Scanner.pass(edit self, kind: Kind, written: [u8]) {
  if @rule is :conditional_rule and @stays_in_condition(kind, written) { return }

  if @font_source is not :outside {
    @font_source = @font_source.after(kind, written)
  } else if kind is :word and written is ['s' | 'S', 'r' | 'R', 'c' | 'C'] {
    @font_source = :after_name
  }

  match kind {
    :blank | :word => {}
    :at_keyword => {
      @rule = rule_named(name_of(written[1..]))

      // No rule can begin here, and what follows may still load.
      if @rule is :conditional_rule and (@is_in_value or not @parentheses.is_empty()) {
        @rule = :other
      }
    }
    :function => {
      name = name_of(written[..written.size - 1])
      @parentheses.push(functions_of_addresses.has(name))
      if name != "url" { @rule = :other }
    }
    :open => @parentheses.push(false)
    :close => _ = @parentheses.pop()
    :string(_, _) | :url(_, _) => @rule = :other
    :other => {
      @rule = :other
      if written[0] is ':' | ';' | '{' | '}' { @is_in_value = written[0] == ':' }
    }
  }
}

// Takes a token, and returns false if it ends the condition. Inside brackets, nothing does.
fn Scanner.stays_in_condition(edit self, kind: Kind, written: [u8]) -> Bool {
  match if kind is :function { '(' } else { written[0] } {
    '{' | ';' | '}' if @condition_closers.is_empty() => return false
    '(' => @condition_closers.push(')')
    '[' => @condition_closers.push(']')
    '{' => @condition_closers.push('}')
    c => if @condition_closers.last() == c { _ = @condition_closers.pop() }
  }

  true
}

fn FontSource.after(self, kind: Kind, written: [u8]) -> FontSource {
  match (self, kind) {
    (:outside, _) | (_, :at_keyword) => :outside
    (:after_name, :blank) => :after_name
    (:after_name, _) => if written == ":" { :in_value } else { :outside }
    (:in_value, :other) if written != "," => :outside
    (:in_value, _) => :in_value
  }
}

table rule_named(name: Str) -> Rule {
  "import"                                    => :import_rule
  "namespace"                                 => :namespace_rule
  "document" or "-moz-document" or "supports" => :conditional_rule
  else                                        => :other
}
