// Reads the names and values that are written in HTML.
import html
import html/scan
import ./decoded { Decoded, Escape }

// `name` is in lower case. The attributes are offsets in `source`, and no two have the same name.
pub data StartTag { name: Str, is_self_closing: Bool, attributes: [scan.Attribute], source: [u8] }

// Returns an attribute's value, trimmed and in lower case, or "" if the tag doesn't have it.
pub fn StartTag.keyword(self, attribute: Str) -> Text {
  span = @attributes.first_where(
    each => @source[each.name_start..each.name_end].equals_no_case_ascii(attribute)
  ) else return ""
  @keyword_at(span)
}

// Returns each attribute's name, and its value as a keyword.
pub fn StartTag.keywords(self) -> List<(Text, Text)> {
  @attributes.map(span => (@name_at(span), @keyword_at(span)))
}

pub fn StartTag.name_at(self, span: scan.Attribute) -> Text {
  lower_name(@source[span.name_start..span.name_end])
}

fn StartTag.keyword_at(self, span: scan.Attribute) -> Text {
  lower_name(unescape(@source, span.value_start, span.value_end).bytes.trim())
}

pub fn lower_name(written: [u8]) -> Text { written.lower_ascii().utf8_lossy() }

// Decodes character references, such as &amp;.
pub fn unescape(source: [u8], start: Size, end: Size, in_attribute: Bool = true) -> Decoded {
  decoded.decode(source, start, end, '&', (value, at) => {
    (text, size) = try html.parse_reference(value[at + 1..], in_attribute)
    Escape { text, end: at + 1 + size }
  })
}
