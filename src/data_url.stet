// A page or a style sheet that's written out in a data: URL. It can load things like any other.
import codec
import ./address
import ./document { Kind }

// `media_type` includes any parameters, such as the charset.
pub data DataUrl { kind: Kind, media_type: List<u8>, body: List<u8> }

table kind_of(media_type: Str) -> Kind? {
  "text/css"                      => :style
  "text/html" or "application/xhtml+xml" or "image/svg+xml" => :page
  "text/xml" or "application/xml" => :page  // A browser shows the SVG or XHTML in these too.
  else                            => none
}

// Returns none for anything else, such as a data: URL that holds a photo.
pub fn parse(written: [u8]) -> DataUrl? {
  cleaned = address.clean(written)
  if not cleaned.starts_with_no_case_ascii("data:") { return none }

  (header, encoded) = cleaned["data:".size..].cut(',')
  kind = try kind_of(header.cut(';').0.trim().lower_ascii().utf8_lossy())
  body = (try encoded).percent_decode_lenient()
  (media_type, last_parameter) = header.cut_last(';')
  if last_parameter?.trim().equals_no_case_ascii("base64") == true {
    DataUrl { kind, media_type, body: try codec.from_base64(body.filter(c => c > ' ')) }
  } else {
    DataUrl { kind, media_type: header, body }
  }
}

const media_type_bytes =
  ascii_set_where(c => c.is_letter() or c.is_digit() or c is '/' | '+' | '-' | '_' | ';' | '=')

// What comes before a new body in base64, in a form that needs no escapes.
pub fn DataUrl.header(self) -> Text {
  media_type = @media_type.filter(c => media_type_bytes.has(c)).utf8_lossy()
  "data:{media_type};base64,"
}
