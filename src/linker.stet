// Decides where each reference in one document should point, and lists the uncaptured ones.
import ./address { Address }
import ./catalog { Catalog }
import ./reference { Role, Target }
import ./timestamp { Timestamp }

// What comes before the timestamp in a link to the archive, such as /web/. It needs no escapes.
pub type Archive = Text where is_archive(it), "must be like /web/ or https://archive.example/web/"

const archive_bytes =
  ascii_set_where(c => c.is_letter() or c.is_digit() or c is '-' | '.' | '_' | '~' | ':' | '/')

fn is_archive(text: Str) -> Bool {
  is_path = text.starts_with("/") and not text.starts_with("//")
  is_site =
    (text.starts_with("http://") or text.starts_with("https://")) and not text.ends_with("//")
  (is_path or is_site) and text.ends_with("/") and text.bytes.all(c => archive_bytes.has(c))
}

pub type Linker {
  pub readonly archive: Archive,
  pub readonly time: Timestamp,             // when the document was captured
  pub readonly missing: Set<Text> = Set(),  // in the order that they were first seen
  pub readonly missing_size: Size = 0,      // the bytes of those addresses
}

pub fn Linker.new(archive: Archive, time: Timestamp) -> Linker { Linker { archive, time } }

// Returns what a reference should be changed to, or none if it should be left alone.
pub fn Linker.destination(edit self, edit catalog: Catalog, role: Role, target: Target) -> Text? {
  // A captured address goes to its nearest capture.
  claim if target is :absolute(found) | :relative(found) {
    every time: Timestamp {
      if catalog.is_nearest(found.text, time, @time) { result == @archived(time, found) }
    }
  }

  // What a browser loads by itself always comes from the archive, whatever was captured. The base
  // has to be there too, or a path such as /web/ would be one on the live site.
  claim if role is not :link { result is some(text) and text.starts_with(@archive) }

  // An address is listed as missing just when it has no capture, and stays listed. A base isn't
  // listed, since nothing is fetched from it.
  claim every text: Text {
    @missing.has(text)
      == ((old @missing).has(text) or (role is not :base and is_uncaptured(catalog, target, text)))
  }

  // The next reference is judged by the same captures, date and archive.
  claim @time == old @time and @archive == old @archive
  claim every text: Text, time: Timestamp {
    catalog.has(text, time) == (old catalog).has(text, time)
  }

  (:absolute(found) | :relative(found)) = target
    else return if role is :link { none } else { @archive + "invalid" }
  if catalog.nearest(found.text, @time) is some(time) { return @archived(time, found) }

  if role is not :base and @missing.add(found.text) { @missing_size += found.text.size }
  match role {
    // This is where the archive will have it, once somebody saves it.
    :embed | :base => @archived(@time, found)
    // A relative link would otherwise be resolved against the archive.
    :link => if target is :relative(_) { found.text } else { none }
  }
}

spec fn is_uncaptured(catalog: Catalog, target: Target, text: Str) -> Bool {
  target is :absolute(found) | :relative(found)
    and found.text == text
    and every time: Timestamp { not catalog.has(text, time) }
}

fn Linker.archived(self, time: Timestamp, address: Address) -> Text {
  @archive + timestamp.digits(time) + "/" + address.text
}
