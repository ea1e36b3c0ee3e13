// Decides where each reference in one document should point, and lists the uncaptured ones.
import ./address { Address }
import ./catalog { Capture, Catalog }
import ./live_hosts { LiveHosts }
import ./reference { Role, Target }
import ./timestamp { Timestamp }

// What comes before the timestamp in a link to the archive, such as /web/. It needs no escapes.
pub type Archive = Text where is_archive(it), "must be like /web/ or https://archive.example/web/"

const archive_bytes =
  ascii_set_where(c => c.is_letter() or c.is_digit() or c is '-' | '.' | '_' | '~' | ':' | '/')

fn is_archive(text: Str) -> Bool {
  is_path = text.starts_with("/") and not text.starts_with("//")
  is_site =
    (text.starts_with("http://") or text.starts_with("https://")) and not text.ends_with("//")
  (is_path or is_site) and text.ends_with("/") and text.bytes.all(c => archive_bytes.has(c))
}

pub type Linker {
  pub readonly archive: Archive,
  pub readonly time: Timestamp,  // when the document was captured
  pub readonly key: List<u8>,    // that of the document's own address
  pub readonly live: Frozen<LiveHosts>,
  pub readonly missing: Set<Text> = Set(),  // in the order that they were first seen
  pub readonly missing_size: Size = 0,      // the bytes of those addresses
}
  claim @missing_size == @missing.keys().sum(text => text.size)

pub fn Linker.new(
  archive: Archive,
  time: Timestamp,
  take key: List<u8>,
  take live: Frozen<LiveHosts> = Frozen.of(LiveHosts.new()),
) -> Linker {
  Linker { archive, time, key, live }
}

// All that decides where a document's references go.
pub spec data Terms {
  catalog: Catalog,
  archive: Archive,
  time: Timestamp,
  key: List<u8>,
  live: LiveHosts,
}

pub spec fn Terms.is_same_as(self, other: Terms) -> Bool {
  @catalog.has_same_captures(other.catalog)
    and @archive == other.archive
    and @time == other.time
    and @key == other.key
    and identical(@live, other.live)
}

pub spec fn Linker.terms(self, catalog: Catalog) -> Terms {
  Terms { catalog, archive: @archive, time: @time, key: @key, live: @live.value }
}

// Whether a reference to `own` may go to a capture of `other`.
pub spec fn Terms.may_match(self, role: Role, own: Str, other: Str) -> Bool {
  key = @catalog.sameness.key_of(own)
  other == own
    or (@catalog.sameness.key_of(other) == key and not (role.is_loaded() and key == @key))
}

pub spec fn Terms.has_match(self, role: Role, own: Str) -> Bool {
  any other: Text, time: Timestamp { @catalog.has(other, time) and @may_match(role, own, other) }
}

// Whether `chosen` is the capture that a reference to `own` should go to.
pub spec fn Terms.is_best_match(self, role: Role, own: Str, chosen: Capture) -> Bool {
  @catalog.has(chosen.address, chosen.time)
    and @may_match(role, own, chosen.address)
    and every other: Text, time: Timestamp {
      if @catalog.has(other, time) and @may_match(role, own, other) {
        chosen.is_preferred_to(other, time, own, @time)
      }
    }
}

// Whether a reference that finds no capture is left to its own site, and isn't missing.
pub spec fn Terms.is_live(self, role: Role, own: Address) -> Bool {
  opaque
  role is :link | :embed and @live.covers(own.host())
}

// Whether `link` is the archive, the 14 digits of `time`, a slash and `address`.
pub spec fn is_link_to(link: [u8], archive: [u8], time: Int, address: [u8]) -> Bool {
  slash = archive.size + 14
  slash <= link.size
    and link[..archive.size] == archive
    and timestamp.are_digits_of(link[archive.size..slash], time)
    and link[slash..] == "/" + address
}

// Whether a reference should be changed to `destination`, or left alone if that's none.
pub spec fn is_destination(destination: Text?, role: Role, target: Target, terms: Terms) -> Bool {
  :web(found, form) = target else {
    if role is :link { return destination is none }
    return destination is some(link) and link == terms.archive + "invalid"
  }

  if terms.has_match(role, found.text) {
    destination is some(link) and any chosen: Capture {
      terms.is_best_match(role, found.text, chosen)
        and is_link_to(link, terms.archive, chosen.time, chosen.address)
    }
  } else if role is not :link and not terms.is_live(role, found) {
    destination is some(link) and is_link_to(link, terms.archive, terms.time, found.text)
  } else if form is :relative or (form is :schemeless and role is :link) {
    destination == found.text
  } else {
    destination is none
  }
}

// Looking a capture up sorts the catalog, which changes no destination.
pub proof fn same_terms_agree(a: Terms, b: Terms) {
  require a.is_same_as(b)
  claim every role: Role, own: Text { a.has_match(role, own) == b.has_match(role, own) }
  claim every destination: Text?, role: Role, target: Target {
    is_destination(destination, role, target, a) == is_destination(destination, role, target, b)
  }

  // These aren't needed, but the search is much shorter with them.
  prove every role: Role, own: Address { a.is_live(role, own) == b.is_live(role, own) }
  prove every role: Role, own: Text, chosen: Capture {
    a.is_best_match(role, own, chosen) == b.is_best_match(role, own, chosen)
  }
}

// Only one capture is the best, so the order that they were listed in can't decide a link.
pub proof fn best_match_is_unique(terms: Terms, role: Role, own: Str, a: Capture, b: Capture) {
  require terms.is_best_match(role, own, a), terms.is_best_match(role, own, b)
  claim a == b
}

// A reference that finds a capture, or that's on another host, is treated as if no host were live.
pub proof fn live_hosts_change_nothing_else(
  terms: Terms,
  role: Role,
  target: Target,
  none_live: LiveHosts,
) {
  require every host: List<u8> { not none_live.covers(host) }
  require if target is :web(found, _) {
    terms.has_match(role, found.text) or not terms.live.covers(found.host())
  }

  spec without = Terms { ..terms, live: none_live }
  claim every destination: Text? {
    is_destination(destination, role, target, terms)
      == is_destination(destination, role, target, without)
  }

  claim every text: Text {
    is_missing(text, role, target, terms) == is_missing(text, role, target, without)
  }
}

// Returns what a reference should be changed to, or none if it should be left alone.
pub fn Linker.destination(edit self, edit catalog: Catalog, role: Role, target: Target) -> Text? {
  spec terms = old @terms(catalog)
  claim is_destination(result, role, target, terms)

  // A captured address never goes to a capture that doesn't exist, to one of an address that isn't
  // the same, or past a nearer one of its own.
  claim if target is :web(found, _) {
    every other: Timestamp {
      if catalog.has(found.text, other) {
        result is some(link) and any chosen: Capture {
          is_link_to(link, @archive, chosen.time, chosen.address)
            and catalog.has(chosen.address, chosen.time)
            and catalog.sameness.key_of(chosen.address) == catalog.sameness.key_of(found.text)
            and (chosen.time - @time).abs() <= (other - @time).abs()
        }
      }
    }
  }

  // A stub that loads another spelling of its own address is never sent back to itself.
  claim if role is :image_or_style | :embed | :pinned_embed
      and target is :web(found, _)
      and catalog.sameness.key_of(found.text) == @key {
    (result is some(link)
        and link.ends_with("/" + found.text)
        and link.size == @archive.size + 15 + found.text.size)
      or (terms.is_live(role, found) and (result is none or result == found.text))
  }

  // An image, a style sheet or a pinned embed always comes from the archive, whatever was captured
  // or is live. The base has to be there too, or a path such as /web/ would be on the live site.
  claim if role is :image_or_style | :pinned_embed | :base {
    result is some(text) and text.starts_with(@archive)
  }

  // Anything else that a browser loads by itself comes from there too, unless its host is live.
  claim if role is :embed {
    (result is some(text) and text.starts_with(@archive))
      or (target is :web(found, _) and @live.covers(found.host()))
  }

  // A browser blocks http: in an https page. So an embed that took its scheme from the page is
  // never tied to one, unless it comes from the archive.
  claim if role is :embed and target is :web(_, :schemeless) and result is some(text) {
    text.starts_with(@archive)
  }

  // A destination can't swallow the fragment after it, or break out of the markup around it.
  claim if result is some(text) { address.is_inert(text) }

  // An address is listed as missing just when it finds no capture and isn't left to a live host,
  // and stays listed. A base isn't listed, since nothing is fetched from it.
  claim every text: Text {
    @missing.has(text) == ((old @missing).has(text) or is_missing(text, role, target, terms))
  }

  // The next reference is judged by the same captures, document, archive and live hosts.
  claim @time == old @time and @archive == old @archive and @key == old @key
  claim identical(@live, old @live)
  claim catalog.has_same_captures(old catalog)

  :web(found, form) = target else return if role is :link { none } else { @archive + "invalid" }
  if @link_to_capture(edit catalog, role, found.text) is some(link) { return link }

  is_live = role is :link | :embed and not @live.is_empty() and @live.has(found.host())
  if role is not :base and not is_live and @missing.add(found.text) {
    @missing_size += found.text.size
  }

  // This is where the archive will have it, once somebody saves it.
  if role is not :link and not is_live { return @archived(@time, found.text) }

  match (form, role) {
    (:absolute, _) | (:schemeless, :embed) => none
    else => found.text  // It would otherwise be resolved against the archive.
  }
}

// Returns none if a reference to `own` finds no capture.
fn Linker.link_to_capture(self, edit catalog: Catalog, role: Role, own: Str) -> Text? {
  spec terms = old @terms(catalog)
  proved require address.is_inert(own)
  claim (result is not none) == terms.has_match(role, own)
  claim if result is some(link) {
    address.is_inert(link) and any chosen: Capture {
      terms.is_best_match(role, own, chosen)
        and is_link_to(link, @archive, chosen.time, chosen.address)
    }
  }

  claim catalog.has_same_captures(old catalog)

  if catalog.sameness.has_steps {
    // A stub often refreshes to another spelling of its own address, and mustn't load itself.
    key = catalog.sameness.key(own)
    if not role.is_loaded() or key != @key {
      chosen = try catalog.nearest_same(own, key, @time)
      prove terms.is_best_match(role, own, chosen)
      return @archived(chosen.time, chosen.address)
    }
  }

  time = try catalog.nearest(own, @time)
  prove terms.is_best_match(role, own, Capture { address: own, time })
  @archived(time, own)
}

// The bytes that come before the address in a link to the archive.
pub fn Linker.prefix_size(self) -> Size { @archive.size + "YYYYMMDDhhmmss/".size }

// Whether a reference is a reason to list `text` as missing.
pub spec fn is_missing(text: Str, role: Role, target: Target, terms: Terms) -> Bool {
  role is not :base
    and target is :web(found, _)
    and found.text == text
    and not terms.has_match(role, text)
    and not terms.is_live(role, found)
}

fn Linker.archived(self, time: Timestamp, address: Str) -> Text {
  claim is_link_to(result, @archive, time, address)

  @archive + timestamp.digits(time) + "/" + address
}
