// The terms of the rewriter's claims. A document is passed on in pieces, and this says what each
// should become. None of it runs.
import ./linker { Terms }
import ./reference { Reference }
import ./splice { Edit }

// Some bytes of a document, the references that were found in them, and the edits that were made.
pub spec data Piece { source: List<u8>, references: List<Reference>, edits: List<Edit> }

pub spec fn Piece.output(self) -> [u8] { splice.spliced(@source, @edits) }

pub spec fn Piece.is_right(self, terms: Terms) -> Bool {
  splice.are_in_order(@edits, @source.size) and are_edits_for(@edits, @references, terms)
}

// Whether each piece is right, and `missing` lists what they lack.
pub spec fn are_right(pieces: [Piece], missing: Set<Text>, terms: Terms) -> Bool {
  (every each in pieces { each.is_right(terms) })
    and is_listed(missing, Set(), pieces.flat_map(each => each.references), terms)
}

// Whether each reference is given its destination, and nothing else is edited.
pub spec fn are_edits_for(edits: [Edit], references: [Reference], terms: Terms) -> Bool {
  (every each in references {
    may_be_left_alone(each, terms) or any change in edits { is_edit_for(change, each, terms) }
  })
    and every change in edits {
      any each in references { is_edit_for(change, each, terms) }
    }
}

// This and the next say nothing of what's written in place of a data: URL.
pub spec fn may_be_left_alone(each: Reference, terms: Terms) -> Bool {
  opaque
  if each.subject is :place(target) { linker.is_destination(none, each.role, target, terms) }
}

pub spec fn is_edit_for(change: Edit, each: Reference, terms: Terms) -> Bool {
  opaque
  change.start == each.start
    and change.end == each.end
    and if each.subject is :place(target) {
      any destination: Text {
        linker.is_destination(destination, each.role, target, terms)
          and change.text.bytes() == each.escaped(destination)
      }
    }
}

// Whether the missing list has grown from `before` to `now` by just what `references` lack.
pub spec fn is_listed(
  now: Set<Text>,
  before: Set<Text>,
  references: [Reference],
  terms: Terms,
) -> Bool {
  every address: Text {
    (if before.has(address) or must_list(address, references, terms) { now.has(address) })
      and if now.has(address) { before.has(address) or may_list(address, references, terms) }
  }
}

// Whether one of `references` is to `address`, and finds no capture.
spec fn must_list(address: Str, references: [Reference], terms: Terms) -> Bool {
  any each in references {
    each.subject is :place(target) and linker.is_missing(address, each.role, target, terms)
  }
}

// The same, or else it could have been named inside a data: URL, and found no capture as an image.
spec fn may_list(address: Str, references: [Reference], terms: Terms) -> Bool {
  must_list(address, references, terms)
    or (not terms.has_match(:image_or_style, address)
      and any each in references { each.subject is :document(_) })
}

// In a piece that's right, whatever a browser would load is replaced by text in the archive, unless
// it's an embed on a live host. Only the semicolons that finish the escapes before it can come
// first.
pub proof fn nothing_found_stays_live(piece: Piece, terms: Terms, each: Reference) {
  require piece.is_right(terms), piece.references.has(each)
  require each.role is not :link, each.subject is :place(_)
  require if each.role is :embed and each.subject is :place(:web(found, _)) {
    not terms.live.covers(found.host())
  }

  spec semicolons = ";".repeat(if terms.archive.starts_with("/") { 0 } else { each.open_escapes })
  claim any change in piece.edits {
    change.start == each.start
      and change.end == each.end
      and change.text.bytes().starts_with(semicolons + terms.archive)
  }

  prove not terms.archive.has('&')
}

pub proof fn one_more_reference(
  edits: [Edit],
  references: [Reference],
  change: Edit?,
  each: Reference,
  terms: Terms,
) {
  require are_edits_for(edits, references, terms)
  claim if change is none and may_be_left_alone(each, terms) {
    are_edits_for(edits, references + [each], terms)
  }

  claim if change is some(made) and is_edit_for(made, each, terms) {
    are_edits_for(edits + [made], references + [each], terms)
  }
}

// The next piece was edited by `terms`, whose catalog may be sorted differently from the one that
// the earlier pieces are known to be right by.
pub proof fn stay_right(
  pieces: [Piece],
  before: Set<Text>,
  next: Piece,
  now: Set<Text>,
  terms: Terms,
) {
  require next.is_right(terms), is_listed(now, before, next.references, terms)
  claim every other: Terms {
    if are_right(pieces, before, other) and terms.is_same_as(other) {
      are_right(pieces + [next], now, other)
    }
  } by {
    // It goes from the other terms to these, adds the piece, and goes back.
    same_terms_agree(pieces, before, other, terms)
    one_more_piece(pieces, before, next, now, terms)
    same_terms_agree(pieces + [next], now, terms, other)
  }
}

proof fn one_more_piece(
  pieces: [Piece],
  before: Set<Text>,
  next: Piece,
  now: Set<Text>,
  terms: Terms,
) {
  require are_right(pieces, before, terms), next.is_right(terms)
  require is_listed(now, before, next.references, terms)
  claim are_right(pieces + [next], now, terms)
}

proof fn same_terms_agree(pieces: [Piece], missing: Set<Text>, a: Terms, b: Terms) {
  require a.is_same_as(b), are_right(pieces, missing, a)
  claim are_right(pieces, missing, b)

  linker.same_terms_agree(a, b)
  prove every each: Reference { may_be_left_alone(each, a) == may_be_left_alone(each, b) }
}
