// Which of HTML's attributes hold references, and how each is written.
import ./address { Address }
import ./css
import ./reference { Reference, Role }

// `element` is the element's name in lower case, and `rel` is its attribute of that name, or "".
pub data Owner { element: Text, rel: Text }

pub type Syntax = single(Role) | style

// Returns none for an attribute that holds no reference.
pub fn syntax_of(owner: Owner, attribute: Str) -> Syntax? {
  match (owner.element[..], attribute) {
    ("a" | "area", "href") => :single(:link)
    ("link", "href") => :single(role_of_link_element(owner.rel))
    ("base", "href") => :single(:base)
    ("form", "action") | ("button" | "input", "formaction") => :single(:link)
    ("blockquote" | "q" | "ins" | "del", "cite") | (_, "longdesc") => :single(:link)
    (_, "src" | "background" | "poster" | "lowsrc" | "dynsrc") => :single(:embed)
    ("object", "data") => :single(:embed)
    // Scripts that load pictures lazily copy this to `src`.
    ("img" | "source" | "iframe", "data-src") => :single(:embed)
    (_, "style") => :style
    else => none
  }
}

// The relations that a browser never fetches. One that isn't known here might be fetched.
const relations_to_follow: [Str] = [
  "alternate", "author", "bookmark", "canonical", "contents", "copyright", "first", "help", "home",
  "index", "last", "license", "made", "me", "next", "prev", "previous", "shortlink", "start", "up",
]

fn role_of_link_element(rel: Str) -> Role {
  if rel.lower_ascii().words().all(word => relations_to_follow.has(word)) { :link } else { :embed }
}

// Returns the references in an attribute's decoded value.
pub fn references(value: [u8], syntax: Syntax, base: Address) -> List<Reference> {
  match syntax {
    :single(role) => if reference.read_at(value, 0, value.size, role, base) is some(found) {
      [found]
    } else {
      []
    }
    :style => css.references(value, base)
  }
}
