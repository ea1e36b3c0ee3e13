// What the elements around a tag make of it. A <source> belongs to the nearest picture or player,
// and a <param> to the nearest object or applet. Each is an image if that is.

pub data Surroundings { is_in_picture: Bool = false, is_in_image_object: Bool = false }

// Returns the surroundings inside an element that begins here. `media_type` returns its `type`.
pub fn Surroundings.inside(self, element: Str, media_type: fn() -> Text) -> Surroundings {
  match element {
    "picture" => Surroundings { ..self, is_in_picture: true }
    "video" | "audio" => Surroundings { ..self, is_in_picture: false }
    "object" => Surroundings { ..self, is_in_image_object: is_image_type(media_type()) }
    "applet" => Surroundings { ..self, is_in_image_object: false }
    else => self
  }
}

pub fn Surroundings.make_image_of(self, element: Str) -> Bool {
  (@is_in_picture and element == "source") or (@is_in_image_object and element == "param")
}

pub fn is_image_type(media_type: Str) -> Bool { media_type.starts_with("image") }
