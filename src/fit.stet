// What either camera says of a label that doesn't fit in the photo.
import ./lines { Mistake }
import ./picture { Side }

pub fn above_photo() -> Mistake { Mistake { message: "the label goes above the photo" } }

pub fn below_photo(height: Side) -> Mistake {
  Mistake { message: "the label goes below the photo, which is {height} pixels high" }
}

pub fn outside_photo(width: Side) -> Mistake {
  Mistake { message: "the bottle goes outside the photo, which is {width} pixels wide" }
}
