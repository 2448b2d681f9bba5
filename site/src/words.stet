// What the page says about a photograph.
import ./rules/photo { Photo }

pub fn verdict(photo: Photo) -> Text {
  if photo.is_rippled { return "Ripples" }
  match photo.grade() {
    :only_in_the_reflection => "Only in the reflection"
    :glimpse => "A glimpse"
    :seen_twice => "Seen twice"
    :only_in_the_sky => "Only in the sky"
    :no_bird => "No bird"
  }
}
