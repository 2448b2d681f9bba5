// What the page says about the photographs.
import ./rules/photo { Photo }
import ./rules/sight { Hindrance }
import ./rules/swallow { ticks_a_second }
import ./rules/timing { Miss }

pub fn verdict(photo: Photo) -> Text {
  if photo.is_rippled { return "Ripples" }
  match photo.grade() {
    :only_in_the_reflection => "Only in the reflection"
    :glimpse => "A glimpse"
    :feather => "A feather"
    :seen_twice => "Seen twice"
    :only_in_the_sky => "Only in the sky"
    :no_bird => "No bird"
  }
}

pub fn explanation(photo: Photo) -> Text {
  spec bird = photo.bird.landmarks()
  spec in_sky = bird.count(point => photo.shows_directly(point))
  spec is_seen_twice = in_sky > 0 and (any point in bird { photo.reflects(point) })

  // It says that she was in the sky as well just when she was, and how much of her.
  claim (result == "A little of her showed in the sky as well.")
    == (is_seen_twice and 3 * in_sky < bird.size)
  claim (result == "About half of her showed in the sky as well.")
    == (is_seen_twice and bird.size <= 3 * in_sky <= 2 * bird.size)
  claim (result == "Most of her showed in the sky as well.")
    == (is_seen_twice and 2 * bird.size < 3 * in_sky and in_sky < bird.size)
  claim (result == "She showed in the sky as well as the water.")
    == (is_seen_twice and in_sky == bird.size)

  match (photo.water(), photo.sky()) {
    (:absent(why), _) => why_missing("her reflection", why)
    (_, :whole) => "She showed in the sky as well as the water."
    (_, :partly(_)) => partly_in_the_sky(photo)
    (:partly(why), _) => why_missing("part of her reflection", why)
    (_, :absent(:behind(prop))) => "She hid behind the {prop.name}, and the water gave her away."
    (_, :absent(_)) => "She passed above the frame, and the water caught her."
  }
}

fn partly_in_the_sky(photo: Photo) -> Text {
  (in_sky, points) = (photo.points_in_sky(), photo.bird.landmarks().size)
  if 3 * in_sky < points { return "A little of her showed in the sky as well." }
  if 3 * in_sky <= 2 * points { return "About half of her showed in the sky as well." }
  "Most of her showed in the sky as well."
}

fn why_missing(what: Str, why: Hindrance) -> Text {
  match why {
    :out_of_frame => "The frame left out {what}."
    :behind(prop) => "The {prop.name} hid {what}."
    :dry_ground => "There was no water for {what}."
    :ripples => "She skimmed the puddle, and it hadn't calmed."
  }
}

pub fn early_or_late(miss: Miss) -> Text {
  match miss {
    :early(ticks) => "She was {seconds(ticks)} s early."
    :late(ticks) => "She was {seconds(ticks)} s late."
  }
}

// It's rounded up to a tenth, so that no miss is called nothing.
fn seconds(ticks: Int) -> Text {
  tenths = ticks.ceil_div(ticks_a_second / 10)
  "{tenths / 10}.{tenths % 10}"
}

// What's written under the album's title.
pub fn review(perfect: Int, pictures: Int) -> Text {
  if perfect == pictures {
    return "Not one of them saw a bird, and every one of them has her."
  }

  if perfect == 0 { return "None has her only in the reflection." }

  "{perfect} of {pictures} {if perfect == 1 { "has" } else { "have" }} her only in the reflection."
}
