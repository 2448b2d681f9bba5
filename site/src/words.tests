import ./rules/pose { Pose }
import ./rules/props { Prop }
import ./rules/space { Point }

// Kenji's frame ends at y = 3.23, and reflects up to 4.76. The sign hides from him whatever is
// between 0.45 and 1.65, and the reflection of whatever is between 1.95 and 3.15.
fn said(y: F64, has_sign: Bool = false, is_rippled: Bool = false) -> Text {
  sign = Prop { kind: :sign, middle: Point { x: 1.25, y: 0.9, z: -2.7 }, width: 1.0, height: 0.6 }
  bird = Pose { position: Point { x: 1.0, y } }
  props: List<Prop> = if has_sign { [sign] } else { [] }
  photo = Photo { tourist: :kenji, framing: :wide, props, bird, is_rippled }
  "{verdict(photo)}: {explanation(photo)}"
}

test "each kind of picture is explained" {
  expect said(2.0) == "Seen twice: She showed in the sky as well as the water."
  expect said(3.4) == "Seen twice: A little of her showed in the sky as well."
  expect said(4.0)
    == "Only in the reflection: She passed above the frame, and the water caught her."
  expect said(4.7) == "A glimpse: The frame left out part of her reflection."
  expect said(4.8) == "A feather: The frame left out part of her reflection."
  expect said(5.5) == "No bird: The frame left out her reflection."
  expect said(1.0, has_sign: true)
    == "Only in the reflection: She hid behind the sign, and the water gave her away."
  expect said(2.5, has_sign: true) == "Only in the sky: The sign hid her reflection."
  expect said(2.0, is_rippled: true) == "Ripples: She skimmed the puddle, and it hadn't calmed."
}

// She's judged by 123 points, so 41 are just a third of her, and 82 two thirds.
test "a third of her and two thirds of her are both about half" {
  (points, portion) = each((40, "A little"), (41, "About half"), (82, "About half"), (83, "Most"))

  // She turns as she climbs out of Kenji's frame.
  climb = List.filled_by(700, step => {
    bird = Pose { position: Point { x: 1.0, y: 2.9 + F64(step) / 1000.0 }, angle: F64(step) }
    Photo { tourist: :kenji, framing: :wide, props: [], bird, is_rippled: false }
  })

  photo =
    climb.first_where(photo => photo.points_in_sky() == points) else panic("none has that many")
  expect photo.bird.landmarks().size == 123
  expect explanation(photo) == "{portion} of her showed in the sky as well."
}

expect review(1, 6) == "1 of 6 has her only in the reflection."
expect review(5, 6) == "5 of 6 have her only in the reflection."
expect review(0, 6).starts_with("None") and review(6, 6).starts_with("Not one of them saw")

expect early_or_late(:early(1)) == "She was 0.1 s early."
  and early_or_late(:late(24)) == "She was 0.1 s late."

expect early_or_late(:early(25)) == "She was 0.2 s early."
  and early_or_late(:late(216)) == "She was 0.9 s late."

expect early_or_late(:late(217)) == "She was 1.0 s late."
  and early_or_late(:early(240)) == "She was 1.0 s early."
