// Where the swallow flies, Kenji's wide frame reaches up to y = 3.23, and takes in the reflection
// of anything up to y = 4.76. With her wings open, she reaches 0.265 m above and below her middle.
fn kenji_at(y: F64, props: List<Prop> = [], is_rippled: Bool = false) -> Photo {
  bird = Pose { position: Point { x: 1.0, y } }
  Photo { tourist: :kenji, framing: :wide, props, bird, is_rippled }
}

// Halfway from Kenji to the swallow, this hides from him whatever is between y = 0.45 and 1.65, and
// the reflection of whatever is between y = 1.95 and 3.15.
const sign = Prop {
  kind: :sign,
  middle: Point { x: 1.25, y: 0.9, z: -2.7 },
  width: 1.0,
  height: 0.6,
}

test "the stars rise and fall as she climbs through the frame" {
  heights = [2.0, 3.45, 3.55, 4.45, 4.55, 5.0, 5.1]
  expect heights.map(y => kenji_at(y).stars()) == [1, 1, 3, 3, 2, 1, 0]
}

test "a wingtip in the sky spoils it, unless that wing is folded" {
  open = kenji_at(3.45)
  expect open.sky() == :partly(:out_of_frame) and open.grade() == :seen_twice
  expect Photo { ..open, bird: Pose { ..open.bird, spread: 0.5 } }.grade()
    == :only_in_the_reflection
}

test "she can hide behind a sign, and show beneath it" {
  photo = kenji_at(1.0, props: [sign])
  expect photo.sky() == :absent(:behind(:sign)) and photo.water() == :whole
  expect photo.stars() == 3
}

test "a sign can hide her reflection instead" {
  photo = kenji_at(2.5, props: [sign])
  expect photo.sky() == :whole and photo.water() == :absent(:behind(:sign))
  expect photo.grade() == :only_in_the_sky and photo.stars() == 0
}

test "ripples spoil what would have been perfect" {
  photo = kenji_at(4.0, is_rippled: true)
  expect photo.water() == :absent(:ripples) and photo.grade() == :no_bird
}

test "one instant is perfect for one tourist, and not for the next" {
  // Marisol's frame begins at x = 0.77, so it cuts off the tail.
  expect Tourist.all.map(tourist => Photo { ..kenji_at(3.6), tourist }.stars()) == [0, 1, 3, 2]
}
