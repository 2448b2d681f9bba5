// The five rounds, which take the square from dawn to dusk.
import ./plan { Click, Plan }
import ./props { Kind, Prop }
import ./space { Point }
import ./swallow { ticks_a_second }
import ./tourists { Tourist }

pub table Outing | title: Str       | advice: Str {
  dawn           | "First light"    | "Watch the fingers, and pass just above each frame."
  morning        | "Balloons"       | "A balloon can block a reflection. Find the gaps."
  noon           | "After the rain" | "Odile and Kenji have zoomed in. Hide behind things."
  evening        | "The festival"   | "Some click in pairs. Be where both will find you."
  dusk           | "Lanterns"       | "Everyone is in a hurry now. Think one click ahead."
}

pub fn Outing.next(self) -> Outing? { Outing.all.get(Int(self) + 1) }

pub fn Outing.plan(self) -> Plan {
  match self {
    :dawn => dawn()
    :morning => morning()
    :noon => noon()
    :evening => evening()
    :dusk => dusk()
  }
}

fn dawn() -> Plan {
  Plan { clicks: in_turn(4.5, [:marisol, :odile, :pip, :kenji, :marisol, :pip]) }
}

fn morning() -> Plan {
  Plan {
    props: [
      prop(:balloon, Point { x: -4.3, y: 2.0, z: -1.3 }, 0.52, 0.62),
      prop(:balloon, Point { x: -0.75, y: 2.8, z: -1.5 }, 0.56, 0.68),
      prop(:balloon, Point { x: 2.1, y: 2.7, z: -1.5 }, 0.56, 0.68),
      prop(:balloon, Point { x: 4.1, y: 2.1, z: -1.3 }, 0.52, 0.62),
    ],
    clicks: in_turn(3.6, [:kenji, :pip, :marisol, :odile, :kenji, :marisol, :odile, :pip]),
  }
}

fn noon() -> Plan {
  Plan {
    props: [
      prop(:sign, Point { x: -1.85, y: 1.05, z: -2.4 }, 1.15, 0.75),
      prop(:umbrella, Point { x: 1.85, y: 1.15, z: -2.8 }, 1.2, 0.66),
    ],
    zoomed_in: [:odile, :kenji],
    clicks: in_turn(3.8, [:odile, :marisol, :kenji, :pip, :odile, :kenji, :pip, :odile]),
  }
}

// Kenji has no turn of his own here, and clicks along with three of the others'.
fn evening() -> Plan {
  gap = 3.8
  others = in_turn(gap, [:pip, :odile, :marisol, :odile, :marisol, :pip, :odile])
  kenji = [1, 4, 6].map(turn => click(gap, turn, :kenji))
  Plan {
    props: [prop(:banner, Point { y: 1.42, z: -2.2 }, 2.8, 0.72)],
    zoomed_in: [:odile],
    clicks: (others + kenji).sorted_by(each => each.tick),
  }
}

fn dusk() -> Plan {
  Plan {
    props: [
      prop(:lantern, Point { x: -3.9, y: 2.0, z: -1.3 }, 0.5, 0.46),
      prop(:lantern, Point { x: -1.85, y: 1.3, z: -2.6 }, 0.86, 0.76),
      prop(:lantern, Point { x: 0.3, y: 2.7, z: -1.5 }, 0.56, 0.5),
      prop(:lantern, Point { x: 3.72, y: 0.78, z: -2.5 }, 0.58, 0.52),
    ],
    zoomed_in: [:odile, :marisol],
    clicks: in_turn(2.9, [
      :kenji, :marisol, :odile, :pip, :kenji, :marisol, :kenji, :pip, :odile, :marisol, :odile,
      :kenji,
    ]),
  }
}

fn prop(kind: Kind, middle: Point, width: F64, height: F64) -> Prop {
  Prop { kind, middle, width, height }
}

// The tourists click one after another, `gap` seconds apart.
fn in_turn(gap: F64, order: [Tourist]) -> List<Click> {
  List.filled_by(order.size, turn => click(gap, turn, order[turn]))
}

// The first turn comes a second late, which gives the player time to get ready.
fn click(gap: F64, turn: Int, tourist: Tourist) -> Click {
  seconds = 1.0 + gap * F64(turn + 1)
  Click { tick: (seconds * F64(ticks_a_second)).round().to_int_clamped(), tourist }
}
