// What the browser remembers between visits.
import json { Json }
import storage

import ./rules/outings { Outing }

// The best scores are kept under each outing's name.
data Memory { best: Map<Text, Int> = Map(), shows_guides: Bool = true, has_sound: Bool = true }
Memory is Json

live memory = storage.slot("only-in-the-reflection", Memory {})

pub live shows_guides = @memory.value.shows_guides
pub live has_sound = @memory.value.has_sound

pub fn toggle_guides() { @memory.change(it => it.shows_guides = not it.shows_guides) }
pub fn toggle_sound() { @memory.change(it => it.has_sound = not it.has_sound) }

pub fn best(outing: Outing) -> Int? { @memory.value.best.get(outing.name) }

pub fn record(outing: Outing, stars: Int) {
  @memory.change(it => it.best[outing.name] = max(stars, it.best.get(outing.name) else 0))
}
