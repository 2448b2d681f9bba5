// What the browser remembers between visits.
import json { Json }
import storage

data Memory { shows_guides: Bool = true }
Memory is Json

live memory = storage.slot("only-in-the-reflection", Memory {})

pub live shows_guides = @memory.value.shows_guides

pub fn toggle_guides() { @memory.change(it => it.shows_guides = not it.shows_guides) }
