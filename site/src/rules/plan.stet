// What's settled before a round begins: the props, how each tourist frames, and who clicks when.
import ./photo { Photo, most_stars }
import ./pose { Pose }
import ./props { Prop }
import ./tourists { Framing, Tourist }

pub data Click { tick: Int, tourist: Tourist } where tick > 0

pub data Plan { props: List<Prop> = [], zoomed_in: List<Tourist> = [], clicks: List<Click> = [] }

pub fn Plan.framing(self, tourist: Tourist) -> Framing {
  if @zoomed_in.has(tourist) { :close } else { :wide }
}

// What a tourist would get by clicking with the bird in this pose.
pub fn Plan.photo(self, tourist: Tourist, bird: Pose, is_rippled: Bool) -> Photo {
  Photo { tourist, framing: @framing(tourist), props: @props, bird, is_rippled }
}

pub fn Plan.possible_stars(self) -> Int {
  claim result == 3 * @clicks.size

  @clicks.size * most_stars
}

pub fn Plan.first_click_after(self, tick: Int) -> Int? {
  claim (result is none) == (every click in @clicks { click.tick <= tick })
  claim if result is some(soonest) {
    soonest > tick
      and (any click in @clicks { click.tick == soonest })
      and (every click in @clicks { click.tick <= tick or click.tick >= soonest })
  }

  @clicks.map(click => click.tick).filter(later => later > tick).min()
}

// That's more than one tourist if they click together.
pub fn Plan.first_to_click_after(self, tick: Int) -> List<Tourist> {
  soonest = @first_click_after(tick) else return []
  @clicks.filter(click => click.tick == soonest).map(click => click.tourist)
}

// Each group of tourists who ever click together, listed as `first_to_click_after` lists them.
pub fn Plan.companies(self) -> List<List<Tourist>> {
  var found = List<List<Tourist>>()
  for click in @clicks {
    company = @first_to_click_after(click.tick - 1)
    if company.size > 1 and not found.has(company) { found.push(company) }
  }

  found
}
