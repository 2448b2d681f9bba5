// How a try at a practice ends, with each new picture beside its original.
import ../art/picture { Picture }
import ../game
import ../rules/photo { most_stars }
import ../rules/timing { Shot }
import ../words
import ./dialogs { AlertDialog }
import ./stars { Stars }

pub view Comparison(originals: [Shot], retakes: [Shot]) {
  <AlertDialog
    class="comparison"
    aria-label="Practice"
    style.--tourists={retakes.size}
    on.close={game.back_to_the_album()}
  >
    <div class="tourists">
      for i, retake in retakes key i {
        <div class="both {retake.photo.tourist.name}">
          <h2>"{retake.photo.tourist.title}'s picture"</h2>
          <Take label="Original" shot={originals[i]}/>
          <Take label="This try" shot={retake}/>
        </div>
      }
    </div>
    <footer class="row">
      <button on.click={game.back_to_the_album()}>"Back to the album"</button>
      <button class="primary" autofocus on.click={game.start_over()}>"Try again"</button>
    </footer>
  </AlertDialog>
}

view Take(label: Str, shot: Shot) {
  <figure class="take">
    <div class="mount" class.best={shot.photo.stars() == most_stars}>
      <Picture photo={shot.photo}/>
    </div>
    <figcaption>
      <span><b>{label}</b> " " <Stars count={shot.photo.stars()}/></span>
      <i>{words.verdict(shot.photo)}</i>
      if shot.miss is some(miss) { <span class="miss">{words.early_or_late(miss)}</span> }
    </figcaption>
  </figure>
}
