// The top of a camera, where a finger tightens on the shutter as the click draws near.
import ../game
import ../rules/tourists { Tourist }

// A finger starts to tighten this many seconds before its click.
const warning_seconds = 3.0

pub view Shutter(tourist: Tourist) {
  live seconds = game.round.seconds_until_click(tourist)

  // This rises from 0 to 1, which is the click.
  live tension = max(0.0, 1.0 - (@seconds else warning_seconds) / warning_seconds)

  // The finger spends the first two thirds coming down, and the rest pushing the button in.
  live lift = 26.0 * max(0.0, 1.0 - 1.5 * @tension)
  live push = 7.0 * max(0.0, 3.0 * @tension - 2.0)

  <svg class="shutter" viewBox="0 0 160 44" aria-hidden="true">
    <rect class="button" x="78" y={(34.0 + @push).to_fixed(1)} width="24" height="14" rx="3"/>
    <g class="finger" transform="rotate({(@lift - 1.1 * @push).to_fixed(1)} 142 26)">
      <path class="knuckle" d="M142 26L114 14L91 26"/>
      <path class="skin" d="M142 26L114 14L91 26"/>
      <path class="nail" d="M90 22.5L96 19.4"/>
    </g>
    <path class="fist" d="M124 46Q120 26 136 17Q152 12 158 28V46z"/>
    if game.next_up.has(tourist) and @seconds is some(seconds) {
      <rect class="timer" x="6" y="16" width="58" height="34" rx="9"/>
      <text class="countdown" x="35" y="38">{seconds.to_fixed(1)}</text>
    }
  </svg>
}
