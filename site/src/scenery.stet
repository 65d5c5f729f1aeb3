// The sky and the trees. They're layers of their own, so a frame of the game doesn't repaint them.
import ./clearing { Clearing }
import ./foliage
import ./geometry { height, width }

// `gloom` runs from 0 in the afternoon to 1 at dusk.
pub view Scenery(place: Clearing, gloom: F64) {
  <div class="scenery {place.name}" style.--gloom="{gloom}" aria-hidden="true">
    <div class="sunset"></div>
    <svg class="night" viewBox="0 0 {width} {height}">
      <path class="stars" d={foliage.stars(1, 110)} stroke-width="1.2"/>
      <path class="stars" d={foliage.stars(2, 22)} stroke-width="2.2"/>
      <path class="moon" d="M470 22a26 26 0 1 0 30 34a23 23 0 0 1 -30 -34"/>
    </svg>
    <div class="sun"></div>
    <Woods place={place}/>
  </div>
}

view Woods(place: Clearing) {
  <svg class="woods" viewBox="0 0 {width} {height}">
    <path class="far" d={foliage.skyline(place, 1, 535.0, 17.0)}/>
    <path class="middle" d={foliage.skyline(place, 3, 580.0, 28.0)}/>
    <path class="near" d={foliage.skyline(place, 5, 632.0, 44.0)}/>
    <path class="shaded" d={foliage.leaves(place, 1, 75)}/>
    <path class="leaves" d={foliage.leaves(place, 2, 34)}/>
    <g class="rims" transform="translate(0 -1.6)"><Limbs place={place}/></g>
    <g class="limbs"><Limbs place={place}/></g>
    <path class="bark" d={foliage.bark(place)}/>
    <path class="sunlit" d={foliage.leaves(place, 3, 9)}/>
    <g class="undergrowth">
      <path class="leaves" d={foliage.undergrowth(6, 27.0)}/>
      <path class="bank" d={foliage.bank()}/>
      <path class="sunlit" d={foliage.undergrowth(7, 11.0)}/>
    </g>
  </svg>
}

view Limbs(place: Clearing) {
  for i, wood in place.limbs() key i { <path d={foliage.outline(wood)}/> }
}
