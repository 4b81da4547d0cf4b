// A run of legs as a list of instructions, each with its picture and its minutes.
import ../airport/links { Leg }
import ../state
import ../words/directions
import ./pictogram { Pictogram }

pub view Directions(legs: List<Leg>) {
  <ol>
    for i, direction in directions.along(legs, state.trip) key i {
      <li>
        <Pictogram link={direction.link}/>
        <span class="direction">{direction.text}</span>
        <span class="duration">{direction.duration}</span>
        if direction.note is some(note) { <small class="posted">{note}</small> }
      </li>
    }
  </ol>
}
