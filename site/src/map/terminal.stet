// The parts of the map that are the same for everyone.
import ../airport/links { Leg, Link }
import ./layout { polyline }

pub view Terminal() {
  <g>
    <path class="taxiway" d="M0 14H1000M238 14V175M465 14V175M978 14V540"/>
    <Plane x={187} y={95} heading={180}/>
    <Plane x={53} y={162} heading={0}/>
    <path class="zone domestic" d="M55 205H100V65H140V205H290V35H330V205H480V397H400V292H55Z"/>
    <path class="zone international" d="M580 205H600V35H640V205H935V292H580Z"/>
    <path class="zone international" d="M785 92H935V132H785Z"/>
    <path class="zone landside" d="M55 368H347V578H55Z"/>
    <path class="zone baggage" d="M403 443H608V578H403Z"/>
    <path class="zone arrivals" d="M666 368H950V437H797V578H666Z"/>
    <rect class="carousel" x="478" y="501" width="84" height="28" rx="14"/>
    for link in Link.all {
      <polyline class="corridor" points={polyline([Leg { link }])}/>
    }
    <g class="zone-names">
      <text class="domestic" x="215" y="220">"DOMESTIC"</text>
      <text class="international" x="715" y="220">"INTERNATIONAL"</text>
      <text class="landside" x="201" y="574">"LANDSIDE"</text>
      <text class="baggage" x="505" y="574">"BAGGAGE HALL"</text>
      <text class="arrivals" x="732" y="574">"ARRIVALS"</text>
    </g>
  </g>
}

// It's drawn with its nose to the east, and then turned.
pub view Plane(x: Int, y: Int, heading: Int, is_hers: Bool = false) {
  <path
    class="plane"
    class.hers={is_hers}
    transform="translate({x} {y}) rotate({heading})"
    d="M34 0Q31-5 22-5H9L-10-30H-16L-6-5L-22-4L-30-13H-34L-30 0L-34 13H-30L-22 4L-6 5L-16 30H-10L9 5H22Q31 5 34 0Z"
  />
}
