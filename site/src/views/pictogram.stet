// The pictures that the map and the directions share.
import icons { Icon }
import ../airport/links { Link }
import ../airport/stops { Stop }

table of_stop(stop: Stop) -> icons.Drawing {
  :plane_door               => icons.plane_landing
  :arrivals_passport or :transfer_passport or :exit_passport => icons.stamp
  :transfer_security or :main_security or :west_security => icons.shield_check
  :reclaim                  => icons.baggage_claim
  :customs                  => icons.search
  :kiosk                    => icons.ticket
  :transfer_desk            => icons.concierge_bell
  :bag_drop or :bag_recheck => icons.luggage
  :gate                     => icons.plane_takeoff
}

pub view Pictogram(link: Link) {
  match link.way {
    :walk(_) => <Icon name={icons.footprints}/>
    :stairs => <Stairs/>
    :lift => <Icon name={icons.arrow_up_down}/>
    :shuttle => <Icon name={icons.tram_front}/>
    :exit_doors => <Icon name={icons.door_open}/>
    :queue(stop) => <Icon name={of_stop(stop)}/>
  }
}

// The icon set has no staircase, so this is drawn to match it.
view Stairs() {
  <svg
    viewBox="0 0 24 24"
    width="24"
    height="24"
    style.width="1em"
    style.height="1em"
    aria-hidden="true"
  >
    <path d="M2 20h5v-5h5v-5h5V5h5" fill="none" stroke="currentColor" stroke-width="2.4"/>
  </svg>
}
