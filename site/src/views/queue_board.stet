// The listed times that all the advice rests on.
import fields
import icons { Icon }
import extra/data_table
import widgets/dialog
import ../airport/rides { Ride }
import ../airport/stops { Stop }
import ../rules/deadlines { bag_drop_closes, gate_closes }
import ../rules/trip { Pace }

pub data Listing { name: Text, shortest: Int, usual: Int, longest: Int }
pub Listing is fields.Fields

fn listings() -> List<Listing> {
  queues = Stop.all.filter(stop => stop.longest > 0).map(it => Listing {
    name: it.label,
    shortest: it.shortest,
    usual: it.usual,
    longest: it.longest,
  })

  rides = Ride.all.map(it => Listing {
    name: it.label,
    shortest: it.shortest,
    usual: it.usual,
    longest: it.longest,
  })

  queues + rides
}

pub view QueueBoardButton() {
  var is_open = false

  <button on.click={@is_open = true}>
    <Icon name={icons.hourglass}/>"See all the listed queue times"
  </button>
  if @is_open { <QueueBoard on.close={@is_open = false}/> }
}

view QueueBoard(on.close) {
  live columns = [
    data_table.column("name", "Queue", cell_class: "wrap"),
    data_table.column("shortest", "Shortest"),
    data_table.column("usual", "Usual"),
    data_table.column("longest", "Longest"),
  ]
  live board =
    data_table.table(listings(), listing => listing.name, @columns, default_sort: "-longest")

  <dialog.Dialog aria-label="Listed queue times" on.close={on.close()}>
    <div class="stack">
      <div class="row">
        <h2>"Queue times, in minutes"</h2>
        <button class="end" on.click={on.close()}>"Close"</button>
      </div>
      <data_table.Table table={@board} label="Queue times"/>
      <p class="small-print muted">
        "Bag drop closes {bag_drop_closes} minutes before departure, and the gate {gate_closes}. "
        "A brisk walk is {Pace.brisk.meters_a_minute} m a minute, a steady one "
        "{Pace.steady.meters_a_minute} and a slow one {Pace.slow.meters_a_minute}, "
        "with each corridor rounded up to a whole minute."
      </p>
    </div>
  </dialog.Dialog>
}
