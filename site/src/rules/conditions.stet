// What she has found on the way, which the airport's tables couldn't tell her.
import json { Json }
import ../airport/links { Link }
import ../airport/stops { Queues, Stop }

pub const longest_wait = 120

pub type WaitMinutes = Int where 0 <= it <= longest_wait

pub fn takes_wait(link: Link) -> Bool {
  link.way is :queue(stop) and stop is not :plane_door | :gate | :transfer_desk
}

data PostedWait { link: Link, minutes: WaitMinutes } where takes_wait(link)

pub type Conditions { waits: List<PostedWait> = [] }

pub Conditions is Json

pub fn Conditions.new() -> Conditions {
  claim every link: Link { result.wait_at(link) is none }

  Conditions {}
}

pub fn Conditions.wait_at(self, link: Link) -> WaitMinutes? {
  claim result is none or takes_wait(link)

  @waits.first_where(posted => posted.link == link)?.minutes
}

// This replaces the queue's last wait, and none removes it.
pub fn Conditions.set_wait(edit self, link: Link, wait: WaitMinutes?) {
  require takes_wait(link)
  claim every other: Link {
    @wait_at(other) == if other == link { wait } else { (old self).wait_at(other) }
  }

  @waits.retain(posted => posted.link != link)
  if wait is some(minutes) { @waits.push(PostedWait { link, minutes }) }
}

// A short wait may have grown by the time she gets there, so it never lowers the longest time.
pub fn minutes_with_wait(stop: Stop, wait: WaitMinutes, queues: Queues) -> u16 {
  if queues == :usual { return u16(max(wait, stop.shortest)) }
  u16(stop.minutes(queues) + max(wait - stop.usual, 0))
}
