// What she has found on the way, which the airport's tables couldn't tell her.
import json { Json }
import ../airport/links { Link }
import ../airport/stops { Queues, Stop }

pub const longest_wait = 120

pub type WaitMinutes = Int where 0 <= it <= longest_wait

pub fn takes_wait(link: Link) -> Bool {
  link.way is :queue(stop) and stop is not :plane_door | :gate | :transfer_desk
}

pub fn can_shut(link: Link) -> Bool { takes_wait(link) or link.way is :lift | :shuttle }

data PostedWait { link: Link, minutes: WaitMinutes } where takes_wait(link)

type ShutLink = Link where can_shut(it)

pub type Conditions { waits: List<PostedWait> = [], shut: List<ShutLink> = [] }

pub Conditions is Json

pub fn Conditions.new() -> Conditions {
  claim every link: Link { result.wait_at(link) is none and not result.is_shut(link) }

  Conditions {}
}

pub fn Conditions.wait_at(self, link: Link) -> WaitMinutes? {
  claim result is none or takes_wait(link)

  @waits.first_where(posted => posted.link == link)?.minutes
}

// This replaces the queue's last wait, and none removes it.
pub fn Conditions.set_wait(edit self, link: Link, wait: WaitMinutes?) {
  require takes_wait(link)
  claim every other: Link {
    @wait_at(other) == if other == link { wait } else { (old self).wait_at(other) }
      and @is_shut(other) == (old self).is_shut(other)
  }

  @waits.retain(posted => posted.link != link)
  if wait is some(minutes) { @waits.push(PostedWait { link, minutes }) }
}

pub fn Conditions.is_shut(self, link: Link) -> Bool { @shut.any(shut => shut == link) }

pub spec fn Conditions.is_all_open(self) -> Bool {
  every link: Link { not @is_shut(link) }
}

// A shut queue keeps its wait.
pub fn Conditions.set_shut(edit self, link: Link, is_shut: Bool) {
  require can_shut(link)
  claim every other: Link {
    @wait_at(other) == (old self).wait_at(other)
      and @is_shut(other) == if other == link { is_shut } else { (old self).is_shut(other) }
  }

  @shut.retain(shut => shut != link)
  if is_shut { @shut.push(link) }
}

// A short wait may have grown by the time she gets there, so it never lowers the longest time.
pub fn minutes_with_wait(stop: Stop, wait: WaitMinutes, queues: Queues) -> u16 {
  if queues == :usual { return u16(max(wait, stop.shortest)) }
  u16(stop.minutes(queues) + max(wait - stop.usual, 0))
}
