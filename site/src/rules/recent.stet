// The last few hallways in which the player has worked on a pose.
import json { Json }
import ./widths { Widths }

const max_recent = 6

pub type Recent { pub readonly newest_first: List<Widths> = [] }
  claim @newest_first.size <= 6
  // allow(slow-guard): the list has six items at most.
  claim every later, widths in @newest_first { not @newest_first[..later].has(widths) }

pub Recent is Json

pub fn Recent.new() -> Recent { Recent {} }

pub fn Recent.put_first(edit self, widths: Widths) {
  spec others = (old @newest_first).filter(it => it != widths)
  claim @newest_first == [widths] + others[..min(others.size, 5)]

  @newest_first.retain(it => it != widths)
  @newest_first.insert(0, widths)
  @newest_first.truncate(max_recent)
}
