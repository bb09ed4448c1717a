// The routes, records and recent hallways that are saved in the browser, which all tabs share.
import storage
import ../rules/corridor { Level }
import ../rules/level_state { SavedLevel }
import ../rules/progress { Progress }
import ../rules/recent { Recent }
import ../rules/widths { Widths }
import ./dragging
import ./history
import ./workshop

// Your Hallway is saved apart. A tab that still runs a page from before it would take its records
// for damage, and save over everything that's with them.
live fixed_progress = storage.slot("progress", Progress(), on.outside_change: catch_up())
live hallway_progress = storage.slot("hallway", Progress(), on.outside_change: catch_up())
live saved_recent = storage.slot("recent", Recent())

pub live recent_hallways = @saved_recent.value.newest_first

pub fn list_hallway(widths: Widths) { @saved_recent.change(it => it.put_first(widths)) }

pub fn progress_of(level: Level) -> Progress {
  if level is :hallway { @hallway_progress.value } else { @fixed_progress.value }
}

pub fn saved_in(level: Level) -> SavedLevel { progress_of(level).saved(level) }

// What each level had when this tab last saved it or caught up. Any difference is another tab's.
var last_seen = Level.all.map(it => saved_in(it))

pub fn save(level: Level, make_change: pure fn(edit Progress)) {
  if level is :hallway {
    @hallway_progress.change(make_change)
  } else {
    @fixed_progress.change(make_change)
  }

  @last_seen[Int(level)] = saved_in(level)
}

// Where another tab has changed a route, an undo or a drag from before would erase its work.
fn catch_up() {
  for level in Level.all {
    if @last_seen[Int(level)] == saved_in(level) { continue }
    @last_seen[Int(level)] = saved_in(level)
    history.forget(level)
    if level == workshop.level { dragging.cancel() }
  }
}
