import json
import random
import test_tabs { BrowserTab, css, open_tab }
import ../helpers
import ../rules/goals { stars }
import ../rules/link
import ../rules/progress { Progress }
import ../rules/sofa { score }

with test_tabs

type Move =
  | up
  | down
  | undo
  | redo
  | start_over
  | bring_back
  | bring_back_link
  | open_link
  | open_link_to_shown
  | next_door
  | reload
  | other_tab_here
  | other_tab_next_door
  | other_tab_opens_link

data Work { plan: Plan, is_from_link: Bool = false }

// The work that's saved, and whether the friend's plan lies on top of it, just as it was sent.
data Desk { saved: Work, shows_friends: Bool = false }

// What the page should remember of one corridor.
data Room {
  desk: Desk,
  best: Plan,
  link_best: Plan? = none,
  friends: Plan,
  past: List<Desk> = [],
  future: List<Desk> = [],
}

fn Room.new(friends_code: Str) -> Room {
  friends = link.decode(friends_code) else panic("the code is mistyped")
  first = friends.corridor.first_plan()
  Room { desk: Desk { saved: Work { plan: first } }, best: first, friends }
}

fn Room.shown(self) -> Work {
  if @desk.shows_friends { Work { plan: @friends, is_from_link: true } } else { @desk.saved }
}

fn link_to(plan: Plan) -> Text { "/?plan={link.encode(plan)}" }

fn Room.step_to(edit self, take desk: Desk) {
  @past.push(replace(edit @desk, desk))
  @future.clear()
}

fn Room.go_back_to(edit self, take saved: Work) { @step_to(Desk { saved }) }

// The only move that sets a record.
fn Room.lower(edit self, take work: Work, cm: Int) {
  work.plan.route.poses[0].y += cm
  if work.is_from_link {
    if score(work.plan) > (@link_best.map(it => score(it)) else -1) { @link_best = work.plan }
  } else if score(work.plan) > score(@best) {
    @best = work.plan
  }

  @step_to(Desk { saved: work })
}

fn Room.records(self) -> List<Text> {
  var records: List<Text> = ["Your best: {score(@best).with_commas()} cells"]
  if @link_best is some(plan) {
    records.push("Best from a link: {score(plan).with_commas()} cells")
  }

  records
}

// Only this room's steps are forgotten, since undoing them would erase the other tab's work.
fn Room.edit_in_another_tab(edit self) {
  other = open_tab("/")
  other.click(@friends.corridor.level().title)
  expect helpers.is_from_link(other) == @desk.saved.is_from_link
  other.click("Pose 1")
  other.press("down")
  other.close()
  shows_friends = @desk.shows_friends
  @lower(copy @desk.saved, 1)
  @desk.shows_friends = shows_friends
  @forget_steps()
}

// There's always a way back from a friend's plan to the one that's saved.
fn Room.forget_steps(edit self) {
  @past = if @desk.shows_friends { [Desk { saved: @desk.saved }] } else { [] }
  @future.clear()
}

// Makes a move on the page and in the model, whose first room is the one on show.
fn make(move: Move, tab: BrowserTab, edit rooms: List<Room>) {
  if move is :next_door { rooms.reverse() }
  if move is :open_link | :open_link_to_shown | :reload {
    for edit room in rooms { room.forget_steps() }
  }

  edit room = rooms[if move is :other_tab_next_door { 1 } else { 0 }]
  corridor = room.friends.corridor
  match move {
    :up | :down => {
      tab.click("Pose 1")
      tab.press(move.name)
      room.lower(room.shown(), if move is :up { -1 } else { 1 })
    }
    :undo => {
      tab.press("ctrl+z")
      if room.past.pop() is some(desk) { room.future.push(replace(edit room.desk, desk)) }
    }
    :redo => {
      tab.press("ctrl+shift+z")
      if room.future.pop() is some(desk) { room.past.push(replace(edit room.desk, desk)) }
    }
    :start_over => if room.shown() != (Work { plan: corridor.first_plan() }) {
      tab.click("Start over")
      room.go_back_to(Work { plan: corridor.first_plan() })
    }
    :bring_back => if room.shown() != (Work { plan: room.best }) {
      tab.click("Bring it back")
      room.go_back_to(Work { plan: room.best })
    }
    :bring_back_link => if room.link_best is some(plan) {
      work = Work { plan, is_from_link: true }
      if room.shown() != work {
        tab.click(helpers.bring_back_link)
        room.go_back_to(work)
      }
    }
    :open_link => {
      tab.visit(link_to(room.friends))
      if room.shown().plan != room.friends {
        room.step_to(Desk { ..room.desk, shows_friends: true })
      }
    }
    :open_link_to_shown => tab.visit(link_to(room.shown().plan))
    :next_door => tab.click(corridor.level().title)
    :reload => tab.reload()
    :other_tab_here | :other_tab_next_door => room.edit_in_another_tab()
    :other_tab_opens_link => open_tab(link_to(room.friends)).close()
  }
}

fn saved_progress(tab: BrowserTab) -> Progress {
  text = tab.stored(:local, "progress") else return Progress()
  json.try_decode<Progress>(text) else panic("the save can't be read")
}

fn play(moves: [Move]) {
  tab = open_tab("/")
  var rooms: List<Room> = [
    Room("corner_372.100.0_422.158.45_480.208.90"),
    Room("squeeze_404.116.8_435.156.45_480.184.90"),
  ]
  for move in moves {
    make(move, tab, edit rooms)
    room = rooms[0]
    (shown, corridor) = (room.shown(), room.friends.corridor)
    tab.click("Share")
    expect (tab.copied() else "").ends_with("?plan={link.encode(shown.plan)}")
    expect helpers.score(tab) == score(shown.plan)
    expect helpers.records(tab) == room.records()
    expect helpers.is_from_link(tab) == shown.is_from_link
    tab_stars = tab.texts(css(".corridor small"))[Int(corridor.level())].replace("☆", "")
    expect tab_stars == "★".repeat(stars(corridor, score(room.best)))
    expect tab.is_disabled("Start over") == (shown == Work { plan: corridor.first_plan() })
    expect tab.is_disabled("Bring it back") == (shown == Work { plan: room.best })
    if room.link_best is some(plan) {
      expect tab.is_disabled(helpers.bring_back_link)
        == (shown == Work { plan, is_from_link: true })
    }

    expect tab.is_disabled("Undo") == room.past.is_empty()
    expect tab.is_disabled("Redo") == room.future.is_empty()

    // Whatever is on show, closing the tab now would leave the player the routes that they last
    // changed.
    for it in rooms {
      expect saved_progress(tab).latest_attempt(it.friends.corridor.level()).plan
        == it.desk.saved.plan
    }
  }
}

test "a friend's route sets no record when it's undone, redone or reopened, and its own once changed" {
  set_time_limit(120s)
  play([:open_link, :undo, :redo, :start_over, :undo, :open_link, :reload, :down, :up])
}

test "a best outlasts starting over, and work in another corridor" {
  set_time_limit(120s)
  play([:next_door, :open_link, :down, :start_over, :next_door, :up, :next_door, :bring_back])
}

test "another tab's edit costs only the steps of its own corridor" {
  set_time_limit(120s)
  play([:up, :up, :undo, :other_tab_next_door, :next_door, :up, :other_tab_here, :next_door, :redo])
}

test "a friend's route lies on top of the player's own, whatever other tabs do" {
  set_time_limit(120s)
  play([
    :up, :other_tab_opens_link, :open_link, :other_tab_here, :undo, :redo, :up, :undo, :reload,
    :undo,
  ])
}

test "each record's route comes back as whose it was, and Undo and Redo keep that" {
  set_time_limit(120s)
  play([
    :open_link_to_shown, :up, :open_link, :down, :open_link_to_shown, :down, :bring_back_link,
    :bring_back, :undo, :other_tab_here, :start_over, :bring_back_link, :undo, :redo, :reload, :up,
  ])
}

test "the page agrees with a plain model of routes, bests and undo" {
  set_time_limit(5m)
  var dice = random.new(each(1, 2, 3))
  play(List.filled_by(25, _ => Move.all[dice.below(Move.all.size)]))
}
