// A plain model of the whole page: its routes, links, records, recent hallways, Undo and tabs.
// `play` makes each move both on the page and in the model, and compares them after every one.
// The model has its own version of each of those rules, so don't make it call the page's.
import json
import random
import test_tabs { BrowserTab, open_tab }
import ../helpers
import ../rules/corridor { Corridor, Level, Plan }
import ../rules/goals { stars }
import ../rules/link
import ../rules/progress { Progress }
import ../rules/sofa { score }
import ../rules/widths { Widths }
import ../samples { friends_sofa, friends_squeeze, plan_of }

with test_tabs

type Move =
  | up
  | down
  | undo
  | redo
  | start_over
  | bring_back
  | bring_back_link
  | open_link
  | open_link_to_shown
  | next_door
  | try_next_door
  | reload
  | other_tab_here
  | other_tab_next_door
  | other_tab_opens_link
  | narrow_door
  | widen_door
  | choose_oldest
  | other_tab_narrows_door

fn Move.needs_hallway(self) -> Bool {
  self is :narrow_door | :widen_door | :choose_oldest | :other_tab_narrows_door
}

data Work { plan: Plan, is_from_link: Bool = false }

// The work that's saved, and whether the friend's plan lies on top of it, just as it was sent.
// If the saved work is from a link, `replaced` is the player's own that it last replaced.
data Desk { saved: Work, shows_friends: Bool = false, replaced: Work? = none }

// What the page should remember of one level. `changes` has the work after each change that was
// made, and `worked_in` the widths at each change to a pose, from the oldest.
data Room {
  desk: Desk,
  changes: List<Work> = [],
  worked_in: List<Widths> = [],
  friends: Plan,
  past: List<Desk> = [],
  future: List<Desk> = [],
}

fn Room.new(friends_link: Str) -> Room {
  friends = plan_of(friends_link)
  widths = Widths { first_hall: 100, door: 80, last_hall: 120 }
  first = friends.corridor.level().corridor(widths).first_plan()
  Room { desk: Desk { saved: Work { plan: first } }, friends }
}

fn Room.shown(self) -> Work {
  if @desk.shows_friends { Work { plan: @friends, is_from_link: true } } else { @desk.saved }
}

fn link_to(plan: Plan) -> Text { "/?plan={link.encode(plan)}" }

fn Room.step_to(edit self, take desk: Desk) {
  if desk.saved.is_from_link {
    desk.replaced = if @desk.saved.is_from_link { @desk.replaced } else { @desk.saved }
  }

  @past.push(replace(edit @desk, desk))
  @future.clear()
}

fn Room.go_back_to(edit self, take saved: Work) { @step_to(Desk { saved }) }

// Only these three moves can set a record.
fn Room.lower(edit self, take work: Work, cm: Int) {
  work.plan.route.poses[0].y += cm
  if work.plan.corridor is :hallway(widths) { @worked_in.push(widths) }
  @changes.push(work)
  @step_to(Desk { saved: work })
}

fn Room.widen_door(edit self, take work: Work, cm: Int) {
  :hallway(widths) = work.plan.corridor else panic("only Your Hallway has a door")
  door = widths.door + cm
  if not (60 <= door <= widths.last_hall) { return }
  work.plan.corridor = :hallway(Widths { ..widths, door })
  @changes.push(work)
  @step_to(Desk { saved: work })
}

fn Room.receive(edit self, brought: Work) {
  var work = @shown()
  if work.plan.route == brought.plan.route { return }
  work.plan.route = brought.plan.route
  work.is_from_link = brought.is_from_link
  if work.plan.corridor is :hallway(widths) { @worked_in.push(widths) }
  @changes.push(work)
  @step_to(Desk { saved: work })
}

// The earliest of the largest, among the changes that were carved in this very corridor.
fn Room.record(self, corridor: Corridor, is_from_link: Bool) -> Plan? {
  var record = if is_from_link { none } else { some(corridor.first_plan()) }
  for it in @changes {
    if it.plan.corridor != corridor or it.is_from_link != is_from_link { continue }
    if score(it.plan) > (record.map(plan => score(plan)) else -1) { record = it.plan }
  }

  record
}

fn Room.best_in(self, corridor: Corridor) -> Plan {
  @record(corridor, false) else panic("there's always a best")
}

fn Room.best(self) -> Plan { @best_in(@shown().plan.corridor) }
fn Room.link_best(self) -> Plan? { @record(@shown().plan.corridor, true) }

fn Room.recent(self) -> List<Widths> {
  var listed = List<Widths>()
  for widths in @worked_in.reversed() {
    if listed.size < 6 and not listed.has(widths) { listed.push(widths) }
  }

  listed
}

fn name_of(widths: Widths) -> Text { "{widths.first_hall}/{widths.door}/{widths.last_hall}" }

fn Room.records(self) -> List<Text> {
  var records: List<Text> = ["Your best: {score(@best()).with_commas()} cells"]
  if @link_best() is some(plan) {
    records.push("Best from a link: {score(plan).with_commas()} cells")
  }

  records
}

// Only this room's steps are forgotten, since undoing them would erase the other tab's work.
fn Room.edit_in_another_tab(edit self, narrows_door: Bool) {
  other = open_tab("/")
  other.click(@friends.corridor.level().title)
  expect helpers.is_from_link(other) == @desk.saved.is_from_link
  shows_friends = @desk.shows_friends
  if narrows_door {
    other.click("Door: two less")
    @widen_door(copy @desk.saved, -2)
  } else {
    other.click("Pose 1")
    other.press("down")
    @lower(copy @desk.saved, 1)
  }

  other.close()
  @desk.shows_friends = shows_friends
  @forget_steps()
}

// There's always a way back from a friend's plan to the one that's saved, and on to the player's.
fn Room.forget_steps(edit self) {
  @past.clear()
  if @desk.replaced is some(own) { @past.push(Desk { saved: own }) }
  if @desk.shows_friends { @past.push(Desk { ..@desk, shows_friends: false }) }
  @future.clear()
}

// Makes a move on the page and in the model, whose first room is the one on show.
fn make(move: Move, tab: BrowserTab, edit rooms: List<Room>) {
  left_behind = rooms[0].shown()
  if move is :next_door | :try_next_door { rooms.reverse() }
  if move is :open_link | :open_link_to_shown | :reload {
    for edit room in rooms { room.forget_steps() }
  }

  edit room = rooms[if move is :other_tab_next_door { 1 } else { 0 }]
  corridor = room.shown().plan.corridor
  match move {
    :up | :down => {
      tab.click("Pose 1")
      tab.press(move.name)
      room.lower(room.shown(), if move is :up { -1 } else { 1 })
    }
    :undo => {
      tab.press("ctrl+z")
      if room.past.pop() is some(desk) { room.future.push(replace(edit room.desk, desk)) }
    }
    :redo => {
      tab.press("ctrl+shift+z")
      if room.future.pop() is some(desk) { room.past.push(replace(edit room.desk, desk)) }
    }
    :start_over => if room.shown() != (Work { plan: corridor.first_plan() }) {
      tab.click("Start over")
      room.go_back_to(Work { plan: corridor.first_plan() })
    }
    :bring_back => if room.shown() != (Work { plan: room.best() }) {
      tab.click("Bring it back")
      room.go_back_to(Work { plan: room.best() })
    }
    :bring_back_link => if room.link_best() is some(plan) {
      work = Work { plan, is_from_link: true }
      if room.shown() != work {
        tab.click(helpers.bring_back_link)
        room.go_back_to(work)
      }
    }
    :open_link => {
      tab.visit(link_to(room.friends))
      if room.shown().plan != room.friends {
        room.step_to(Desk { ..room.desk, shows_friends: true })
      }
    }
    :open_link_to_shown => tab.visit(link_to(room.shown().plan))
    :next_door => tab.click(corridor.level().title)
    :try_next_door => {
      helpers.try_in(tab, corridor.level().title)
      room.receive(left_behind)
    }
    :reload => tab.reload()
    :other_tab_here | :other_tab_next_door | :other_tab_narrows_door =>
      room.edit_in_another_tab(move is :other_tab_narrows_door)
    :other_tab_opens_link => open_tab(link_to(room.friends)).close()
    :narrow_door | :widen_door => {
      tab.click(if move is :narrow_door { "Door: two less" } else { "Door: two more" })
      room.widen_door(room.shown(), if move is :narrow_door { -2 } else { 2 })
    }
    :choose_oldest => if room.recent().last() is some(widths) {
      helpers.choose_recent(tab, name_of(widths))
      work = Work { plan: room.best_in(:hallway(widths)) }
      if room.shown() != work { room.go_back_to(work) }
    }
  }
}

fn saved_progress(tab: BrowserTab, level: Level) -> Progress {
  text = tab.stored(:local, if level is :hallway { "hallway" } else { "progress" })
    else return Progress()
  json.try_decode<Progress>(text) else panic("the save can't be read")
}

const hallway_friend = "hallway-100-78-120_372.100.0_422.158.45_480.208.90"

fn play(moves: [Move], friend: Str = friends_sofa) {
  tab = open_tab("/")
  var rooms: List<Room> = [Room(friend), Room(friends_squeeze)]
  tab.click(rooms[0].friends.corridor.level().title)
  for move in moves + [:reload, :undo, :undo] {
    if move.needs_hallway() and rooms[0].friends.corridor is not :hallway(_) { continue }
    make(move, tab, edit rooms)
    room = rooms[0]
    (shown, corridor) = (room.shown(), room.shown().plan.corridor)
    tab.click("Share")
    expect (tab.copied() else "").ends_with("?plan={link.encode(shown.plan)}")
    expect helpers.score(tab) == score(shown.plan)
    expect helpers.records(tab) == room.records()
    expect helpers.is_from_link(tab) == shown.is_from_link
    if corridor is :hallway(widths) {
      expect helpers.widths(tab) == name_of(widths)
      expect helpers.recent(tab) == room.recent().map(name_of)
    } else {
      tab_stars = helpers.stars(tab, corridor.level().title).replace("☆", "")
      expect tab_stars == "★".repeat(stars(corridor, score(room.best())))
    }

    expect tab.is_disabled("Start over") == (shown == Work { plan: corridor.first_plan() })
    expect tab.is_disabled("Bring it back") == (shown == Work { plan: room.best() })
    if room.link_best() is some(plan) {
      expect tab.is_disabled(helpers.bring_back_link)
        == (shown == Work { plan, is_from_link: true })
    }

    expect tab.is_disabled("Undo") == room.past.is_empty()
    expect tab.is_disabled("Redo") == room.future.is_empty()

    // Whatever is on show, closing the tab now would leave the player the routes that they last
    // changed.
    for it in rooms {
      level = it.friends.corridor.level()
      expect saved_progress(tab, level).saved(level).latest.plan == it.desk.saved.plan
    }
  }

  // Whatever came before, those last moves have reached a route of the player's own.
  expect not helpers.is_from_link(tab)
}

test "a friend's route sets no record when it's undone, redone or reopened, and its own once changed" {
  set_time_limit(120s)
  play([:open_link, :undo, :redo, :start_over, :undo, :open_link, :reload, :down, :up])
}

test "a best outlasts starting over, and work in another corridor" {
  set_time_limit(120s)
  play([:next_door, :open_link, :down, :start_over, :next_door, :up, :next_door, :bring_back])
}

test "another tab's edit costs only the steps of its own corridor" {
  set_time_limit(120s)
  play([:up, :up, :undo, :other_tab_next_door, :next_door, :up, :other_tab_here, :next_door, :redo])
}

test "a friend's route lies on top of the player's own, whatever other tabs do" {
  set_time_limit(120s)
  play([
    :up, :other_tab_opens_link, :open_link, :other_tab_here, :undo, :redo, :up, :undo, :reload,
    :undo,
  ])
}

test "each record's route comes back as whose it was, and Undo and Redo keep that" {
  set_time_limit(120s)
  play([
    :open_link_to_shown, :up, :open_link, :down, :open_link_to_shown, :down, :bring_back_link,
    :bring_back, :undo, :other_tab_here, :start_over, :bring_back_link, :undo, :redo, :reload, :up,
  ])
}

test "a route that's replaced outlasts a second link, and a start over that's undone" {
  set_time_limit(120s)
  play([:up, :open_link, :down, :start_over, :down, :undo, :undo, :open_link])
}

test "the page agrees with a plain model of routes, bests and undo" {
  set_time_limit(5m)
  var dice = random.new(each(1, 2, 3))
  moves = Move.all.filter(it => not it.needs_hallway() and it is not :try_next_door)
  play(List.filled_by(25, _ => moves[dice.below(moves.size)]))
}

test "a hallway's records are there on returning to its widths, whichever tab or link left them" {
  set_time_limit(5m)
  play(
    [
      :down, :up, :open_link, :other_tab_narrows_door, :widen_door, :down, :narrow_door, :undo,
      :start_over, :bring_back_link, :reload, :narrow_door, :choose_oldest, :undo, :open_link,
      :bring_back, :other_tab_narrows_door, :up, :choose_oldest,
    ],
    friend: hallway_friend,
  )
}

test "Your Hallway agrees with the same model, as its door changes" {
  set_time_limit(5m)
  var dice = random.new(each(1, 2, 3))
  moves = Move.all.filter(it => it is not :next_door | :try_next_door)
    + Move.all.filter(it => it.needs_hallway())
  play(List.filled_by(25, _ => moves[dice.below(moves.size)]), friend: hallway_friend)
}

test "a route that's tried next door keeps its origin, and both corridors keep their steps" {
  set_time_limit(5m)
  play(
    [
      :down, :open_link, :try_next_door, :try_next_door, :undo, :try_next_door, :undo, :undo, :redo,
      :try_next_door, :undo, :redo, :other_tab_next_door, :start_over, :try_next_door, :next_door,
      :undo, :reload,
    ],
    friend: each(friends_sofa, hallway_friend),
  )
}

test "the model still agrees when routes are often tried next door" {
  set_time_limit(5m)
  var dice = random.new(each(1, 2, 3))
  moves = Move.all + List.filled(6, Move.try_next_door)
  play(List.filled_by(25, _ => moves[dice.below(moves.size)]), friend: hallway_friend)
}
