import json
import random
import test_tabs { BrowserTab, open_tab }
import ../helpers
import ../rules/link
import ../rules/progress { Progress }
import ../rules/sofa { score }

with test_tabs

type Move =
  | up
  | down
  | undo
  | redo
  | start_over
  | bring_back
  | open_link
  | next_door
  | reload
  | other_tab_here
  | other_tab_next_door
  | other_tab_opens_link

// The player's own plan, and whether their friend's lies on top of it.
data Desk { own: Plan, shows_friends: Bool = false }

// What the page should remember of one corridor.
data Room { desk: Desk, best: Plan, friends: Plan, past: List<Desk> = [], future: List<Desk> = [] }

fn Room.new(friends_code: Str) -> Room {
  friends = link.decode(friends_code) else panic("the code is mistyped")
  first = friends.corridor.first_plan()
  Room { desk: Desk { own: first }, best: first, friends }
}

fn Room.plan(self) -> Plan {
  if @desk.shows_friends { @friends } else { @desk.own }
}

fn Room.friends_link(self) -> Text { "/?plan={link.encode(@friends)}" }

fn Room.step_to(edit self, take desk: Desk) {
  @past.push(replace(edit @desk, desk))
  @future.clear()
}

fn Room.change_to(edit self, take plan: Plan) {
  if score(plan) > score(@best) { @best = plan }
  @step_to(Desk { own: plan })
}

fn lowered(take plan: Plan, cm: Int) -> Plan {
  plan.route.poses[0].y += cm
  plan
}

// Only this room's steps are forgotten, since undoing them would erase the other tab's work.
fn Room.edit_in_another_tab(edit self) {
  other = open_tab("/")
  other.click(@friends.corridor.title)
  other.click("Pose 1")
  other.press("down")
  other.close()
  shows_friends = @desk.shows_friends
  @change_to(lowered(@desk.own, 1))
  @desk.shows_friends = shows_friends
  @forget_steps()
}

// There's always a way back from a friend's plan to the player's own.
fn Room.forget_steps(edit self) {
  @past = if @desk.shows_friends { [Desk { own: @desk.own }] } else { [] }
  @future.clear()
}

// Makes a move on the page and in the model, whose first room is the one on show.
fn make(move: Move, tab: BrowserTab, edit rooms: List<Room>) {
  if move is :next_door { rooms.reverse() }
  if move is :open_link | :reload {
    for edit room in rooms { room.forget_steps() }
  }

  edit room = rooms[if move is :other_tab_next_door { 1 } else { 0 }]
  corridor = room.friends.corridor
  match move {
    :up | :down => {
      tab.click("Pose 1")
      tab.press(move.name)
      room.change_to(lowered(room.plan(), if move is :up { -1 } else { 1 }))
    }
    :undo => {
      tab.press("ctrl+z")
      if room.past.pop() is some(desk) { room.future.push(replace(edit room.desk, desk)) }
    }
    :redo => {
      tab.press("ctrl+shift+z")
      if room.future.pop() is some(desk) { room.past.push(replace(edit room.desk, desk)) }
    }
    :start_over => if room.plan() != corridor.first_plan() {
      tab.click("Start over")
      room.change_to(corridor.first_plan())
    }
    :bring_back => if room.plan() != room.best {
      tab.click("Bring it back")
      room.change_to(room.best)
    }
    :open_link => {
      tab.visit(room.friends_link())
      if room.plan() != room.friends { room.step_to(Desk { ..room.desk, shows_friends: true }) }
    }
    :next_door => tab.click(corridor.title)
    :reload => tab.reload()
    :other_tab_here | :other_tab_next_door => room.edit_in_another_tab()
    :other_tab_opens_link => open_tab(room.friends_link()).close()
  }
}

fn saved_progress(tab: BrowserTab) -> Progress {
  text = tab.stored(:local, "progress") else return Progress()
  json.try_decode<Progress>(text) else panic("the save can't be read")
}

fn play(moves: [Move]) {
  tab = open_tab("/")
  var rooms: List<Room> = [
    Room("corner_372.100.0_422.158.45_480.208.90"),
    Room("squeeze_404.116.8_435.156.45_480.184.90"),
  ]
  for move in moves {
    make(move, tab, edit rooms)
    room = rooms[0]
    tab.click("Share")
    expect (tab.copied() else "").ends_with("?plan={link.encode(room.plan())}")
    expect helpers.score(tab) == score(room.plan())
    expect tab.is_visible("Your best: {score(room.best).with_commas()} cells")
    expect tab.is_disabled("Bring it back") == (room.plan() == room.best)
    expect tab.is_disabled("Undo") == room.past.is_empty()
    expect tab.is_disabled("Redo") == room.future.is_empty()

    // Whatever is on show, closing the tab now would leave the player their own routes.
    for it in rooms {
      expect saved_progress(tab).latest_plan(it.friends.corridor) == it.desk.own
    }
  }
}

test "a friend's route isn't a best when it's undone, redone or reopened, but is once it's changed" {
  set_time_limit(120s)
  play([:open_link, :undo, :redo, :start_over, :undo, :open_link, :reload, :down, :up])
}

test "a best outlasts starting over, and work in another corridor" {
  set_time_limit(120s)
  play([:next_door, :open_link, :down, :start_over, :next_door, :up, :next_door, :bring_back])
}

test "another tab's edit costs only the steps of its own corridor" {
  set_time_limit(120s)
  play([:up, :up, :undo, :other_tab_next_door, :next_door, :up, :other_tab_here, :next_door, :redo])
}

test "a friend's route lies on top of the player's own, whatever other tabs do" {
  set_time_limit(120s)
  play([
    :up, :other_tab_opens_link, :open_link, :other_tab_here, :undo, :redo, :up, :undo, :reload,
    :undo,
  ])
}

test "the page agrees with a plain model of routes, bests and undo" {
  set_time_limit(5m)
  var dice = random.new(each(1, 2, 3))
  play(List.filled_by(25, _ => Move.all[dice.below(Move.all.size)]))
}
