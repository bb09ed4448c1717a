import random
import test_tabs { BrowserTab, open_tab }
import ../helpers
import ../rules/link
import ../rules/sofa { score }

with test_tabs

type Move =
  | up
  | down
  | undo
  | redo
  | start_over
  | bring_back
  | open_link
  | next_door
  | reload
  | other_tab_here
  | other_tab_next_door

// What the page should remember of one corridor.
data Room { plan: Plan, best: Plan, friends: Plan, past: List<Plan> = [], future: List<Plan> = [] }

fn Room.new(friends_code: Str) -> Room {
  friends = link.decode(friends_code) else panic("the code is mistyped")
  Room { plan: friends.corridor.first_plan(), best: friends.corridor.first_plan(), friends }
}

fn Room.step_to(edit self, take plan: Plan, is_own: Bool = true) {
  if plan == @plan { return }
  if is_own and score(plan) > score(@best) { @best = plan }
  @past.push(replace(edit @plan, plan))
  @future.clear()
}

fn Room.lower_first_pose(edit self, cm: Int) {
  var plan = @plan
  plan.route.poses[0].y += cm
  @step_to(plan)
}

// Only this room's steps are forgotten, since undoing them would erase the other tab's work.
fn Room.edit_in_another_tab(edit self) {
  other = open_tab("/")
  other.click(@plan.corridor.title)
  other.click("Pose 1")
  other.press("down")
  other.close()
  @lower_first_pose(1)
  @forget_steps()
}

fn Room.forget_steps(edit self) {
  @past.clear()
  @future.clear()
}

// Makes a move on the page and in the model, whose first room is the one on show.
fn make(move: Move, tab: BrowserTab, edit rooms: List<Room>) {
  if move is :next_door { rooms.reverse() }
  if move is :open_link | :reload {
    for edit room in rooms { room.forget_steps() }
  }

  edit room = rooms[if move is :other_tab_next_door { 1 } else { 0 }]
  match move {
    :up | :down => {
      tab.click("Pose 1")
      tab.press(move.name)
      room.lower_first_pose(if move is :up { -1 } else { 1 })
    }
    :undo => {
      tab.press("ctrl+z")
      if room.past.pop() is some(plan) { room.future.push(replace(edit room.plan, plan)) }
    }
    :redo => {
      tab.press("ctrl+shift+z")
      if room.future.pop() is some(plan) { room.past.push(replace(edit room.plan, plan)) }
    }
    :start_over => if room.plan != room.plan.corridor.first_plan() {
      tab.click("Start over")
      room.step_to(room.plan.corridor.first_plan())
    }
    :bring_back => if room.plan != room.best {
      tab.click("Bring it back")
      room.step_to(room.best)
    }
    :open_link => {
      tab.visit("/?plan={link.encode(room.friends)}")
      room.step_to(room.friends, is_own: false)
    }
    :next_door => tab.click(room.plan.corridor.title)
    :reload => tab.reload()
    :other_tab_here | :other_tab_next_door => room.edit_in_another_tab()
  }
}

fn play(moves: [Move]) {
  tab = open_tab("/")
  var rooms: List<Room> = [
    Room("corner_372.100.0_422.158.45_480.208.90"),
    Room("squeeze_404.116.8_435.156.45_480.184.90"),
  ]
  for move in moves {
    make(move, tab, edit rooms)
    room = rooms[0]
    tab.click("Share")
    expect (tab.copied() else "").ends_with("?plan={link.encode(room.plan)}")
    expect helpers.score(tab) == score(room.plan)
    expect tab.is_visible("Your best: {score(room.best).with_commas()} cells")
    expect tab.is_disabled("Bring it back") == (room.plan == room.best)
    expect tab.is_disabled("Undo") == room.past.is_empty()
    expect tab.is_disabled("Redo") == room.future.is_empty()
  }
}

test "a friend's route isn't a best when it's undone, redone or reopened, but is once it's changed" {
  set_time_limit(120s)
  play([:open_link, :undo, :redo, :start_over, :undo, :open_link, :reload, :down, :up])
}

test "a best outlasts starting over, and work in another corridor" {
  set_time_limit(120s)
  play([:next_door, :open_link, :down, :start_over, :next_door, :up, :next_door, :bring_back])
}

test "another tab's edit costs only the steps of its own corridor" {
  set_time_limit(120s)
  play([:up, :up, :undo, :other_tab_next_door, :next_door, :up, :other_tab_here, :next_door, :redo])
}

test "the page agrees with a plain model of routes, bests and undo" {
  set_time_limit(5m)
  var dice = random.new(each(1, 2, 3))
  play(List.filled_by(25, _ => Move.all[dice.below(Move.all.size)]))
}
