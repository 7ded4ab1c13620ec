// Compares her screen with a plain model of her two buttons, whatever her hands do.
import calls { Edit }
import test_tabs { BrowserTab, css }
import server/scenarios { wait }
import ../share/pace { Holding, Pace, Settling }
import ../share/route { Route, Side }
import ./answering
import ./helpers/hands { Hand }
import ./helpers/household { joined, signed_in }
import ./helpers/questions { ask_with, latest_reply }
import ./helpers/screen { heading }
import ./main { play }
import ./preferences

with scenarios, test_tabs

// No few of these add up to one of her settings.
table Pause | duration: Duration {
  instant   | 130ms
  moment    | 1170ms
  long      | 3430ms
}

const tick = 10ms

// A hand that's up lands, and one that's down lifts.
type Movement = move(Hand) | move_twice(Hand) | cancel_touches | escape | click_back
type Movements = List<(Movement, Pause)> where 4 <= it.size <= 12

type Outcome = undecided | sent | left_for_later

// Each reply takes two presses, and she has made the first.
type Model {
  pace: Pace,
  presses: Route = [:left],
  outcome: Outcome = :undecided,
  has_refused: Bool = false,  // She has said no, and hasn't picked a reply since.
  down: Set<Hand> = Set(),
  pressing: Side? = none,  // This leaves out a tremor, and a brush against the other button.
  is_spent: Bool = false,
  since_landing: Duration = 0s,
  since_change: Duration = 1m,
  waited: Duration = 0s,
}

fn Model.is_down(self, side: Side) -> Bool {
  Hand.all.any(hand => hand.side == side and @down.has(hand))
}

fn Model.is_counting_down(self) -> Bool {
  @presses.size == 2 and @down.is_empty() and not @has_refused
}

fn Model.land(edit self, hand: Hand) {
  if not @is_down(hand.side) and @pressing is none and @since_change >= @pace.settling.duration {
    (@pressing, @is_spent, @since_landing) = (hand.side, false, 0s)
  }

  _ = @down.add(hand)
  @waited = 0s
}

fn Model.lift(edit self, hand: Hand) {
  _ = @down.swap_remove(hand)
  if @pressing != hand.side or @is_down(hand.side) { return }
  (@pressing, @since_change) = (none, 0s)
  if @is_spent { return }
  match (@presses.size, hand.side) {
    (2, :right) => @outcome = :sent
    (3, :left) => @presses = []
    (3, :right) => @outcome = :left_for_later
    (made, side) => {
      @presses.push(side)
      @has_refused = made == 2
    }
  }
}

fn Model.cancel_touches(edit self) {
  for hand in Hand.all {
    if hand.key is none { _ = @down.swap_remove(hand) }
  }

  if @pressing is some(side) and not @is_down(side) { @pressing = none }
}

fn Model.go_back(edit self) {
  if @presses.pop() is none { @outcome = :left_for_later }
  (@is_spent, @since_change, @waited) = (true, 0s, 0s)
}

fn Model.pass(edit self, time: Duration) {
  for _ in 0..time.ms() / tick.ms() {
    if @outcome is not :undecided { return }
    @since_landing += tick
    @since_change += tick
    if @pressing is not none and @pace.holding.seconds is some(n) and @since_landing == 1s * n {
      @go_back()
    }

    if @is_counting_down() { @waited += tick }
    if @waited >= 3s { @outcome = :sent }
  }
}

fn Model.make(edit self, tab: BrowserTab, movement: Movement) {
  match movement {
    :move(hand) if @down.has(hand) => {
      hand.lift(tab)
      @lift(hand)
    }
    :move(hand) => {
      hand.land(tab)
      @land(hand)
    }
    :move_twice(hand) => for _ in 0..2 { @make(tab, :move(hand)) }
    :escape | :click_back => {
      if movement is :escape { tab.press("escape") } else { tab.click("Back") }
      @go_back()
    }
    :cancel_touches => {
      if Hand.all.any(hand => hand.key is none and @down.has(hand)) { tab.cancel_touch() }
      @cancel_touches()
    }
  }
}

fn presses_shown(tab: BrowserTab) -> Text {
  marks = css("footer .marks")
  if tab.count(marks) == 0 { "" } else { tab.name_of(marks) }
}

fn compare(settling: Settling, holding: Holding, movements: [(Movement, Pause)]) {
  play(() => {
    (maya, mum) = (signed_in("maya"), joined("mum"))
    var model = Model { pace: Pace { settling, holding, sending: :quick } }
    _ = maya.send(Server.preferences.set_pace(Edit.of(Pace {}, model.pace)))
    maya.send(Server.answering.open(ask_with(mum, "Film?", ["Up", "Coco", "Soul"])))
    tab = maya.open_tab("/inbox")
    wait(3s)
    tab.press("left")
    wait(3s)

    for (movement, pause) in movements {
      model.make(tab, movement)
      wait(pause.duration)
      model.pass(pause.duration)
      expect (latest_reply(mum) is not none) == (model.outcome is :sent)
      expect (heading(tab) == "What will you take on?") == (model.outcome is :left_for_later)
      if model.outcome is not :undecided { return }
      expect presses_shown(tab) == model.presses.map(side => side.name).join(", ")
      expect tab.is_visible(css(".countdown")) == model.is_counting_down()
    }
  })
}

test "her presses, holds and countdown agree with a plain model, however her hands move" (
  settling: Settling,
  holding: Holding,
  movements: Movements,
) {
  set_time_limit(5m)
  compare(settling, holding, movements)
}

// Drawn movements seldom pile up on one button, so this tries every order. Enter and 2 share one.
test "her buttons agree with the model for any four movements of three switches" {
  set_time_limit(5m)
  pause = each(Pause.moment, :long)
  hands = List.filled_by(4, _ => each(Hand.enter, :two, :space))
  compare(:short, :medium, hands.map(hand => (Movement.move(hand), pause)))
}

test "her buttons agree with the model for any four presses or steps back from a reply" {
  set_time_limit(5m)
  steps = List.filled_by(4, _ => each(Movement.move_twice(:space), :move_twice(:enter), :escape))
  compare(:short, :medium, ([Movement.move_twice(:enter)] + steps).map(it => (it, Pause.moment)))
}
