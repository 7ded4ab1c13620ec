// Several fingers or keys can be on one button at once.
import test_tabs { css }
import server/scenarios { wait }
import ./answering
import ./helpers/hands { Hand }
import ./helpers/household { family }
import ./helpers/questions { ask_with, latest_reply }
import ./helpers/screen { halves, heading, help_or_pain, make_message, open_at_help_or_pain, press }
import ./helpers/telling { heard_by }
import ./main { play }

with scenarios, test_tabs

test "a second finger that brushes the button that she's holding sends nothing" {
  set_time_limit(5m)
  is_answer = each(false, true)
  play(() => {
    home = family()
    tab = home.maya.open_tab("/inbox")
    _ = ask_with(home.mum, "Bath?", ["Yes", "No"])
    wait(1s)
    if is_answer {
      press(tab, [:right, :right])
      expect heading(tab) == "Tell Mum “Yes”?"
    } else {
      make_message(tab, "Dad", "I need help")
    }

    wait(1s)
    Hand.right_finger.land(tab)
    wait(500ms)
    Hand.right_thumb.land(tab)
    wait(100ms)
    Hand.right_thumb.lift(tab)
    wait(3400ms)
    Hand.right_finger.lift(tab)
    wait(20s)
    expect heard_by(home.dad).is_empty() and latest_reply(home.mum) is none
    expect halves(tab) == if is_answer { "No, None of these | Yes" } else { help_or_pain }
  })
}

test "two fingers or keys on a button are one press or one hold, which ends as the last one lifts" {
  set_time_limit(5m)
  (kept, lifted) =
    each((Hand.space, Hand.one), (Hand.left_finger, Hand.left_thumb), (Hand.space, Hand.left_thumb))
  is_held = each(false, true)
  play(() => {
    home = family()
    tab = open_at_help_or_pain(home)
    for hand in [kept, lifted] { hand.land(tab) }
    wait(200ms)
    lifted.lift(tab)
    wait(800ms)
    expect halves(tab) == help_or_pain

    if is_held { wait(11s) }
    kept.lift(tab)
    wait(7900ms)
    expect heard_by(home.dad).is_empty()
    wait(200ms)
    if is_held {
      expect halves(tab).ends_with(" | I need help, I'm in pain")
      expect heard_by(home.dad).is_empty()
    } else {
      expect heard_by(home.dad) == ["I need help"]
    }
  })
}

test "a touch that the browser cancels is no press, and lets go of nothing else" {
  set_time_limit(5m)
  play(() => {
    home = family()
    tab = open_at_help_or_pain(home)
    for hand in [Hand.left_finger, :left_thumb] { hand.land(tab) }
    tab.cancel_touch()
    wait(5s)
    expect halves(tab) == help_or_pain

    for hand in [Hand.space, :enter, :left_finger] { hand.land(tab) }
    tab.cancel_touch()
    Hand.space.lift(tab)
    wait(20s)
    expect heading(tab) == "Tell Dad “I need help”?"
    Hand.enter.lift(tab)
    wait(9s)
    expect heard_by(home.dad) == ["I need help"]
  })
}

test "a button that has been down since her last message went still stops the countdown" {
  set_time_limit(5m)
  (hand, lands_first) = each((Hand.space, true), (Hand.space, false), (Hand.left_finger, true))
  play(() => {
    home = family()
    tab = home.maya.open_tab("/inbox")
    make_message(tab, "Dad", "I need help")
    wait(1s)
    Hand.enter.land(tab)
    if lands_first { hand.land(tab) }
    Hand.enter.lift(tab)
    if not lands_first { hand.land(tab) }
    expect heading(tab) == "Your message" and not tab.is_visible(css(".big"))
    wait(3s)
    for _ in 0..20 {
      if heading(tab).starts_with("Tell ") { break }
      wait(1s)
      tab.press("enter")
    }

    wait(20s)
    expect heading(tab).starts_with("Tell Mum") and heard_by(home.mum).is_empty()
    hand.lift(tab)
    wait(9s)
    expect heard_by(home.mum).size == 1
  })
}

test "the switch that brought her back to her inbox stops the countdown until she lets it go" {
  address = each("/favorites", "/account")
  play(() => {
    home = family()
    home.maya.send(Server.answering.open(ask_with(home.mum, "Bath?", ["Yes", "No"])))
    tab = home.maya.open_tab(address)
    Hand.space.land(tab)
    wait(1s)
    tab.press("enter")
    wait(20s)
    expect heading(tab) == "Tell Mum “Yes”?" and latest_reply(home.mum) is none
    Hand.space.lift(tab)
    wait(9s)
    expect latest_reply(home.mum) == "Yes"
  })
}

test "a click by assistive software, with no pointer and no key, is one press" {
  play(() => {
    home = family()
    tab = open_at_help_or_pain(home)
    tab.fire_event(css(".big.right"), "click", detail: "0")  // its count of clicks
    wait(7900ms)
    expect heading(tab) == "Tell Dad “I'm in pain”?" and heard_by(home.dad).is_empty()
    for pause in [200ms, 1m] {
      wait(pause)
      expect heard_by(home.dad) == ["I'm in pain"]
    }
  })
}
