// How her buttons treat tremors, long presses and waiting.
import calls { Edit }
import test_tabs { css, in_row }
import server/scenarios { wait }
import ../share/pace { Holding, Pace, Settling }
import ../share/route { Side }
import ./helpers/household { family, joined, signed_in }
import ./helpers/questions { ask_with, latest_reply }
import ./helpers/screen {
  all_films, halves, heading, help_or_pain, open_film_question, pick, press,
}
import ./helpers/telling { heard_by }
import ./main { play }
import ./preferences

with scenarios, test_tabs

test "she answers with switches, and the reply goes with no further press" {
  play(() => {
    (mum, tab) = open_film_question()
    (left, right) = each(("space", "enter"), ("left", "right"), ("1", "2"))
    tab.press(left)
    wait(1s)
    tab.press(right)
    wait(7500ms)
    expect tab.is_visible("Just wait, and it sends in 1") and latest_reply(mum) is none
    wait(1s)
    expect latest_reply(mum) == "Coco"
  })
}

test "a tremor, or a brush against the other button, is one press" {
  play(() => {
    (_, tab) = open_film_question()
    tab.key_down("left")
    tab.key_down("right")
    tab.key_up("right")
    tab.key_up("left")
    wait(200ms)
    tab.press("left")
    expect halves(tab) == "Up | Coco"
  })
}

test "a hand that slides off a button still presses it" {
  play(() => {
    (_, tab) = open_film_question()
    tab.drag(css(".big.left"), css(".big.right"))
    expect halves(tab) == "Up | Coco"
  })
}

test "holding a button stops the countdown, and undoes just one press" {
  play(() => {
    (mum, tab) = open_film_question()
    press(tab, [:left, :right])
    wait(7s)
    tab.key_down("right")
    wait(4s)
    tab.key_repeat("right")
    wait(4s)
    tab.key_up("right")
    wait(1m)
    expect halves(tab) == "Up | Coco" and latest_reply(mum) is none
    tab.click("Back")
    expect halves(tab) == all_films
    tab.press("escape")
    expect heading(tab) == "What will you take on?"
  })
}

test "a reply that she says no to is never sent" {
  play(() => {
    (mum, tab) = open_film_question()
    press(tab, [:left, :right, :left])
    wait(5m)
    expect heading(tab) == "Nothing was sent" and latest_reply(mum) is none
  })
}

test "her settings take effect, but the open question keeps its sides" {
  play(() => {
    (mum, tab) = open_film_question()
    tab.click("Buttons")
    tab.click(in_row("Put the likelier half on my", "Right button"))
    tab.click(in_row("Ignore extra presses", "For 2 seconds"))
    tab.click(in_row("Send my answer", "Only when I press “Send it”"))
    tab.click(in_row("Go back when I hold a button", "Never. A long press is just a press"))
    tab.click("Save")
    tab.click("Back to my inbox")
    expect halves(tab) == all_films

    wait(3s)
    tab.key_down("space")
    wait(10s)
    tab.key_up("space")
    press(tab, [:right])
    expect halves(tab) == "Up | Coco"
    wait(1s)
    press(tab, [:right])
    wait(5m)
    expect latest_reply(mum) is none
    press(tab, [:right])
    expect latest_reply(mum) == "Coco"

    _ = ask_with(mum, "Film?", ["Up", "Coco"])
    wait(5s)
    press(tab, [:right])
    expect halves(tab) == "Up, None of these | Coco"
  })
}

test "with slower settings, five seconds on a button is a press, and her message waits for twenty" {
  play(() => {
    home = family()
    tab = home.maya.open_tab("/buttons")
    for choice in ["After 20 seconds", "For 6 seconds", "Save", "Back to my inbox"] {
      tab.click(choice)
    }

    for wanted in ["Say something", "Dad"] { _ = pick(tab, wanted) }
    press(tab, [:right])
    expect halves(tab) == help_or_pain
    wait(1s)
    tab.key_down("space")
    wait(5s)
    tab.key_up("space")
    wait(18s)
    expect heading(tab) == "Tell Dad “I need help”?" and heard_by(home.dad).is_empty()
    wait(3s)
    expect heard_by(home.dad) == ["I need help"]
  })
}

test "with every press counted, a click or a key still counts just once" {
  play(() => {
    quick = Edit.of(Pace {}, Pace { settling: :off })
    _ = signed_in("maya").send(Server.preferences.set_pace(quick))
    (_, tab) = open_film_question()
    tab.click(css(".big.left"))
    expect halves(tab) == "Up | Coco"
    tab.press("enter")
    expect heading(tab) == "Tell mum “Coco”?"
    tab.press("space")
    expect heading(tab) == "Nothing was sent"
  })
}

test "her switches work from one question to the next, with no touch" {
  play(() => {
    (mum, tab) = (joined("mum"), signed_in("maya").open_tab("/"))
    for prompt in ["Tea?", "Toast?"] {
      _ = ask_with(mum, prompt, ["Yes", "No"])
      wait(3s)
      tab.press("enter")
      expect halves(tab) == "No, None of these | Yes"
      wait(1s)
      tab.press("enter")
      wait(15s)
      expect latest_reply(mum) == "Yes"
    }
  })
}

test "a button that she goes straight back to stops the countdown too" {
  play(() => {
    (mum, tab) = open_film_question()
    press(tab, [:left, :right])
    wait(200ms)
    tab.key_down("left")
    wait(12s)
    expect latest_reply(mum) is none

    tab.key_up("left")
    wait(9s)
    expect latest_reply(mum) == "Coco"
  })
}

table Pause | duration: Duration {
  instant   | 100ms
  moment    | 1500ms
  long      | 10s
}

// Each puts a button down or lets it up, and then pauses.
type Movements = List<(Side, Pause)> where 2 <= it.size <= 6

test "however her hands move, waiting sends nothing while a button is down" (
  settling: Settling,
  holding: Holding,
  movements: Movements,
) {
  set_time_limit(5m)
  play(() => {
    pace = Pace { settling, holding, sending: :quick }
    _ = signed_in("maya").send(Server.preferences.set_pace(Edit.of(Pace {}, pace)))
    (mum, tab) = open_film_question()
    wait(3s)
    tab.press("left")
    wait(3s)

    // This press reaches a reply when she lets it up.
    tab.key_down("right")
    var down = Set.of([Side.right])
    for (side, pause) in movements {
      if down.add(side) {
        tab.key_down(side.name)
      } else {
        _ = down.swap_remove(side)
        tab.key_up(side.name)
      }

      sent = latest_reply(mum)
      wait(pause.duration)
      expect down.is_empty() or latest_reply(mum) == sent
    }
  })
}

test "waiting sends nothing while the other button is still down from her last press" {
  play(() => {
    (mum, tab) = open_film_question()
    press(tab, [:left])
    wait(1s)
    tab.key_down("right")
    tab.key_down("left")
    tab.key_up("right")
    wait(1m)
    expect heading(tab) == "Tell mum “Coco”?" and latest_reply(mum) is none
  })
}
