import calls { Edit }
import test_tabs { BrowserTab, css }
import server/scenarios { TestClient, kill, start, wait }
import ../share/arrangement { is_fair, is_reachable }
import ../share/pace { Pace }
import ../share/wording { Label, key_of }
import ./answering
import ./helpers/household { Family, family }
import ./helpers/questions { ask_with, reply_to }
import ./helpers/screen { halves, heading, pick, press }
import ./helpers/telling { counts, heard_by, phrase_presses, save_phrases, tell }
import ./main { play }
import ./preferences
import ./speaking

const usual_phrases: Choices = [
  "I need help",
  "I'm in pain",
  "I need the toilet",
  "I'd like a drink",
  "Come and talk",
  "I picked the wrong answer",
]

// How often she has used each of those.
const few_uses = [0, 0, 2, 4, 1, 0]
const many_uses = [1, 2, 10, 20, 5, 4]

fn family_after(uses: [Int]) -> Family {
  home = family()
  for i, phrase in usual_phrases {
    for _ in 0..uses[i] { tell(home.maya, home.dad_id, phrase) }
  }

  home
}

fn routes(maya: TestClient) -> List<Text> {
  slots = maya.send(Server.speaking.menu()).phrases
  slots.map(slot => "{slot.label}: {slot.route.map(side => side.name).join(" ")}")
}

test "if her first phrase takes four presses already, each phrase keeps its route" with scenarios {
  play(() => {
    expect routes(family_after(few_uses).maya) == [
      "I'd like a drink: left",
      "I need the toilet: right left",
      "Come and talk: right right left",
      "I need help: right right right right",
      "I'm in pain: right right right left left",
      "I picked the wrong answer: right right right left right",
    ]
  })
}

test "her first phrase is brought to four presses, with the likelier half on her chosen button"
    with scenarios {
  play(() => {
    home = family_after(many_uses)
    _ = home.maya.send(Server.preferences.set_pace(Edit.of(Pace {}, Pace { easier: :right })))
    expect routes(home.maya) == [
      "I'd like a drink: left",
      "I need the toilet: right left",
      "Come and talk: right right right right",
      "I picked the wrong answer: right right right left",
      "I'm in pain: right right left right",
      "I need help: right right left left",
    ]
  })
}

// Each phrase in Favorites, with its count and how many marks are beside it.
fn favorites(tab: BrowserTab) -> List<Text> {
  rows = ".for-messages article:last-child li"
  List.filled_by(tab.count(css(rows)), i => {
    row = "{rows}:nth-child({i + 1})"
    "{tab.texts(css("{row} b, {row} small")).join(", ")}: {tab.count(css("{row} .mark"))}"
  })
}

test "Favorites shows the presses that send her first phrase, and her true counts"
    with scenarios, test_tabs {
  play(() => {
    home = family_after(many_uses)
    if each(false, true) {
      kill()
      start([])
    }

    tab = home.maya.open_tab("/favorites")
    var expected: List<Text> = [
      "I'd like a drink, 20 times: 1",
      "I need the toilet, 10 times: 2",
      "Come and talk, 5 times: 4",
      "I picked the wrong answer, 4 times: 4",
      "I'm in pain, 2 times: 4",
      "I need help, 1 time: 4",
    ]
    expect favorites(tab) == expected

    tab.click("Back to my inbox")
    for wanted in ["Say something", "Mum"] { _ = pick(tab, wanted) }
    expect pick(tab, "I need help") == 4
    wait(11s)
    expect heard_by(home.mum) == ["I need help"]

    tab.click("Favorites")
    expected[4] = "I need help, 2 times: 4"
    expected[5] = "I'm in pain, 2 times: 4"
    expect favorites(tab) == expected
  })
}

test "putting another phrase first applies from her next message, and changes no count"
    with scenarios, test_tabs {
  play(() => {
    home = family_after(many_uses)
    (tab, learned) = (home.maya.open_tab("/inbox"), counts(home.maya))
    for wanted in ["Say something", "Dad"] { _ = pick(tab, wanted) }
    (buttons, marks) = (halves(tab), tab.count(css(".big .mark")))

    others = usual_phrases.filter(phrase => phrase != "I'd like a drink")
    save_phrases(home.maya, ["I'd like a drink"] + others.map(phrase => Text(phrase)))
    wait(5s)
    expect halves(tab) == buttons and tab.count(css(".big .mark")) == marks
    expect pick(tab, "I need help") == 4
    press(tab, [:left, :right])
    expect heading(tab) == "Nothing is waiting"

    for wanted in ["Say something", "Dad"] { _ = pick(tab, wanted) }
    expect pick(tab, "I need help") == 5
    expect phrase_presses(home.maya)
      == "I'd like a drink 1, I need the toilet 2, Come and talk 3, I picked the wrong answer 4, I'm in pain 5, I need help 5"
    expect counts(home.maya) == learned
  })
}

test "among twelve, the used phrases keep their presses and the unused are evenly spread"
    with scenarios {
  play(() => {
    home = family_after(few_uses)
    added: List<Text> = ["I'm cold", "I'm hot", "I'm hungry", "Music", "TV", "Go away"]
    save_phrases(home.maya, usual_phrases.map(phrase => Text(phrase)) + added)
    unused: List<Text> = ["I'm in pain", "I picked the wrong answer"] + added
    expect phrase_presses(home.maya)
      == "I'd like a drink 1, I need the toilet 2, Come and talk 3, I need help 4, "
        + unused.map(phrase => "{phrase} 7").join(", ")
  })
}

test "a question's first choice isn't brought closer" with scenarios {
  play(() => {
    home = family()
    for i, choice in usual_phrases {
      for _ in 0..many_uses[i] {
        reply_to(home.maya, ask_with(home.mum, "What is it?", usual_phrases), choice)
      }
    }

    _ = ask_with(home.mum, "What is it?", usual_phrases)
    slots = home.maya.send(Server.answering.inbox()).waiting[0].slots
    expect slots.first_where(slot => slot.label == "I need help")?.route.size == 6
  })
}

// ## Any counts

fn arranged(uses: [Int], easier: Side) -> (List<Slot>, List<Slot>) {
  phrases: Choices = List<Label>.filled_by(uses.size, i => "Phrase {i}")
  var said = Habit {}
  for i, phrase in phrases { said.counts[key_of(phrase)] = u32(uses[i]) }
  (said.arrange_by_counts(phrases, easier), keep_close(said, phrases, easier))
}

fn lengths(uses: [Int]) -> List<Int> { arranged(uses, :left).1.map(slot => Int(slot.route.size)) }

// Leaving the two that were used twice at five presses would cost less, but they'd be overtaken.
expect lengths([1, 20, 12, 8, 2, 2]) == [1, 2, 4, 4, 4, 4]

expect lengths([0, 1, 2, 4, 8, 16, 32, 64, 128, 256, 512, 4_294_967_295])
  == [2, 3, 4, 4, 4, 4, 4, 4, 4, 4, 4, 4]

// [1, 2, 4, 4, 4, 4] would cost the same 92 presses, but is less even.
expect lengths([1, 20, 10, 8, 2, 2]) == [1, 3, 3, 3, 4, 4]

// A phrase has been used `count << scale` times, since only very uneven counts make one sink.
data Use { count: Int, scale: Int } where 0 <= count <= 3 and 0 <= scale <= 10
type Uses = List<Use> where 2 <= it.size <= 12

test "her first phrase is always within four presses, and nothing moves unless it has to" (
  drawn: Uses,
  easier: Side,
) {
  (usual, slots) = arranged(drawn.map(use => use.count << use.scale), easier)
  is_close = [usual, slots].map(arrangement => {
    arrangement.any(slot => slot.label == "Phrase 0" and slot.route.size <= 4)
  })

  expect is_close[1] and is_close[0] == (slots == usual)
  expect is_reachable(slots) and is_fair(slots)
  expect slots.map(slot => (copy slot.label, slot.times))
    == usual.map(slot => (copy slot.label, slot.times))
}
