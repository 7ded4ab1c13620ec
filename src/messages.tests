import server/scenarios
import ./helpers/household { family, signed_in }
import ./helpers/telling { heard_by, tell }
import ./main { play }
import ./people

with scenarios

test "a message is acknowledged once, and only by the person it went to" {
  play(() => {
    home = family()
    tell(home.maya, home.dad_id, "I need help")
    for other in [copy home.mum, copy home.maya] {
      expect heard_by(other).is_empty()
      expect other.send(Server.messages.acknowledge(0, :seen)) fails e and e.kind is :not_found
    }

    expect home.dad.send(Server.messages.mine())[0].acknowledgment is none
    home.dad.send(Server.messages.acknowledge(0, :on_my_way))
    acknowledged = home.dad.send(Server.messages.mine())
    expect acknowledged[0].acknowledgment is some(:on_my_way)
    home.dad.send(Server.messages.acknowledge(0, :seen))
    expect home.dad.send(Server.messages.mine()) == acknowledged
  })
}

test "someone sees their latest 50 messages, newest first, however many others have had" {
  play(() => {
    home = family()
    for phrase in ["I need help", "I'm in pain"] { tell(home.maya, home.dad_id, phrase) }
    for _ in 0..48 { tell(home.maya, home.dad_id, "Come and talk") }
    tell(home.maya, home.mum_id, "I need the toilet")
    tell(home.maya, home.dad_id, "I'd like a drink")
    heard = heard_by(home.dad)
    expect heard.size == 50 and heard[0] == "I'd like a drink" and heard[49] == "I'm in pain"
    expect heard_by(home.mum) == ["I need the toilet"]
  })
}

test "someone who is enabled again still has their messages" {
  play(() => {
    home = family()
    tell(home.maya, home.dad_id, "I need help")
    for is_disabled in [true, false] {
      home.mum.send(Server.people.set_disabled(home.dad_id, is_disabled))
    }

    expect heard_by(signed_in("dad")) == ["I need help"]
  })
}
