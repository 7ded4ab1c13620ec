import server/scenarios { checkpoint, kill, set_peer, start, wait }
import ./helpers/household { family }
import ./helpers/telling { heard_by, mails_to, tell }
import ./main { play }
import ./people

with scenarios

test "only the person she told is mailed, with a link and without her words" {
  play(() => {
    (home, since) = (family(), checkpoint())
    tell(home.maya, home.dad_id, "I need help")
    wait(1s)
    [sent] = since.outgoing_calls("MAIL") else panic("there's one mail")
    expect mails_to("dad", since) == 1 and sent.body.lines()[0] == "https://app.example/"
    expect sent.contains("A message is waiting for you")
    expect since.places_reached("I need help").is_empty()
  })
}

test "each person is mailed at most once in five minutes, counted from their last mail" {
  play(() => {
    (home, since) = (family(), checkpoint())
    for (pause, mails) in [(0s, 1), (1m, 1), (235s, 1), (5s, 2), (4m, 2), (1m, 3)] {
      wait(pause)
      tell(home.maya, home.dad_id, "Come and talk")
      wait(1s)
      expect mails_to("dad", since) == mails
    }

    kill()
    start([])
    for id in [copy home.dad_id, copy home.mum_id] { tell(home.maya, id, "Come and talk") }
    wait(1h)
    expect mails_to("dad", since) == 3 and mails_to("admin", since) == 1
  })
}

test "with the relay down messages still arrive at once, and one mail follows when it's back" {
  trouble = each(scenarios.PeerResponse.down, :stall, :drop)
  play(() => {
    home = family()
    set_peer("smtp", trouble)
    for sent in 1..=3 {
      began = scenarios.now()
      tell(home.maya, home.dad_id, "I need help")
      expect heard_by(home.dad).size == sent and scenarios.now() - began < 500
      wait(6m)
    }

    set_peer("smtp", :ok)
    since = checkpoint()
    wait(1h)
    expect mails_to("dad", since) == 1
  })
}

test "a new message doesn't wait for a failed mail's next try, and the five minutes count from then" {
  play(() => {
    home = family()
    set_peer("smtp", :down)
    tell(home.maya, home.dad_id, "I need help")
    wait(1h)
    set_peer("smtp", :ok)
    since = checkpoint()
    for _ in 0..2 {
      tell(home.maya, home.dad_id, "I need help")
      wait(1s)
      expect mails_to("dad", since) == 1
      wait(4m)
    }
  })
}

test "someone who has been disabled since isn't mailed" {
  play(() => {
    home = family()
    set_peer("smtp", :down)
    tell(home.maya, home.dad_id, "I need help")
    wait(1m)
    home.mum.send(Server.people.set_disabled(home.dad_id, true))
    set_peer("smtp", :ok)
    since = checkpoint()
    wait(1h)
    expect mails_to("dad", since) == 0
  })
}
