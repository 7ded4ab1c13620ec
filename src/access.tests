import calls { Edit }
import server/access_test { Customer }
import server/scenarios { anonymous }
import server/two_worlds
import ../share/wording { Wording }
import ./answering
import ./asking
import ./helpers/household { family, id_of, invited, joined, signed_in }
import ./helpers/questions { ask_dinner, ask_with, reply_to }
import ./helpers/telling { tell }
import ./main { play }
import ./people
import ./phrases
import ./speaking

with scenarios

// This fails if an asker can see or change what's another's, or use what's only for her or for
// organizers. It finds each export by itself.
test "each route keeps users apart" {
  set_time_limit(5m)
  access_test.run(play, set_up_users, [
    :shared("/_calls/reset/*"), :shared_reply("/_calls/regulars/list"),
  ])
}

// These play a scene twice, changing only a secret, and fail if any route then sends an outsider
// something different.
test "only the person who asked can tell what she answered" {
  set_time_limit(5m)
  two_worlds.run(play, worlds => {
    (maya, mum, dad, organizer) =
      (signed_in("maya"), joined("mum"), joined("dad"), signed_in("admin"))
    (id, _) = (ask_dinner(mum), ask_dinner(dad))
    maya.send(Server.answering.open(id))
    _ = worlds.secretly_either(
      owner: mum,
      outsiders: [dad, copy organizer, anonymous()],
      () => maya.post_call(Server.answering.answer(id, "Pasta")),
      () => maya.post_call(Server.answering.answer(id, "None of these")),
    )

    _ = ask_dinner(organizer)
  })
}

// One reply of each pair is what an outsider was told before, makes a new favorite, or has never
// been given.
test "an asker's own answers, before and after, don't give away what she told someone else" {
  set_time_limit(5m)
  (first, second) = each(("Pasta", "Soup"), ("Soup", "Fish"), ("None of these", "Curry"))
  two_worlds.run(play, worlds => {
    (maya, mum, dad, organizer) =
      (signed_in("maya"), joined("mum"), joined("dad"), signed_in("admin"))
    reply_to(maya, ask_dinner(dad), "Pasta")
    reply_to(maya, ask_dinner(organizer), "Soup")
    reply_to(maya, ask_dinner(mum), "Curry")

    id = ask_dinner(mum)
    maya.send(Server.answering.open(id))
    _ = worlds.secretly_either(
      owner: mum,
      outsiders: [copy dad, copy organizer, anonymous()],
      () => maya.post_call(Server.answering.answer(id, first)),
      () => maya.post_call(Server.answering.answer(id, second)),
    )

    reply_to(maya, ask_dinner(organizer), "Soup")
    maya.send(Server.answering.open(ask_dinner(dad)))
  })
}

test "nobody can tell that she has opened or left a question, except by taking it back" {
  set_time_limit(5m)
  is_leaving = each(false, true)
  two_worlds.run(play, except: ["POST /_calls/asking/take_back"], worlds => {
    (maya, mum, dad, organizer) =
      (signed_in("maya"), joined("mum"), joined("dad"), signed_in("admin"))
    (id, _) = (ask_dinner(mum), ask_dinner(dad))
    if is_leaving { maya.send(Server.answering.open(id)) }
    call = if is_leaving { Server.answering.leave(id) } else { Server.answering.open(id) }
    _ = worlds.secretly(
      owner: copy maya,
      outsiders: [copy mum, copy dad, copy organizer, anonymous()],
      () => maya.post_call(call),
    )

    _ = ask_with(mum, "Tea?", ["Yes", "No"])
    for outsider in [copy mum, copy dad, copy organizer] {
      _ = outsider.post_call(Server.speaking.send(7, id_of(organizer, "dad"), "I need help"))
      _ = outsider.post_call(Server.phrases.save(Edit.of("", "Hot\nCold"), "a-password"))
    }
  })
}

test "only the person she told can tell that she sent a message" {
  set_time_limit(5m)
  two_worlds.run(play, worlds => {
    (home, (gran, gran_id)) = (family(), invited("Gran"))
    tell(home.maya, home.mum_id, "I need help")
    _ = worlds.secretly(
      owner: home.dad,
      outsiders: [copy home.mum, gran, anonymous()],
      () => home.maya.post_call(Server.speaking.send(7, home.dad_id, "I'm in pain")),
    )

    for id in [copy home.mum_id, gran_id] { tell(home.maya, id, "I'm in pain") }
  })
}

test "no other asker can tell what was asked, unless it's shared" {
  set_time_limit(5m)
  two_worlds.run(play, worlds => {
    (aide, dad, organizer) = (joined("aide"), joined("dad"), signed_in("admin"))
    bath = Wording { prompt: "A bath?", choices: ["Yes", "No"] }
    _ = worlds.secretly_either(
      owner: aide,
      outsiders: [dad, organizer, anonymous()],
      () => aide.post_call(Server.asking.ask(bath, :day, false)),
      () => aide.post_call(Server.asking.ask(Wording { ..bath, prompt: "A nap?" }, :day, false)),
    )
  })
}

test "only an organizer can tell what a member's email address is" {
  set_time_limit(5m)
  two_worlds.run(play, worlds => {
    (organizer, bo) = (signed_in("admin"), joined("bo"))
    _ = worlds.secretly_either(
      owner: organizer,
      outsiders: [bo, anonymous()],
      () => organizer.post_call(Server.people.invite("Ann", "ann@example.com", :ask)),
      () => organizer.post_call(Server.people.invite("Ann", "amy@example.com", :ask)),
    )
  })
}

const only_for_her =
  "/_calls/answering/* /_calls/phrases/* /_calls/preferences/* /_calls/speaking/*"

const only_for_organizers = "/_calls/people/*"

// This is called for each of two askers, on one server.
fn set_up_users(name: Str) -> Customer {
  (asker, maya, organizer) = (joined(name), signed_in("maya"), signed_in("admin"))
  _ = ask_with(asker, "{name} snack?", ["{name} figs", "{name} nuts"], :week)

  organizer.send(Server.people.invite("new-{name}", "new-{name}@example.com", :ask))

  signed_out = joined("old-{name}")
  expect signed_out.post("/_calls/sign_out", "").status() == 204
  (leaver, leaver_id) = invited("left-{name}")
  _ = ask_with(leaver, "{name} walk?", ["Yes", "No"], :four_hours)
  for id in [id_of(organizer, name), copy leaver_id] { tell(maya, id, "I need help") }
  reply_to(maya, ask_with(asker, "{name} drink?", ["{name} tea", "{name} juice"]), "{name} tea")
  Customer {
    people: [asker],
    staff: [copy maya, copy organizer],
    staff_only: [only_for_her, only_for_organizers],
    refused: [
      (signed_out, "/_calls/account/me"),
      (copy organizer, only_for_her),
      (maya, only_for_organizers),
    ],
    leavers: [(leaver, organizer.new_call(Server.people.set_disabled(leaver_id, true)))],
  }
}
