// The first screen, which depends on who has signed in.
import router
import ../../src/account
import ../../src/asking
import ../../src/messages
import ../../src/regulars
import ./asker_home { AskerHome }
import ./layout { Shell }

view HomeScreen() at "/" in Shell {
  live me = await Server.account.me()
  live sent = await Server.asking.mine()
  live shared = await Server.regulars.list()
  live received = await Server.messages.mine()

  task go_to_inbox {
    run while @me.is_answerer

    router.replace("/inbox")
  }

  if @me.is_answerer {
    <main class="flow"><a href="/inbox">"Go to your inbox"</a></main>
  } else if @me.answerer_name is some(her_name) {
    <AskerHome her_name={her_name} sent={@sent} regulars={@shared} received={@received}/>
  } else {
    <Welcome is_organizer={@me.is_organizer}/>
  }
}

view Welcome(is_organizer: Bool) {
  <main class="flow narrow">
    <h1>"Nobody has been invited to answer yet"</h1>
    if is_organizer {
      <ol>
        <li>"Rename yourself to what she calls you."</li>
        <li>"Invite her, and help her sign in on the device that has her buttons."</li>
        <li>"Invite the family and her aides."</li>
      </ol>
      <p><a class="button primary" href="/people">"Set up the household"</a></p>
    } else {
      <p>"You can send questions once an organizer has invited her."</p>
    }
  </main>
}
