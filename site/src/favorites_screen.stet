// Shows her what the app has learned, and lets her take it back.
import widgets/dialog
import ../../share/arrangement { Slot }
import ../../src/preferences { Favorites }
import ../../src/speaking { MessageStep }
import ./layout { Shell }
import ./route_marks { RouteMarks }

view FavoritesScreen() at "/favorites" in Shell {
  live topics = await Server.preferences.favorites()
  live menu = await Server.speaking.menu()

  <title>"Your favorites"</title>
  <main class="flow">
    <hgroup>
      <h1>"Your favorites"</h1>
      <p>
        "The people, phrases and answers that you pick most get the fewest presses. Only you can see this."
      </p>
    </hgroup>
    <div class="topics for-messages">
      <MessageCard
        step={:people}
        title="Who you tell"
        slots={@menu.people.map(contact => copy contact.slot)}
      />
      <MessageCard step={:phrases} title="What you say" slots={@menu.phrases}/>
    </div>
    if @topics.is_empty() {
      <p class="empty">"Once you've answered a question, it appears here."</p>
    }
    <div class="topics for-answers" tabindex="-1">
      for topic in @topics { <TopicCard topic={topic}/> }
    </div>
    <dialog.ConfirmDialog/>
  </main>
}

view TopicCard(topic: Favorites) {
  <LearnedCard
    title={topic.prompt}
    slots={topic.slots}
    on.forget={
      detail =
        "Its choices will be spread evenly again. People keep the answers that you sent them."
      if await confirm_forgetting("Forget your answers to “{topic.prompt}”", detail) {
        await Server.preferences.forget(topic.prompt)
      }
    }
  />
}

view MessageCard(step: MessageStep, title: Str, slots: [Slot]) {
  <LearnedCard
    title={title}
    slots={slots}
    on.forget={
      detail = "They'll be spread evenly again. People keep the messages that you sent them."
      if await confirm_forgetting("Forget which {step.name} you pick most", detail) {
        await Server.speaking.forget(step)
      }
    }
  />
}

fn confirm_forgetting(question: Str, detail: Str) -> Bool {
  await dialog.confirm(question, detail: detail, accept: "Forget them", is_destructive: true)
}

view LearnedCard(title: Str, slots: [Slot], on.forget) {
  live most_times = slots.first()?.times else 0

  <article class="card">
    <header>
      <h2>{title}</h2>
      <button class="ghost small" aria-label="Start afresh: {title}" on.click={await on.forget()}>
        "Start afresh"
      </button>
    </header>
    if slots.is_empty() { <p class="muted">"There's nobody to tell."</p> }
    <ol>
      for i, slot in slots key i { <SlotRow slot={slot} most_times={@most_times}/> }
    </ol>
  </article>
}

view SlotRow(slot: Slot, most_times: Int) {
  <li>
    <span class="bar" style.width="{100 * slot.times / max(most_times, 1)}%"></span>
    <span>
      <b>{slot.label}</b> " "
      <small>
        if slot.times > 0 { {slot.times.with_noun("time", "times")} }
      </small>
    </span>
    <RouteMarks route={slot.route}/>
  </li>
}
