// Shows her what the app has learned, and lets her take it back.
import widgets/dialog
import ../../share/arrangement { Slot }
import ../../src/preferences { Favorites }
import ./layout { Shell }
import ./route_marks { RouteMarks }

view FavoritesScreen() at "/favorites" in Shell {
  live topics = await Server.preferences.favorites()

  <title>"Your favorites"</title>
  <main class="flow">
    <hgroup>
      <h1>"Your favorites"</h1>
      <p>"The answers that you give most get the fewest presses. Only you can see this."</p>
    </hgroup>
    if @topics.is_empty() {
      <p class="empty">"Once you've answered a question, it appears here."</p>
    }
    <div class="topics" tabindex="-1">
      for topic in @topics { <TopicCard topic={topic}/> }
    </div>
    <dialog.ConfirmDialog/>
  </main>
}

view TopicCard(topic: Favorites) {
  live most_times = topic.slots.first()?.times else 0

  <article class="card">
    <header>
      <h2>{topic.prompt}</h2>
      <button
        class="ghost small"
        aria-label="Start afresh: {topic.prompt}"
        on.click={
          detail =
            "Its choices will be spread evenly again. People keep the answers that you sent them."
          if await dialog.confirm(
            "Forget your answers to “{topic.prompt}”",
            detail: detail,
            accept: "Forget them",
            is_destructive: true,
          ) {
            await Server.preferences.forget(topic.prompt)
          }
        }
      >
        "Start afresh"
      </button>
    </header>
    <ol>
      for slot in topic.slots key slot.reply { <ReplyRow slot={slot} most_times={@most_times}/> }
    </ol>
  </article>
}

view ReplyRow(slot: Slot, most_times: Int) {
  <li>
    <span class="bar" style.width="{100 * slot.times / max(most_times, 1)}%"></span>
    <span>
      <b>{slot.reply}</b> " "
      <small>
        if slot.times > 0 { {slot.times.with_noun("time", "times")} }
      </small>
    </span>
    <RouteMarks route={slot.route}/>
  </li>
}
