// Where she, with a helper, sets up her buttons.
import editing { Draft }
import widgets/toasts
import ../../share/pace { Holding, Sending, Settling }
import ../../src/preferences
import ./layout { Shell }
import ./route_marks { RouteMarks }

view PaceScreen() at "/buttons" in Shell {
  live saved = await Server.preferences.pace()
  var draft = Draft.of(@saved)

  <title>"Your buttons"</title>
  <main class="flow">
    <hgroup><h1>"Your buttons"</h1><p>"Only you can change these."</p></hgroup>
    <div class="columns">
      <form
        class="card"
        edits={edit @draft}
        key={1}
        on.submit={
          await Server.preferences.set_pace(form)
          toasts.show("Saved", kind: :success)
        }
      >
        <label>
          "Put the likelier half on my"
          <select value={edit @draft.easier}>
            <option value="left">"Left button"</option>
            <option value="right">"Right button"</option>
          </select>
        </label>
        <label>
          "Ignore extra presses"
          <select value={edit @draft.settling}>
            for option in Settling.all { <option value={option.name}>{option.label}</option> }
          </select>
        </label>
        <label>
          "Send my answer"
          <select value={edit @draft.sending}>
            for option in Sending.all { <option value={option.name}>{option.label}</option> }
          </select>
        </label>
        <label>
          "Go back when I hold a button"
          <select value={edit @draft.holding}>
            for option in Holding.all { <option value={option.name}>{option.label}</option> }
          </select>
        </label>
        <button class="primary">"Save"</button>
      </form>
      <KeyGuide/>
    </div>
  </main>
}

view KeyGuide() {
  <div class="stack">
    <hgroup>
      <h2>"Using switches"</h2>
      <p>"Touch the two buttons on the screen, or set your switches to send any of these keys."</p>
    </hgroup>
    <p class="row">
      <RouteMarks route={[:left]}/><kbd>"Space"</kbd><kbd>"1"</kbd><kbd>"Left arrow"</kbd>
    </p>
    <p class="row">
      <RouteMarks route={[:right]}/><kbd>"Enter"</kbd><kbd>"2"</kbd><kbd>"Right arrow"</kbd>
    </p>
  </div>
}
