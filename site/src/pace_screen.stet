// Where she, with a helper, sets up her buttons.
import editing { Draft }
import widgets/toasts
import ../../share/pace { Holding, Sending, Settling }
import ../../src/preferences
import ./layout { Shell }
import ./route_marks { RouteMarks }

view PaceScreen() at "/buttons" in Shell {
  live saved = await Server.preferences.pace()
  var draft = Draft.of(@saved)

  <title>"Your buttons"</title>
  <main class="flow">
    <hgroup><h1>"Your buttons"</h1><p>"Only you can change these."</p></hgroup>
    <div class="columns">
      <form
        class="card"
        edits={edit @draft}
        key={1}
        on.submit={
          await Server.preferences.set_pace(form)
          toasts.show("Saved", kind: :success)
        }
      >
        // These aren't selects, since a select's open list would keep her switches from the page.
        <fieldset>
          <legend>"Put the likelier half on my"</legend>
          <label>
            <input type="radio" name="easier" value="left" checked={edit @draft.easier}/>
            "Left button"
          </label>
          <label>
            <input type="radio" name="easier" value="right" checked={edit @draft.easier}/>
            "Right button"
          </label>
        </fieldset>
        <fieldset>
          <legend>"Ignore extra presses"</legend>
          for option in Settling.all {
            <label>
              <input
                type="radio"
                name="settling"
                value={option.name}
                checked={edit @draft.settling}
              />
              {option.label}
            </label>
          }
        </fieldset>
        <fieldset>
          <legend>"Send my answer"</legend>
          for option in Sending.all {
            <label>
              <input type="radio" name="sending" value={option.name} checked={edit @draft.sending}/>
              {option.label}
            </label>
          }
        </fieldset>
        <fieldset>
          <legend>"Go back when I hold a button"</legend>
          for option in Holding.all {
            <label>
              <input type="radio" name="holding" value={option.name} checked={edit @draft.holding}/>
              {option.label}
            </label>
          }
        </fieldset>
        <button class="primary">"Save"</button>
      </form>
      <KeyGuide/>
    </div>
  </main>
}

view KeyGuide() {
  <div class="stack">
    <hgroup>
      <h2>"Using switches"</h2>
      <p>"Touch the two buttons on the screen, or set your switches to send any of these keys."</p>
    </hgroup>
    <p class="row">
      <RouteMarks route={[:left]}/><kbd>"Space"</kbd><kbd>"1"</kbd><kbd>"Left arrow"</kbd>
    </p>
    <p class="row">
      <RouteMarks route={[:right]}/><kbd>"Enter"</kbd><kbd>"2"</kbd><kbd>"Right arrow"</kbd>
    </p>
  </div>
}
