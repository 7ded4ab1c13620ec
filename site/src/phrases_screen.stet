// Where she, with a helper, edits what she can say.
import editing { Draft }
import ../../src/phrases
import ./account_screen { never_filled_in }
import ./layout { Field, Shell }

view PhrasesScreen() at "/phrases" in Shell {
  live saved = await Server.phrases.list()
  var draft = Draft.of(@saved)
  var is_saved = false

  <title>"Your phrases"</title>
  <main class="flow narrow">
    <hgroup>
      <h1>"Your phrases"</h1>
      <p>"You can have 2 to 12 to say in a message. Only you can see or change the list."</p>
      <p>"The phrase that you put first takes at most four presses, from your next message on."</p>
    </hgroup>
    <form
      class="card"
      edits={edit @draft}
      key={1}
      on.submit={
        @is_saved = false
        await Server.phrases.save(form)
        form.reset()
        @is_saved = true
      }
    >
      <label>
        "Phrases, one on each line"
        <textarea value={edit @draft} on.input={@is_saved = false}></textarea>
      </label>
      <Field
        label="Password, to save"
        name="password"
        type="password"
        required
        autocomplete={never_filled_in}
      />
      <button class="primary">"Save"</button>
      <p role="status">
        if @is_saved { "Your phrases have been saved." }
      </p>
    </form>
  </main>
}
