// The form in which someone writes a question.
import widgets/combobox { MultiSelect, Option }
import widgets/toasts
import ../../share/patience { Patience }
import ../../share/wording { Wording }
import ../../src/asking
import ./layout { Field }

var prompt = ""
var choices: List<Option> = []

// Fills in the form with an earlier question, which can then be changed.
pub fn start_from(wording: Wording) {
  @prompt = wording.prompt
  @choices = wording.choices.map(choice => Option { value: choice, label: choice })
  Window.focus("prompt")
}

pub view AskForm() {
  <form
    class="card"
    on.submit={
      // allow(unchecked-edit): this adds a question, and replaces none.
      _ = await Server.asking.ask(form)
      toasts.show("It's in her inbox.", kind: :success)
      form.reset()
      @prompt = ""
      @choices = []
    }
  >
    <Field label="Question" id="prompt" name="prompt" value={edit @prompt} autocomplete="off"/>
    <div class="choices-field">
      <label for="choices">"Choices"</label>
      <MultiSelect
        id="choices"
        name="choices"
        allows_custom={true}
        options={[]}
        chosen={@choices}
        on.change={@choices = value}
      />
      <small class="muted">"Press Enter after each one. “None of these” is always added."</small>
    </div>
    <label>
      "How long can it wait?"
      <select name="patience" value="day">
        for option in Patience.all { <option value={option.name}>{option.label}</option> }
      </select>
    </label>
    <label>
      <input type="checkbox" name="is_shared"/>"Share the wording as a regular question"
    </label>
    <button class="primary">"Send question"</button>
  </form>
}
