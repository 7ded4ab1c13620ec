// Where someone asks a question, and reads the answers to their own.
import widgets/relative_time { RelativeTime }
import ../../share/wording { Wording }
import ../../src/asking { SentQuestion }
import ../../src/messages { Received }
import ../../src/regulars { ListedRegular }
import ./ask_form { AskForm }
import ./received_messages { MessageHistory, NewMessages }
import ./regular_questions { RegularQuestions }

pub view AskerHome(
  her_name: Str,
  sent: [SentQuestion],
  regulars: [ListedRegular],
  received: [Received],
) {
  <title>"Ask {her_name}"</title>
  <main class="flow">
    <NewMessages her_name={her_name} received={received}/>
    <hgroup>
      <h1>"Ask {her_name}"</h1>
      <p>
        "Her usual answers take the fewest presses, so ask a regular question in the same words."
      </p>
    </hgroup>
    // On a phone, the list of answers is below the form.
    if sent.first() is some(latest) and latest.progress is :answered(reply, _) {
      <p class="alert success narrow-only latest">
        <span>"{latest.wording.prompt} " <b>{reply}</b></span>
      </p>
    }
    <RegularQuestions listed={regulars} on.pick={ask_form.start_from(value)}/>
    <div class="columns asking">
      <AskForm/>
      <div class="stack">
        <hgroup><h2>"Your questions"</h2><p>"Only you are shown these answers."</p></hgroup>
        if sent.is_empty() { <p class="empty">"You haven't asked anything yet."</p> }
        <ul class="sent stack" tabindex="-1">
          for question in sent {
            <SentCard question={question} on.repeat={ask_form.start_from(value)}/>
          }
        </ul>
      </div>
    </div>
    <section class="stack"><MessageHistory received={received}/></section>
  </main>
}

view SentCard(question: SentQuestion, on.repeat: Wording) {
  live prompt = question.wording.prompt

  <li class="card" tabindex="-1">
    <h3>{@prompt}</h3>
    <p class="muted offered">{question.wording.choices.join(" · ")}</p>
    if question.progress is :answered(reply, _) { <p class="reply">{reply}</p> }
    <div class="row">
      <Progress question={question}/>
      match question.progress {
        :waiting(_) => <button
          class="ghost small end"
          aria-label="Take back {@prompt}"
          on.click={await Server.asking.take_back(question.id)}
        >
          "Take back"
        </button>
        else => <button
          class="ghost small end"
          aria-label="Ask again: {@prompt}"
          on.click={on.repeat(question.wording)}
        >
          "Ask again"
        </button>
      }
    </div>
  </li>
}

view Progress(question: SentQuestion) {
  match question.progress {
    :waiting(until) => <p class="status warning">
      <span>"Waiting. It runs out " <RelativeTime at={until}/></span>
    </p>
    :answered(_, at) => <p class="status success">
      <span>"Answered " <RelativeTime at={at} is_past={true}/></span>
    </p>
    :out_of_time => <p class="status">
      <span>"Ran out of time. Asked " <RelativeTime at={question.asked_at} is_past={true}/></span>
    </p>
  }
}
