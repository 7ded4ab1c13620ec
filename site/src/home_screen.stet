// The first screen, where someone asks a question and sees those that they've sent.
import ../../src/asking
import ./ask_form { AskForm }
import ./layout { Layout }

view HomeScreen() at "/" in Layout {
  live sent = await Server.asking.mine()

  <button on.click={Server.sign_out("/")}>"Sign out"</button>
  <AskForm/>
  <ul class="list sent">
    for question in @sent { <li><h3>{question.wording.prompt}</h3></li> }
  </ul>
}
