// The first screen, where someone asks a question and sees those that they've sent.
import ../../src/asking
import ./ask_form { AskForm }
import ./layout { Shell }

view HomeScreen() at "/" in Shell {
  live sent = await Server.asking.mine()

  <AskForm/>
  <ul class="list sent">
    for question in @sent { <li><h3>{question.wording.prompt}</h3></li> }
  </ul>
}
