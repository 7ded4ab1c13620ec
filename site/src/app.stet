// The page. Each screen is a view with an address. To add one, write it in a file of its own and
// import that file here.
import calls { CallError }
import site
import ../../src/answering
import ../../src/speaking
import ./layout { Lobby }
import ./account_screen
import ./favorites_screen
import ./home_screen
import ./inbox_screen
import ./pace_screen
import ./people_screen
import ./phrases_screen
import ./receipt_line { note_confirmed }
import ./reset_screens
import ./sign_in { SignInForm }
import ./walk { Walk }

// No screen answers or opens a question, or sends a message, except as one of her presses has said
// to. Waiting out the countdown counts as a press.
claim before Server.answering.answer(id: id, reply: reply) {
  any Walk.press(_, _) returned move {
    move is :send(question, shown) and question.id == id and shown == reply
  }
}

claim before Server.answering.open(id: id) {
  any Walk.press(_, _) returned move { move is :open(picked) and picked == id }
}

claim before Server.speaking.send(to: id, phrase: phrase) {
  any Walk.press(_, _) returned move {
    move is :tell(to, shown) and to.id == id and shown == phrase
  }
}

// Nor does it send a message without first taking the line away from any earlier one.
claim before Server.speaking.send(token: token) { note_confirmed(token) called }

// The page's settings, which an ordinary app leaves as they are.
const config = site.Config {}

// This takes a screen's place if there's no such address, or if a query that the screen awaits is
// refused.
view ErrorPage(error: CallError) at else in Lobby {
  // She can't reload the page herself. The pause is in case the new page is refused too.
  task reload_when_outdated {
    run while error.fault is some(:page_out_of_date)

    await sleep(5s)
    Nav.reload()
  }

  // If a session has just ended, the layout is already offering a sign-in.
  if error.kind is :signed_out and not Server.session_ended {
    <SignInForm/>
  } else {
    <h1>{error.message}</h1>
    <a href="/">"Go to the questions"</a>
  }
}
