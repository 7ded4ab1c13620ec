# Notes

## Open questions
The first four let a harm through today, and need the owner's decision before a release.

- **May an asker see how long she takes?** Today they see when she opens their question and when she answers it, and that breaks the second half of rule 2. At a press a second, Dad's "Pasta" takes 9 seconds if that's what she told Mum, and 11 if it isn't. To hide it, askers couldn't see that she has a question open, and each answer would be held back for a while.
- **How far are organizers trusted?** They choose everyone's name, and two people may have the same one. So an organizer can take an aide's name, and her screen says "Sent to" the aide, "and nobody else". Names could instead be unique, and fixed once someone has joined. Organizers can also disable her account, as they would if her tablet were lost.
- **Should her account's screen be kept from stray touches?** One touch opens it. A second can sign her out, or land in a password field where her switches only type, and then she needs a helper. It could ask for her password first, or go back to her inbox by itself.
- **Should waiting send a reply unless she has turned that off?** We say yes, since it saves a press on every answer. But two presses that she didn't mean can then open a question and send her favorite, if she doesn't notice within 8 seconds.
- **Should shared wordings be limited?** There's no limit, and an organizer removes them one at a time. An asker with a script added 5,000 in 20 seconds, which made that list 11 MB for everyone.
- **Should a choice have to be legible?** One that's made of invisible characters is accepted, and so are two that only look alike. A check could refuse some of those, at the risk of refusing real words and flags.
- **Is a question the same one when someone else asks it?** We say yes, since that saves her the most presses. What she has told Mum about dinner shapes the buttons when Dad asks. So no asker is ever shown an arrangement or a count of her presses, which would give away what she told the others.
- **May a parent read the answers that she gave to an aide?** We say no, even if the parent is an organizer.
- **Who holds her email address?** Whoever reads that mailbox can reset her password, and whoever holds her tablet can press her buttons. The app can't tell them from her. Whoever runs the server can read every answer from its disk.
- **Should old answers fade?** We say no, since the brief ranks them by frequency. She can have a question's counts forgotten instead.

## Rules that must always hold
One server is one household, and nobody gets in without an invitation.

| Who | May | May not |
|-|-|-|
| The answerer, who is the teenager | See every waiting question and its effort, answer, see what she usually answers, and set up her buttons | Ask |
| An asker, who is anyone else | Ask, take back their own question, read the answers to their own, and share a wording | Answer, or see anyone else's questions and answers |
| An organizer | Also invite, rename and disable people, make other organizers, and remove any shared wording | See or answer any more than they otherwise could |

1. Only she can answer, and nobody can take her place once she has.
2. Each answer goes only to the person who asked. Nothing that anyone else is shown depends on what she chose, apart from how long she takes.
3. Every choice, including "None of these", can be reached with her two buttons.
4. An answer that she has given more often never needs more presses than one she has given less often.
5. The arrangement stays fixed while she's answering. Nobody can reword a question, or take back the one that she has open.
6. A question is answered at most once, while she has it open, with one of its own choices or "None of these", and the answer never changes.
7. Only she can change how her buttons behave, or what the app has learned about her.
8. An answer adds one to that reply's count for that question. Nothing else changes a count, unless she has it forgotten.

## Other rules
- A question has up to 100 characters, and 2 to 12 different choices of up to 40.
- Two questions, or two choices, are the same if they differ only in case, spacing, apostrophes or a closing `?`, `!` or `.`. They're saved and shown with single, plain spaces and straight apostrophes.
- Among choices that she has given equally often, an earlier one never takes more presses, and "None of these" counts as last.
- Each asker may have three questions waiting, and not the same one twice. They see their latest 50 questions, the latest 50 that she has answered, and any other that's waiting.
- A question leaves her inbox after the time that its asker chose, from an hour to a week. If she has it open by then, she can still finish.
- She has one question open at a time, on all her devices, and its asker can see that. If she leaves it for later, it's arranged afresh when she comes back.
- A reload, or a visit to another screen, keeps the open question and its arrangement, but she starts its presses again.
- If a deploy leaves her page out of date, it reloads by itself. It first lets her finish an answer that she has begun, though if the deploy changed how answers are sent, she has to give that one again.
- The inbox holds still from her first press, unless every question on her buttons has gone. Each button shows up to six questions, and any others come into view as she presses.
- When her buttons appear or change without her, a press that's under way is ignored. So is one that follows as closely as a tremor would.
- Either switch brings her back to her inbox from Favorites or Buttons, whatever she has touched there. A helper who presses Tab has the keys until the next touch.
- A refusal is shown to her until her next press, or for 20 seconds. If it's holding up a reply, it stays.
- The countdown to sending stops while either button is down, even by a tremor, and then starts again.
- The effort that's shown leaves out "Send it", which she only has to press if she has turned off sending by waiting.
- An answer that can't reach the server is sent again by itself, for as long as her page is open.
- Sharing a regular question shows the household its words and choices, and never an answer. If someone else has shared the same question, theirs stays.
- Disabling someone takes back their unanswered questions, apart from one that she has open. If she leaves that for later, it waits like any other.
- A session lasts a year, or until it has gone unused for 30 days.
