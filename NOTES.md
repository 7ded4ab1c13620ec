# Notes

## Open questions
- **Is a question the same one when someone else asks it?** We say yes, since that saves her the most presses. What she has told Mum about dinner shapes the buttons when Dad asks. So no asker is ever shown an arrangement or a count of her presses, which would give away what she told the others.
- **May a parent read the answers that she gave to an aide?** We say no, even if the parent is an organizer.
- **Who holds her email address?** Whoever reads that mailbox can reset her password, and whoever holds her tablet can press her buttons. The app can't tell them from her.

## Rules that must always hold
One server is one household, and nobody gets in without an invitation.

| Who | May | May not |
|-|-|-|
| The answerer, who is the teenager | See every waiting question and its effort, answer, see what she usually answers, and set up her buttons | Ask |
| An asker, who is anyone else | Ask, take back their own question, and read the answers to their own | Answer, or see anyone else's questions and answers |
| An organizer | Also invite, rename and disable people, and make other organizers | See or answer any more than they otherwise could |

1. Only she can answer, and nobody can take her place once she has.
2. Each answer goes only to the person who asked. Nothing that anyone else is shown depends on what she chose.
3. Every choice, including "None of these", can be reached with her two buttons.
4. An answer that she has given more often never needs more presses than one she has given less often.
5. The arrangement stays fixed while she's answering. Nobody can reword a question, or take back the one that she has open.
6. A question is answered at most once, with one of its own choices or "None of these", and the answer never changes.
7. Only she can change how her buttons behave, or what the app has learned about her.

## Other rules
