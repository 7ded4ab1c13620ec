# Notes

## Open questions
None.

## Rules that must always hold
One server is one household, and nobody gets in without an invitation. Whoever reads her mailbox, holds her tablet or runs the server is trusted.

| Who | May | May not |
|-|-|-|
| The answerer, who is the teenager | See every waiting question and its effort, answer, see what she usually answers, set up her buttons, send a message, and see and edit her phrases | Ask |
| An asker, who is anyone else | Ask, take back their own question, read the answers to their own, share a wording, and read and acknowledge her messages to them | Answer, send a message, see her phrases, or see anyone else's questions, answers and messages |
| An organizer | Also invite, rename and disable people, including her, make other organizers, and remove any shared wording | See or answer any more than they otherwise could. So no parent reads what she told an aide |

1. Only she answers or sends a message, and only she changes how her buttons behave or what the app has learned. Nobody can take her place once she has answered.
2. A question is answered at most once, while she has it open, with one of its own choices or "None of these". The answer never changes.
3. A message reaches just the person she confirmed, once, in the words she confirmed. Nobody edits or removes it. Only that person acknowledges it, and only once.
4. Each answer goes only to the person who asked. Nothing that anyone else is shown or mailed, even an organizer, depends on what she chose or on whether she sent a message. Nothing that any asker is shown depends on her opening or leaving a question. The only exceptions are the moment that an answer arrives, which is never held back, and the refusal to take back the question that she has open.
5. Every choice, including "None of these", and every person and phrase can be reached with her two buttons. One that she has picked more often never needs more presses than a rarer one.
6. The first phrase in her list never takes more than four presses, whatever she has sent. They're counted from when the phrases appear, without "Send it".
7. The arrangement stays fixed while she's answering, and nothing that anyone else does moves her buttons while she's making a message. Nobody can reword a question, or take back the one that she has open.
8. An answer adds one to that reply's count for that question. A sent message adds one to its person's count and one to its phrase's, which are apart from her answers' counts. Nothing else changes a count unless she starts it afresh, so counts don't fade, and bringing her first phrase closer changes none.
9. Nothing is sent by waiting while she has a button down, or after she has refused it and not picked it afresh.
10. No stray touch or click stops her switches from working on her inbox, signs her out, or leaves her unable to get back there with her switches or by waiting.
11. Her inbox never shows an earlier message's news once she has confirmed a later one on that device.
12. A name that she has known one person by is never given to another.

## Other rules
### Words and names
- A question has up to 100 characters, and 2 to 12 different choices of up to 40.
- Two questions, choices, phrases or names are the same if they differ only in case, spacing, apostrophes or a closing `?`, `!` or `.`. Questions, choices and phrases are saved and shown with single, plain spaces and straight apostrophes. A wording that the first release shared with ´ or a no-break space in it can be listed twice.
- U+00AD, U+200B, U+200E, U+200F, U+202A to U+202E, U+2060, U+2066 to U+2069 and U+FEFF are dropped from a new question, choice, phrase or name, before deciding whether it's empty or the same as another. Its length is counted as it was typed. Joined emoji and flags stay whole.
- Inviting or renaming refuses, with the reason, a name that someone else has, even if they're invited or disabled. A name that a person has had since joining can only be given to them again. One that was lost before joining is free, and so is one that was given up under the first release.
- People who already share a name keep it until they're renamed, and the People screen marks them. One who gives it up can't have it back.
- An organizer who is added at startup gets the first free one of "Organizer", "Organizer 2" and so on.

### Questions
- A question is the same one whoever asks it, so what she has told Mum about dinner shapes the buttons when Dad asks.
- Among choices that she has given equally often, an earlier one never takes more presses, and "None of these" counts as last.
- Each asker may have three questions waiting, and not the same one twice. They see their latest 50 questions, the latest 50 that she has answered, and any other that's waiting.
- A question leaves her inbox after the time that its asker chose, from an hour to a week, and they then see it as out of time. If she has it open by then, she can still finish, and they see the answer.
- She has one question open at a time, on all her devices. If she leaves it for later, it's arranged afresh when she comes back. A reload, or a visit to another screen, keeps it open, but she starts its presses again.
- The effort that's shown leaves out "Send it".
- Sharing a regular question shows the household its words and choices, and never an answer. If someone else has shared the same question, theirs stays.
- Asking with a 51st wording to be shared is refused, and nothing is asked. Replacing their own, or ticking the box where someone else's stays, doesn't count. Anyone who already has more than 50 keeps them.
- Disabling someone takes back their unanswered questions, apart from one that she has open. If she leaves that for later, it waits in her inbox like any other. If they're enabled again, it's as if that one had gone too, unless she answers it.

### Her buttons
- The inbox holds still from her first press, unless every question on her buttons has gone. If "Say something" is on one, it still holds until two minutes after her last press.
- A button shows up to six questions, counting "Say something", or up to 12 names. Any others come into view as she presses.
- A button is down from when the first finger or key lands on it until the last one lifts. That's one press or one hold, timed from the first. A touch that the browser cancels lets go without pressing, and so do the keys and the mouse when her window loses the focus.
- A key with Ctrl, Alt or Meta is no press. A click by assistive software is one.
- When her buttons appear or change without her, a press that's under way is ignored. So is one that follows as closely as a tremor would.
- The countdown to sending stops while either button is down, even by a tremor or since before the buttons appeared, and then starts again.
- A helper undoes one press with "Back" or Escape, however long Escape is held.
- Going back to something that she has refused starts no countdown, so only "Send it" sends it. If she picks it afresh, waiting sends it.
- A refusal is shown to her until her next press, or for 20 seconds. If it's holding up a reply, it stays.
- An answer or a message that can't reach the server is sent again by itself, for as long as her page is open.
- Her page only reloads by itself after a deploy if the server refuses one of its calls as out of date. It first lets her finish an answer or a message that she has begun, though if the deploy changed how that's sent, she has to give it again.

### Her other screens, and helpers
- On her inbox, a helper who tabs to the top bar has the keys until they tab back or the page is touched. On Favorites or Buttons, a helper who presses Tab has them until the next touch.
- Nothing on her inbox can be dragged. If a link is still loading, a switch works her inbox and keeps her there.
- The minute before her account's screen, Phrases or People goes back starts again at any touch, and at any key but her switches' keys. What was typed is dropped. They stay put while she's being signed in again.
- Her browser is asked never to fill in her password for signing out or saving her phrases. Someone who chooses their own password on her device is taken to the form that signs her out.
- A session lasts a year, or until it has gone unused for 30 days.

### Messages
- "Say something" is dealt as if it were the oldest question. It isn't offered while she has a question open, or if there's nobody to tell.
- With only one person to tell, she starts at the phrases.
- People and phrases are arranged as choices are, without "None of these". Ties go to whoever was invited first, and to the earlier phrase. Both arrangements, and the names in them, are fixed from the press that starts the message.
- If that would leave her first phrase more than four presses away, the phrases get the arrangement with the fewest presses in all that keeps rules 5 and 6. So it never overtakes a phrase that she has used more. Ties go to the earlier phrase, the other unused phrases are within one press of each other, and the likelier half is on the button that she chose for it.
- Saying no to a message offers "Choose again", which goes back to the people, and "Never mind".
- A message that she hasn't confirmed is dropped by a reload, by a visit to another screen, or after two minutes with no press.
- If the person has been disabled or the phrase removed by the time it's sent, nothing is sent or counted, and she's back at her inbox with the reason. A phrase that has only been respelled is sent as she confirmed it.
- A phrase's count is the same whoever it went to, and is kept if it's removed and put back. Favorites shows both arrangements as she'll meet them, with her true counts, or says that there's nobody to tell. She can start either afresh.
- She has 2 to 12 phrases of up to 40 characters. They're edited one to a line, and blank lines are skipped. "None of these" may be one. They start as "I need help", "I'm in pain", "I need the toilet", "I'd like a drink", "Come and talk" and "I picked the wrong answer".
- A person's messages are listed newest first. Those that aren't acknowledged are at the top of their home screen, and are counted in the tab's title on each screen. An acknowledgment is "Seen" or "On my way".
- They're emailed that a message is waiting, with a link and without its words. A mail that's still to go stands for any later message too. Mail never stops or delays a message, and is dropped if they've been disabled.
- Mail that fails for the time being is tried again for three days. Several mails that the relay has refused for good can come together with a later one.

### The line about her message
- For an hour after it reaches the server, her inbox shows who her latest message went to and any acknowledgment, but never its words. That costs no press, moves no button and interrupts no press. On a tablet or a laptop it's clear of the top bar, and at least as large as the line above her heading.
- The line goes as she confirms another message, and the new one's appears when it has reached the server. The earlier one's stays away if the new one is refused or lost, and after a reload or a sign-out. A message that she drops without confirming leaves the line alone.
- A later message from another of her devices takes the line. If this device's own was refused or lost, only one that arrives after its inbox has next heard from the server counts as later.
