# Notes

## Open questions
None.

## Rules that must always hold
One server is one household, and nobody gets in without an invitation. Whoever reads her mailbox, holds her tablet or runs the server is trusted.

| Who | May | May not |
|-|-|-|
| The answerer, who is the teenager | See every waiting question and its effort, answer, see what she usually answers, set up her buttons, send a message, and see and edit her phrases | Ask |
| An asker, who is anyone else | Ask, take back their own question, read the answers to their own, share a wording, and read and acknowledge her messages to them | Answer, send a message, see her phrases, or see anyone else's questions, answers and messages |
| An organizer | Also invite, rename and disable people, including her, make other organizers, and remove any shared wording | See or answer any more than they otherwise could. So no parent reads what she told an aide |

1. Only she can answer, and nobody can take her place once she has.
2. Each answer goes only to the person who asked. Nothing that anyone else is shown depends on what she chose. The only exceptions are the moment that an answer arrives, which is never held back, and the refusal to take back the question that she has open.
3. Every choice, including "None of these", can be reached with her two buttons.
4. An answer that she has given more often never needs more presses than one she has given less often.
5. The arrangement stays fixed while she's answering. Nobody can reword a question, or take back the one that she has open.
6. A question is answered at most once, while she has it open, with one of its own choices or "None of these", and the answer never changes.
7. Only she can change how her buttons behave, or what the app has learned about her.
8. An answer adds one to that reply's count for that question. Nothing else changes a count, unless she has it forgotten, so counts don't fade.
9. Her opening or leaving a question changes nothing that any asker is shown, apart from the refusal to take it back.
10. A name that she has known one person by is never given to another.
11. No stray touches leave her signed out, or unable to get back to her inbox with her switches or by waiting.
12. Only she sends a message, and it reaches just the person she confirmed, once, in the words she confirmed. Nothing that anyone else is shown or mailed, even an organizer, depends on whether she sent it.
13. Every person and phrase can be reached, and one that she has used more often never needs more presses than a rarer one.
14. Nothing that anyone else does moves her buttons while she's making a message.
15. Nobody edits or removes a message. Only the person it went to acknowledges it, and only once.
16. A sent message adds one to that person's count and one to that phrase's. Nothing else changes those, unless she starts them afresh, and they're apart from her answers' counts.
17. The first phrase in her list never takes more than four presses, whatever she has sent. They're counted from when the phrases appear, without "Send it".
18. Bringing it closer changes no count.
19. Nothing is sent by waiting while she has a button down, or after she has refused it and not picked it afresh.
20. Her inbox never shows an earlier message's news once she has confirmed a later one on that device.
21. No stray touch or click on her inbox stops her switches from working.

## Other rules
- A question has up to 100 characters, and 2 to 12 different choices of up to 40.
- Two questions, or two choices, are the same if they differ only in case, spacing, apostrophes or a closing `?`, `!` or `.`. They're saved and shown with single, plain spaces and straight apostrophes. Counts that the first release saved for a question with ´ or a no-break space in it aren't found any more, and its shared wording can be listed twice.
- U+00AD, U+200B, U+200E, U+200F, U+202A to U+202E, U+2060, U+2066 to U+2069 and U+FEFF are dropped from a new question, choice or name, before deciding whether it's empty or the same as another. Its length is counted as it was typed. Joined emoji and flags stay whole.
- Names are compared as choices are. Inviting or renaming refuses, with the reason, a name that someone else has, even if they're invited or disabled.
- Any name that a person has had since joining stays theirs, and only they can be given it again. A name that someone loses before joining is free, as when their invitation is withdrawn. The first release kept no record of renames, so names that were given up under it are free too.
- An organizer who is added at startup gets the first free one of "Organizer", "Organizer 2" and so on.
- People who already share a name keep it until they're renamed, and the People screen marks them. One who gives it up can't have it back, since she has known someone else by it.
- A question is the same one whoever asks it, so what she has told Mum about dinner shapes the buttons when Dad asks.
- Among choices that she has given equally often, an earlier one never takes more presses, and "None of these" counts as last.
- Each asker may have three questions waiting, and not the same one twice. They see their latest 50 questions, the latest 50 that she has answered, and any other that's waiting.
- A question leaves her inbox after the time that its asker chose, from an hour to a week. If she has it open by then, she can still finish.
- Its asker sees a question as waiting until its deadline, then as out of time, and as answered as soon as she answers.
- She has one question open at a time, on all her devices. If she leaves it for later, it's arranged afresh when she comes back.
- A reload, or a visit to another screen, keeps the open question and its arrangement, but she starts its presses again.
- Her page only reloads by itself after a deploy if the server then refuses one of its calls as out of date. Otherwise it runs the old code until a helper reloads it. Before reloading, it lets her finish an answer or a message that she has begun, though if the deploy changed how that's sent, she has to give that one again.
- The inbox holds still from her first press, unless every question on her buttons has gone. If "Say something" is on one, it still holds until two minutes after her last press. Each button shows up to six questions, counting "Say something", and any others come into view as she presses.
- When her buttons appear or change without her, a press that's under way is ignored. So is one that follows as closely as a tremor would.
- On her inbox, a helper who tabs to the top bar has the keys until they tab back or the page is touched. Nothing there can be dragged. If a link is still loading, a switch works her inbox and keeps her there.
- Either switch brings her back to her inbox from Favorites or Buttons, whatever she has touched there. If "Start afresh" was asking a question, that leaves a notice on her inbox until someone dismisses it. A helper who presses Tab has the keys until the next touch.
- Her account's screen, Phrases, and People if she's an organizer, go back to her inbox after 60 seconds with no touch and no key but her switches' keys. What was typed is dropped. They stay put while she's being signed in again.
- Signing her out takes her password, which her browser is asked never to fill in there. Someone who chooses their own password on her device is taken to that form. Askers sign out with one click.
- A refusal is shown to her until her next press, or for 20 seconds. If it's holding up a reply, it stays.
- Waiting sends the reply that she has reached, unless she has turned that off.
- Going back to a reply that she has refused, by holding, "Back" or Escape, starts no countdown, so only "Send it" sends it. If she picks a reply afresh, even the same one, waiting sends it.
- A button is down from when the first finger or key lands on it until the last one lifts. That's one press or one hold, timed from the first. A touch that the browser cancels lets go without pressing, and so do the keys and the mouse when her window loses the focus.
- The countdown to sending stops while either button is down, even by a tremor or since before the buttons appeared, and then starts again.
- The effort that's shown leaves out "Send it", which she only has to press if she has turned off sending by waiting.
- An answer that can't reach the server is sent again by itself, for as long as her page is open.
- Sharing a regular question shows the household its words and choices, and never an answer. If someone else has shared the same question, theirs stays.
- Each person may share 50 wordings. Asking with one more to be shared is refused, and nothing is asked. Replacing their own, or ticking the box where someone else's stays, doesn't count. Anyone who already has more keeps them.
- Disabling someone takes back their unanswered questions, apart from one that she has open. If she leaves that for later, it waits in her inbox like any other. If they're enabled again, it's as if that one had gone too, unless she answers it.
- A session lasts a year, or until it has gone unused for 30 days.

### Messages
- "Say something" is dealt as if it were the oldest question, so left presses alone reach it. With no question waiting, either button starts it. It isn't offered while she has a question open, or if there's nobody to tell.
- She picks a person, and then a phrase. The people are all the others who have joined and aren't disabled, and with only one, that step is skipped. A button shows up to 12 names.
- Each step is arranged as choices are, without "None of these". Ties go to whoever was invited first, and to the earlier phrase. Both arrangements, and the names in them, are fixed from the press that starts the message, so a new first phrase applies from her next one.
- If that would leave her first phrase more than four presses away, the phrases get the arrangement with the fewest presses in all that keeps rules 13 and 17. So it never overtakes a phrase that she has used more, even to save presses. Ties still go to the earlier phrase, the other unused phrases are within one press of each other, and the likelier half is still on the button that she chose for it.
- Confirming, sending by waiting, holding and tremors work as for an answer. Saying no offers "Choose again", which goes back to the people, and "Never mind".
- An unsent message is dropped by a reload, by a visit to another screen, or after two minutes with no press. One that's waiting for a connection keeps trying for as long as her page is open.
- If the person has been disabled or the phrase removed by the time it's sent, nothing is sent or counted, and she's back at her inbox with the reason. A phrase that has only been respelled is sent as she confirmed it.
- A phrase's count is the same whoever it went to, and is kept if it's removed and put back. Favorites shows both arrangements as she'll meet them, with her true counts, and she can start either afresh.
- She has 2 to 12 phrases, with the lengths, tidying and sameness of choices. They're edited one to a line, and blank lines are skipped. "None of these" may be one. They start as "I need help", "I'm in pain", "I need the toilet", "I'd like a drink", "Come and talk" and "I picked the wrong answer". Saving them takes her password, which her browser is asked never to fill in.
- A person sees their latest 50 messages, newest first, and an older one goes even if it's unacknowledged. Those of them that aren't acknowledged are at the top of their home screen, and are counted in the tab's title on each screen, even while the tab is hidden.
- An acknowledgment is "Seen" or "On my way". A second one changes nothing.
- They're emailed that a message is waiting, with a link and without its words, unless such a mail went to them in the last five minutes or is still to go, and then none follows later. Mail never stops or delays a message, and is dropped if they've been disabled.
- Mail that fails for the time being is tried again for three days. Mail that the relay refuses for good, as for a full mailbox, is given up at once, though several such mails can then come together with a later one.
- For an hour after it reaches the server, her inbox shows who her latest message went to and any acknowledgment. That costs no press, moves no button and interrupts no press. On a tablet or a laptop it's clear of the top bar, and at least as large as the line above her heading. Its words leave her screen as soon as she sends it.
- That line goes as she confirms another message, by a press or by waiting, and the new one's appears when it has reached the server. The earlier one's stays away if the new one is refused or lost, and after a reload or a sign-out. A message that she drops without confirming leaves the line alone.
- A later message from another of her devices takes the line. If this device's own was refused or lost, only one that arrives after its inbox has next heard from the server counts as later.
