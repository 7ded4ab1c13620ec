# Reviews
Each is as it was written. Since then, the first review's three bugs have been fixed, as have the "Questions" link and the long press after "No, not that". The other findings stand, and README.md gives those that could hurt her as limits.

## 2027-01-08, of 37cf099
I played the built server in Chromium with keys, a mouse and emulated touch, called it directly, and wrote scenes that aren't committed. Below, Maya answers, and her settings are the usual ones.

### Bugs, worst first
**1. A second finger on the button that she's touching sends what she didn't mean to send.**
- **Input:** At "Tell Dad “I need help”?", she holds one finger on the right button for four seconds, to go back. Half a second in, another finger brushes that same button for a tenth of a second.
- **Right:** She goes back one press and nothing is sent, as happens with one finger, or if the brush is on the other button. README.md says that holding either button for 3 seconds undoes a press.
- **Seen:** The message went to Dad as the second finger lifted, with the first still down. An answer went the same way, and neither can be taken back.
- **Also:** For her last press toward a phrase, put two fingers on the button and lift just one. The countdown ran and the message went, with the other finger down throughout. NOTES.md says that it stops while either button is down.

**2. Her inbox says "Your message went to Dad" and "On my way" while her message hasn't gone.**
- **Input:** She tells Dad "I need help", and he presses "On my way". Within the hour her tablet goes offline, and she sends him "I'm in pain".
- **Right:** Nothing tells her that this one has arrived, or that he's coming. README.md offers that line as the sign that a message has reached the server, and NOTES.md says that it's about her latest.
- **Seen:** The first message's "Your message went to Dad" and "On my way" stayed at the top, over "Your message", "Sending to Dad…" and "There's no connection". Nothing marks it as the earlier one. After a reload had lost the second message, the line was still there, beside a small "Your last change wasn't saved before you left." Dad only ever had the first.

**3. A mouse press that slides off a link in the top bar cuts off her switches.**
- **Input:** On her inbox, press the mouse on "Favorites" and let go 60 pixels lower. A right click on it does the same, and so does sliding off the logo or her account's link. An emulated finger didn't.
- **Right:** Her switches keep working, or waiting restores them, as rule 11 asks after a stray touch.
- **Seen:** Space, 1, 2 and the arrows still did nothing two minutes later, until the screen was touched. Enter followed the link. When it happened at "Tell Dad “I need help”?", her "No, not that" by Space was ignored, and the countdown sent the message.

### For the owner to decide
I saw each of these. They follow the written rules, or no rule covers them, but they could hurt her.
- **One stray press can hide "Say something" for as long as a question lasts.** With three questions waiting, she pressed right once. Twelve hours later her buttons still had just two of them, and neither "Say something" nor Dad's new "Are you in pain?". Her usual left presses then answered one of the old questions. An open question hides it too, even 11 hours past its deadline. Holding a button gets her out, unless that's turned off. Should these lapse, as a message does?
- **A second message within five minutes is never mailed.** Dad was mailed about "Come and talk" and pressed "Seen". Two minutes later she sent "I need help", and five hours on he'd had no second mail. Should one follow when the five minutes are up, if it's still unacknowledged?
- **An organizer can give someone a name that looks just like another's.** Beside "Dad", invitations were accepted for "Dad" followed by U+200D or U+FE0F, and for "Dаd" with a Cyrillic "а". She goes by the name to know who will hear her.
- **A choice can't be typed with a comma.** "Yes, please" and "No, thanks" became four choices: "Yes", "please", "No" and "thanks". The form only says to press Enter after each one.
- **If her page is closed while a message is waiting for a connection,** the message is lost, as README.md says. Her inbox then says only "Your last change wasn't saved before you left.", which was still there ten minutes later, with a "Dismiss" that her switches can't press.
- **An answer that arrived can look refused.** With the server's replies lost for two minutes, she was then shown "You've already answered that question." as a warning.

### Tried, with no bug found
- **Outages:** the network down, the server down, and a proxy's 502 and 503, with a message waiting. Stray touches on the top bar during the first two. The message arrived once, and her switches worked afterward.
- **Accounts and privacy:** a visitor, and an organizer trying her calls, another's question or message, and taking her place. Four of her devices sending one message, or answering one question, at once. What an asker's page receives as she opens a question or tells someone else. Forty wrong passwords at "Sign out", and signing her in again.
- **Her first phrase:** 3,000 random sets of counts, of which 1,403 needed it brought closer. Unused phrases were evenly spread, and the likelier half was on her chosen side.
- **Fit:** 79 random inboxes and open questions, on 16 sizes of screen. Nothing ran off a button, though the most crowded had letters of 5 to 8 pixels on a phone, and 9 at 1024 by 600.
- **Size:** after 5,000 different answered questions, her inbox came in 9 ms, and her counts were there after a restart. Favorites, which lists them all, took 16 seconds to draw on a busy machine.

## 2027-01-08, a second review, of f72e355
The code is the same, so the three bugs above are still open. I looked at what that review didn't: the askers' screens, her other screens, a mail relay that refuses, real deploys and an upgrade. I used the built server, Chromium with keys, a mouse and emulated touch, and a small SMTP relay of my own.

### Bugs, worst first
**1. The "Questions" link is dead, for everyone but her.**
- **Input:** Dad opens his account's screen, or an organizer opens People, and then presses "Questions". On a phone, it's the only thing in Dad's bottom bar.
- **Right:** It goes to the home screen, which is the only one with her answers, her messages and the form for asking.
- **Seen:** Nothing happened, by mouse or by touch, even after a reload, and the keyboard can't reach it. The page threw "this link has data that doesn't fit in its address", and a scene that clicks it panics. Dad's tab said "(2) New from Maya" meanwhile, and his screen didn't show her "I need help". The logo does lead home.

**2. A switch that brings her back from Favorites can leave a notice that never goes, and that hides the warning of an outage.**
- **Input:** She touches "Favorites", then any "Start afresh", and then presses Space or Enter to get back. Later the server stops.
- **Right:** She's back at her inbox as it was. AGENTS.md says that it mustn't have a notice that needs dismissing. In an outage she's told that her page isn't up to date.
- **Seen:** "This page changed before you could answer “Forget which phrases you pick most”" covered the top bar, with a "Dismiss" that her switches can't press. It was still there after she had answered a question, and five minutes later. With the server down for a minute, "This page couldn't be brought up to date" was out of sight beneath it. So her screen said "New questions appear here by themselves" and "Nothing is waiting", with no warning.

**3. Mail that's refused for a full mailbox isn't tried again, and can later arrive in a burst.**
- **Input:** She tells Dad "I need help". The relay answers "552 5.2.2 Mailbox full", and three seconds later it's taking mail again.
- **Right:** He's mailed. NOTES.md says that failed mail is tried again for three days.
- **Seen:** The log said that it gave up after one try, and no mail had come nearly seven minutes later. After a 451, or a 550 for a sending limit, the mail did follow.
- **Also:** Four messages were refused that way. A fifth got a 451, and she sent a sixth once the relay was well. Dad got five mails at once, where NOTES.md allows one in five minutes.

**4. After an upgrade from the first release, some questions no longer find her counts.**
- **Input:** Under 17dc01c, Dad shares "What´s next?", typed with ´ for the apostrophe, and she answers "Bath" three times. Today's server starts on that data, and he asks it again in just the same characters.
- **Right:** "Bath" takes one press and has a count of 3, by rules 4 and 8.
- **Seen:** Every count was 0, and every choice took two presses. Sharing it again listed it twice among the regular questions. A no-break space before the "?" did the same. "What's for dinner?" kept its counts, and only data from before 9df5731 should be affected.

### For the owner to decide
I saw each of these. They follow the written rules, or no rule covers them, but they could hurt her.
- **A long press after "No, not that" sends what she has just refused.** At "Nothing was sent", she held "Never mind" for 3.2 seconds. That undid her "No", the countdown began again, and Dad got "I need help". A refused answer went the same way. README.md offers holding as a way to leave, and she may just be slow to let go. Should that reply wait for a press of "Send it"?
- **Her inbox shows what she told someone else.** She told Dad "No" to "Is the aide kind?". When another person asked the same, her screen said "1 press for No" under their name, before she had touched it. A message's words are kept off her screen since others may see it. Should her favorite be too?
- **A deploy that changes only the page doesn't reach her tablet.** Nearly four minutes and one message later, she still had the old page, and she can't reload it. A page from the first release went on with no "Say something". So a fix for her inbox needs a helper to reload it. Should it reload by itself when she's idle?
- **Stray touches can do lasting harm.** "Start afresh" and then "Forget them" erased a question's counts, with no password. If she's an organizer, one touch on People disabled Dad with no question asked. That signed him out, removed his waiting question and took him off her buttons.
- **"Seen" can land on a message that he hasn't read.** With "Come and talk" above "I need help", two taps 0.7 seconds apart marked both. So did one tap, for an "I need help" that had arrived 0.9 seconds before, in the other's place. It can't then be changed to "On my way". Quicker taps were dropped.
- **Old news looks new to an asker.** A message that had waited five minutes for her connection reached Dad as "From Maya, now". On a phone, his latest answer is at the top with no time, as in "Are you in pain? No", until he asks something else.
- **While she's disabled, askers are still told "It's in her inbox."** Nothing tells them that she can't sign in.

### Tried, with no bug found
- **Deploys:** real builds that changed a query or the call that answers, with her page idle or at the countdown. It reloaded, her message arrived once, and the answer had to be given again, as NOTES.md says. An upgrade from the first release kept her session and her open question.
- **Crashes:** eight kills of the server during about 2,500 messages and 230 answers. Nothing that it had accepted was lost, repeats added nothing, and the counts agreed.
- **Outages:** a proxy's 403 and 404, and a Wi-Fi sign-in page, with an answer waiting. 128 timings of a stray touch on the top bar and of the outage's end, with a message waiting. Dad's hidden tab across a restart.
- **Invitations:** an address that has joined, in either case, inviting twice, and a link after disabling or withdrawing. Setting her up from her link, changing her password, and demoting her while she's on People.
- **Forms:** a last choice with no Enter, the same choice twice, an accent typed two ways, phrases with commas, markup and Hebrew, saving them twice, and stray touches and switches on Buttons and Phrases.
- **Her inbox:** touches mixed with switches, dark mode and forced colors.

I couldn't try the Dockerfile or out/backup, since this machine lacks the tool that writes them.
