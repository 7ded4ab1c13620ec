# Reviews

## 2027-01-08, of 37cf099
I played the built server in Chromium with keys, a mouse and emulated touch, called it directly, and wrote scenes that aren't committed. Below, Maya answers, and her settings are the usual ones.

### Bugs, worst first
**1. A second finger on the button that she's touching sends what she didn't mean to send.**
- **Input:** At "Tell Dad “I need help”?", she holds one finger on the right button for four seconds, to go back. Half a second in, another finger brushes that same button for a tenth of a second.
- **Right:** She goes back one press and nothing is sent, as happens with one finger, or if the brush is on the other button. README.md says that holding either button for 3 seconds undoes a press.
- **Seen:** The message went to Dad as the second finger lifted, with the first still down. An answer went the same way, and neither can be taken back.
- **Also:** For her last press toward a phrase, put two fingers on the button and lift just one. The countdown ran and the message went, with the other finger down throughout. NOTES.md says that it stops while either button is down.

**2. Her inbox says "Your message went to Dad" and "On my way" while her message hasn't gone.**
- **Input:** She tells Dad "I need help", and he presses "On my way". Within the hour her tablet goes offline, and she sends him "I'm in pain".
- **Right:** Nothing tells her that this one has arrived, or that he's coming. README.md offers that line as the sign that a message has reached the server, and NOTES.md says that it's about her latest.
- **Seen:** The first message's "Your message went to Dad" and "On my way" stayed at the top, over "Your message", "Sending to Dad…" and "There's no connection". Nothing marks it as the earlier one. After a reload had lost the second message, the line was still there, beside a small "Your last change wasn't saved before you left." Dad only ever had the first.

**3. A mouse press that slides off a link in the top bar cuts off her switches.**
- **Input:** On her inbox, press the mouse on "Favorites" and let go 60 pixels lower. A right click on it does the same, and so does sliding off the logo or her account's link. An emulated finger didn't.
- **Right:** Her switches keep working, or waiting restores them, as rule 11 asks after a stray touch.
- **Seen:** Space, 1, 2 and the arrows still did nothing two minutes later, until the screen was touched. Enter followed the link. When it happened at "Tell Dad “I need help”?", her "No, not that" by Space was ignored, and the countdown sent the message.

### For the owner to decide
I saw each of these. They follow the written rules, or no rule covers them, but they could hurt her.
- **One stray press can hide "Say something" for as long as a question lasts.** With three questions waiting, she pressed right once. Twelve hours later her buttons still had just two of them, and neither "Say something" nor Dad's new "Are you in pain?". Her usual left presses then answered one of the old questions. An open question hides it too, even 11 hours past its deadline. Holding a button gets her out, unless that's turned off. Should these lapse, as a message does?
- **A second message within five minutes is never mailed.** Dad was mailed about "Come and talk" and pressed "Seen". Two minutes later she sent "I need help", and five hours on he'd had no second mail. Should one follow when the five minutes are up, if it's still unacknowledged?
- **An organizer can give someone a name that looks just like another's.** Beside "Dad", invitations were accepted for "Dad" followed by U+200D or U+FE0F, and for "Dаd" with a Cyrillic "а". She goes by the name to know who will hear her.
- **A choice can't be typed with a comma.** "Yes, please" and "No, thanks" became four choices: "Yes", "please", "No" and "thanks". The form only says to press Enter after each one.
- **If her page is closed while a message is waiting for a connection,** the message is lost, as README.md says. Her inbox then says only "Your last change wasn't saved before you left.", which was still there ten minutes later, with a "Dismiss" that her switches can't press.
- **An answer that arrived can look refused.** With the server's replies lost for two minutes, she was then shown "You've already answered that question." as a warning.

### Tried, with no bug found
- **Outages:** the network down, the server down, and a proxy's 502 and 503, with a message waiting. Stray touches on the top bar during the first two. The message arrived once, and her switches worked afterward.
- **Accounts and privacy:** a visitor, and an organizer trying her calls, another's question or message, and taking her place. Four of her devices sending one message, or answering one question, at once. What an asker's page receives as she opens a question or tells someone else. Forty wrong passwords at "Sign out", and signing her in again.
- **Her first phrase:** 3,000 random sets of counts, of which 1,403 needed it brought closer. Unused phrases were evenly spread, and the likelier half was on her chosen side.
- **Fit:** 79 random inboxes and open questions, on 16 sizes of screen. Nothing ran off a button, though the most crowded had letters of 5 to 8 pixels on a phone, and 9 at 1024 by 600.
- **Size:** after 5,000 different answered questions, her inbox came in 9 ms, and her counts were there after a restart. Favorites, which lists them all, took 16 seconds to draw on a busy machine.
