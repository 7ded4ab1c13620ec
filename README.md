# Fewest Presses to Answer

A question inbox for a teenager who finds each button press tiring. Her family and aides send multiple-choice questions. She picks one and answers it with two large buttons or switches, and a Huffman tree of her past answers gives her favorites the fewest presses. Each answer goes only to the person who asked. She can also speak first, by picking a person and one of her phrases with the same two buttons. The phrase that she puts first in her list never takes more than four presses, once she has picked the person and before "Send it". [NOTES.md](NOTES.md) has the rules.

**Her messages are no emergency alarm.** One needs her tablet, the network and the server to be working, and someone to be looking at their page or their email. Nothing rings, mail can be late or lost, and nobody else is told if a message goes unread. She needs another way to call for help.

## Starting it

    ADMIN_EMAIL=you@example.com ADMIN_PASSWORD='a long password' stet run --watch

That needs Node 22.15 or later. Sign in at http://127.0.0.1:8081, and under People invite her and then the others. `stet run` prints each invitation's link in place of mailing it.

| To | She |
|-|-|
| Press left or right | Touches that half of the screen, or uses switches that send Space and Enter, 1 and 2, or the arrow keys. Several fingers or keys on one button are one press |
| Start a message | Presses left until she reaches "Say something", or either button if no question is waiting |
| Send the reply or the message that she has reached | Waits 8 seconds with neither button down, or presses right. If she has said no to it and then gone back, only the press sends it |
| Undo a press, or leave a question or a message | Holds either button for 3 seconds, or says no to what she has reached |

She can change those times under Buttons. That screen, Favorites, Phrases and signing in are ordinary pages, so she may need a helper there. On the first two, either switch takes her back to her inbox. Phrases, her account's screen and People go back by themselves after a minute. Saving her phrases takes her password, and so does signing her out.

## Its limits
[REVIEWS.md](REVIEWS.md) has the steps for many of these.

### On her screen
- **After a deploy, a helper has to reload her page,** on each of her devices. It only reloads by itself if the server refuses one of its calls, and until then she has the old page with its old faults. So the fixes for a second finger, a slow press, stale news of a message and a slip of the mouse only reach her after a reload.
- **One stray press can hide "Say something" and newer questions** for as long as the questions on her buttons last. An open question hides it too, even past its deadline. Holding a button gets her out, unless that's turned off.
- **Some notices stay until a helper dismisses them, and can hide the warning of an outage.** Her inbox may then say "Nothing is waiting" while the server is down. One is left if she uses a switch while "Start afresh" is asking a question, and another if a reload loses what she sent.
- **Her switches only work while her browser's window has the keys.** Its own menus or another window can take them, and so can a helper who has tabbed to the top bar. The countdown goes on meanwhile.
- **Stray touches on her other screens can do lasting harm.** Two can erase a question's counts. If she's an organizer, one can disable someone.
- **Anyone who can see her inbox can see her favorite answer** to each waiting question, which may be what she told someone else.
- **An answer that arrived can look refused.** After a long loss of the server's replies, she may be told "You've already answered that question."
- **Look-alikes aren't all caught.** The invisible characters that NOTES.md lists are dropped, but a choice or a name can still look blank, or like another, as with a Cyrillic "а" for a Latin one. So she could tell the wrong "Dad".
- **It's her page that asks for her password to sign out,** which guards against accidents and not against whoever holds her tablet. It can't guard the browser's own controls.
- **An upgrade from the first release loses her counts** for a question that was typed with ´ or a no-break space.

### Her messages
- **A message that's waiting for a connection is lost if her page is closed or reloaded.** Her inbox only says that it went once it has reached the server.
- **Her browser's storage keeps an earlier message's news off her inbox.** If that's full, blocked or cleared, a reload can bring it back.
- **A second message within five minutes of a mail is never mailed,** even if it matters more.
- **Mail that's refused for a full mailbox is given up at once.** Several such mails can later arrive together.
- **"Seen" can land on a message that hasn't been read,** if it has just taken another's place. It can't then be changed to "On my way".
- **A message that waited for her connection looks new,** since its time is when it arrived.
- **A message leaves its recipient's list once 50 newer ones have reached them,** whether or not they've acknowledged it.
- **A hidden tab's title can be a minute behind,** and a phone may not update it at all.

### For askers
- **An asker sees the moment that an answer arrives,** since none is held back. If they also know when she began, as by watching her, its speed hints at whether it's her favorite.
- **An asker who tries to take back the question that she has open is refused,** and so learns that it's open.
- **On a phone, her latest answer is at the top with no time,** so an old one can be taken for new.
- **A comma splits a choice in two,** so "Yes, please" reaches her as "Yes" and "please".
- **While she's disabled, askers are still told "It's in her inbox."**

## What's proved and what's tested
The proofs cover what the server saves and sends, and what each press means. **What her screen draws, and what counts as a press, are only tested.** That includes touches, keys, holds, tremors, slips of the mouse and the countdown, whose end counts as a press of "Send it". It also includes remembering her presses so far, and ignoring one that was meant for an earlier screen. Touch is only emulated, in Chromium, and nobody has tried real switches, a screen reader or a password manager.

| Rule | Proved | Only tested |
|-|-|-|
| Only she can answer | No other account can save an answer, open or close a question, or change her counts or settings. Once she has answered anything, nobody is put in her place | Signing in. That nobody takes her place between her accepting the invitation and her first answer |
| An answer is what she meant | Her page only answers the open question, on a press of "Send it", and with the reply that her presses led to. The server accepts an answer exactly when the question is open and offers that reply, and saves it as given | Trying again when the connection is back |
| Waiting doesn't send what she has refused | Going back never leads to a place where waiting sends, and nor does "Choose again". A press that picks a reply or a phrase always does | That her screen keeps that place, and only counts down there. That it never does while a button is down |
| An answer goes only to its asker | It's saved as theirs, never changes, and can only be read for them. Each question in their list shows its own saved answer. Nothing that the server tells an asker about questions depends on what she chose for someone else, apart from when she answered | Which questions are in that list. That managing accounts and setting up her buttons give nothing away. Tests play the same day with different answers, and compare all that the others are sent |
| Askers can't watch her | Opening or leaving a question changes nothing that the server tells an asker about questions, except that it refuses to take back the open one | That nothing new reaches their page. That an asker who was disabled and enabled again can't tell either. When a question shows as waiting or out of time |
| A name stands for one person | Nobody is given a name that someone else has, or has had since joining. The exception is names that the first release let people share or give up | Which names count as the same, and that a free one is accepted. That a name is only removed along with an unused invitation. Numbering new organizers, and marking shared names |
| Each person shares up to 50 wordings | Sharing is refused exactly when the wording is new and they have 50 or more, and there's no other way to add one | That the question isn't asked either |
| Every choice stays reachable | A question opens with each choice, "None of these" and nothing else. At each step a reply is on just one button, and following it leads to "Send it". Neither button is ever empty | That the choices fit on five sizes of screen. That each of up to 17 waiting questions can be picked |
| A more frequent answer never needs more presses | That holds for every question, by her counts when she opens it. Among equals, an earlier choice never takes more presses. No other arrangement would take fewer presses over all her past answers. An answer adds one to that reply's count for that question, and nothing else changes a count unless she starts that question afresh | Which wordings count as the same, and that a question with the same choice twice is refused |
| She sees each question's effort | Her page is sent every waiting question, arranged as it would open just then. Its fewest and most presses, and her favorite, are worked out correctly. Once she starts picking, her buttons hold still, so newer questions aren't on them. They start over if all their questions have gone, though not while "Say something" is on one and her last press was recent | The presses that it takes to pick a question, and that "recent" is two minutes |
| The arrangement stays fixed | While a question is open, its arrangement can't be edited, and it can't be reworded or removed. Changing her settings or starting a question afresh doesn't close it. Her page is sent that arrangement, and no update to her inbox moves her place in it. Her presses never carry over to another question | That she keeps her place otherwise. A reload or a visit to another screen starts her presses again |
| A message is what she meant, and arrives once | No other account can send one. Her page only sends one on a press of "Send it", with the person and phrase that her presses led to. The server accepts it exactly when that person has joined and isn't disabled and the phrase is on her list, and saves it as given. A repeat that's marked as the same message saves nothing more. Nobody edits or removes a message, and only its recipient acknowledges it, once | That her page keeps trying, and marks each try as the same message. Which phrases count as the same. That an acknowledgment is saved as it was given |
| Only its recipient learns of a message | Its words are saved as theirs, and can only be read for them. Their list is their latest 50, newest first. Sending or acknowledging one changes nothing that the server tells any other asker about questions or messages | That managing accounts gives nothing away, for which a test plays the same day with a message and without. Mail, and the tab's title |
| Her inbox gives no news of an earlier message | Her page sends no message without first taking the step that notes it. Just after one is noted, no other is picked for the line. Later, another is only picked if it arrived after a time that's kept with the note, and isn't one that this device had lost track of | That the step stores the note, which outlasts a reload. That the time comes from the server, and is the right one. That the line shows what's picked |
| Every person and phrase can be reached, and a usual one never needs more presses | From the list of accounts, she's offered everyone else who has joined and isn't disabled. She's offered each of her phrases, and nothing else. Each can be followed to its end, and no button is empty. By her counts when they're arranged, a more frequent one never needs more presses. A message adds one to its person's count and its phrase's. Otherwise those counts can only be started afresh, and editing her phrases keeps them | That the list has every account, and that ties go by who was invited first. That "Say something" can be reached, and that the names fit. The rules for her phrases, and that saving them takes her password |
| Her first phrase is within four presses | That holds whatever she has sent, counting from when the phrases appear and without "Send it". Each phrase keeps its true count. The code that arranges them moves nothing if the first is already within four, and among equally frequent phrases, an earlier one never takes more presses. No arrangement that keeps these rules, and favors her more frequent phrases, takes fewer presses in all | That her menu uses that code's arrangement unchanged. That her phrases are saved in the order that she typed them. That unused phrases are evenly spread, and that the likelier half is on the button that she chose |
| Nobody moves her buttons during a message | No update to her inbox or her menu changes her place, the people or the phrases, until her page drops the message as abandoned | That it's only abandoned after two minutes with no press |

The proofs stop at these points:
- **Some cover only today's calls to the server.** The rules in `State.rules` are proved of any change, even one that's added later, and are also checked as each is saved. Ties, empty buttons, the fewest presses and privacy are proved only of the calls that exist now, and src/privacy.stet lists those for privacy. So is the promise that her answers' counts aren't forgotten, or her question closed, unless she asks. For her phrases and her messages' counts, it's proved that nobody else changes them, but not that one of her own calls couldn't change the phrases or clear the counts by mistake.
- **The server and the page are proved apart.** The page's proofs assume that the server sends a reachable arrangement with the easiest reply first. Tests play the two together.
- **They're about changes,** and not about data that an earlier release saved. They trust Stet's store, and say nothing of a call that crashes, or of how long anything takes.

Two rules aren't proved, but are checked as each change is saved: only an organizer changes a name, and only its author or an organizer changes a shared wording. Everything else is only tested, including the other limits, the lengths of deadlines, dropping invisible characters, getting back from another screen, and staying signed in through stray touches. Her page's reload after a deploy is tested against a fake server.

To check it all, run `stet prove --thorough` and `stet test --thorough --scripts`, which needs Chromium.

## Reading the code
- src/huffman.stet builds the tree, src/habit.stet feeds it her counts, and share/arrangement.stet says what makes the result reachable and fair. src/proofs/huffman.stet shows that no tree is better.
- src/first_phrase.stet keeps her first phrase close. Where Huffman's tree won't do, src/trees.stet tries every shape of tree, and src/proofs/trees.stet shows that none is missed.
- src/state.stet and src/rules.stet have the rules for saved data, and src/access.stet says who may see what. src/model.tests compares the whole server with a plain model. src/names.stet says who may have which name, and src/names_model.tests is its model.
- src/speaking.stet arranges and sends her messages, src/messages.stet shows them, and src/message_mail.stet mails about them. src/messages_model.tests is their model.
- site/src/walk.stet says what each press means, and site/src/inbox_screen.stet is her screen. site/src/switches.stet says what counts as a press, and src/hands_model.tests is its model. site/src/receipt_line.stet says which message her inbox gives news of.

The page uses Stet's look, MultiSelect, dialog, toasts, notices, avatars, icons and relative times. It leaves widgets/shortcuts, which acts when a key goes down and can't tell a press from a hold. Her phrases are in a plain text box, since MultiSelect would split one at a comma and can't reorder them. It leaves extra/data_table too, since its few short lists have nothing to sort or filter.

## Putting it online
Stet's pages are experimental, and `stet doc KNOWN.pages` lists their known bugs.

For a hosting service, run `stet release --verify --target x86_64-linux-gnu` and then `stet deploy docker`, which adds a Dockerfile and out/backup. Both need Stet's extra tools, which are a separate download. Ship everything in out/, and give it these settings. `stet doc DEPLOY BACKUPS` has the rest.
- HOST=0.0.0.0 serves other machines, and PORT is 8080 by default. HOSTS lists the names that people call it by, separated by commas, such as notes.example.com or a router's nas.lan or nas.fritz.box. The server refuses any other, apart from an address or a local name such as localhost.
- STET_BEHIND_PROXY=https says that a proxy in front of it handles TLS. With no proxy, as on a local network, set it to `none`. Passwords and cookies then travel unencrypted.
- DATA is the folder that it saves in, which has to be on a disk that lasts. After the first start, set DATA_THERE=1, so that it won't start empty if that disk is missing. Back it up with `out/backup --from FOLDER --to NEW_FOLDER`, and never with cp.
- ADMIN_EMAIL and ADMIN_PASSWORD add the first organizer. Use an address that's yours, since its mail can reset the password. If no organizer can sign in, a new address adds another. Organizers can demote or disable each other.
- SMTP is the mail relay's HOST:PORT, and SMTP_LOGIN is user:password@HOST if it needs a login. MAIL_FROM is the sender's address, and SITE_URL is where a mail's links lead.
