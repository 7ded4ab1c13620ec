# Fewest Presses to Answer

A question inbox for a teenager who finds each button press tiring. Her family and aides send multiple-choice questions. She picks one and answers it with two large buttons or switches, and a Huffman tree of her past answers gives her favorites the fewest presses. Each answer goes only to the person who asked. She can also speak first, by picking a person and one of her phrases with the same two buttons. The phrase that she puts first in her list never takes more than four presses, once she has picked the person and before "Send it". [NOTES.md](NOTES.md) has the rules.

**Her messages are no emergency alarm.** One needs her tablet, the network and the server to be working, and someone to be looking at their page or their email. Nothing rings, mail can be late or lost, and nobody else is told if a message goes unread. She needs another way to call for help.

## Starting it

    ADMIN_EMAIL=you@example.com ADMIN_PASSWORD='a long password' stet run --watch

That needs Node 22.15 or later. Sign in at http://127.0.0.1:8081, and under People invite her and then the others. `stet run` prints each invitation's link in place of mailing it.

| To | She |
|-|-|
| Press left or right | Touches that half of the screen, or uses switches that send Space and Enter, 1 and 2, or the arrow keys |
| Start a message | Presses left until she reaches "Say something", or either button if no question is waiting |
| Send the reply or the message that she has reached | Waits 8 seconds, or presses right |
| Undo a press, or leave a question or a message | Holds either button for 3 seconds, or says no to what she has reached |

She can change those times under Buttons. That screen, Favorites, Phrases and signing in are ordinary pages, so she may need a helper there. On the first two, either switch takes her back to her inbox. Phrases, her account's screen and People go back by themselves after a minute. Saving her phrases takes her password, and so does signing her out.

## Its limits
- **An asker sees the moment that an answer arrives,** since none is held back. If they also know when she began, as by watching her, its speed hints at whether it's her favorite.
- **An asker who tries to take back the question that she has open is refused,** and so learns that it's open.
- **A message that's waiting for a connection is lost if her page is closed or reloaded.** Her inbox only names someone once it has reached the server.
- **A message leaves its recipient's list once 50 newer ones have reached them,** whether or not they've acknowledged it.
- **A hidden tab's title can be a minute behind,** and a phone may not update it at all.
- **Other look-alikes aren't caught.** The invisible characters that NOTES.md lists are dropped, but a choice or a name can still look blank, or like another, as with a Cyrillic "а" for a Latin one.
- **It's her page that asks for her password to sign out,** which guards against accidents and not against whoever holds her tablet. It can't guard the browser's own controls.

## What's proved and what's tested

| Rule | Proved | Only tested |
|-|-|-|
| Only she can answer | No call from another account saves an answer, or changes her open question, her habits or her settings. Once she has answered anything, nobody is put in her place | Signing in. That nobody takes her place between her accepting and her first answer |
| An answer is what she meant | The page only answers after a press of "Send it", with the reply that her presses led to, for the open question. The server accepts an answer just when its question is open and offers it, and saves it as given | That the screen draws that reply. Turning a touch, a key or the end of the countdown into a press, ignoring one that was meant for an earlier screen, and remembering her presses so far |
| An answer goes only to its asker | It's saved as that person's and never changes, and a query can only open it for them. Each question in their list shows its saved answer, and no other. After any history, no reply or refusal that an asker gets about questions depends on what she chose for the others, if she takes equally long | Which questions are in that list. Privacy for the calls that manage accounts and set her buttons. For four pairs of answers, tests play the same day with each, and compare all that the others are sent |
| Askers can't watch her | Opening or leaving a question changes no reply or refusal that an asker gets about questions, apart from the one for taking back that question | That nothing new reaches their page. That an asker who was disabled and enabled again can't tell either. When a question shows as waiting or out of time |
| A name stands for one person | No change gives someone a name that another person has, or had before a rename. Every rename of someone who has joined keeps their old name, for good. Names that were already shared are left as they are | Which names count as the same, and that a free one is accepted. That a name is only removed along with an unused invitation. Numbering new organizers, and marking shared names |
| Each person shares up to 50 wordings | No change gives someone a new one beyond 50. Sharing is refused just when the wording is new and they have 50 or more | That nothing is asked then |
| Every choice stays reachable | A question opens with each choice, "None of these" and nothing else. At each step a reply is on just one button, following it sends it, and neither button is ever empty | That the page draws those buttons, and that they fit on five sizes of screen, in four kinds of letter. That each of up to 17 waiting questions can be picked |
| A more frequent answer never needs more presses | That holds for every question that she opens, by her counts at that moment. An answer adds one to that reply's count for that question, and nothing else changes a count unless she has that question forgotten. Among equals, an earlier choice never takes more presses. No other tree would take fewer in all | Which wordings count as the same, and that a question with the same choice twice is refused |
| She sees each question's effort | Her inbox is sent each waiting question and no other, arranged as it would open just then. She's never left picking among questions that have all gone, unless "Say something" is beside them and her last press was recent. The fewest and most presses, and the favorite, are worked out truly from that | The words and dots that show them, the presses that it takes to pick a question, and the two minutes that count as recent |
| The arrangement stays fixed | A saved arrangement is never edited, and its question can't be reworded or removed. Changing her settings or forgetting a question doesn't close it. Her inbox is sent the saved one. The page's place in it is kept while it stays open, and never carries over to another | That the screen is drawn from that place, and so holds still too |
| A message is what she meant, and arrives once | No other account can save one. The page only sends after a press of "Send it", with the person and phrase that her presses led to. The server accepts a new one just when that person can be told and the phrase is on her list, and saves it as given. A second try with the same token succeeds and saves nothing. Nobody edits or removes a message, and only its recipient acknowledges it, once | That the page draws that person and phrase, keeps one token for each message, and keeps trying. Which phrases count as the same. That an acknowledgment is saved as it was given |
| Only its recipient learns of a message | Its words are saved as theirs, and a query can only open them for them. Their list is their latest 50, newest first. Sending or acknowledging one changes no reply that anyone else gets about questions or messages, apart from her | The calls that manage accounts, for which a test plays the same day with a message and without. All that's about mail, the tab's title and the line on her inbox, including its size and place |
| Every person and phrase can be reached, and a usual one never needs more presses | She's offered everyone else who has joined and isn't disabled, and each of her phrases, and nothing else. Each has a route that shows it at every step and ends at it, and no button is empty. By her counts when they're arranged, a more frequent one never needs more presses. A message adds one to its person's count and its phrase's, and otherwise those can only be started afresh. Saving her phrases keeps them | That ties go by who was invited first, that "Say something" can be reached, and that the names fit. The rules for her list, and that saving it takes her password |
| Her first phrase is within four presses | That holds in every menu that she's sent, whatever her counts, and each phrase comes with its true count. If her counts already put it within four, the arrangement is the one that they give. Among equals, an earlier phrase never takes more presses. No arrangement that keeps it within four, with no phrase overtaking a more frequent one or an earlier equal, takes fewer in all | That unused phrases are evenly spread, and that the likelier half is on the button that she chose. That Favorites draws those presses and counts |
| Nobody moves her buttons during a message | Her place in it is kept whatever the server sends, until it's marked as stale | That the screen is drawn from that place, and that only two minutes with no press mark it so |

The proofs stop at these points:
- **Some cover every route, and others only today's.** What's in `State.rules` is proved of any change, even one that's added later, and is also checked as each is saved. Ties, empty buttons and the fewest presses are proved of the arrangements that `open` saves and that her phrases are given, and privacy of the calls that src/privacy.stet lists. The rules let any call of hers forget a question's counts or close the open question, so it's only proved of the eight mutations that are hers alone that they don't do either unasked. They also let any call of hers start her messages' counts afresh or change her phrases.
- **The server and the page are proved apart.** The page's claims suppose that it's sent a reachable arrangement with the easiest reply first. Scenes test the two together.
- **They're about changes,** and not about rows that an earlier release saved. They take Stet's store at its word, and say nothing of a call that panics, or of how long anything takes.

Two rules are only checked as each change is saved: that only an organizer changes a name, and that a shared wording is its author's. The other limits, the lengths of deadlines and the timing of her buttons are only tested. So are dropping invisible characters, sending an answer again, getting back from another screen, staying signed in through stray touches, and her page's reload after a deploy, which uses a fake server. Nobody has tried it with real switches, a screen reader or a password manager.

To check it all, run `stet prove --thorough` and `stet test --thorough --scripts`, which needs Chromium.

## Reading the code
- src/huffman.stet builds the tree, src/habit.stet feeds it her counts, and share/arrangement.stet says what makes the result reachable and fair. src/proofs/huffman.stet shows that no tree is better.
- src/first_phrase.stet keeps her first phrase close. Where Huffman's tree won't do, src/trees.stet tries every shape of tree, and src/proofs/trees.stet shows that none is missed.
- src/state.stet and src/rules.stet have the rules for saved data, and src/access.stet says who may see what. src/model.tests compares the whole server with a plain model. src/names.stet says who may have which name, and src/names_model.tests is its model.
- src/speaking.stet arranges and sends her messages, src/messages.stet shows them, and src/message_mail.stet mails about them. src/messages_model.tests is their model.
- site/src/walk.stet says what each press means, with site/src/message_walk.stet for a message, and site/src/inbox_screen.stet is her screen.

The page uses Stet's look, MultiSelect, dialog, toasts, notices, avatars, icons and relative times. It leaves widgets/shortcuts, which acts when a key goes down and can't tell a press from a hold. Her phrases are in a plain text box, since MultiSelect would split one at a comma and can't reorder them. It leaves extra/data_table too, since its few short lists have nothing to sort or filter.

## Putting it online
Stet's pages are experimental, and `stet doc KNOWN.pages` lists their known bugs.

For a hosting service, run `stet release --verify --target x86_64-linux-gnu` and then `stet deploy docker`, which adds a Dockerfile and out/backup. Ship everything in out/, and give it these settings. `stet doc DEPLOY BACKUPS` has the rest.
- HOST=0.0.0.0 serves other machines, and PORT is 8080 by default. HOSTS lists the names that people call it by, separated by commas, such as notes.example.com or a router's nas.lan or nas.fritz.box. The server refuses any other, apart from an address or a local name such as localhost.
- STET_BEHIND_PROXY=https says that a proxy in front of it handles TLS. With no proxy, as on a local network, set it to `none`. Passwords and cookies then travel unencrypted.
- DATA is the folder that it saves in, which has to be on a disk that lasts. After the first start, set DATA_THERE=1, so that it won't start empty if that disk is missing. Back it up with `out/backup --from FOLDER --to NEW_FOLDER`, and never with cp.
- ADMIN_EMAIL and ADMIN_PASSWORD add the first organizer. Use an address that's yours, since its mail can reset the password. If no organizer can sign in, a new address adds another. Organizers can demote or disable each other.
- SMTP is the mail relay's HOST:PORT, and SMTP_LOGIN is user:password@HOST if it needs a login. MAIL_FROM is the sender's address, and SITE_URL is where a mail's links lead.
