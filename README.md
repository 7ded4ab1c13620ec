# Fewest Presses to Answer

This is a web app for a teenager who finds each button press tiring. Her family and aides send her multiple-choice questions, and she answers with two large buttons or switches. Each press splits the choices in two, and the answers that she gives most often take the fewest presses. An answer goes only to the person who asked. She can also speak first, by picking a person and one of her phrases with the same two buttons.

**Her messages are no emergency alarm.** One needs her tablet, the network and the server to be working, and someone to be looking at their page or their email. Nothing rings, mail can be late or lost, and nobody else is told if a message goes unread. She needs another way to call for help.

## Try it
You need Stet, and Node 22.15 or later. In this example you're Mum, and she is Maya.

1. **Start it** from this folder, and wait until it prints `ready 8080`. It saves in the folder data/.

       ADMIN_EMAIL=you@example.com ADMIN_PASSWORD='a long password' stet run

2. **Sign in** at http://127.0.0.1:8080 with that address and password, and choose "Set up the household". Rename "Organizer" to Mum.
3. **Invite her.** Enter Maya and maya@example.com, say that she will "Answer questions with two buttons", and choose "Invite". No mail is sent, and the terminal prints her link instead, which begins `http://127.0.0.1:8080/reset#`.
4. **Sign her in.** Open that link in a private window, choose a password, and sign in with it as maya@example.com. Her inbox says "Nothing is waiting".
5. **Ask a question.** In Mum's window, go to Questions and type `What's for dinner?`. Add the choices Soup, Pasta and Curry, pressing Enter after each, and choose "Send question".
6. **Answer it with two keys.** In Maya's window, Space is her left button and Enter is her right. Leave about a second between presses, since a quick one is taken for a tremor.
   - Press Enter to open the question. Soup and Pasta are on the left, and Curry and "None of these" are on the right.
   - Press Space. Now Soup is on the left and Pasta is on the right.
   - Press Enter. She's asked "Tell Mum “Pasta”?". Wait 8 seconds, and it goes.
7. **Read the answer.** Mum's window now shows Pasta under "Your questions".

If you choose "Ask again" and send that, Maya's inbox says "1 press for Pasta, 3 at most", because it has learned what she likes.

## How she uses it
- **She presses a button** by touching that half of the screen, or with switches that send Space and Enter, 1 and 2, or the arrow keys.
- **She starts a message** by pressing left until she reaches "Say something". If no question is waiting, either button starts one.
- **She sends what she has picked** by waiting 8 seconds with neither button down, or by pressing right. Pressing left says no.
- **She undoes a press,** or leaves a question or a message, by holding either button for 3 seconds.

She can change those times or turn them off under Buttons, see what it has learned under Favorites, and edit what she can say under Phrases. Those are ordinary pages, so she may need a helper there. Either switch takes her back to her inbox from the first two, and her other screens go back by themselves after a minute. Saving her phrases takes her password, and so does signing her out.

[NOTES.md](NOTES.md) has the rest of the rules.

## Limits that could hurt her
### She can get stuck
- One stray press can hide "Say something" and newer questions for as long as the questions on her buttons last. An open question hides it too, even past its deadline. Holding a button gets her out, unless that's turned off.
- Her switches stop working while another window, the browser's menus or a helper who has tabbed to the top bar has the keys. The countdown to sending goes on meanwhile.
- Some notices stay until a helper dismisses them, as when she uses a switch while "Start afresh" is asking a question, or a reload loses what she sent. One can hide the warning of an outage, so her inbox may say "Nothing is waiting" while the server is down.
- After a deploy, she keeps the old page and its faults until a helper reloads it on each of her devices.

### A message can be missed
- A message that's waiting for a connection is lost if her page is closed or reloaded. If it does go later, it looks new, since its time is when it arrived.
- A second message within five minutes of a mail is never mailed, even if it matters more. Mail that's refused for a full mailbox is given up at once.
- The count of new messages in a hidden tab's title can be a minute behind, and a phone may not update it at all.
- "Seen" can land on an unread message that has just taken another's place, and it can't then be changed to "On my way".
- A message leaves its recipient's list once 50 newer ones have reached them, even if they never saw it.

### She or an asker can be misled
- If her browser's storage is full, blocked or cleared, a reload can bring back an earlier message's "On my way".
- After a long loss of the server's replies, an answer that arrived can look refused, with "You've already answered that question."
- A choice or a name can look blank, or like another, as with a Cyrillic "а" for a Latin one. So she could tell the wrong "Dad".
- A comma splits a choice in two, so "Yes, please" reaches her as "Yes" and "please".
- The most crowded buttons have very small letters on a phone.
- On an asker's phone, her latest answer is at the top with no time, so an old one can be taken for new.
- While her account is disabled, askers are still told "It's in her inbox."

### Others can learn about her
- Anyone who can see her inbox can see her favorite answer to each waiting question, which may be what she told someone else.
- An asker sees the moment that an answer arrives. If they also know when she began, its speed hints at whether it's her favorite.
- An asker who tries to take back the question that she has open is refused, and so learns that it's open.

### Things can be lost
- Two stray touches on Favorites can erase a question's counts. If she's an organizer, one on People can disable someone.
- Asking for her password to sign out guards against accidents, and not against whoever holds her tablet or the browser's own controls.
- An upgrade from the first release loses her counts for a question that was typed with ´ or a no-break space.

## What's proved and what's only tested
The proofs cover what the server saves and sends, and what each press means. **What her screen draws, and what counts as a press, are only tested.** That includes touches, keys, holds, tremors, the countdown and remembering her presses so far. Touch is only emulated, and nobody has tried real switches, a screen reader or a password manager.

Each point below is proved, apart from the sentences that say "only tested".

### Answers
- **Only she can answer.** No other account can save an answer, open or close a question, or change her counts or settings. Once she has answered anything, nobody is put in her place. That nobody takes it before then is only tested, and so is signing in.
- **An answer is what she meant.** Her page only sends the reply that her presses led to, on "Send it" or at the end of the countdown. The server accepts it exactly when the question is open and offers that reply, and it never changes.
- **Waiting doesn't send what she has refused.** Neither going back nor "Choose again" leads to a place where waiting sends. That her screen only counts down at such a place, and never while a button is down, is only tested.
- **An answer goes only to its asker.** Nothing that the server tells an asker about questions depends on what she chose for someone else, or on which question she has open. The exceptions are when she answered, and the refusal to take back the open one. Which questions an asker's list has, and that managing accounts and setting up her buttons give nothing away, are only tested.
- **Every choice can be reached,** including "None of these", and neither button is ever empty. That they fit on the screen, and that each waiting question can be picked, are only tested.
- **A more frequent answer never needs more presses,** by her counts when she opens the question. No other arrangement would take fewer presses over all her past answers. An answer adds one to its count, and nothing else changes that unless she starts afresh. Which wordings count as the same is only tested.
- **She's sent every waiting question,** and the fewest and most presses to answer each are worked out correctly. The presses that it takes to open one are only tested.
- **The arrangement stays fixed while she's answering.** The open question can't be rearranged, reworded or removed, and no update to her inbox moves her place in it.

### Messages
- **A message is what she meant, and arrives once.** Only she can send one, and her page only sends the person and phrase that her presses led to. The server saves it as given, and a repeat that's marked as the same message saves nothing more. Nobody edits or removes it, and only its recipient acknowledges it, once. That her page keeps trying, and marks each try as the same, is only tested.
- **Only its recipient learns of a message.** Sending or acknowledging one changes nothing that the server tells any other asker about questions or messages. Mail, the tab's title and managing accounts are only tested.
- **Every person and phrase can be reached, and a more frequent one never needs more presses.** She's offered each of her phrases, and everyone else in the list of accounts who has joined and isn't disabled. That the list has every account, and that "Say something" can be reached, are only tested.
- **The first phrase in her list is within four presses,** whatever she has sent, counting from when the phrases appear and without "Send it". That her phrases are saved in the order that she typed them is only tested.
- **No update from the server moves her buttons during a message,** until her page drops it as abandoned. That this takes two minutes with no press is only tested.
- **Confirming a message takes away an earlier one's news.** Her page notes each message before sending it, and just after that, no other is picked for the line on her inbox. Later, another is only picked if it arrived after a time that's kept with the note. That the note is stored, that the time is right and that the line shows what's picked are only tested.

### The household
- **Nobody is given a name that someone else has, or has had since joining,** apart from names that the first release let people share or give up. Which names count as the same is only tested.
- **Nobody shares a new wording once they have 50.**

### Where the proofs stop
- The rules in `State.rules` are proved of any change, even one that's added later. Privacy, the fewest presses, empty buttons, and that her counts aren't forgotten unless she asks, are proved only of the calls that exist today. It isn't proved that one of her own calls couldn't change her phrases, or clear her messages' counts, by mistake.
- The server and the page are proved apart, and the page's proofs assume that the server sends a sound arrangement. Tests play the two together.
- The proofs trust Stet's store. They say nothing of data that an earlier release saved, of a call that crashes, or of how long anything takes.

Two rules aren't proved, but are checked as each change is saved: only an organizer changes a name, and only its author or an organizer changes a shared wording. Everything else is only tested, including getting back from another screen.

To check it all, run `stet prove --thorough` and `stet test --thorough --scripts`, which needs Chromium.

## The code
[AGENTS.md](AGENTS.md) says where everything is.

The page uses Stet's look, MultiSelect, dialog, toasts, notices, avatars, icons and relative times. It leaves widgets/shortcuts, which acts when a key goes down and can't tell a press from a hold. Her phrases are in a plain text box, since MultiSelect would split one at a comma and can't reorder them. It leaves extra/data_table too, since its few short lists have nothing to sort or filter.

## Putting it online
Stet's pages are experimental, and `stet doc KNOWN.pages` lists their known bugs.

For a hosting service, run `stet release --verify --target x86_64-linux-gnu` and then `stet deploy docker`, which adds a Dockerfile and out/backup. Both need Stet's extra tools, which are a separate download. Ship everything in out/, and give it these settings. `stet doc DEPLOY BACKUPS` has the rest.
- HOST=0.0.0.0 serves other machines, and PORT is 8080 by default. HOSTS lists the names that people call it by, separated by commas, such as notes.example.com or a router's nas.lan or nas.fritz.box. The server refuses any other, apart from an address or a local name such as localhost.
- STET_BEHIND_PROXY=https says that a proxy in front of it handles TLS. With no proxy, as on a local network, set it to `none`. Passwords and cookies then travel unencrypted.
- DATA is the folder that it saves in, which has to be on a disk that lasts. After the first start, set DATA_THERE=1, so that it won't start empty if that disk is missing. Back it up with `out/backup --from FOLDER --to NEW_FOLDER`, and never with cp.
- ADMIN_EMAIL and ADMIN_PASSWORD add the first organizer. Use an address that's yours, since its mail can reset the password. If no organizer can sign in, a new address adds another. Organizers can demote or disable each other.
- SMTP is the mail relay's HOST:PORT, and SMTP_LOGIN is user:password@HOST if it needs a login. MAIL_FROM is the sender's address, and SITE_URL is where a mail's links lead.
