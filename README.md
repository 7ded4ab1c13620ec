# Fewest Presses to Answer

A question inbox for a teenager who finds each button press tiring. Her family and aides send multiple-choice questions. She picks one and answers it with two large buttons or switches, and a Huffman tree of her past answers gives her favorites the fewest presses. Each answer goes only to the person who asked. [NOTES.md](NOTES.md) has the rules.

## Starting it

    ADMIN_EMAIL=you@example.com ADMIN_PASSWORD='a long password' stet run --watch

That needs Node 22.15 or later. Sign in at http://127.0.0.1:8081, and under People invite her and then the others. `stet run` prints each invitation's link in place of mailing it.

| To | She |
|-|-|
| Press left or right | Touches that half of the screen, or uses switches that send Space and Enter, 1 and 2, or the arrow keys |
| Send the reply that she has reached | Waits 8 seconds, or presses right |
| Undo a press, or leave a question | Holds either button for 3 seconds, or says no to the reply that she has reached |

She can change those times under Buttons. That screen, Favorites and signing in are ordinary pages, so she may need a helper there.

## What's proved and what's tested

| Rule | Proved | Only tested |
|-|-|-|
| Only she can answer | No call from another account saves an answer, or changes her open question, her habits or her settings | That nobody is put in her place. Once she has answered, that's also checked on every change |
| An answer goes only to its asker | It's saved as that person's and never changes, and a query can only open it for them | That nothing else hints at it. A test plays the same day with two different answers, and compares all that the others are sent |
| Every choice stays reachable | A question opens with each choice and "None of these", and each has presses that lead to it and pass no other. An answer is always one of them | That the page draws and follows those presses, and that they fit on five sizes of screen |
| A more frequent answer never needs more presses | That holds for every question that she opens, by her saved counts at that moment | That each answer is counted, and which wordings count as the same. That no other tree would take fewer presses in all |
| The arrangement stays fixed | A saved arrangement is never edited, and its question can't be reworded or removed | That her screen holds still too |

Deadlines, limits, the effort that's shown and the timing of her buttons are only tested. Nobody has tried it with real switches or a screen reader. To check it all, run `stet prove --thorough` and `stet test --thorough --scripts`, which needs Chromium.

## Reading the code
- src/huffman.stet builds the tree, src/habit.stet feeds it her counts, and share/arrangement.stet says what makes the result reachable and fair.
- src/state.stet and src/rules.stet have the rules for saved data, and src/access.stet says who may see what.
- site/src/walk.stet says what each press means, and site/src/inbox_screen.stet is her screen.

The page uses Stet's look, MultiSelect, dialog, toasts, avatars, icons and relative times. It leaves widgets/shortcuts, which acts when a key goes down and can't tell a press from a hold. It leaves extra/data_table too, since its few short lists have nothing to sort or filter.

## Putting it online
Stet's pages are experimental, and `stet doc KNOWN.pages` lists their known bugs.

For a hosting service, run `stet release --verify --target x86_64-linux-gnu` and then `stet deploy docker`, which adds a Dockerfile and out/backup. Ship everything in out/, and give it these settings. `stet doc DEPLOY BACKUPS` has the rest.
- HOST=0.0.0.0 serves other machines, and PORT is 8080 by default. HOSTS lists the names that people call it by, separated by commas, such as notes.example.com or a router's nas.lan or nas.fritz.box. The server refuses any other, apart from an address or a local name such as localhost.
- STET_BEHIND_PROXY=https says that a proxy in front of it handles TLS. With no proxy, as on a local network, set it to `none`. Passwords and cookies then travel unencrypted.
- DATA is the folder that it saves in, which has to be on a disk that lasts. After the first start, set DATA_THERE=1, so that it won't start empty if that disk is missing. Back it up with `out/backup --from FOLDER --to NEW_FOLDER`, and never with cp.
- ADMIN_EMAIL and ADMIN_PASSWORD add the first organizer. Use an address that's yours, since its mail can reset the password. If no organizer can sign in, a new address adds another. Organizers can demote or disable each other.
- SMTP is the mail relay's HOST:PORT, and SMTP_LOGIN is user:password@HOST if it needs a login. MAIL_FROM is the sender's address, and SITE_URL is where a mail's links lead.
