# Rhymes Nobody Else Found

This is a web app for classes in Basque improvised verse. The teacher sets an ending and a theme, and each student writes a secret list of rhymes. After the round closes, the teacher rules on each word, and an accepted one earns a point for every participating classmate who missed it.

Each student also gets a rhyme book, which has their words by ending, the ones that they lean on too often, and the ones to learn from classmates. NOTES.md has the exact rules.

## Playing a first round

Start the server from this folder. It saves in data/, and prints each mail instead of sending it.

    ADMIN_EMAIL=you@example.com ADMIN_PASSWORD=a-long-password stet run --watch

You'll play a teacher and two students, all at http://127.0.0.1:8081. One browser will do, if you press **Sign out** each time that you become someone else.

1. Sign in as you@example.com, with the password a-long-password. That's an admin, and an admin can teach.
2. Press **Start a class**, name it Tuesday group, and press **Start**. Write down the class code.
3. Press **New round**, enter the ending `ari` and the theme `The farm`, and press **Open the round**.
4. Sign out, and press **Create an account**. Enter ane@example.com, the name Ane and the password a-long-password, and press **Join**. Copy the code from the mail that the server prints, and press **Join** again.
5. Enter the class code, press **Join the class**, and open The farm. Type `gari, sari, opari` and press **Add**. Words are saved as they're added, so there's nothing to hand in.
6. Repeat steps 4 and 5 as Ben, with ben@example.com and the words `Gari, edari, mendi`.
7. Sign out, sign in as the teacher, and open The farm. Press **Close the round**, and then **Close it**.
8. Press **Doesn't rhyme** beside mendi, and then **Accept the rest in -ari**. Press **Save rulings**, and then **Make it final**.

The scores now appear for the whole class. Both students found gari, so it earns nothing, and mendi was refused. Each of the other words earns one point.

| Student | Accepted | Nobody else found | Points |
|-|-|-|-|
| 1. Ane | 3 | 2 | 2 |
| 2. Ben | 2 | 1 | 1 |

Each student's words are now under **Rhyme book**. In later rounds, a note beside each word on a list says how many classmates have used it before. If students spell one word in two ways, the teacher can join them with **Same as**, and they count as one.

On the **People** screen, an admin makes other teachers, disables accounts and hands a class to a new teacher. A class keeps its code when it's handed over. Admins can demote or disable each other.

## What is proved

`stet prove` checks these for every input. The proofs are about the server, and none covers the page. They cover calls that return, and they trust Stet's library for the store and for who is signed in, with which role.

**Every change that the server can save keeps these rules** (src/rules.stet). They say nothing of rows that an earlier release saved.
- Only a class's teacher changes it, sets its rounds, closes one early or removes a student. Nobody is put in a class that they never joined.
- Only an admin hands a class over. The new teacher is a teacher or an admin who isn't disabled, has no invitation still to accept, and has never studied in the class.
- Only its student writes a list, while they're in the class and the round is open. The one exception is that removing a student always discards their open lists.
- No list is saved with more words than its round allows. The ending, the theme and the limit don't change while anyone has a word on their list.
- Once a round is closed, or its closing time has passed, it can only go on to be scored, and its lists never change.
- Only the class's teacher rules, and only after closing. A word has one ruling at most, which never changes.
- Only a handed-in word is joined, and only to a main spelling that's accepted or refused in the same round. A word that nobody handed in is ruled on only as such a main spelling.
- A round isn't scored while a handed-in word has no ruling, and it records when it was scored.

**Lists are secret until their round closes** (src/secrecy.stet, src/main.stet).
- Nobody else's reply depends on which words are on my open list, or how many, though it may show that I've started one. That covers every query but the list of accounts, and every change to lists, rounds, rulings and who is in a class.
- None of those changes copies my words elsewhere. Adding or removing words changes only my list, and by just those words.
- The other calls and the background jobs can't open a saved list, except to check the rules above.

**The scores are right, from the saved rows to the reply** (src/results.stet).
- A round has no results, and adds no points to the standings, until it's scored. Saving its last ruling scores it.
- Each list is scored as if its writer had used the main spellings, each once. An accepted word earns one point for each of the round's lists that lacks it, and any other earns none.
- The results have each word once, with its ruling, its number of finders, whether it's mine, and just the spellings that are joined to it.
- A round's standings have just those who took part, and a class's have just its present students. Each total is the sum of that student's points, in that round or in all of the class's scored rounds. A place is one more than the number of listed students with more points, so ties go 1, 1, 3.

**The notes count the right classmates, from the saved rows to the reply** (src/lists.stet).
- My list comes back with just my saved words, in order.
- Until my round is scored, a word's note counts just the classmates, past or present, who wrote it in one of the class's closed rounds with an earlier id. That round's joins count only once it's scored.

**The rhyme book's advice keeps these rules** (src/books.stet, src/rhyme_book.stet, share/leaning.stet).
- My book never offers, or lists to learn, a spelling that's on one of my lists in a scored round. My teacher's view never has one from that class's scored rounds.
- Given a student's rounds, the test for leaning says yes exactly when a word was used in at least three of the last five where it fitted or was used.
- Given those rounds, a card offers only words that were accepted for an ending that its own word rhymed with in one of them.

**These calls are open to just the right people, and do as they say.**
- Everyone in a class, and nobody else, can ask for its details, students, rounds and results. My first screen lists only classes and rounds that I'm in.
- Only its teacher gets the code with those details, or can ask who has started, or for a ruling sheet or a student's rhyme book.
- Joining a class takes its code.
- Only an admin disables or enables an account, or withdraws the invitation of someone who is disabled.
- If a word is sent with the ending, theme and limit that its writer saw, it's added only if those are still the round's.
- The ruling sheet doesn't show who wrote a word or how many did, even by its order.
- When the teacher's save succeeds, each ruling and join that was sent is saved, and no other word is joined.

## What is only tested

`stet test --scripts` runs the tests, which need Node 22.15 or later, Python 3 and Chromium. Whatever isn't listed above has no proof. These are the main things.

- **The page.** All of it is only tested, including the example above, that no name reorders what's beside it, and that a word is sent with the terms on the screen.
- **Accounts.** Tests check that only an admin gives roles, that a disabled account is shut out, and that signing up, signing in and resetting a password work.
- **Changes.** Tests check that allowed changes succeed, that a round closes on time, and that a save accepts or refuses no word that wasn't sent.
- **Privacy.** Tests check that a reply holds nothing from another class, that the book I'm given is my own, and that students see no ruling or join before the last. They also check that the teacher's other replies don't show who wrote a word, that no call compares a list with a guess, and that no word reaches the log.
- **Words.** Tests check how a typed word or class code is read, which words are look-alikes, and whether a word fits an ending.
- **Results.** Tests check the names, the order of the words and their spellings, the standings' other counts, and which results are the latest.
- **Notes.** Tests check that rounds' ids follow the order in which they were set.
- **The rest of the book.** Tests check finding a student's rounds, reading them by main spellings, which words get a card or a warning, and the chapters and counts. They also check that a card offers anything at all, that it goes by the latest ending, and that the main spellings of my joined words are left out.

The tests include races, lost replies, crashes and strangers. src/model.tests compares the server with a plain model over generated terms, and test/big_class.py plays 80 rounds with 30 students against the built server.

Three rules are checked on every save instead of being proved: a list has no spelling twice, a word has no capitals, and only teachers and admins set someone else's name.

Whether a secret shows in a reply's timing, or in the live updates to open pages, is neither proved nor tested. When it was tried by hand, it didn't. One thing is known to show: notes count a round that's waiting for rulings, so they can tell a student what their words would earn before the results are out.

## The code

- src/ is the server. Start with state.stet for the data, rules.stet for how it may change, and access.stet for who may see and do what.
- Scores go from scoring.stet, which has the arithmetic, through scorecards.stet, which reads the rows. standings.stet and found_words.stet make the two tables that results.stet sends. rhyme_book.stet builds a book, and earlier_uses.stet counts for the notes.
- facts.stet, key_order.stet, results_claims.stet and secrecy.stet are only for the proofs.
- share/ has what the page needs too: what a word is, how a typed one is read, whether it rhymes, which words look alike, what leaning is, and how a name is shown.
- site/ is the page, which starts in site/src/app.stet. It's in English.
- After changing a saved type, run `stet accept`, and commit what it writes. An earlier release won't start on rows that use a field or a table it lacks, so take a backup before deploying one.

The page uses Stet's look, data tables, dialogs, combobox, tabs, menus, toasts and icons. It leaves out MultiSelect for a student's list, since that reports the whole choice at once, and here each word is saved or refused by itself and carries its own hints. The ruling sheet is a list of buttons and not a data table, so that no sort, search or page can hide a word that's waiting.

## Putting it online
Stet's pages are experimental.

For a hosting service, run `stet release --verify --target x86_64-linux-gnu` and then `stet deploy docker`, which adds a Dockerfile and out/backup. Ship everything in out/, and give it these settings. `stet doc DEPLOY BACKUPS` has the rest.
- HOST=0.0.0.0 serves other machines, and PORT is 8080 by default. HOSTS lists the names that people call it by, separated by commas, such as notes.example.com or a router's nas.lan or nas.fritz.box. The server refuses any other, apart from an address or a local name such as localhost.
- STET_BEHIND_PROXY=https says that a proxy in front of it handles TLS. With no proxy, as on a local network, set it to `none`. Passwords and cookies then travel unencrypted.
- DATA is the folder that it saves in, which has to be on a disk that lasts. After the first start, set DATA_THERE=1, so that it won't start empty if that disk is missing. Back it up with `out/backup --from FOLDER --to NEW_FOLDER`, and never with cp.
- ADMIN_EMAIL and ADMIN_PASSWORD add an admin. Use an address that's yours, since its mail can reset the password. If no admin can sign in, a new address adds another.
- SMTP is the mail relay's HOST:PORT, and SMTP_LOGIN is user:password@HOST if it needs a login. MAIL_FROM is the sender's address, and SITE_URL is where a mail's links lead.
