# Rhymes Nobody Else Found

A web app for classes in Basque improvised verse. The teacher sets an ending and a theme, and each student writes a secret list of rhymes. After closing, the teacher rules on each distinct word, and an accepted one earns a point for every participating classmate who missed it. The teacher can also rule that a word is the same as another spelling, and the two then count as one. A note beside each word on a list says how many classmates have used it before. Each student gets a rhyme book, with their words by ending, the ones that they lean on, and the ones to learn from classmates. NOTES.md has the rules.

## Starting it

    ADMIN_EMAIL=you@example.com ADMIN_PASSWORD=a-long-password stet run --watch

Open http://127.0.0.1:8081, sign in as that admin, start a class, and give its code to your students. They make their own accounts, with a code that's mailed to them, which `stet run` prints instead. An admin can teach, and makes other teachers on the People screen. Only admins disable or enable accounts. They can demote or disable each other, and can hand any class to any teacher who can sign in, including themselves.

`stet prove` checks the proofs, and `stet test --scripts` runs the tests, which need Node 22.15 or later, Python 3 and Chromium.

## What's proved and what's tested

The proofs are about the server, and none covers the page. They cover calls that return, and take the library's word for the store and for who is signed in. They go by each account's role, and it's only tested that nobody but an admin can make someone a teacher or an admin.

**Proved of every change that the server can save** (src/state.stet, src/rules.stet). These don't check rows that an earlier release saved.
- Only its student writes a list, and only while they're in the class and the round is open. The one exception is that removing a student always discards their lists in the class's open rounds.
- No list is saved with more words than its round allows. The ending, the theme and the limit don't change while anyone has a word on their list.
- Once a round is closed, or its closing time has passed by the server's clock, it can only go on to be scored. It's never reopened, edited or deleted, and its lists never change.
- Only the class's teacher rules, and only after closing. A word has one ruling at most, which never changes. Joining it to a main spelling counts as its ruling.
- A ruling is on a word that someone handed in for that round, or on the main spelling that such a word is joined to.
- Only a handed-in word is joined, and only to a main spelling that's accepted or refused in the same round. So there are no chains or loops.
- A round isn't scored while a handed-in word has no ruling, and it records when it was scored.
- Only its teacher changes a class, sets its rounds, closes one early, or removes a student. Nobody is put in a class that they never joined.
- Only an admin hands a class over. The new teacher is a teacher or an admin who isn't disabled, has no invitation still to accept, and has never studied in the class.

**Proved of secret lists** (src/secrecy.stet, src/main.stet):
- While a round is open, nothing that the server tells anyone else depends on which words are on my list, or how many. It may show that I've started one. That covers every query but the list of accounts, and every change to lists, rounds, rulings and who is in a class.
- My words aren't copied elsewhere. Adding or removing one changes only my list, and when someone else makes one of those changes, nothing that it saves depends on my open list.
- The remaining calls and the background jobs can't open a saved list, except through the rules above. A new call that does is refused until main.stet names it.
- It's only tested that none of those compares a whole list with a guess, and that no word reaches the log.
- How long a reply takes, and the live updates to open pages, were only tried by hand. Adding words to a started list sent nothing to the teacher's page or a classmate's, and adding a word took as long whether or not a classmate had it.

**Proved of scores, from the saved rows to the reply** (src/results.stet, src/facts.stet):
- A round has no results, and adds no points to the standings, until it's scored. Saving its last ruling scores it.
- Each list is scored as if its writer had used the main spellings, each once.
- A round's results have each word once, with its saved ruling, its number of finders, whether it's mine, and just the spellings that are joined to it. An accepted word has one point for each of the round's lists that lacks it, and any other has none.
- A round's standings have just those who took part, and a class's have just its present students. Each total is the sum of that student's words' points, in that round or in all of the class's scored rounds. A place is one more than the number of listed students with more points.
- The names, the order of the words and of their joined spellings, and the standings' counts of rounds, accepted words and unique words are only tested.

**Proved of the notes on a list, from the saved rows to the reply** (src/earlier_uses.stet, src/lists.stet):
- Until my round is scored, a note counts just the classmates, past or present, who wrote the word in one of the class's earlier closed rounds. So it never counts me, anyone twice, another class or an open list. An earlier round's joins count for that round alone, and only once it's scored.
- That includes a closed round that's still waiting for rulings. So the notes in a later round can tell a student what their words would earn before the results are out.
- Notes change nothing that's saved. My list comes back with just my saved words, in order, whatever their counts.
- "Earlier" goes by the rounds' ids. That those follow the order in which rounds were set is only tested.

**Proved of the rhyme book** (src/books.stet, src/rhyme_book.stet, share/leaning.stet):
- From the saved rows to the reply, my book never offers, or lists to learn, a spelling that's on one of my lists in a scored round. My teacher's view never has one from that class's scored rounds. That they also leave out the main spellings that mine were joined to is only tested.
- Given a student's rounds, a word is called leaned on exactly when it's in at least three of the last five where it fitted or was used.
- Given those rounds, a card offers only words that were accepted for an ending that its own word rhymed with in one of them. That it's the latest such ending, and that anything is offered at all, are only tested.
- Finding those rounds, reading them by main spellings, judging whether a word fits, the warnings on a list, and the rest of the book are only tested.

**Proved of other calls:**
- Only an admin disables or enables an account, or withdraws the invitation of someone who is disabled (src/people.stet, src/main.stet). That a disabled account is then shut out is only tested.
- When the teacher's save succeeds, each ruling and join that was sent is saved, and no other word is joined. That no other word is accepted or refused is only tested, and so is reading a typed main spelling.
- The ruling sheet doesn't show who wrote a word or how many did, even by its order. That the teacher's other replies don't show it is only tested.
- Everyone in a class, and nobody else, can ask for its details, students, rounds and results. My first screen lists only classes and rounds that I'm in.
- Only its teacher can ask who has started a list, or for a ruling sheet or a student's rhyme book, and only they get the code with the class's details.
- That a reply holds nothing from another class, and that the rhyme book I'm given is my own, are only tested.
- Joining a class takes its code. Adding or removing words changes my list by just those words. Turning what's typed into a code or into lower-case words is only tested.
- A word is added only if the round's ending, theme and limit are still the ones that were sent with it. That the page sends the ones it's showing is only tested, and a call that sends none isn't checked.

**Checked on every save:** a list has no word twice, a word has no capitals, and only staff set someone else's name.

**Only tested,** besides what's named above: that allowed changes succeed, that students see no ruling or join before the last, which words are look-alikes, that words which sound alike get the same rhyme warning, that no name reorders what's beside it, which results are the latest, closing on time, the rest of accounts, and everything on the page. The tests include races, lost replies, crashes and strangers. src/model.tests compares the server with a plain model over generated terms. test/big_class.py plays 80 rounds with 30 students against the built server, checks the standings and a full list's notes with its own sums, and saves 900 joins at once.

## The code

- src/ is the server. Start with state.stet for the data, rules.stet for how it may change, and access.stet for who may see and do what. scoring.stet and rhyme_book.stet are plain functions, and earlier_uses.stet counts for the notes. facts.stet, results_claims.stet and secrecy.stet are only for the proofs.
- share/ has what the page needs too: what a word is, how a typed one is read, whether it rhymes, which words look alike, what leaning is, and how a name is shown.
- site/ is the page, which starts in site/src/app.stet. It's in English.
- After changing a saved type, run `stet accept`, and commit what it writes. An earlier release won't start on rows that use a field or a table it lacks, such as the joins, so take a backup before deploying one.

The page uses Stet's look, data tables, dialogs, combobox, tabs, menus, toasts and icons. It leaves out MultiSelect for a student's list, since that reports the whole choice at once, and here each word is saved or refused by itself and carries its own hints. The ruling sheet is a list of buttons and not a data table, so that no sort, search or page can hide a word that's waiting.

## Putting it online
Stet's pages are experimental.

For a hosting service, run `stet release --verify --target x86_64-linux-gnu` and then `stet deploy docker`, which adds a Dockerfile and out/backup. Ship everything in out/, and give it these settings. `stet doc DEPLOY BACKUPS` has the rest.
- HOST=0.0.0.0 serves other machines, and PORT is 8080 by default. HOSTS lists the names that people call it by, separated by commas, such as notes.example.com or a router's nas.lan or nas.fritz.box. The server refuses any other, apart from an address or a local name such as localhost.
- STET_BEHIND_PROXY=https says that a proxy in front of it handles TLS. With no proxy, as on a local network, set it to `none`. Passwords and cookies then travel unencrypted.
- DATA is the folder that it saves in, which has to be on a disk that lasts. After the first start, set DATA_THERE=1, so that it won't start empty if that disk is missing. Back it up with `out/backup --from FOLDER --to NEW_FOLDER`, and never with cp.
- ADMIN_EMAIL and ADMIN_PASSWORD add an admin. Use an address that's yours, since its mail can reset the password. If no admin can sign in, a new address adds another.
- SMTP is the mail relay's HOST:PORT, and SMTP_LOGIN is user:password@HOST if it needs a login. MAIL_FROM is the sender's address, and SITE_URL is where a mail's links lead.
