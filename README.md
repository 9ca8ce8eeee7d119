# Rhymes Nobody Else Found

A web app for classes in Basque improvised verse. The teacher sets an ending and a theme, and each student writes a secret list of rhymes. After closing, the teacher rules on each distinct word, and an accepted one earns a point for every participating classmate who missed it. Each student gets a rhyme book, with their words by ending, the ones that they lean on, and the ones to learn from classmates. NOTES.md has the rules, and our questions about the brief.

## Starting it

    ADMIN_EMAIL=you@example.com ADMIN_PASSWORD=a-long-password stet run --watch

Open http://127.0.0.1:8081, sign in as that admin, start a class, and give its code to your students. They make their own accounts, with a code that's mailed to them, which `stet run` prints instead. An admin can teach, and makes other teachers on the People screen. Admins can demote or disable each other, and can hand any class to any teacher, including themselves.

`stet prove` checks the proofs, and `stet test --scripts` runs the tests, which need Node 22.15 or later, Python 3 and Chromium.

## What's proved and what's tested

Proved for every change that the server can save (src/state.stet, src/rules.stet):
- Only its student writes a list, and only while they're in the class and the round is open. The one exception is that the teacher discards the open list of a student whom they remove.
- No list is saved with more words than its round allows, and the ending and the limit don't change once a list is started.
- A closed round never opens again, and its lists never change.
- Only the class's teacher rules, only after closing, and a ruling never changes.
- Only its teacher changes a class, sets its rounds, closes one early, or removes a student. Only an admin hands a class over. Nobody is put in a class that they never joined. That joining takes the right code is only tested.

Proved of single functions:
- Given a round's lists and rulings, there are no scores until every word has a ruling. Each accepted word then earns exactly one point for each list that lacks it, and any other earns none. Fetching those lists and rulings, adding up the points and placing the students are only tested.
- Apart from the rules, just two functions can look inside a saved list. One reads only the caller's own, and the other gives nothing while the round is open. That no reply gives a list away in some other way is only tested, by comparing what others are sent when the words differ.
- A word isn't called leaned on unless it's in at least three of the rounds that are looked at. The rest of the rhyme book is only tested.

Checked on every save: a list has no word twice, a word has no capitals, and a round isn't marked as scored while a word has no ruling.

Only tested: that allowed actions succeed, turning what's typed into lower case, the rhyme hints, who may read what, closing on time, and everything on the page. The tests include races, lost replies, crashes and strangers. test/big_class.py plays 80 rounds with 30 students against the built server, and checks the standings with its own sums.

## The code

- src/ is the server. Start with state.stet for the data, rules.stet for how it may change, and access.stet for who may see and do what. scoring.stet and rhyme_book.stet are plain functions.
- share/ has what the page needs too: what a word is, whether it rhymes, and what leaning is.
- site/ is the page, which starts in site/src/app.stet. It's in English.
- After changing a saved type, run `stet accept`, and commit what it writes.

The page uses Stet's look, data tables, dialogs, tabs, menus, toasts and icons. It leaves out MultiSelect for a student's list, since that reports the whole choice at once, and here each word is saved or refused by itself and carries its own hints. The ruling sheet is a list of buttons and not a data table, so that no sort, search or page can hide a word that's waiting.

## Putting it online
Stet's pages are experimental.

For a hosting service, run `stet release --verify --target x86_64-linux-gnu` and then `stet deploy docker`, which adds a Dockerfile and out/backup. Ship everything in out/, and give it these settings. `stet doc DEPLOY BACKUPS` has the rest.
- HOST=0.0.0.0 serves other machines, and PORT is 8080 by default. HOSTS lists the names that people call it by, separated by commas, such as notes.example.com or a router's nas.lan or nas.fritz.box. The server refuses any other, apart from an address or a local name such as localhost.
- STET_BEHIND_PROXY=https says that a proxy in front of it handles TLS. With no proxy, as on a local network, set it to `none`. Passwords and cookies then travel unencrypted.
- DATA is the folder that it saves in, which has to be on a disk that lasts. After the first start, set DATA_THERE=1, so that it won't start empty if that disk is missing. Back it up with `out/backup --from FOLDER --to NEW_FOLDER`, and never with cp.
- ADMIN_EMAIL and ADMIN_PASSWORD add an admin. Use an address that's yours, since its mail can reset the password. If no admin can sign in, a new address adds another.
- SMTP is the mail relay's HOST:PORT, and SMTP_LOGIN is user:password@HOST if it needs a login. MAIL_FROM is the sender's address, and SITE_URL is where a mail's links lead.
