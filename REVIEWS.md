# Reviews

## 2027-01-09, of 73b9b50

Two small bugs, both in advice. I found no wrong score or note count, no lost word and no leak of an open list.

**Tried,** against the built server, and in Chromium:
- Odd words: capitals, split accents, curly apostrophes, Cyrillic and invisible letters, 40 and 41 letters, and "constructor". The ticket's first two cases. Closing times in the past, in 9999 and at a change of the clocks.
- A visitor, a stranger, an admin and a classmate on twelve calls. Invitations, demotion, disabling, handovers, removal with the page open, and Back after signing out. The teacher's page got no bytes as a started list grew.
- A repeated call, a double click, eight words racing for three places, a kill during saves, a restart across a closing time, and typing on with round trips of up to 3 seconds.
- Ruling in two tabs, with chained joins, typed main spellings and partial saves.
- 30 students with 160 full rounds, 20 open pages and a sheet of 900 words. No call or press that I timed took over a quarter of a second.
- A window 360 pixels wide. Only a round's results scrolled sideways, with a 100-letter name that had no spaces.

### Bugs
1. **The rhyme book offers words that don't rhyme in place of a leaned-on word.**
   - Input: in three -otza rounds Ane writes bihotza, and Ben izotza, hotza and arrotza. All are accepted, and her book says "Try instead: arrotza, hotza, izotza". Then in an -ari round Ane writes bihotza and gari, and Ben kantari and dantzari. The teacher rules that bihotza doesn't rhyme, and accepts the rest.
   - Right answer: the book still offers the -otza words, since only a word that rhymes with bihotza can take its place in a verse.
   - What it did: bihotza's card says "Used in 4 of the last 4 rounds where it fitted. Try instead: kantari, dantzari". Neither rhymes with it, the three that do have gone from the card, and it fitted in only three rounds.
2. **The rhyme warning doesn't always ignore accents or follow the sound families.**
   - Input: in a -za round, add hotza, hotsa and hotzá. In a -ra round, add lurra and lurrá.
   - Right answer: a round's words here all get the warning, or none does. NOTES.md says that it ignores accents, and that ts and tz are one family.
   - What it did: hotza and lurra have no warning, but hotsa, hotzá and lurrá say "May not rhyme". In a -sa round it warns of hotza and not of hotsa. An -otza round is right.

### For the owner to decide
Most of these look deliberate. I saw each happen, and each could hurt someone.
1. **Notes let a student work out their points before the rulings.** Ane has elurra and lurra in a closed round with three lists and no rulings. She adds both in the next round, where the notes count 2 and 0, so they're worth 0 and 2 if accepted. She can try any other word too, and with one classmate that shows who wrote it. This is NOTES.md's second open question.
2. **A second account raises its owner's score.** Anyone with the class code can join again under another address and hand in junk. With a third list that held only a refused "zzz", Ane's two words and Ben's one scored 4 and 2, and not 2 and 1. Removing the account after closing doesn't undo that.
3. **An admin can take any class for themselves.** The admin handed Maite's class to themselves and read its ruling sheet. It just vanished from Maite's classes.
4. **A demoted teacher gets their classes back with no handover,** if they're made a teacher again. NOTES.md says that those classes wait for one. Meanwhile the class still gives the demoted teacher as its own.
5. **A round where a word didn't fit can make it leaned on.** Two uses of bihotza for -otza and one for -ari, refused as not rhyming, give "Used in 3 of the last 3 rounds where it fitted". README.md and a test count such a use, but NOTES.md and the page say only "where it fitted".
6. **Every teacher sees every account's email address,** including those of students whom they don't teach.
7. **Unsaved marks stay in the browser after a sign-out,** with their words, so a student on a shared computer could read them before the results.

## 2027-01-09, a second review, of 9569b50

Three more small bugs. I found no wrong score or note count, no lost word and no leak of an open list. The program hasn't changed since the review above, so its two bugs still stand.

**Tried,** where that review didn't look, against the built server and in Chromium:
- 75 random rounds in two classes, finished out of order, with joins and refusals. After each step, the standings, the notes, the leaning warnings, and the books' counts and words to learn agreed with a model of my own.
- An upgrade from a release that had no joins, with a scored, a half-ruled and an open round, and a page left open. Going back to that release was refused.
- Each data file cut short, changed or removed, and two servers on one folder. The server either kept the latest word or refused to start.
- Inviting or signing up with an address that's in use or invited, a reset link used twice, ADMIN_EMAIL naming a student or a disabled admin, and two admins demoting each other at once.
- Sorting and searching the results, the picker by keyboard, Back with a question open, two tabs changing one round, and a browser whose storage is full. A session that ends during marking, and a half-typed word at a sign-out or at closing.
- Odd names, the book's print layout, and phones held sideways.
- A round of 150 students and 4,500 words. The sheet opened in under 3 seconds, and saved in about 2.

### Bugs
1. **The rhyme book tells a student to try the very spelling that they lean on.**
   - Input: in three -otza rounds Ane writes biotza and Ben bihotza, and the teacher joins biotza to an accepted bihotza. In a fourth, Ane writes izotza and Ben biotza, and both are accepted. Ane opens her book, and then adds biotza in a fifth round.
   - Right answer: biotza isn't offered in place of bihotza. It's what she wrote in all three of the uses that the card counts. A join holds for its round alone, but NOTES.md has her list warn her of this spelling, so the book shouldn't recommend it.
   - What it did: bihotza's card says "Try instead: biotza", and biotza is under "To learn from classmates". When she takes that advice, her list says "You lean on this".
2. **"None" doesn't clear a closing time that's partly typed.**
   - Input: in "New round", fill in the ending and the theme, and type a closing date with no time. Press "Open the round", which is rightly refused. Press "None", and then "Open the round" again.
   - Right answer: the field is emptied, and the round opens with no closing time.
   - What it did: the date stays, and the form again says "The field is incomplete or has an invalid date". "Change the round" does the same once part of a saved time is erased. Pressing "In a day" and then "None" gets past it.
3. **One student's name can garble their classmates' names in the results.**
   - Input: a student signs up as "Aitor" followed by the invisible U+202E, which reverses the text after it. He, Ane and Ben all write bihotza, and it's accepted.
   - Right answer: "Found by" reads "Aitor, Ane, Ben", or the name is refused. A student chooses only how their own name is shown.
   - What it did: Ane's results read "AitorneB ,enA ,". His name looks ordinary in the standings.

### For the owner to decide
1. **Removing a student by mistake loses their open lists for good.** After "Let back in", Unai's two words were gone, and his page said "0 of 10" with no reason. The teacher is warned first, and NOTES.md gives the rule.
2. **Disabling an account doesn't take it out of an open round.** An admin disabled Ben, whose list held only zzz. He still took part, and so Ane's word earned 1 and not 0. The teacher has to remove him too, before closing.
3. **A word that was refused once can be missing from a book, even after it's accepted.** Ane's arrotza was off theme, and Ben's was accepted in her next round. It's neither among her words nor among those to learn.
4. **A book that's printed during a search has only the matching words,** and doesn't say so. With "izo" in the box, the print layout says "Accepted words 3" and lists one.
5. **The ruling sheet is cramped on a small phone that's held sideways.** At 667 by 320 the bars leave room for one word, and "First unmarked" shows its buttons with the word itself half under the header.
