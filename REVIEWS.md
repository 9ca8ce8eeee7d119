# Reviews

## 2027-01-09, of 73b9b50

Two small bugs, both in advice. I found no wrong score or note count, no lost word and no leak of an open list.

**Tried,** against the built server, and in Chromium:
- Odd words: capitals, split accents, curly apostrophes, Cyrillic and invisible letters, 40 and 41 letters, and "constructor". The ticket's first two cases. Closing times in the past, in 9999 and at a change of the clocks.
- A visitor, a stranger, an admin and a classmate on twelve calls. Invitations, demotion, disabling, handovers, removal with the page open, and Back after signing out. The teacher's page got no bytes as a started list grew.
- A repeated call, a double click, eight words racing for three places, a kill during saves, a restart across a closing time, and typing on with round trips of up to 3 seconds.
- Ruling in two tabs, with chained joins, typed main spellings and partial saves.
- 30 students with 160 full rounds, 20 open pages and a sheet of 900 words. No call or press that I timed took over a quarter of a second.
- A window 360 pixels wide. Only a round's results scrolled sideways, with a 100-letter name that had no spaces.

### Bugs
1. **The rhyme book offers words that don't rhyme in place of a leaned-on word.**
   - Input: in three -otza rounds Ane writes bihotza, and Ben izotza, hotza and arrotza. All are accepted, and her book says "Try instead: arrotza, hotza, izotza". Then in an -ari round Ane writes bihotza and gari, and Ben kantari and dantzari. The teacher rules that bihotza doesn't rhyme, and accepts the rest.
   - Right answer: the book still offers the -otza words, since only a word that rhymes with bihotza can take its place in a verse.
   - What it did: bihotza's card says "Used in 4 of the last 4 rounds where it fitted. Try instead: kantari, dantzari". Neither rhymes with it, the three that do have gone from the card, and it fitted in only three rounds.
2. **The rhyme warning doesn't always ignore accents or follow the sound families.**
   - Input: in a -za round, add hotza, hotsa and hotzá. In a -ra round, add lurra and lurrá.
   - Right answer: a round's words here all get the warning, or none does. NOTES.md says that it ignores accents, and that ts and tz are one family.
   - What it did: hotza and lurra have no warning, but hotsa, hotzá and lurrá say "May not rhyme". In a -sa round it warns of hotza and not of hotsa. An -otza round is right.

### For the owner to decide
Most of these look deliberate. I saw each happen, and each could hurt someone.
1. **Notes let a student work out their points before the rulings.** Ane has elurra and lurra in a closed round with three lists and no rulings. She adds both in the next round, where the notes count 2 and 0, so they're worth 0 and 2 if accepted. She can try any other word too, and with one classmate that shows who wrote it. This is NOTES.md's second open question.
2. **A second account raises its owner's score.** Anyone with the class code can join again under another address and hand in junk. With a third list that held only a refused "zzz", Ane's two words and Ben's one scored 4 and 2, and not 2 and 1. Removing the account after closing doesn't undo that.
3. **An admin can take any class for themselves.** The admin handed Maite's class to themselves and read its ruling sheet. It just vanished from Maite's classes.
4. **A demoted teacher gets their classes back with no handover,** if they're made a teacher again. NOTES.md says that those classes wait for one. Meanwhile the class still gives the demoted teacher as its own.
5. **A round where a word didn't fit can make it leaned on.** Two uses of bihotza for -otza and one for -ari, refused as not rhyming, give "Used in 3 of the last 3 rounds where it fitted". README.md and a test count such a use, but NOTES.md and the page say only "where it fitted".
6. **Every teacher sees every account's email address,** including those of students whom they don't teach.
7. **Unsaved marks stay in the browser after a sign-out,** with their words, so a student on a shared computer could read them before the results.
