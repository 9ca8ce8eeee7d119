# Notes

## Rules that must always hold
Who may see and do what:
- A visitor can only sign in, make an account or reset a password. A new account is a student's.
- Nobody but an admin can disable or enable my account, not even my own teacher.
- An admin makes someone a teacher, and can hand a class to another teacher who has never studied in it. Being an admin doesn't open a class, unless they hand it to themselves, which takes no second admin.
- A class is only ever handed to someone who can sign in and teach it at that time: a teacher or an admin who isn't disabled, and who has accepted their invitation or needed none.
- Only a teacher can start a class. Only the class's own teacher can change it, remove a student from it, set or close its rounds, and rule on its words.
- A student joins a class themselves, with its code. One who was removed can't come back until the teacher lets them.
- Nobody outside a class sees its rounds, its students or its scores.
- A student's rhyme book is their own. Their teacher sees only the part that comes from that teacher's class.
- No name, of a person or a class, reverses or reorders what's beside it on any screen.

Lists:
- Nobody else, not even the teacher, sees my words until the round closes.
- Only I can write my list, and only while I'm in the class, the round is open and its closing time hasn't passed.
- My list never has more words than the round allows.
- A word counts once for me, whatever its capitals.
- My words are judged by the ending, the theme and the limit that I wrote them for. None of those changes while anyone has a word on their list, even to mend a typo.
- A closed round never opens again, and its lists never change. A round is closed from the moment that its closing time passes.
- A removed student has no list left in the class's open rounds.
- The note of how many classmates have used a word never changes what's on a list or what a word scores.
- That note never counts me, a classmate twice, anything from another class, or a list in a round that's still open.

Rulings and scores:
- The teacher rules only after closing, and once on each distinct word that was handed in. That ruling holds for everyone who found the word, and is final once it's saved.
- A ruling accepts a word, refuses it, or joins it to a main spelling for that round alone. Only the teacher joins words, and the app never does so by itself.
- Every joined spelling leads straight to a main spelling that's accepted or refused in the same round, and that never changes.
- A word that nobody handed in has a ruling only as the main spelling of one that somebody did.
- No scores appear until every handed-in spelling has a ruling.
- A round's points and places are just what they'd be if everyone had written the main spellings, each once.
- Anyone with a word on their list at closing takes part, even if it's junk or all of their words are refused. The teacher can remove an intruder before closing.
- An accepted word earns one point for every participating classmate who missed it. Any other word earns nothing, and costs nothing.

Advice:
- My book never recommends a spelling that I wrote in its rounds, joined or not. It offers in place of a word only those accepted for an ending that it rhymed with.
- Words that differ only by h, accents or sounds of one family all get the rhyme warning, or none does.

## Other rules that a user would notice
- There's no "hand in" button. Each word is saved as it's added, and the list counts as it stands at closing.
- A word is saved in lower case, so Bilbo shows as bilbo. Any other difference in spelling makes a different word, unless the teacher joins them. So kantari, kan-tari and kántari each need a ruling, and take three places on a list, which stays as it was written.
- A word has up to 40 Latin letters, with single hyphens or apostrophes inside it. Look-alike and invisible characters are refused, since they'd make a common word seem rare.
- Commas and spaces separate words, so several can be added at once. If they don't all fit, none is added.
- A round allows from 1 to 30 words, as the teacher chooses.
- The app warns of a word that doesn't seem to rhyme, but takes it, since the teacher decides. A word that's spelled with the ending gets no warning, and neither does one that differs from such a word only by h, accents, hyphens, apostrophes or sounds of one family. The families are b/d/g/r, p/t/k, m/n, s/z/x and ts/tz/tx, and rr is in none. So hotsa passes for -za, as hotza does, but poza is warned of for -tza, and harri for -ari.
- The teacher sees who has started, but not how many words they have. A round with one list therefore shows who wrote it.
- The teacher rules without seeing who wrote a word or how many did. Students see no ruling or join until the last one is saved.
- "Same as" joins a word to a main spelling, which the teacher picks from the sheet or types. A typed one is a single word, read as a student's is. It's on the sheet for as long as a word is joined to it, and can be accepted or refused but not joined.
- A save is refused whole if a main spelling isn't accepted or refused, in that save or an earlier one.
- Handed-in words that differ only by h, accents, hyphens or apostrophes are look-alikes, and ñ isn't n. A typed main spelling has none, since nobody handed it in.
- A waiting word names its look-alikes, and one press marks it as the same as one of them. If that one's own join has been saved, the press goes to its main spelling. A word with more than six shows the rest on a press.
- "Accept the rest" marks the unmarked words that are spelled with the ending and have no look-alike. "First unmarked" goes to the first word that's left.
- Words that the teacher has marked and not yet saved are kept on that device alone, even through a sign-out. No other account's page shows them, but someone who inspects that browser's storage could read them.
- A round that closes with no lists counts as scored at once.
- Once a round is scored, the whole class sees who found each word. A main spelling and those joined to it are one word, with one row that has the joined spellings in alphabetical order. Whoever wrote any of them found it, once.
- The first screen has the rounds that are under way, and from each class the one that was scored last.
- A class's standings add up all of its scored rounds, and list only its present students.
- Equal scores share a place, as in 1, 1, 3.
- A change to a started round's ending, theme or limit is refused whole. Its closing time can be changed by itself, and all of it can change again once every list is empty.
- "None" empties a round's closing time, even one that's partly typed, and no other field.
- If one of those three changes while a student's word is on its way, or their page is out of date, the word is refused and they're told why.
- A round can be deleted only while it's open and nobody has a word on their list.
- A removed student's closed rounds still count, and they keep all that those gave their rhyme book, including classmates' words.
- A rhyme book is made from the scored rounds that its owner took part in, and reads each round's words by their main spellings. Two spellings in one round are one use.
- A book's offers and words to learn leave out what its owner wrote in its rounds, and the main spellings that those were joined to. A teacher's view of a book goes by that class's rounds alone, so it may list a word that the student wrote in another class.
- A student leans on a word if they used it at 3 or more of its last 5 chances. A chance is a scored round that they took part in, where the word gets no rhyme warning or they used it anyway. Rounds go in the order that they were set, and a use counts even if the word was refused.
- A leaned-on word's card takes its ending, for its red letters and its offers, from the latest round where the student's use of it rhymed. It rhymed if it was accepted, or if its main spelling gets no rhyme warning for that ending and wasn't ruled "Doesn't rhyme". With no such round, the card has no red letters and offers nothing.
- A student's list warns them of a word that they lean on, and of a spelling that they wrote in a scored round where it was joined to such a word.
- Each word on a student's list has a note of how many classmates wrote it in the class's closed rounds that were set before this one, as in "3 classmates have used this". It names nobody, isn't there if none did, and stays until the round is scored.
- A note counts classmates who have since been removed, refused words, and rounds with any ending or theme, whether or not its reader took part.
- A note doesn't count an earlier round that's still open. It does count one that's waiting for rulings, by the spellings as they were written.
- Once an earlier round is scored, a note takes the spellings that were joined in it as one word, for that round alone, whichever of them is written now.
- People choose their own names, and two may have the same one. So a teacher is shown a student's email address before removing them, and an admin chooses a class's new teacher by name and address.
- A name may be in any script, and is saved as it was typed. It's shown without the invisible characters that set the direction of what follows them, such as U+202E, and reads in its own script's direction.
- Every teacher can see the site's names and email addresses, invite students and withdraw those invitations.
- Only an admin can withdraw the invitation of someone who is disabled, since a fresh one would let them back in.
- A teacher who is made a student loses their classes, and an admin can hand those over, like any other. If they're made a teacher again, they get back the classes that weren't handed over.
- A handover leaves the class code as it is, and the new teacher can replace it.
- A class can be renamed, but not deleted.
