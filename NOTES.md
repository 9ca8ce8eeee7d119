# Notes

## Rules that must always hold
Who may see and do what:
- A visitor can only sign in, make an account or reset a password. A new account is a student's.
- Only an admin makes someone a teacher, or disables or enables an account. Not even my own teacher can disable mine.
- Only an admin hands a class over, and only to someone who has never studied in it and can sign in and teach it at that time: a teacher or an admin who isn't disabled, and has no invitation still to accept. Being an admin doesn't open a class, unless they hand it to themselves.
- Only a teacher can start a class. Only the class's own teacher can change it, remove a student from it, set or close its rounds, and rule on its words.
- A student joins a class themselves, with its code. One who is removed has no list left in its open rounds, and can't come back until the teacher lets them.
- Nobody outside a class sees its rounds, its students or its scores.
- A student's rhyme book is their own. Their teacher sees only the part that comes from that teacher's class.
- No name, of a person or a class, reverses or reorders what's beside it on any screen. A name may be in any script, and is saved as it was typed. It's shown in its own script's direction, without the invisible characters that set the direction of what follows them, such as U+202E.

Lists:
- Nobody else, not even the teacher, sees my words until the round closes.
- Only I can write my list, and only while I'm in the class and the round is open.
- My list never has more words than the round allows, and a word counts once for me, whatever its capitals.
- My words are judged by the terms that I wrote them for: the ending, the theme and the limit. While anyone has a word on their list, a change to those is refused whole, even to mend a typo, and only the closing time can change. If they change while my word is on its way, or my page is out of date, the word is refused and I'm told why.
- A round is closed from the moment that its closing time passes. A closed round never opens again, and its lists never change.

Rulings and scores:
- The teacher rules only after closing, and once on each distinct word that was handed in, by accepting it, refusing it or joining it to a main spelling. That ruling holds for everyone who found the word, and is final once it's saved.
- A join is made only by the teacher, and holds for its round alone. It leads straight to a main spelling that's accepted or refused in that round, and a save that would leave one without is refused whole. A word that nobody handed in has a ruling only as such a main spelling.
- No scores appear until every handed-in spelling has a ruling. The points and places are then just what they'd be if everyone had written the main spellings, each once.
- Anyone with a word on their list at closing takes part, even if all of their words are refused. An accepted word earns one point for every participating classmate who missed it. Any other word earns nothing, and costs nothing.

Advice:
- The note beside a word on my list, as in "3 classmates have used this", counts just the classmates who wrote it in the class's closed rounds that were set before this one. It never counts me, anyone twice, another class or an open list, and it names nobody.
  - Removed classmates count, and so do refused words, and rounds with any ending or theme, whether or not I took part.
  - A round that's waiting for rulings counts by its spellings as they were written. Once it's scored, those that were joined in it are one word, whichever of them I write now.
  - The note isn't there if nobody did, and goes when my round is scored.
- My book never offers, or lists to learn, a spelling that I wrote in its rounds, or a main spelling that one was joined to. A teacher's view goes by their class's rounds alone, so it may list a word that I wrote in another class.
- In place of a word that I lean on, my book offers only words that were accepted for an ending that it rhymed with. Its card takes that ending, and its red letters, from the latest round where my use of it rhymed: where it was accepted, or where its main spelling gets no rhyme warning and wasn't ruled "Doesn't rhyme". With no such round, the card has no red letters and offers nothing.
- The rhyme warning never refuses a word, and treats words of one sound alike. A word gets none if it's spelled with the ending, or differs from such a word only by h, accents, hyphens, apostrophes or sounds of one family. The families are b/d/g/r, p/t/k, m/n, s/z/x and ts/tz/tx, and rr is in none. So hotsa passes for -za, as hotza does, but poza is warned of for -tza, and harri for -ari.

## Other rules that a user would notice
Accounts and classes:
- Every teacher can see the site's names and email addresses, invite students and withdraw those invitations.
- People choose their own names, and two may have the same one. So a teacher is shown a student's email address before removing them, and an admin chooses a class's new teacher by name and address.
- A teacher who is made a student loses their classes. If they're made a teacher again, they get back those that weren't handed over.
- A class can be renamed, and its code replaced, but it can't be deleted.
- A removed student's closed rounds still count, and they keep all that those gave their rhyme book, including classmates' words.

Rounds and lists:
- A round allows from 1 to 30 words, as the teacher chooses. It can be deleted only while it's open and nobody has a word on their list.
- "None" empties a round's closing time, even one that's partly typed, and no other field.
- A word has up to 40 Latin letters, with single hyphens or apostrophes inside it. Look-alike and invisible characters are refused, since they'd make a common word seem rare.
- A word is saved in lower case, so Bilbo shows as bilbo. Any other difference makes a different spelling, so kantari, kan-tari and kántari take three places on a list, and each needs a ruling.
- Commas and spaces separate words, so several can be added at once. If they don't all fit, none is added.
- The teacher sees who has started, but not how many words they have. A round with one list therefore shows who wrote it.

Ruling:
- For "Same as", the teacher picks a main spelling from the sheet or types one. A typed one is a single word, read as a student's is. It's on the sheet for as long as a word is joined to it, and can be accepted or refused but not joined.
- Handed-in words that differ only by h, accents, hyphens or apostrophes are look-alikes, and ñ isn't n. A waiting word names its first six, and the rest on a press. One press marks it as the same as one of them, or as that one's main spelling if its own join has been saved.
- "Accept the rest" marks the unmarked words that are spelled with the ending and have no look-alike. "First unmarked" goes to the first word that's left.
- Marks that haven't been saved are kept on that device alone, even through a sign-out. No other account's page shows them, but someone who inspects that browser's storage could read them.

Results:
- A round that closes with no lists counts as scored at once.
- Once a round is scored, the whole class sees who found each word. A main spelling has one row, with those joined to it in alphabetical order.
- The first screen has the rounds that are under way, and from each class the one that was scored last.

Rhyme books:
- A book is made from the scored rounds that its owner took part in, and reads each round's words by their main spellings. Two spellings in one round are one use.
- A student leans on a word if they used it at 3 or more of its last 5 chances. A chance is a scored round that they took part in, where the word gets no rhyme warning or they used it anyway. Rounds go in the order that they were set, and a use counts even if the word was refused.
- A student's list warns them of a word that they lean on, and of a spelling that they wrote in a scored round where it was joined to such a word.
