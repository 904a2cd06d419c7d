# Reviews

## 2027-01-09, at 7ac2fb4
I ran the built server, and called it directly and through the page in Chromium. I found three bugs.

### Bugs, worst first

**1. An open picture editor overwrites a newer picture, with no warning.**
- Input: a teacher has an unplayed copy of "Where is the cat?" open on two devices. On the first, she opens the editor for picture 1, a box and a cat, and changes nothing yet. On the second, she adds a tree and a sun to that picture, and saves the set. Back on the first, she adds a dog, and presses Done and Save set.
- Right answer: the tree and the sun are kept, or she's asked which picture to keep. That's saved work, which the first device never showed her. If she adds the dog *before* the other save, she is asked: "This changed while you were editing".
- What it did: the editor went on showing the box and the cat, and the save went through. The picture is now a box, a cat and a dog, and the tree and the sun are gone.

**2. With names in Arabic script, Mix-ups shows the wrong pairs.**
- Input: the pupils are علي (Ali), سارة (Sara), عمر (Omar) and ليلى (Layla). Ali signs to Sara, Omar signs to Layla, and both watchers take "on" for "in". The teacher opens Mix-ups.
- Right answer: the line under that mix-up reads Ali to Sara, Omar to Layla. Those are the pairs that played, and the server sends them correctly.
- What it did: from left to right it reads Ali to **Omar**, **Sara** to Layla. Neither pair played, and two pupils have the wrong role. In Sara's report, "Ali 0 of 1" also comes out as "0 Ali of 1".

**3. Some invisible characters get two identical names or messages accepted.**
- Input: a class has Ann. A second pupil joins as "Ann" followed by U+200D, and a third with U+200C after the "A". The teacher saves a set of "cat on box", and "cat on box" followed by U+200D. All of it was entered in the page's own forms.
- Right answer: each is refused. NOTES.md says that words and names count as the same "whatever their case, spacing or invisible characters". These two can change an emoji, but here they change nothing that shows.
- What it did: it accepted them all. The planner shows three pupils called Ann, with two of them as a pair, and the set has two cards that look exactly alike. A watcher would have to guess between those, and a wrong guess is a miss.

### For the owner to decide
README.md or NOTES.md names each of these gaps. I tried them, and they could hurt someone.
- **A teacher can keep a pupil's account.** A teacher made a reset code, used it herself, and removed the pupil. With the password that she chose, the account then joined another teacher's class, and she could read its results there. The pupil would find that their own password had stopped working, but with no class they can't get a code. Should it be harder, or leave a trace?
- **Guessing can pass a check with a small set.** In 600 checks each, a watcher who only guessed was clear 118 times with a set of two, 91 with three and 20 with four. A clear check lifts their flag, and the form gives no warning. Should a check need four messages?
- **A check with a set of two still repeats messages,** as 564 of those 600 did, though the ticket says that none should. That's the open question in NOTES.md. Needing four messages would settle it too.
- **A pupil can work out that a classmate's check was shaky.** Ann was flagged after misses with Ben and Cy. Her flag stayed after Ben's clear check, and lifted as soon as Cy's shaky one finished. She had played nothing in between, so if she saw who was with the teacher, she knows. Should a pupil's own flag wait until their next turn to lift?
- **Unsaved pictures are lost when their set is played.** A teacher changed a picture and left without saving, and a round was then started with that set. The set's screen says "You typed this earlier", but offers only Discard, and a copy has the old picture. Should the copy take the unsaved changes?
- **Two pictures that look exactly alike are accepted,** with the words hidden, if the same things are listed in another order. Pupils can then be flagged for misses that they couldn't avoid.

### What I tried that held
- Forty random classes of 3 to 11, for up to 40 rounds each, with absences, removals, rejoining, ended turns, checks and 13 crashes. Every total, flag, "Confirmed" and miss set aside agreed with a model that I wrote from NOTES.md. Every suggested round was accepted, and repeated a partner only where no other pairing existed.
- The draws in 1,800 checks were even, and never the same twice running with three or four messages. The check form opened with the right set, also on a slow network, and kept the teacher's choice.
- A visitor, a classmate and another teacher each made 20 calls that weren't theirs, and all were refused. So were re-inviting a teacher who had accepted, and taking over an account by ADMIN_EMAIL.
- Twelve answers to one turn at once, eight draws at once, 70 pupils joining one class at once, 3,000 wrong codes, and two admins demoting each other.
- Answering offline, drawing while the server was down, double clicks, Back after signing out, nine tabs, and a set's draft through a reload and a sign-out.
- A class of 60 with the largest set. After 9,000 turns and 150 checks, the teacher's results each came in about 20 ms or less.
- A second server on the same data was refused. With the data file cut in half, the server started with the earlier rounds, and warned in its log.

On a phone, a name of 40 letters with no space makes the teacher's screens scroll sideways. I don't count that as a bug.

### What's called proved
In a scratch copy I planted three slips, in helpers that the rules share with the code, and all 107 claims were still proved. They let a check be started for another class's pupil, made a check's signer its watcher too, and let a pupil be checked while they still had a turn to watch. That last one also passed all 202 tests of `stet test`, so it needs a test. The committed program gets all three right, and README.md now says that they aren't proved.

## 2027-01-09, a second review, at 549d398
I looked where the review above didn't, again on the built server and in Chromium. I found one more bug. No code has changed since that review, so its three are still open.

### Bug

**1. One message's words, changed on another device, cost a teacher all of her unsaved pictures.**
- Input: a teacher opens an unplayed copy of "Where is the cat?". She adds a dog to picture 1 and a tree to picture 2, adds a fifth message, "Sun", with a picture, and goes to Classes without saving. On a second device she changes just the words of message 1, and saves the set. Then she opens the set again on the first.
- Right answer: her three pictures and the fifth message are back, beside the new words. NOTES.md says that unsaved changes are kept "until they save or cancel", and its only exception is a set that has been locked. This one hasn't, and the two devices changed different things. If she stays in the editor and saves, both devices' changes are kept.
- What it did: the editor had four messages, with the old pictures. It said "These couldn't be put back: Message 5, Sun", with no word of the pictures, and offered only Discard. If she had changed only pictures, it said "You typed this earlier, and it hasn't been saved", just as it does when they are put back. The same happens if she reloads in place of leaving, or if the second device removes message 1. The only way that I found to get the work back was to save message 1's old words again.

### For the owner to decide
README.md or NOTES.md names each of these rules or gaps. I tried them, and they could hurt someone.
- **Old shaky checks can keep a struggling pupil from ever being flagged.** In a class of four, Ben and Cy each had one shaky watching check. In the next 30 rounds they understood everyone but Ann, whose signing landed 0 of 30 with three partners. She wasn't flagged, since every miss with those two is set aside until they're checked again. Should a shaky check stop counting after a while?
- **One child with a new account counts as two partners.** Ben missed Ann's signing, left the class, and signed up afresh, as a pupil with no class and a lost password has to. He missed it again, and Ann was flagged for "2 different partners", though she had only ever played with him. Should a teacher be able to say that two accounts are one pupil?
- **One pupil can stop a whole school joining or resetting passwords.** After 600 wrong codes from one address, a right class code and a right reset code from there were both refused. The reset code worked seven seconds later, so it takes a script that keeps guessing.
- **A password that a teacher set in an earlier release still opens the account,** even after she has removed the pupil. Nothing asks the pupil to change it. Should those pupils be made to?
- **A pupil can take a classmate's name by using another alphabet.** "Ann" with a Cyrillic А joined a class that had Ann, and partners find each other by name.

### What I tried that held
- Upgrading from four earlier releases, with a round open and a message drawn, and in the latest a check too. Totals, flags, mix-ups and secrets stayed the same, and a watcher's old tab could still answer. A set's draft survived from the three releases that keep drafts.
- 25 pupils, each in a browser of their own, playing three rounds by touch, with the server killed during the second. Every outcome and total was right.
- Behind a proxy, 180 pupils joining from one address, and 60 each mistyping a password. On plain http with a local name, signing in, joining and starting a round.
- Two devices adding messages past eight, removing them all, changing one picture, and removing a message that the other had changed. Each save was stopped with a reason. Two new sets in two tabs stayed apart, except on plain http, where the second tab takes over the first one's draft.
- A session that ends under each of four open dialogs, flags that change order under an open check form, and deleting a class or a set that's open elsewhere.
- Invitations in another case, withdrawn, disabled or expired, and a mailed link after a change of password. Ids and codes that were empty, 9,000 characters long or not valid text, and 19 odd names. Nothing panicked.

I couldn't try out/backup, since `stet deploy docker` needs a tool that wasn't installed.

I don't count these as bugs: a second finger on the picture editor drags whatever it lands on, Émile comes after Zoe on the Pupils tab, and a name of just U+3164, which is a blank, is accepted.
