# Did My Signing Land

This is a classroom game for Deaf pupils and their signing teacher. One pupil sees a secret message and signs it face to face. Their partner picks what they understood from a set of similar messages, and if it's the right one, the turn has *landed*. Otherwise it's a *miss*. Then the two swap roles, and in the next round each meets someone new.

The teacher sees each pupil's signing and watching apart, and which messages get confused. It's a web app with its own server, and everyone plays on a device of their own.

## Playing a first round

You need Stet, and Node 22.15 or later. In this folder, start the server:

    ADMIN_EMAIL=you@example.com ADMIN_PASSWORD=choose-a-long-one stet run

To try it alone, use three separate browser profiles, for the teacher and two pupils. Tabs of one profile share a sign-in.

1. As the teacher, open http://127.0.0.1:8080, and sign in with that address and password.
2. Go to **Message sets**, and press **Add ready-made sets**. You can also write your own there, in words or with pictures that you arrange from stickers.
3. Go to **Classes**, type "Oak" under **New class**, and press **Add class**. The next screen shows the class code.
4. As each pupil, open the same address, and press **I'm new, and I have a class code**. Enter the code, a name, a username and a password such as "purple-cat-box", and press **Join**. Call one Ann, with the username "ann", and the other Ben, with "ben".
5. As the teacher, go to the **Lesson** tab. It has paired Ann with Ben, and chosen "Where is the cat?". Press **Start round**.
6. Ann presses **Show my message**, and signs it. Ben taps the same picture, and presses **Send my answer**. Ann reads "Your signing landed!", and both press **Next**.
7. Now Ben presses **Show my message**. Have Ann send a different picture, and both read "A mix-up".
8. As the teacher, go to the **Results** tab. Nobody is flagged, and the table has the figures below. The **Mix-ups** tab shows which picture was taken for which.

| Pupil | Signing that landed | Signing they understood |
|-|-|-|
| Ann | 1 of 1 | 0 of 1 |
| Ben | 0 of 1 | 1 of 1 |

## Flags and checks

A miss can be either partner's, so one miss says little. A *flag* tells the teacher to look at a pupil's signing, or at their watching. It's raised when their latest six turns in that role have misses with at least two different partners, and it goes when that's no longer so.

To settle whose trouble it is, the teacher presses **Check**, beside a flag or in a pupil's report. A *check* is five turns between that pupil and the teacher, in which the pupil keeps one role, while the others go on playing. If the teacher's screen is on the wall, they can sign in on a phone for it. A link at the top of every screen leads back to an open check.

A finished check can *set aside* misses, which then no longer count toward a flag. It never gives anyone a flag.
- A check is *clear* if four or five turns land. That sets aside the pupil's own earlier misses in that role, so their flag lifts.
- Otherwise it's *shaky*. The trouble is then taken to be this pupil's, so the misses that their partners have with them in that role are set aside for those partners. If the pupil is flagged in that role, the teacher sees "Confirmed". A shaky check lasts for 24 rounds.

NOTES.md says exactly which misses are set aside, and has the app's other rules.

## Looking after accounts

The first teacher is an admin, who invites any others under **Teachers**. `stet run` prints the invitations in place of mailing them. Pupils need no email address.

If a pupil forgets their password, their teacher makes them a reset code, from their menu on the **Pupils** tab. When a teacher leaves, an admin disables them under **Teachers**, and releases their pupils. From there, **Pupils with no class** lists the accounts that an admin can delete.

## What's proved, and what's only tested

What's *proved* holds for every input, and what's *only tested* has held in the cases that were tried. To confirm both after a change, run `stet prove --thorough` and then `stet test --thorough --scripts`. The tests need Chromium.

The proofs are all about the server. Most of them say what can't happen, so it's mostly left to the tests that a proper request goes through. They assume that Stet's store, sign-in and random numbers work as documented, and say nothing of a call that panics. Those about saved data cover every kind of change, including any that's added later, but rows that an earlier release saved aren't examined again.

### Turns and rounds
**Proved**
- Each turn takes one answer, which stays until its class is deleted.
- Only the signer draws a turn's message, and they can't swap it. Only the watcher answers, after that, and the answer is marked against the message that was drawn. Both messages are from the turn's own set.
- The message that the signer is sent is the saved one, and an answer is saved with the pick that the watcher sent.
- Only a class's teacher pairs up its pupils, and only with each other.
- A class plays one round at a time. Everyone in it is given one turn to sign and one to watch, in just one pair or ring of three.
- Nobody signs to the same partner as in an answered turn of the round before, unless at most four pupils are here and all of them play. A pupil who is being checked doesn't count as here.

**Only tested**
- A fair round is accepted, a pupil who is away is left out, and the suggested pairs change partners.
- A partner is repeated only if those few pupils really can't be paired another way. A round that nobody played is skipped when looking back.

### The secret message
These are about rounds and checks alike.

**Proved**
- Until a turn is answered, what the screens' queries send to anyone but its signer doesn't depend on its message. The proof goes through a hand-written list, which has every query but the admin's list of teachers.
- A refused answer gives nothing away either.
- A round's message is drawn at random from the whole set, and so is a check's first. A check's later turns leave out the message just signed, unless the set has only two, so there are always at least two to draw from. For checks, this assumes that a set's messages have different ids.
- Drawing saves the secret and marks the turn as being signed. It changes nothing else, such as the order of the watcher's options. The stored secret goes when the turn ends.
- A secret is read only for the Play screen and the check screen, to mark an answer, and to enforce the rules on saved data.

**Only tested**
- No other call gives away the secret. One test plays a scene with two chosen secrets, and compares every reply to the watcher, a classmate, the teacher and a visitor. Another does so for a check, with each of the two as signer. Nothing covers how long a reply takes.
- The watcher's options are the whole set, shuffled.
- A set whose messages share an id is refused.

### Checks
**Proved**
- Only a class's teacher starts a check, and that locks its set. Its pupil and their role never change.
- The first three points under Turns and rounds hold for a check's turns too.
- Nobody is given a turn in a round while they're being checked, and a check ends when its pupil leaves the class.
- A pupil who is found to have a turn still to play can't be checked.
- Only a check's own teacher can open its screen.

**Enforced on every change, but not proved**
- A class has one check open at most. The store refuses a second, and the proofs rely on that.

**Only tested**
- The pupil is in that class and gets the role that was chosen, and the teacher gets the other.
- A turn that the pupil still has to play is found, whether it's to sign or to watch.
- A check is refused for a pupil who is away or a set that's archived, and a proper one is accepted. Its form opens with the right set.
- The Lesson tab shows nothing of how a check is going.
- A check from an earlier release keeps a message that it drew twice running.

### Flags and results
**Proved**
- A pupil's signing or watching is flagged exactly when their latest six answered turns in that role and class have misses with two different partners, leaving out those that are set aside. So one partner alone never flags anyone.
- A pupil's totals and latest six match their saved answers, and include no turn of a check. The class's Results leave no pupil out.
- Finishing a check never gives anyone a new flag. This assumes the rule above, that nobody is given a turn in a round while they're being checked.
- If every check in the class began more than 24 rounds before a pupil's latest six turns in a role, they're flagged just as if there had been none.
- Checks change nothing in a pupil's score but its flag, and the number of partners given with that. A pupil's own report never lists their misses that are set aside, or says whether a flag is confirmed.
- A class's Results and Mix-ups are given to its teacher, and to no other. The same goes for the teacher's report on a pupil, who has to be in that class.
- The card that shows how one turn came out is only made for one of its two players.

**Only tested**
- Turns are kept in the order they were played, which is what makes six of them the latest.
- The teacher is given the right number of partners with a flag, the right reasons for misses that are set aside, and each pupil's latest result and list of checks. "Confirmed" shows and runs out when it should.
- Each card goes to the player it was made for. Mix-ups has only that class's turns, and the partners and mix-ups in a pupil's report come from their own turns alone.
- The counts of mix-ups, of each message and of each partner are right. src/mix_ups.tests compares mix-ups with a slow tally. src/lessons.tests plays drawn lessons, with checks, absences, leavers, deleted accounts and crashes, and compares the results with a plain list.

### Classes, sets and names
**Proved**
- Only its own teacher can change a class or a set, and the messages of a set that has been played never change.
- Only their teacher removes pupils or ends their turns or checks early, except an admin while that teacher is disabled.
- Deleting a class erases all of its turns and checks, and frees its pupils.
- A pupil gives their name once, and then only their own teacher or an admin can change it. A teacher's name can be changed only by themselves or an admin.

**Enforced on every change, but not proved**
- An admin can name or rename someone else only while that person has been invited and hasn't accepted, unless it's a pupil of their own. They can also erase a name along with its account.

**Only tested**
- The other calls keep teachers' classes and sets apart, and pupils out of the teachers' screens.
- Class codes work just when they should, and wrong ones are limited. A visitor with no code can't tell which usernames are taken.
- Releasing a teacher's pupils frees every one of them, and leaves no turn open.
- Names and messages that look the same or look blank are refused, and so is a pupil named "A former pupil". Those that an earlier release saved still play.

### Passwords and accounts
**Proved**
- A password can be replaced only with the old one, a mailed link or a reset code.
- Only a pupil's own teacher makes their reset code, and it ends for good when they leave the class in any way.
- A password is set by a code only if that code has the hash that was saved for that pupil. It works once, within an hour, and while their teacher isn't disabled.
- Only an admin can delete a pupil, and only one who has no class. It erases their name and leaves every turn and check alone, so nobody else's totals or flags change.

**Only tested**
- A right reset code is accepted and ends the pupil's sessions, and a newer one ends it. A wrong one doesn't match, every wrong guess gets the same refusal and is limited, and only a code's hash is saved.
- The list of pupils with no class is right. Deleting one signs them out, frees the username, takes their name out of every reply and the store's files, and leaves the counts of mix-ups and partners alone.
- Inviting a teacher again keeps their role.

### The page, and a large class
Nothing here is proved.

**Only tested**
- Every screen shows what it's sent, and sends what was pressed, through lost replies, old screens, races and crashes. That includes the picture editor's keys, and that each message fits its card. src/first_round.tests follows the example above.
- Saving a set keeps what another device has saved, or asks, and unsaved changes come back beside it. src/set_drafts.tests compares drawn changes on two devices with a plain list.
- A name, a title or a message in Arabic or Hebrew leaves the order of what's around it alone. Positions are measured in Mix-ups and a report, and elsewhere it's tested that each is isolated.
- A class of 60 can play on the built server (test/full_class.mjs). After 30,000 turns and 500 checks, its slowest results query took 50 to 70 ms.

## Limits
- Nothing stops a pupil from looking at their partner's screen.
- Partners are told apart by their accounts. A child who signs up afresh, as one with no class and a lost password has to, counts as a new partner. So misses with that one child, before and after, can get a classmate flagged.
- Wrong codes are counted for each network address, and a whole school may share one. After 600 in an hour, even a right class code or reset code is refused for everyone at that address who is signing up or resetting a password. That clears within a minute once the guessing stops.
- In turns 2 to 5 of a check the watcher can rule out the message before, so a guess lands one time in three with a set of four, and one in two with a set of three. A set of two can repeat a message, since the watcher would otherwise know it. Larger sets make better checks.
- Pupils are never told which misses are set aside. But they might guess from a flag that lifts, or whose number of partners drops, and so guess that a partner's check was shaky.
- A teacher could still use a reset code themselves, and sign in as that pupil until the password is next changed. The pupil would be signed out, and find that their own password no longer works.
- A password that a teacher set in an earlier release keeps working, so have those pupils change theirs.
- A deleted pupil's name can stay in the server's files for a day, or about two if they had just been renamed. It stays in any backup that was made before.
- Unsaved changes to a set can't be put back if they were last open in an earlier release, and another device has since changed one of the same messages. Only their words are then shown.
- If a set is open in two tabs, the unsaved changes of one that's closed may show in the other only after a reload. That happens when another device has since changed one of the same messages.
- When two devices' changes clash, Stet's own question quotes the text as it was typed. Arabic and Hebrew read properly there, but a pasted character that forces a direction, such as U+202E, turns the rest of that question around.
- Letters from different alphabets always count as different, so "Ann" with a Cyrillic А can join a class that has an Ann.
- When names or messages are compared, invisible characters are ignored everywhere but inside an emoji. There, a joiner between two emoji and the tags of a flag such as Scotland's count, so two that differ only in those are accepted, even if a device draws them alike. A selector that asks for an emoji in color never counts. Two Persian names that differ only by U+200C count as the same.
- Only identical pictures are refused in a set. Two that differ in a way that doesn't show, such as the order of things that don't overlap, are left for the teacher to notice, and pupils can be flagged for confusing them.

## Finding your way
The server is in src/, the page is in site/src/, and share/ has what both need. AGENTS.md says what to watch for when you change them.
- src/state.stet has the tables. Its parts turns.stet and saved_checks.stet change them, access.stet says who may see and do what, and rules.stet leads to the rules that every change has to pass.
- src/scoring.stet works out flags. The proofs about flags are there and in flags.stet, and those about the secret message are in secrecy.stet and main.stet.
- Most other files in src/ export what a screen calls. The tests are beside them, and share the helpers in src/helpers/.
- The stickers in site/public/things were drawn for this app.

The page uses Stet's look, data table, tabs, menus, dialogs, toasts, avatars and icons. It leaves out these parts:
- extra/sortable, since moving one pupil along a list would change every pair after them, where a swap changes two. Stickers move freely, and not in a list.
- uploads, since stickers let a teacher copy a picture and change just one thing, and keep photos of children off the server.
- extra/data_table for the pupils with no class, since that's a list of names in one order, like the lists of teachers and of a class's pupils.
- extra/data_table for a pupil's checks too, since each is a card of pictures, and they come in one order.
- combobox, since a teacher's sets fit in a plain select, and the register is quicker as boxes to tick.

## Putting it online
Stet's pages are experimental. After changing a saved type, run `stet accept`.

For a hosting service, run `stet release --verify --target x86_64-linux-gnu` and then `stet deploy docker`, which adds a Dockerfile and out/backup. Ship everything in out/, and give it these settings. `stet doc DEPLOY BACKUPS` has the rest.
- HOST=0.0.0.0 serves other machines, and PORT is 8080 by default. HOSTS lists the names that people call it by, separated by commas, such as notes.example.com or a router's nas.lan or nas.fritz.box. The server refuses any other, apart from an address or a local name such as localhost.
- STET_BEHIND_PROXY=https says that a proxy in front of it handles TLS. With no proxy, as on a local network, set it to `none`. Passwords and cookies then travel unencrypted.
- DATA is the folder that it saves in, which has to be on a disk that lasts. After the first start, set DATA_THERE=1, so that it won't start empty if that disk is missing. Back it up with `out/backup --from FOLDER --to NEW_FOLDER`, and never with cp.
- ADMIN_EMAIL and ADMIN_PASSWORD add an admin. Use an address that's yours, since its mail can reset the password. If no admin can sign in, a new address adds another.
- Mail is only for inviting teachers and resetting their passwords. SMTP is the mail relay's HOST:PORT, and SMTP_LOGIN is user:password@HOST if it needs a login. MAIL_FROM is the sender's address, and SITE_URL is where a mail's links lead.
