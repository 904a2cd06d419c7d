# Did My Signing Land

A classroom game for Deaf pupils. One pupil sees a secret message and signs it face to face, and their partner picks what they understood from a set of similar ones. Then they swap, and meet someone new. The teacher sees each pupil's signing and watching apart, and which messages get confused. NOTES.md has the rules.

## Starting it

    ADMIN_EMAIL=you@example.com ADMIN_PASSWORD=choose-a-long-one stet run

1. Open http://127.0.0.1:8080 and sign in. The admin is the first teacher, and invites any others. `stet run` prints the mail.
2. Under **Message sets**, add the ready-made sets, or write your own, in words or with pictures that you arrange from stickers.
3. Add a class, and show its code. Pupils join with that on their own devices, and need no email address. To try it alone, use a separate browser profile for each.
4. On the **Lesson** tab, start a round. **Results** and **Mix-ups** fill in as pupils answer.
5. A miss can be either partner's. To settle whose, press **Check** beside a flag or in a pupil's report, and play five turns with them while the others go on. Sign in on a phone for that if your screen is on the wall. A link at the top of every screen leads back to it.

If a pupil forgets their password, make them a reset code from their menu on the **Pupils** tab. When a teacher leaves, an admin disables them under **Teachers**, and releases their pupils. From there, **Pupils with no class** lists the accounts that an admin can delete.

It needs Node 22.15 or later, and the tests need Chromium. To check a change, run `stet prove --thorough` and `stet test --thorough --scripts`.

## What's proved
The proofs are about the server. That the page shows what it's sent, and sends what was pressed, is only tested. Most of them say what can't happen, so it's mostly left to the tests that a proper request goes through. They assume that Stet's store, sign-in and random numbers work as documented, and say nothing of a call that panics.

**Saved data** (src/rules.stet). These hold for every change, including any kind that's added later. Rows that an earlier release saved aren't checked again.
- Each turn takes one answer, which stays until its class is deleted. Deleting a class erases all of its turns and checks, and frees its pupils.
- Only the signer draws a turn's message, and they can't swap it. Only the watcher answers, after that, and the answer is marked against the message that was drawn. Both messages are from the turn's own set, and the stored secret goes when the turn ends.
- Only a class's teacher pairs up its pupils, and only with each other.
- Only their teacher removes pupils or ends their turns or checks early, except an admin while that teacher is disabled.
- A class plays one round at a time. Everyone in it is given one turn to sign and one to watch, in just one pair or ring of three.
- Only a class's teacher starts a check, and that locks its set. Its pupil and their role never change, and its turns keep the first two rules. Three things are only tested: that the pupil is in that class, that they get the role that was chosen, and that the teacher gets the other.
- Nobody is given a turn in a round while they're being checked, and a check ends when its pupil leaves the class. A pupil who is found to have a turn still to play can't be checked. Finding those turns isn't proved, and is tested only for a turn as signer.
- The messages of a set that has been played never change. Only its own teacher can change a class or a set.
- A pupil gives their name once, and then only their own teacher or an admin can change it. A teacher's name can be changed only by themselves or an admin.

**Reset codes** (src/reset.stet, src/main.stet and src/rules.stet).
- Only a pupil's own teacher makes their code, and it ends for good when they leave the class in any way.
- A password can be replaced only with the old one, a mailed link or a reset code.
- A code works only for the pupil that it was made for, once, within an hour, and while their teacher isn't disabled. Codes are compared by their hash, and it's only tested that a wrong one doesn't match.

**Deleting a pupil** (src/classless.stet).
- Only an admin can, and only if the pupil has no class. It erases their name and leaves every turn and check alone, so nobody else's totals or flags change.

**The secret message,** in both rounds and checks (src/secrecy.stet, src/playing.stet, src/checks.stet, src/turns.stet, src/saved_checks.stet and src/main.stet).
- Until a turn is answered, nobody but its signer is sent anything that depends on its message, even in a refusal. That's proved for the reply to an answer, and for a hand-written list of what the screens ask for, which has all but the admin's list of teachers. Replies to other changes are only tested, and nothing covers how long a reply takes.
- A message is drawn at random from the whole set. The exception is turns 2 to 5 of a check, which leave out the message just signed, unless the set has only two. So a check always has at least two to draw from. For checks, this assumes that a set's messages have different ids, which is only tested.
- Drawing saves the secret and marks the turn as being signed. It changes nothing else, such as the order of the watcher's options. That those options are the whole set, shuffled, is only tested.
- The message that the signer is sent is the saved one, and an answer is saved with the pick that the watcher sent.
- A secret is read only for the Play screen and the check screen, to mark an answer, and to check the rules above.

**Flags and results** (src/flags.stet, src/scoring.stet, src/reports.stet, src/class_results.stet and src/outcomes.stet).
- A pupil's signing or watching is flagged exactly when their latest six answered turns in that role and class have misses with two different partners. So one partner alone never flags anyone. Misses that a check has set aside don't count, and NOTES.md says which those are. That turns are kept in the order they were played is only tested.
- A pupil's totals and latest six match their saved answers, and include no turn of a check. The class's Results leave no pupil out.
- Finishing a check never gives anyone a new flag. This assumes the rule above, that nobody is given a turn in a round while they're being checked.
- If every check in the class began more than 24 rounds before a pupil's latest six turns in a role, they're flagged just as if there had been none.
- Checks change nothing in a pupil's score but its flag, and the number of partners given with that. A pupil is never sent the list of their misses that are set aside, or whether a flag is confirmed. They may still work some of it out (see Limits).
- A class's Results and Mix-ups are given to its teacher, and to no other. The same goes for the teacher's report on a pupil, who has to be in that class. That Mix-ups has only that class's turns is only tested.
- The card that shows how one turn came out is only made for one of its two players, and only a check's own teacher can open its screen. The rest of who sees results is only tested: that each card goes to the player it was made for, and that the partners and mix-ups in a pupil's report come from their own turns alone.

**Partners** (`start` in src/rounds.stet).
- Nobody signs to the same partner as in an answered turn of the round before, unless at most four pupils are here and all of them play. A pupil who is being checked doesn't count as here. It's only tested that those few really can't be paired another way, and that a round which nobody played is skipped when looking back.

## What's checked at run time
- A class has one check open at most. The store refuses a second, and the proofs rely on that.
- An admin can name or rename someone else only while that person has been invited and hasn't accepted, unless it's a pupil of their own. They can also erase a name along with its account. A proof can't follow a change to the accounts, so this is checked as each change is saved.

## What's only tested
- That no other call gives away the secret. One test plays a scene with two chosen secrets, and compares every reply to the watcher, a classmate, the teacher and a visitor. Another does so for a check, with each of the two as signer.
- That the other calls keep teachers' classes and sets apart, and pupils out of the teachers' screens.
- Joining: which codes work, the limit on wrong ones, and that a visitor with no code can't tell which usernames are taken.
- That a right reset code is accepted and ends the pupil's sessions, that a newer one ends it, that every wrong guess gets one refusal and is limited, and that only a code's hash is saved.
- That a check is refused for a pupil who is away or a set that's archived, and is otherwise accepted. That the Lesson tab shows nothing of how it's going.
- The number of partners given with a flag, the marks and reasons for misses that are set aside, "Confirmed" and when it runs out, and each pupil's latest result and list of checks.
- Which set the form for a check opens with, and that a check from an earlier release keeps a message that it drew twice running.
- That releasing a teacher's pupils frees every one of them, and leaves no turn open.
- The list of pupils with no class. That deleting one signs them out, frees the username, takes their name out of every reply and the store's files, and leaves the counts of mix-ups and partners alone.
- That inviting someone again keeps their role.
- That names and messages which look the same or look blank are refused, and so is a pupil named "A former pupil". That those which an earlier release saved still play. Letters from different alphabets always count as different.
- That a fair round is accepted, that a pupil who is away is left out, and the suggested pairs.
- The counts of mix-ups, of each message and of each partner. src/mix_ups.tests compares mix-ups with a slow tally of drawn turns. src/lessons.tests plays drawn lessons on the server, with checks, absences, leavers, deleted accounts and crashes, and compares the results with a plain list.
- Every screen, and what happens with lost replies, old screens, races and crashes. That includes a set's unsaved draft, the picture editor's keys, and that each message fits its card.
- That saving a set keeps what another device has saved, or asks, and that unsaved changes come back beside it. src/set_drafts.tests compares drawn changes on two devices with a plain list.
- That a name, a title or a message in Arabic or Hebrew leaves the order of what's around it alone. Positions are measured in Mix-ups and a report, and elsewhere it's tested that each is isolated.
- A class of 60 on the built server (test/full_class.mjs). After 30,000 turns and 500 checks, its slowest results query took about 50 ms.

## Limits
- Nothing stops a pupil from looking at their partner's screen.
- In turns 2 to 5 of a check the watcher can rule out the message before, so a guess lands one time in three with a set of four, and one in two with a set of three. A set of two can repeat a message, since the watcher would otherwise know it. Larger sets make better checks.
- Pupils are never told which misses are set aside. But they might guess from a flag that lifts, or whose number of partners drops, and so guess that a partner's check was shaky.
- A teacher could still use a reset code themselves, and sign in as that pupil until the password is next changed. The pupil would be signed out, and find that their own password no longer works.
- A password that a teacher set in an earlier release keeps working, so have those pupils change theirs.
- A deleted pupil's name can stay in the server's files for a day, or about two if they had just been renamed. It stays in any backup that was made before.
- Unsaved changes to a set can't be put back if they were last open in an earlier release, and another device has since changed one of the same messages. Only their words are then shown.
- When two devices' changes clash, Stet's own question quotes the text as it was typed. Arabic and Hebrew read properly there, but a pasted character that forces a direction, such as U+202E, turns the rest of that question around.
- When names or messages are compared, invisible characters are ignored everywhere but inside an emoji. There, a joiner between two emoji and the tags of a flag such as Scotland's count, so two that differ only in those are accepted, even if a device draws them alike. A selector that asks for an emoji in color never counts. Two Persian names that differ only by U+200C count as the same.
- Only identical pictures are refused in a set. Two that differ in a way that doesn't show, such as the order of things that don't overlap, are left for the teacher to notice, and pupils can be flagged for confusing them.

## Finding your way
Start at src/state.stet and its parts: turns, saved_checks, rules, access, secrecy and flags. The other files in src/ export what the screens in site/src/ call, and share/ has what both sides need. The stickers in site/public/things were drawn for this app.

The page uses Stet's look, data table, tabs, menus, dialogs, toasts, avatars and icons. It leaves out these parts:
- extra/sortable, since moving one pupil along a list would change every pair after them, where a swap changes two. Stickers move freely, and not in a list.
- uploads, since stickers let a teacher copy a picture and change just one thing, and keep photos of children off the server.
- extra/data_table for the pupils with no class, since that's a list of names in one order, like the lists of teachers and of a class's pupils.
- extra/data_table for a pupil's checks too, since each is a card of pictures, and they come in one order.
- combobox, since a teacher's sets fit in a plain select, and the register is quicker as boxes to tick.

## Putting it online
Stet's pages are experimental. After changing a saved type, run `stet accept`.

For a hosting service, run `stet release --verify --target x86_64-linux-gnu` and then `stet deploy docker`, which adds a Dockerfile and out/backup. Ship everything in out/, and give it these settings. `stet doc DEPLOY BACKUPS` has the rest.
- HOST=0.0.0.0 serves other machines, and PORT is 8080 by default. HOSTS lists the names that people call it by, separated by commas, such as notes.example.com or a router's nas.lan or nas.fritz.box. The server refuses any other, apart from an address or a local name such as localhost.
- STET_BEHIND_PROXY=https says that a proxy in front of it handles TLS. With no proxy, as on a local network, set it to `none`. Passwords and cookies then travel unencrypted.
- DATA is the folder that it saves in, which has to be on a disk that lasts. After the first start, set DATA_THERE=1, so that it won't start empty if that disk is missing. Back it up with `out/backup --from FOLDER --to NEW_FOLDER`, and never with cp.
- ADMIN_EMAIL and ADMIN_PASSWORD add an admin. Use an address that's yours, since its mail can reset the password. If no admin can sign in, a new address adds another.
- Mail is only for inviting teachers and resetting their passwords. SMTP is the mail relay's HOST:PORT, and SMTP_LOGIN is user:password@HOST if it needs a login. MAIL_FROM is the sender's address, and SITE_URL is where a mail's links lead.
