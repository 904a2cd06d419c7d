# Did My Signing Land

A classroom game for Deaf pupils. One pupil sees a secret message and signs it face to face, and their partner picks what they understood from a set of similar ones. Then they swap, and meet someone new. The teacher sees each pupil's signing and watching apart, and which messages get confused. NOTES.md has the rules.

## Starting it

    ADMIN_EMAIL=you@example.com ADMIN_PASSWORD=choose-a-long-one stet run

1. Open http://127.0.0.1:8080 and sign in. The admin is the first teacher, and invites any others. `stet run` prints the mail.
2. Under **Message sets**, add the ready-made sets, or write your own, in words or with pictures that you arrange from stickers.
3. Add a class, and show its code. Pupils join with that on their own devices, and need no email address. To try it alone, use a separate browser profile for each.
4. On the **Lesson** tab, start a round. **Results** and **Mix-ups** fill in as pupils answer.
5. A miss can be either partner's. To settle whose, press **Check** beside a flag or in a pupil's report, and play five turns with them while the others go on. Sign in on a phone for that if your screen is on the wall. A link at the top of every screen leads back to it.

If a pupil forgets their password, make them a reset code from their menu on the **Pupils** tab. When a teacher leaves, an admin disables them under **Teachers**, and releases their pupils. From there, **Pupils with no class** lists the accounts that an admin can delete.

It needs Node 22.15 or later, and the tests need Chromium. To check a change, run `stet prove --thorough` and `stet test --thorough --scripts`.

## What's proved
**Saved data.** These hold for every mutation, including any that's added later (src/rules.stet). They're about changes, so rows that an earlier release saved aren't checked again.
- Each turn takes one answer, which stays as it is until its class is deleted. That erases all of the class's turns and checks, and frees its pupils.
- Only the signer draws a turn's message, and they can't swap it. Only the watcher answers, after that, and the answer is saved with the message that was drawn. Both messages are from the turn's own set, and the stored secret goes when the turn ends.
- Only a class's teacher deals its turns, and only between two of its pupils.
- Nobody else removes its pupils or calls off its turns or checks, except an admin while that teacher is disabled.
- A class plays one round at a time. Everyone who is dealt into it signs once and watches once, in just one pair or ring of three.
- Only a class's teacher starts a check, of one of its pupils, and with a set that's locked. The first two rules hold for each of its turns too, and its pupil and their role never change.
- Nobody is dealt a turn while they're being checked, or checked while they have one to play. A check ends when its pupil leaves the class.
- A set that has been played never changes, and only its own teacher can change a class or a set.
- A pupil gives their name once. After that only their own teacher or an admin can change it, and only a teacher themselves or an admin can change a teacher's.

**Reset codes** (the claims in src/reset.stet and src/main.stet, and src/rules.stet).
- Only a pupil's own teacher makes their code. It's kept with their place in the class, and a new place never has one, so leaving in any way ends it for good.
- The app sets a password in just one place, apart from Stet's own change of password and mailed links. It does so only for the pupil whose username was given, if the code matches the one in their place, that's under an hour old, and their teacher isn't disabled. The code is then gone. A match is by the code's hash, and that a different code doesn't match is only tested.

**Deleting a pupil** (the claim in src/classless.stet).
- It succeeds only for an admin, and only on a pupil who has no class. It erases their name, and changes no other row in the app's tables, so everyone else's totals and flags stay as they were.

**The secret** (src/secrecy.stet, and the claims in src/playing.stet, src/checks.stet, src/turns.stet, src/saved_checks.stet and src/main.stet). These hold for a check's turns as well as a round's.
- What a pupil's Play screen is sent doesn't depend on anyone else's secret, and the teacher's check screen doesn't depend on a message that a pupil drew in a check. What the other screens are sent doesn't depend on any, which covers a pupil's results and the teacher's Lesson, Results and Mix-ups. Nor does the reply to an answer. Refusals count as replies.
- In a round, in a check's first turn, and with a set of two, a draw picks from the whole set by a new random number alone. In a check's other turns it picks in the same way from all but the message signed in the turn before, so none comes twice running. A check's draw always has at least two to pick from. The proofs about checks assume that a set's messages have different ids, and refusing a set that repeats one is only tested.
- A draw saves its message as the signer's secret and marks the turn as being signed, and changes nothing else, such as the order of the watcher's options.
- Any message that the signer is sent as their secret is the saved one, and an answer is saved with the pick that the watcher sent. That both reach the right place on the page is only tested.
- The compiler checks that a secret is opened only for the Play screen or the check screen, to mark an answer and to check the rules.
- These proofs list the queries by hand, and leave out the admin's list of teachers and the other mutations' replies. They say nothing of how long a reply takes.

**Flags and results** (src/flags.stet, and the claims in src/scoring.stet, src/reports.stet, src/class_results.stet and src/outcomes.stet).
- A pupil's signing or watching is sent as flagged exactly when, among their latest six saved answers in that role in that class, two were misses with different partners, and neither is set aside by that class's finished checks. So one partner alone never flags anyone. Their totals and latest six are right too, and have none of a check's turns, and the class's results leave no pupil out. "Latest" is by the order of the turns' ids. Showing a flag on the page is only tested.
- A check that finishes never flags anyone who wasn't flagged, given that its pupil has played no round since it began. The rules above see to that, but no proof joins the two.
- Without a flag, a pupil's score is the same whatever checks anyone has had. Their own report never has the teacher's findings, which say which misses are set aside and whether a flag is confirmed. That the rest of what they're sent gives nothing away is only tested.
- A teacher who asks for a class's Results or its Mix-ups is answered exactly when they teach it. For a report on a pupil, that pupil has to be in the class too. That Mix-ups has only that class's turns is only tested.
- A turn's outcome is only ever worked out for one of its two pupils. A check's are only worked out for its pupil or their teacher. That it's the one who asked is only tested, except on the check screen.

**Partners** (the claim on `rounds.start`).
- Groups that would repeat an answered turn of the round before, with the same signer and watcher, are accepted only if at most four pupils are here and all of them play. One who is being checked isn't here. That those few really can't be paired another way is only tested, after every possible round. So is looking back past rounds that nobody played.

The proofs assume that Stet's store, sign-in and random numbers work as documented, and say nothing of a call that panics.

## What's checked at run time
- A class has one check open at most. The store refuses a second, and the proofs rely on that.
- An admin can name or rename someone else only while that person has been invited and hasn't accepted, unless it's a pupil of their own. They can also erase a name along with its account. A proof can't follow a change to the accounts, so this is checked as each change is saved.

## What's only tested
- That no other call gives away the secret. One test plays a scene with two chosen secrets, and compares every reply to the watcher, a classmate, the teacher and a visitor. Another does so for a check, with each of the two as signer.
- That the other calls keep teachers' classes and sets apart, and pupils out of the teachers' screens.
- Joining: which codes work, the limit on wrong ones, and that a visitor with no code can't tell which usernames are taken.
- That a right reset code is accepted and ends the pupil's sessions, that a newer one ends it, that every wrong guess gets one refusal and is limited, and that only a code's hash is saved.
- That a check is refused for a pupil who is away or a set that's archived, and is otherwise accepted. That the Lesson tab shows nothing of how it's going.
- The number of partners given with a flag, the marks and reasons for misses that are set aside, "Confirmed", and each pupil's latest result and list of checks.
- Which set the form for a check opens with, and that a check from an earlier release keeps a message that it drew twice running.
- That releasing a teacher's pupils frees every one of them, and leaves no turn open.
- The list of pupils with no class. That deleting one signs them out, frees the username, takes their name out of every reply and the store's files, and leaves the counts of mix-ups and partners alone.
- That inviting someone again keeps their role.
- That names and messages which look the same are refused. Letters from different alphabets always count as different.
- That a fair round is accepted, that a pupil who is away is left out, and the suggested pairs.
- The counts of mix-ups, of each message and of each partner. src/mix_ups.tests compares mix-ups with a slow tally of drawn turns. src/lessons.tests plays drawn lessons on the server, with checks, absences, leavers, deleted accounts and crashes, and compares the results with a plain list.
- Every screen, and what happens with lost replies, old screens, races and crashes. That includes a set's unsaved draft, the picture editor's keys, and that each message fits its card.
- A class of 60 on the built server (test/full_class.mjs). After 30,000 turns and 500 checks, its slowest results query took about 50 ms.

## Limits
- Nothing stops a pupil from looking at their partner's screen.
- In turns 2 to 5 of a check the watcher can rule out the message before, so a guess lands one time in three with a set of four, and one in two with a set of three. A set of two can repeat a message, since the watcher would otherwise know it (see NOTES.md). Larger sets make better checks.
- Pupils are never told which misses are set aside. But they might guess from a flag that lifts, or whose number of partners drops, and so guess that a partner's check was shaky.
- A teacher could still use a reset code themselves, and sign in as that pupil until the password is next changed. The pupil would be signed out, and find that their own password no longer works.
- A password that a teacher set in an earlier release keeps working, so have those pupils change theirs.
- A deleted pupil's name can stay in the server's files for a day, or about two if they had just been renamed. It stays in any backup that was made before.
- Only identical pictures are refused in a set. Two that differ in a way that doesn't show, such as the order of things that don't overlap, are left for the teacher to notice, and pupils can be flagged for confusing them.

## Finding your way
Start at src/state.stet and its parts: turns, saved_checks, rules, access, secrecy and flags. The other files in src/ export what the screens in site/src/ call, and share/ has what both sides need. The stickers in site/public/things were drawn for this app.

The page uses Stet's look, data table, tabs, menus, dialogs, toasts, avatars and icons. It leaves out these parts:
- extra/sortable, since moving one pupil along a list would change every pair after them, where a swap changes two. Stickers move freely, and not in a list.
- uploads, since stickers let a teacher copy a picture and change just one thing, and keep photos of children off the server.
- extra/data_table for the pupils with no class, since that's a list of names in one order, like the lists of teachers and of a class's pupils.
- extra/data_table for a pupil's checks too, since each is a card of pictures, and they come in one order.
- combobox, since a teacher's sets fit in a plain select, and the register is quicker as boxes to tick.

## Putting it online
Stet's pages are experimental. After changing a saved type, run `stet accept`.

For a hosting service, run `stet release --verify --target x86_64-linux-gnu` and then `stet deploy docker`, which adds a Dockerfile and out/backup. Ship everything in out/, and give it these settings. `stet doc DEPLOY BACKUPS` has the rest.
- HOST=0.0.0.0 serves other machines, and PORT is 8080 by default. HOSTS lists the names that people call it by, separated by commas, such as notes.example.com or a router's nas.lan or nas.fritz.box. The server refuses any other, apart from an address or a local name such as localhost.
- STET_BEHIND_PROXY=https says that a proxy in front of it handles TLS. With no proxy, as on a local network, set it to `none`. Passwords and cookies then travel unencrypted.
- DATA is the folder that it saves in, which has to be on a disk that lasts. After the first start, set DATA_THERE=1, so that it won't start empty if that disk is missing. Back it up with `out/backup --from FOLDER --to NEW_FOLDER`, and never with cp.
- ADMIN_EMAIL and ADMIN_PASSWORD add an admin. Use an address that's yours, since its mail can reset the password. If no admin can sign in, a new address adds another.
- Mail is only for inviting teachers and resetting their passwords. SMTP is the mail relay's HOST:PORT, and SMTP_LOGIN is user:password@HOST if it needs a login. MAIL_FROM is the sender's address, and SITE_URL is where a mail's links lead.
