# Did My Signing Land

A classroom game for Deaf pupils. One pupil sees a secret message and signs it face to face, and their partner picks what they understood from a set of similar ones. Then they swap, and meet someone new. The teacher sees each pupil's signing and watching apart, and which messages get confused. NOTES.md has the rules.

## Starting it

    ADMIN_EMAIL=you@example.com ADMIN_PASSWORD=choose-a-long-one stet run

1. Open http://127.0.0.1:8080 and sign in. The admin is the first teacher, and invites any others. `stet run` prints the mail.
2. Under **Message sets**, add the ready-made sets, or write your own, in words or with pictures that you arrange from stickers.
3. Add a class, and show its code. Pupils join with that on their own devices, and need no email address. To try it alone, use a separate browser profile for each.
4. On the **Lesson** tab, start a round. **Results** and **Mix-ups** fill in as pupils answer.

It needs Node 22.15 or later, and the tests need Chromium. To check a change, run `stet prove --thorough` and `stet test --thorough --scripts`.

## What's proved
These hold for every mutation (src/rules.stet):
- Each turn takes one answer, which stays as it is until its class is deleted.
- Only the signer draws a turn's message, and they can't swap it. Only the watcher answers, after that, and the answer is saved with the message that was drawn.
- Only a class's teacher deals its turns or calls them off, and only between two of its pupils.
- A set that has been played never changes, and only its own teacher can change a class or a set.

And these are proved of one function each:
- What a pupil's Play screen is sent doesn't depend on anyone else's stored secret, and what the teacher's board is sent doesn't depend on any (src/secrecy.stet). The compiler also checks that a stored secret is read only to show it to its signer, to mark an answer and to check the rules. That the draw is random, and leaves no other trace, is only tested.
- A pupil's signing or watching is flagged only if they've missed in that role with two different partners (src/scoring.stet). Finding their turns, taking the latest six and showing the flag are only tested.

The proofs assume that Stet's store works as documented.

## What's only tested
- That no other call gives away the secret. One test plays a scene with two different secrets, and compares every reply to the watcher, a classmate, the teacher and a visitor.
- That teachers can't see each other's classes, and pupils can't see each other's results.
- The pairing: that everyone plays once in each role, and that partners change.
- Every count, list and screen, and what happens with lost replies, old screens, races and crashes.
- A class of 60 on the built server (test/full_class.mjs). After 30,000 turns, its slowest results query took about 40 ms.

Nothing stops a pupil from looking at their partner's screen. A teacher can set their pupils' passwords, and so could sign in as one.

## Finding your way
Start at src/state.stet and its parts: turns, rules, access and secrecy. The other files in src/ export what the screens in site/src/ call, and share/ has what both sides need. The stickers in site/public/things were drawn for this app.

The page uses Stet's look, data table, tabs, menus, dialogs, toasts, avatars and icons. It leaves out these parts:
- extra/sortable, since moving one pupil along a list would change every pair after them, where a swap changes two. Stickers move freely, and not in a list.
- uploads, since stickers let a teacher copy a picture and change just one thing, and keep photos of children off the server.
- combobox, since a teacher's sets fit in a plain select, and the register is quicker as boxes to tick.

## Putting it online
Stet's pages are experimental. After changing a saved type, run `stet accept`.

For a hosting service, run `stet release --verify --target x86_64-linux-gnu` and then `stet deploy docker`, which adds a Dockerfile and out/backup. Ship everything in out/, and give it these settings. `stet doc DEPLOY BACKUPS` has the rest.
- HOST=0.0.0.0 serves other machines, and PORT is 8080 by default. HOSTS lists the names that people call it by, separated by commas, such as notes.example.com or a router's nas.lan or nas.fritz.box. The server refuses any other, apart from an address or a local name such as localhost.
- STET_BEHIND_PROXY=https says that a proxy in front of it handles TLS. With no proxy, as on a local network, set it to `none`. Passwords and cookies then travel unencrypted.
- DATA is the folder that it saves in, which has to be on a disk that lasts. After the first start, set DATA_THERE=1, so that it won't start empty if that disk is missing. Back it up with `out/backup --from FOLDER --to NEW_FOLDER`, and never with cp.
- ADMIN_EMAIL and ADMIN_PASSWORD add an admin. Use an address that's yours, since its mail can reset the password. If no admin can sign in, a new address adds another.
- Mail is only for inviting teachers and resetting their passwords. SMTP is the mail relay's HOST:PORT, and SMTP_LOGIN is user:password@HOST if it needs a login. MAIL_FROM is the sender's address, and SITE_URL is where a mail's links lead.
