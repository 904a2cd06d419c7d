# Notes

## Open questions about the spec
None.

## Rules that must always hold

### Turns
- Nothing that the watcher is sent tells them the secret message before they answer. Until then only the signer sees it. The teacher doesn't, since their screen may be on the wall, unless they're the signer in a check.
- Each turn takes one answer. Nobody can change it afterwards, and it goes only when its class is deleted.
- Only the watcher answers, and only once the signer has seen the message.
- The signer can't swap their message for another, even by a reload or a restart, and the answer is marked against the one that they saw. Both are messages of the turn's set.
- Only a class's teacher pairs up its pupils. Nobody is their own partner, or in two pairs at once.
- Everyone in a round signs once and watches once.
- Nobody signs to the same partner two rounds running, if the pupils who are here can be paired another way. That counts everyone who isn't marked away or being checked, even if a round leaves them out. Turns that the teacher ended don't count as having been played.

### Checks
- A check is five turns between one pupil and their teacher, and the pupil keeps one role throughout. Each of its turns keeps the first four rules above.
- Only that pupil and their teacher play a check or see its results. The Lesson tab shows no message or result of one.
- A class has one check open at most, and nobody is in a check and a round at once.
- A check ends when its pupil leaves the class in any way. One that ends early counts for nothing.
- A check never gives anyone a flag. It can only confirm one or lift one.
- A pupil is never told which of their misses are set aside.

### Results
- A pupil's signing is flagged only after misses with at least two different watchers, and their watching only after misses with at least two different signers. One partner alone can never get anyone flagged.
- Signing and watching are counted apart. A turn that wasn't answered counts for neither, and a check's turns stay out of the totals, the latest six, the partners and the mix-ups.
- The messages of a set that has been played never change, so an old result still means what it did.
- Deleting an account changes nobody else's counts or flags.

### Sets
- Saving a set never undoes a change saved on another device, unless the teacher has seen that change or been asked.

### Saved data
- Everything already saved still opens and plays, even a name or a set that would now be refused.

### Who may see and do what
- **A visitor** can sign in, reset a password with a link or a code, or join a class with its code. They see nothing else.
- **A pupil** plays their own turns, and sees their own results. Of a classmate, they see only the name, and the turns that the two played together.
- **A teacher** writes sets, and runs their own classes. They see those classes' results, and nothing of another teacher's classes or sets.
- **An admin** is a teacher who also invites teachers, makes them admins, disables them, and releases a disabled one's pupils. They see the name and username of each pupil who has no class, and can delete those accounts. They never see another teacher's classes, sets or results.
- A teacher never sets a pupil's password, and makes reset codes only for their own pupils. A reset code never opens any account but that of a pupil who is still in the class it was made in.
- Unless a teacher is disabled, nobody else can remove their pupils or end their turns or checks.

## Other rules
- Pupils choose a username. Only their teacher can change their name.
- A pupil replaces a forgotten password with their username and a reset code. That ends all of their sessions, and doesn't sign them in. Until then the old password works.
- A reset code works once, for an hour, and a password that's refused doesn't use it up. It ends for good when a newer one is made, or the pupil leaves the class in any way. It doesn't work while the teacher is disabled.
- A reset code is shown to the teacher just once. A wrong username, a wrong code and an ended code get the same refusal.
- An admin names a teacher when inviting them. Once they've accepted, only they can change it.
- Inviting someone again keeps their role.
- A pupil is in one class at a time. A class has up to 60, and no two with the same name.
- A class code stops working for good when the teacher stops new pupils joining. It doesn't work while they're disabled.
- Each network address, and each signed-in pupil, may try 600 wrong codes an hour. Reset codes count against the address, together with its class codes. Only someone who has a class's code is told that a username is taken.
- Removing a pupil ends their unplayed turns. Their answered ones stay in that class's mix-ups and their partners' results, and their finished checks go on setting misses aside. Neither follows them to another class.
- A class is never handed to another teacher. Releasing a disabled teacher's pupils removes them from all of that teacher's classes, just as if the teacher had, and disabling alone releases nobody. If they're enabled again, they still have their classes and results.
- Deleting a class erases its results. Its pupils keep their accounts.
- Deleting a pupil's account signs them out, erases their name and frees their username. Their turns and checks stay, shown as "A former pupil". It's refused once they're in a class again.
- A pupil with no class can't get a reset code. If they forget their password, an admin deletes the account, and they sign up afresh.
- A set has 2 to 8 messages, and a picture has up to 10 things. A message with no picture always shows its words.
- No two messages in a set have the same words, or identical pictures if the words are hidden. Pictures that only look the same are accepted. Words and names count as the same whatever their case, spacing or invisible characters, apart from those that hold an emoji together. They're still saved as they were typed.
- A message, a title or a name, whether a pupil's, a teacher's or a class's, is refused if it would look blank. A pupil can't be named "A former pupil", however it's cased or spaced.
- A pupil whose saved name would now be refused can still join a class with it, unless a classmate has it. A saved set that would now be refused can be copied, and has to be mended the next time it's changed.
- A name, a title or a message's words are drawn in their own direction, and never change the order of what's around them. Characters that force a direction are ignored when they're drawn.
- A set is locked once a round or a check has been started with it. It can then be copied or archived.
- An open set, and its picture editor, show what another device saves. If both have changed one picture or one message's words, Save set asks which to keep.
- Unsaved changes to a set are kept on that device, for that teacher, until they save or cancel. They come back beside whatever another device has saved since. If the set is locked meanwhile, only the words that they typed can still be read.
- If another device has removed a message that they had changed, it's left out when the set is reopened. They're told once, and can put it back as the last message. If the set has stayed open, Save set asks instead.
- A class plays one round at a time. It ends when every turn is answered, or when the teacher ends it.
- A pair swaps roles within a round, and partners change each round. So a pupil may have one role twice running.
- A round may leave out a pupil who is here, such as one who joined just as it was started, so long as nobody repeats a partner.
- The Lesson tab shows how each turn came out, unless Hide results is on. That stays on for the device until it's turned off.
- A pupil who is marked away is left out of new rounds until they're ticked again.
- With an odd number of pupils, three play in a ring, so that nobody sits out. The planner shows who will sign to whom.
- In a round, every message is equally likely at every turn, so the same one can come up twice running.
- A check's first turn is drawn from the whole set. Each later one leaves out just the message signed in the turn before, whatever was picked, and the others are equally likely. A set of two is allowed, and every turn is drawn from both, since the watcher would otherwise know the message.
- A check from an earlier release keeps the messages that it has drawn, even one that came twice running.
- The watcher is offered the whole set, shuffled for each turn, and may pick a message that the draw left out.
- Both pupils see what was signed and what was picked as soon as it's answered. A pupil sees their own flags too.
- Only a pupil's latest six turns in a role can flag it, and any misses with two different partners among them do, unless they're set aside. So in a class of two, nobody is ever flagged.
- A class's mix-ups count different pairs, whichever way round they played, and also different signers and watchers. One pupil's count the partners that they had them with.
- Any pupil can be checked, flagged or not, unless they're away or have a turn still to play. An archived set can't be used.
- The form that starts a check opens with the set of the class's latest round, even one that was ended unplayed. If that set is archived, or there has been no round, it opens with the first in the list. An earlier check's set makes no difference.
- Rounds go on during a check, and count its pupil as away. A check changes nobody's last partner, and marking its pupil away doesn't end it.
- A finished check is clear if four or five turns landed, and otherwise shaky. Its pupil sees the count and the turns, but neither word. Its date is that of its last answer.
- A check's last turn stays on the pupil's Play screen, as a round's does, until they press Next or are given another turn.
- A miss is set aside for a pupil if they've had a clear check in that role since. It's also set aside if their partner's last check before it, or first check after it, was shaky, counting only checks in the role that the partner had.
- A shaky check lasts for the next 24 rounds that its class starts after it began, played or not, even if an earlier release saved it. It sets aside no miss from a later round, and those that it has set aside stay so.
- A miss that's set aside keeps its place among the latest six, and in every count but the number of partners given with a flag. If both reasons hold, the teacher is given the pupil's own clear check.
- For the teacher, a flag reads "Confirmed" while the pupil's latest check in that role is shaky and still lasts. Once a later round starts it's only flagged, and the check's result is still shown.
