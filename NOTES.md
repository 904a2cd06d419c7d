# Notes

## Open questions about the spec
None.

## Rules that must always hold

### Turns
- Nothing that the watcher is sent tells them the secret message before they answer. Until then only the signer sees it. The teacher doesn't, since their screen may be on the wall, unless they're the signer in a check.
- Each turn takes one answer. Nobody can change it afterwards, and it goes only when its class is deleted.
- Only the watcher answers, and only once the signer has seen the message.
- The signer can't swap their message for another, even by a reload or a restart, and the answer is marked against the one that they saw. Both are messages of the turn's set.
- Only a class's teacher pairs up its pupils. Nobody is their own partner, or in two pairs at once.
- Everyone in a round signs once and watches once.
- Nobody signs to the same partner two rounds running, if the pupils who are here can be paired another way. That counts everyone who isn't marked away or being checked, even if a round leaves them out. Turns that the teacher ended don't count as having been played.

### Checks
- A check is five turns between one pupil and their teacher, and the pupil keeps one role throughout. Each of its turns keeps the first four rules above.
- Only that pupil and their teacher play a check or see its results. The Lesson tab shows no message or result of one.
- A class has one check open at most, and nobody is in a check and a round at once.
- A check ends when its pupil leaves the class in any way. One that ends early counts for nothing.
- A check never gives anyone a flag. It can only confirm one or lift one.
- A pupil is never told which of their misses are set aside.

### Results
- A pupil's signing is flagged only after misses with at least two different watchers, and their watching only after misses with at least two different signers. One partner alone can never get anyone flagged.
- Signing and watching are counted apart. A turn that wasn't answered counts for neither, and a check's turns stay out of the totals, the latest six, the partners and the mix-ups.
- The messages of a set that has been played never change, so an old result still means what it did.
- Deleting an account changes nobody else's counts or flags.

### Sets
- Saving a set never undoes a change saved on another device, unless the teacher has seen that change or been asked.

### Data from earlier releases
- Everything already saved still opens and plays, even a name, a set or a check's repeated message that would now be refused. A pupil with such a name can still join a class, unless a classmate has it. Such a set can be copied, and has to be mended the next time it's changed.

### Who may see and do what
- **A visitor** can sign in, reset a password with a link or a code, or join a class with its code. They see nothing else.
- **A pupil** plays their own turns, and sees their own results. Of a classmate, they see only the name, and the turns that the two played together.
- **A teacher** writes sets, and runs their own classes. They see those classes' results, and nothing of another teacher's classes or sets.
- **An admin** is a teacher who also invites teachers, makes them admins, disables them, and releases a disabled one's pupils. They see the name and username of each pupil who has no class, and can delete those accounts. They never see another teacher's classes, sets or results.
- A teacher never sets a pupil's password, and makes reset codes only for their own pupils. A reset code never opens any account but that of a pupil who is still in the class it was made in.
- Unless a teacher is disabled, nobody else can remove their pupils or end their turns or checks.

## Other rules
These are the ones that neither SPEC.md nor README.md gives.

### Joining and leaving a class
- A pupil is in one class at a time, and a class has up to 60.
- A class code stops working for good when the teacher stops new pupils joining. It doesn't work while they're disabled.
- Each network address may try 600 wrong codes an hour, counting class codes and reset codes together. A signed-in pupil who is joining has 600 of their own.
- Removing a pupil ends their unplayed turns. Their answered ones stay in that class's mix-ups and their partners' results, and their finished checks go on setting misses aside. Neither follows them to another class.
- Releasing a disabled teacher's pupils removes them from all of that teacher's classes, just as if the teacher had, and disabling alone releases nobody. A class is never handed over, so a teacher who is enabled again still has their classes and results.

### Accounts
- A reset code is shown to the teacher just once. The pupil enters it with their username and a new password, and then has to sign in. Until then the old password works, and a new one that's refused doesn't use the code up. A wrong username gets the same refusal as a wrong or ended code. A pupil with no class can't get one, so an admin deletes their account, and they sign up afresh.
- A pupil keeps their account when they're removed or their class is deleted. Once the account is deleted too, their turns and checks are shown as "A former pupil".

### Names and words
- No two pupils in a class have the same name. No two messages in a set have the same words, or identical pictures if the words are hidden. Names and words count as the same whatever their case or spacing, but are saved as they were typed.
- A title, a teacher's name and a class's name are refused if they would look blank, as a pupil's name and a message are. "A former pupil" is refused however it's cased or spaced.
- Characters that force a direction are ignored when a name, a title or a message is drawn.

### Sets
- A set has 2 to 8 messages, and a picture has up to 10 things. A message with no picture always shows its words.
- A set is locked once a round or a check has been started with it. It can then be copied or archived, and an archived set can't be played.
- An open set, and its picture editor, show what another device saves. Save set asks which to keep if both have changed one picture or one message's words, or if the other has removed a message that this one changed.
- Unsaved changes to a set are kept on that device, for that teacher, until they save or cancel. If another device has removed a message that they had changed, it's left out when the set is reopened. They're told once, and can put it back as the last message if there's room. If the set is locked meanwhile, only the words that they typed can still be read.

### Rounds
- A round ends when every turn is answered, or when the teacher ends it.
- A pupil may have one role twice running, from the end of one round to the start of the next.
- With an odd number of pupils, three play in a ring, so that nobody sits out. The planner shows who will sign to whom.
- A pupil who is marked away is left out of new rounds until they're ticked again. A round may also leave out one who is here, such as one who joined just as it was started, so long as nobody repeats a partner.
- The Lesson tab shows how each turn came out, unless Hide results is on. That stays on for the device until it's turned off.
- Both players see what was signed and what was picked as soon as it's answered. That stays on a pupil's Play screen until they press Next or are given another turn, even if it was a check's last.

### Playing a check
- Any pupil can be checked, flagged or not. Marking them away doesn't end their check, and a check changes nobody's last partner.
- The form that starts a check opens with the set of the class's latest round, even one that was ended unplayed. If that set is archived, or there has been no round, it opens with the first in the list.
- A check's pupil sees its count and its turns, but not the words "Clear" or "Shaky". Its date is that of its last answer.

### Flags and mix-ups
- A pupil sees their own flags.
- A miss is set aside for a pupil if they've had a clear check in that role since. It's also set aside if their partner's last check before it, or first check after it, was shaky, counting only checks in the role that the partner had. If both reasons hold, the teacher is given the pupil's own clear check.
- A miss that's set aside keeps its place among the latest six, and in every count but the number of partners given with a flag.
- A shaky check's 24 rounds are the next that its class starts after it began, played or not, even if an earlier release saved it. It sets aside no miss from a later round, and those that it has set aside stay so. A flag reads "Confirmed" while the pupil's latest check in that role is shaky and still lasts. After that it's only flagged, and the check's result is still shown.
- A class's mix-ups count different pairs, whichever way round they played, and also different signers and watchers. One pupil's count the partners that they had them with.
