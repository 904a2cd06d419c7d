# Notes

## Open questions about the spec
- **How often do partners change?** The spec says "between turns". Pupils have to move to sit face to face, so here roles change at every turn, and partners change once each of them has signed.
- **Does a flag last for ever?** The spec gives only the least that it takes. If old misses always counted, a whole class would end up flagged, so only a pupil's latest six turns in that role count.
- **What are "different partners" for a whole class?** A mix-up is counted by different pairs of pupils, whichever way round they played. For one pupil, it's counted by the partners that they had it with.

## Rules that must always hold

### Turns
- Nothing that the watcher is sent tells them the secret message before they answer. Until then only the signer sees it, and the teacher doesn't, since their screen may be on the wall.
- Each turn takes one answer. Nobody can change it afterwards.
- Only the watcher answers, and only once the signer has seen the message.
- The signer can't swap their message for another, and the answer is marked against the one that they saw.
- Only a class's teacher pairs up its pupils. Nobody is their own partner, or in two pairs at once.
- Everyone in a round signs once and watches once.
- Nobody signs to the same partner two rounds running, if the pupils who are here can be paired another way.

### Results
- A pupil's signing is flagged only after misses with at least two different watchers, and their watching only after misses with at least two different signers. One partner alone can never get anyone flagged.
- Signing and watching are counted apart. A turn that wasn't answered counts for neither.
- The messages of a set that has been played never change, so an old result still means what it did.

### Who may see and do what
- **A visitor** can sign in, or join a class with its code. They see nothing else.
- **A pupil** plays their own turns, and sees their own results. Of a classmate, they see only the name, and the turns that the two played together.
- **A teacher** writes sets, and runs their own classes. They see those classes' results, and nothing of another teacher's classes or sets.
- **An admin** is a teacher who also invites teachers, makes them admins, and disables them. That shows them nobody else's class.

## Other rules
- Pupils need no email address. They choose a username, and their teacher replaces a forgotten password.
- A pupil is in one class at a time, and no two in a class have the same name.
- With an odd number of pupils, three play in a ring, so that nobody sits out.
