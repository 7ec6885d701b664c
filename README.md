# Who Else Got This Number

A chemistry course's homework forum, sorted by the answer that people got, so that each mistake has its own thread.

- **Students** enter a result, and land with the classmates whose result rounds to the same number. There they compare their working and talk it over. The thread also points to wrong answers that are a power of ten away.
- **Teaching assistants** see the most crowded wrong answers first, and pin an explanation of the slip behind each. One explanation can cover a range of numbers, and can be written before anyone has a result. A note marks each wrong number that's only off by its sign or a power of ten. They can invite, rename and disable students.
- **Instructors** post problems, each with its correct number, the significant digits to compare, a margin and a number of tries. They also give out roles, close and reopen joining, and can rename, demote or disable each other.

NOTES.md has the rules.

## Starting it

    ADMIN_EMAIL=you@example.com ADMIN_PASSWORD=a-long-password stet run --watch

Open http://127.0.0.1:8081, sign in with those, and add a problem. To try it as a student, create an account in a private window. The code that would be mailed is printed in the terminal. The server also starts with no settings, but then it has no instructor.

`stet test` runs the tests, and `stet prove` the proofs. They need Node 22.15 or later, some tests need Chromium, and `stet test --scripts` needs Python 3.9 or later.

## Choosing a margin
Students use 273 for 273.15, or round halfway through, so a sound method gives several neighboring numbers. A margin accepts each one that's within that percentage of your answer, once both are rounded to the problem's digits.

**Start with 1% at 3 digits.** In a made-up class of 150, working three textbook problems, a margin of 0 called 66 of the 219 sound results wrong. 1% accepted all 66 and no slip, but 4% would also have accepted a slip.

1. Work the problem with the roughest constants and rounding that you'd allow, and then with the slip that lands nearest to the answer.
2. Type a margin, and read the lowest and highest right numbers in the form. They should take in the first result, and leave out the second. With fewer digits, a small margin may add no number at all, and with the answer 0, none does.
3. Once results arrive, look at the threads on either side of the answer. You can change the margin at any time, and every verdict follows.

A slip spreads over neighboring numbers too, so give its explanation a range, by "From" and "To".

## Mending a problem
You can mend the correct number and the margin at any time. Each student whose verdict changes finds "Now wrong" or "Now right" on their first screen, until they open that thread.

**The unit and the significant digits are fixed once a problem has a result, and while it has explanations.** So if the unit is wrong:

- With no results yet, remove any explanations, and then change it.
- With results, keep the unit, and mend the correct number and the question to match it.
- If that won't do, as when the unit is missing or measures something else, close the problem and post it again with the right one.

A closed problem takes no new results, and leaves the staff's list of wrong answers. Its threads stay open for discussion.

## Reading a note
A wrong thread has a note, such as "Wrong sign" or "1,000 times too large", if changing its number's sign, moving its point, or both, gives a right number. The margin counts.

**A note is only arithmetic, and can be a coincidence.** With the answer 3.00 and a margin of 1, the wrong gas constant gives 303, which is "100 times too large" though nobody missed a prefix. So read the working before you explain the slip. Until you do, the thread is still "Not explained yet".

Staff see every note. A note gives away a right number, so a student sees one only once they've entered that number themselves.

## When a thread is full
**Students' replies in one thread can add up to 1,000,000 characters, and a shorter reply counts as 500.** That's 2,000 replies of up to 500 characters, or 250 of the longest. A reply or an edit that doesn't fit is refused with "This thread is full.", and what was typed stays. Staff's replies don't count, and deleting a student's reply frees its room.

A thread that was already past this limit, from before there was one, keeps all its replies. It's still sent whole, so if it has about 8,000 of the longest, it won't open.

## Preparing for marked work
Joining starts open. **While it's open, one person can have several accounts, each with its own tries,** since even ann@ and ann+1@ count as different addresses. So before you post a marked problem:

1. Let the class join, say in the first week.
2. As an instructor, press "Close joining" on the People screen.
3. Check that screen against your class list, and disable each account that doesn't belong, including anyone's second one. Do this after closing, so that no more can appear. A disabled student still shows in their threads, so rename them if their name gives something away.
4. Invite anyone who comes late.

If a marked problem's answer or margin needs changing, close the problem first. A student who sees a pointer vanish can work out the new answer.

## What's proved, and what's tested
The proofs are about the server, and take Stet's store and sign-in on trust. They say nothing of a call that panics or runs out of memory, or of how long one takes. Refusing visitors, saves that arrive at the same moment, and crashes are only tested.

| Proved | Only tested |
|-|-|
| **Numbers.** A number of an ordinary length and size is read as the value that was typed, and text that isn't a number is refused. It's rounded to the nearest, however many digits were typed, and a tie goes away from zero. | Which spellings count as numbers: share/meaning.stet's rules for commas, points, raised digits and look-alike signs. Writing a number out. |
| **Threads.** Two results for a problem share a thread exactly when they round to the same value. | |
| **Tries.** A student with a try left can enter any new result on an open problem, in its unit, and lands in its thread. Nobody enters one past their tries or once the problem is closed, or takes one back. Staff enter none. | |
| **Units.** A problem's unit doesn't change while it has results or explanations. A result that's sent with another unit is refused. | That the page sends the unit that it showed, and that the problem's form shows when it's fixed. |
| **The same number again.** Entered with no working, it leads back to its thread. Working that comes with an accepted result is saved, below any that was there. | That working isn't added twice, and that more than fits is refused. |
| **Who gets in.** A student can read a thread exactly when they've entered its number. They can reply only there, and until they have 100 replies on that problem or their reply doesn't fit. They're refused the staff's lists of threads and explanations. | How their replies are counted. That they're refused the list of people. |
| **What a thread has.** It comes with everyone's number and working, and with all its replies, in order and under their authors' names. An accepted reply is saved at its end. | Editing and deleting replies and working. The classmates' names and order. Which of them staff see marked "Solved". |
| **Full threads.** No reply or edit takes students' replies past their thread's limit, or further past it. There's room for at least 1,000,000 characters, with a short reply counted as 500. Staff can always reply. | That there's room for no more than that, and that a full thread opens. Which edits are accepted. |
| **Right and wrong.** A thread is right exactly when it's within the margin of the rounded correct number. No margin accepts the wrong sign, or the answer with its point moved. Adding or editing a problem saves the number and margin that were typed, and closing it changes neither. | The rest of the problem's form, including the lowest and highest right numbers that it shows. |
| **Changed verdicts.** A student's thread is marked exactly when its verdict isn't the one on record as seen, and staff's never is. Nobody else's change alters that record, not even a mended answer or margin. Reporting a verdict as seen records it, for that thread alone. | That a new result has no mark, that the page reports a verdict as its thread opens, and that nothing else that the student does clears one. |
| **Notes.** Undoing a note gives a right number, and no right thread has one. Staff get a note on every thread that's only off by its sign or a power of ten, there and in their lists. A student gets it exactly when they've entered the right number that it leads to. | Its wording and its place on the screen. That an open screen follows a mended answer or margin. |
| **Pointers.** A thread points to every wrong thread of its problem that's a power of ten away, and to no other, so never to a right one. A pointer says only its number, its true headcount and whether you may open it. | The link that the page makes of it. |
| **The staff's list.** It has every wrong answer to an open problem, once, and nothing else, with the largest headcount first. | The order among equal headcounts. Which threads it marks as explained. |
| **Figures.** Headcounts, verdicts and counts of who has got it right are true, in a thread and in the staff's lists of threads. A student in several right threads counts once. | The counts on the staff's first screen. |
| **Which explanation shows.** No number has two. Opening a wrong thread gives the one whose range has its number, if there is one, and no other. A right thread never has one. | The staff's list of explanations, and how many students each reaches. |
| **Saving an explanation.** An accepted one has the words and the rounded range that were typed, and makes no thread, pointer or headcount. While a problem has any, its digits don't change. | Which ones are accepted, and what a refusal says. That saving or removing one leaves the others alone. That a deleted problem leaves none behind is checked at each deletion. |
| **Secrets.** Nothing that a student is sent about the course depends on the correct number, beyond which of their own results are right. Nor does it depend on a thread that they haven't entered, an explanation that none of their threads shows, or an explanation's range. There are two exceptions: a thread's pointers, and its count of classmates who have got it right. Those can help a student to work out the answer, and a person can also just type it into a reply. | That no save copies a secret to where a student can read it later. That the calls about accounts give none away. |
| **No free guesses.** A student who has no tries left, or whose problem is closed, gets the same refusal for every number that isn't one of their own. | |
| **Who changes what.** Only an instructor changes a problem, and only staff pin. Nobody writes in another's name, or rewords another's reply or working. Only staff's replies are marked as staff's. | Accounts and roles. That an out-of-date screen doesn't overwrite someone else's edit. Which replies and explanations count as new. |
| **Joining.** Only an instructor closes or reopens it, and their choice is saved. While it's closed, only staff can add a person's name to the course. | That nobody gets an account without adding a name, which is how that rule keeps people out. That no code is mailed, and that invitations, signing in, resets and ADMIN_EMAIL still work. |
| **Names.** A student changes no name but their own, and an assistant only their own and students'. When staff rename someone, that saves the name that was typed, replaces only the name that they saw, and changes nobody else's. | That an assistant can't get round this by making someone a student, or by withdrawing their invitation. That staff can rename everyone whom they can disable, and that nothing else about the person changes. |

The rules about changes are in src/rules.stet. They're proved for every mutation, even one that's added later, and are also checked at each save. Data from another release isn't covered by the proofs, and is only checked against that file's invariants when the server starts. The proofs about secrets, in src/privacy.stet, have to name each export, so test/every_export_is_covered.py fails if one that isn't about accounts is left out. The rest are in src/guarantees.stet, or are claims on the code itself, in the terms that src/figures.stet, share/meaning.stet and share/margin.stet define.

Nothing about the page is proved. Its tests open it as several people at once, read back its figures and lists, search and filter them, fill it with the longest texts, scroll long working, and lose requests and restart the server under it. test/large_class.py runs 200 students and 12,000 results through the built server, and checks the wrong answers' headcounts against Python's rounding. It does the same for margins, ranges and notes. It also floods threads with replies, from one account and from 90, closes joining and renames the class. test/old_data.py starts the server on data from before joining could be closed, before margins and ranges, before changed verdicts were marked, and before threads could fill. No test has hundreds of pages following changes at once. By hand, with 500 students and 120 open problems, 300 students' pages took a fifth of a core. The staff's lists are worked out afresh after each save, so six staff pages took four cores, though a result was still saved within 5 ms.

## Finding your way
- share/ reads, rounds and writes numbers, and says which a margin accepts and which get a note, for both the server and the page.
- src/ is the server. Start with rows.stet, state.stet and access.stet. A thread has no id but its problem and its rounded number, and reading one takes a `Pass` from access.stet.
- site/ is the page, which starts in site/src/app.stet.

The page uses Stet's look, data tables, tabs, menus, dialogs, toasts, avatars, relative times and icons. It leaves two parts that might have fitted. extra/diff_view shows one text as an edit of another, in red and green, but two students' working was written apart, and what matters is the step that they share. So it's shown side by side. extra/code_view is for colored source code, and working is plain text.

## Putting it online
Stet's pages are experimental.

For a hosting service, run `stet release --verify --target x86_64-linux-gnu` and then `stet deploy docker`, which adds a Dockerfile and out/backup. Ship everything in out/, and give it these settings. `stet doc DEPLOY BACKUPS` has the rest.
- HOST=0.0.0.0 serves other machines, and PORT is 8080 by default. HOSTS lists the names that people call it by, separated by commas, such as chem.example.com or a router's nas.lan or nas.fritz.box. The server refuses any other, apart from an address or a local name such as localhost.
- STET_BEHIND_PROXY=https says that a proxy in front of it handles TLS. With no proxy, as on a local network, set it to `none`. Passwords and cookies then travel unencrypted.
- DATA is the folder that it saves in, which has to be on a disk that lasts. After the first start, set DATA_THERE=1, so that it won't start empty if that disk is missing. Back it up with `out/backup --from FOLDER --to NEW_FOLDER`, and never with cp.
- ADMIN_EMAIL and ADMIN_PASSWORD add the first instructor. Use an address that's yours, since its mail can reset the password. If no instructor can sign in, a new address adds another.
- SMTP is the mail relay's HOST:PORT, and SMTP_LOGIN is user:password@HOST if it needs a login. MAIL_FROM is the sender's address, and SITE_URL is where a mail's links lead.
