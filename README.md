# Who Else Got This Number

This is a homework forum for a chemistry course. Students who get the same wrong number have usually made the same mistake, so it sorts discussion by the answer that people got. Each mistake then has its own thread, and only needs explaining once.

- **Students** enter a result, and land with the classmates whose result rounds to the same number. There they compare their working and talk it over. The thread also points to wrong answers that are a power of ten away.
- **Teaching assistants** see the most crowded wrong answers first, and pin an explanation of the slip behind each.
- **Instructors** do that too, and also post the problems and give out roles.

## Starting it

    ADMIN_EMAIL=you@example.com ADMIN_PASSWORD=a-long-password stet run --watch

That serves the forum at http://127.0.0.1:8081, with you as its instructor. It prints each mail in the terminal instead of sending it. The server also starts with no settings, but then it has no instructor.

## An example
You play three people, so press "Sign out", at the top right, after each step.

1. **Post a problem.** Sign in as `you@example.com` with `a-long-password`, and press "Add a problem". Fill in these fields, leave the others as they are, and press "Post problem".

   | Field | What to type |
   |-|-|
   | Assignment | `Week 5` |
   | Title | `Oxygen volume` |
   | Question | `What volume does 1.00 mol of O₂ fill at 25 °C and 1.00 atm?` |
   | Correct number | `24.466` |
   | Unit | `L` |

2. **Get it wrong as Ann.** Press "Create an account", type `ann@example.com`, `Ann` and `a-long-password`, and press "Join". Copy the code from the terminal, and press "Join" again. Open "Oxygen volume", type the result `2.05` and the working `V = 0.08206 x 25`, and press "Find my thread". She sees "2.05 L", "Wrong answer" and "You're the first to get this number."
3. **Get it wrong as Bo.** Join as `bo@example.com` and `Bo`, and enter `2.0515`. That rounds to 2.05, so he sees "You and 1 classmate got this number.", and finds Ann's steps under "Working (1)".
4. **Explain it.** Sign in as the instructor, and open "Wrong answers". It lists 2.05 L, with 2 students, as "Not explained yet". Open that thread, and press "Explain the slip". Type the slip `Celsius` and the explanation `Add 273.15 to get kelvin.`, and press "Pin it".
5. **See what each student gets.** Sign in as Ann, and then as Bo. Each has 2.05 L under "New in your threads", marked "New explanation". The thread now begins with "Celsius" and your words. Neither student is shown the correct number, and each has 5 tries left.

## Choosing a margin
Students use 273 for 273.15, or round halfway through, so a sound method gives several neighboring numbers. A margin accepts each one that's within that percentage of your answer, once both are rounded to the problem's digits.

**Start with 1% at 3 digits.** In a made-up class of 150, working three textbook problems, a margin of 0 called 66 of the 219 sound results wrong. 1% accepted all 66 and no slip, but 4% would also have accepted a slip.

1. Work the problem with the roughest constants and rounding that you'd allow, and then with the slip that lands nearest to the answer.
2. Type a margin, and read the lowest and highest right numbers in the form. They should take in the first result, and leave out the second. With fewer digits, a small margin may add no number at all, and with the answer 0, none does.
3. Once results arrive, look at the threads on either side of the answer. You can change the margin at any time, and every verdict follows.

A slip spreads over neighboring numbers too, so give its explanation a range, by "From" and "To". You can write one on the problem's screen before anyone has a result.

## Mending a problem
You can mend the correct number and the margin at any time. Each student whose verdict changes finds "Now wrong" or "Now right" on their first screen, until they open that thread.

**The unit and the significant digits are fixed once a problem has a result, and while it has explanations.** So if the unit is wrong:

- With no results yet, remove any explanations, and then change it.
- With results, keep the unit, and mend the correct number and the question to match it.
- If that won't do, as when the unit is missing or measures something else, close the problem and post it again with the right one.

A closed problem takes no new results, and leaves the staff's list of wrong answers. Its threads stay open for discussion.

## Reading a note
A wrong thread has a note, such as "Wrong sign" or "1,000 times too large", if changing its number's sign, moving its point, or both, gives a right number. The margin counts.

**A note is only arithmetic, and can be a coincidence.** With the answer 3.00 and a margin of 1, the wrong gas constant gives 303, which is "100 times too large" though nobody missed a prefix. So read the working before you explain the slip. Until you do, the thread is still "Not explained yet".

Staff see every note. A note gives away a right number, so a student sees one only once they've entered that number themselves.

## When a thread is full
**Students' replies in one thread can add up to 1,000,000 characters, and a shorter reply counts as 500.** That's 2,000 replies of up to 500 characters, or 250 of the longest. A reply or an edit that doesn't fit is refused with "This thread is full.", and what was typed stays. Staff's replies don't count, and deleting a student's reply frees its room.

A thread that was already past this limit, from before there was one, keeps all its replies. It's still sent whole, so if it has about 8,000 of the longest, it won't open.

## Preparing for marked work
Joining starts open. **While it's open, one person can have several accounts, each with its own tries,** since even ann@ and ann+1@ count as different addresses. So before you post a marked problem:

1. Let the class join, say in the first week.
2. As an instructor, press "Close joining" on the People screen.
3. Check that screen against your class list, and disable each account that doesn't belong, including anyone's second one. Do this after closing, so that no more can appear. A disabled student still shows in their threads, so rename them if their name gives something away.
4. Invite anyone who comes late.

If a marked problem's answer or margin needs changing, close the problem first. A student who sees a pointer vanish can work out the new answer.

## What's proved, and what's tested
`stet prove` runs the proofs, and `stet test --scripts` the tests. They need Node 22.15 or later, and some tests need Chromium, or Python 3.9 or later.

The proofs are about the server, and take Stet's store and sign-in on trust. They say nothing of a call that panics or runs out of memory, or of how long one takes. Data from another release is only checked, against the invariants in src/rules.stet, when the server starts. These things are proved:

- **Results.** A number of an ordinary length and size is read as the value that was typed, and is rounded to the nearest, with a tie going away from zero. Two results for a problem share a thread exactly when they round to the same value. Which spellings count as numbers is only tested.
- **Tries.** A student with a try left can enter any new result on an open problem, in its unit. One that's sent with another unit is refused. Nobody enters one past their tries or once the problem is closed, or takes one back. A problem's digits and unit don't change while it has results or explanations.
- **Threads.** A student can read a thread exactly when they've entered its number, and can reply only there. It comes with everyone's number and working, and all its replies. No reply or edit takes it past its limit, or further past it. That a full thread still opens is only tested.
- **Verdicts.** A thread is right exactly when it's within the margin of the rounded correct number. A student's thread is marked exactly when its verdict isn't the one on record as seen, and nobody else's change alters that record. That opening the thread updates it is only tested.
- **Pointers and notes.** A thread points to every wrong thread of its problem that's a power of ten away, and to no other. Undoing a note gives a right number, and a student gets one exactly when they've entered that number.
- **The staff's list.** It has every wrong answer to an open problem, once, with the largest headcount first. Headcounts and counts of who has got it right are true, there and in a thread. The counts on the staff's first screen are only tested.
- **Explanations.** No number has two. A wrong thread shows the one whose range has its number, and a right thread shows none. Which ones are accepted, and how many students each reaches, are only tested.
- **Secrets.** What a student is sent about the course doesn't depend on the correct number, beyond which of their own results are right. Nor does it depend on a thread that they haven't entered, an explanation that none of their threads shows, or a range. The exceptions are a thread's pointers and its count of classmates who have got it right, which can hint at the answer. It's only tested that no save copies a secret to where a student can read it, and that the calls about accounts give none away.
- **Who changes what.** Only an instructor changes a problem, or closes or reopens joining, and only staff pin. Nobody writes in another's name, or rewords another's reply or working. A student changes no name but their own, and while joining is closed, only staff add one. That every account needs a name, which is how that keeps people out, is only tested.

Take anything else as only tested. That includes the whole page, accounts and roles, refusing visitors, which replies count as new, saves that arrive at the same moment, and crashes. The page's tests open it as several people at once, and follow the example above. test/large_class.py runs 200 students and 12,000 results through the built server, and checks the figures against Python's arithmetic. test/old_data.py starts it on data that earlier builds saved.

No test has hundreds of pages following changes at once. By hand, with 500 students and 120 open problems, 300 students' pages took a fifth of a core. The staff's lists are worked out afresh after each save, so six staff pages took four cores, though a result was still saved within 5 ms.

## Finding your way
NOTES.md has the rules, and AGENTS.md says how to change the code.

- share/ reads, rounds and marks numbers, for both the server and the page.
- src/ is the server. Start with rows.stet, pin_shapes.stet, state.stet and access.stet. The claims are in rules.stet, privacy.stet and guarantees.stet, and on the code itself.
- site/ is the page, which starts in site/src/app.stet.

The page uses Stet's look, data tables, tabs, menus, dialogs, toasts, avatars, relative times and icons. It leaves two parts that might have fitted. extra/diff_view shows one text as an edit of another, in red and green, but two students' working was written apart, and what matters is the step that they share. So it's shown side by side. extra/code_view is for colored source code, and working is plain text.

## Putting it online
Stet's pages are experimental.

For a hosting service, run `stet release --verify --target x86_64-linux-gnu` and then `stet deploy docker`, which adds a Dockerfile and out/backup. Ship everything in out/, and give it these settings. `stet doc DEPLOY BACKUPS` has the rest.
- HOST=0.0.0.0 serves other machines, and PORT is 8080 by default. HOSTS lists the names that people call it by, separated by commas, such as chem.example.com or a router's nas.lan or nas.fritz.box. The server refuses any other, apart from an address or a local name such as localhost.
- STET_BEHIND_PROXY=https says that a proxy in front of it handles TLS. With no proxy, as on a local network, set it to `none`. Passwords and cookies then travel unencrypted.
- DATA is the folder that it saves in, which has to be on a disk that lasts. After the first start, set DATA_THERE=1, so that it won't start empty if that disk is missing. Back it up with `out/backup --from FOLDER --to NEW_FOLDER`, and never with cp.
- ADMIN_EMAIL and ADMIN_PASSWORD add the first instructor. Use an address that's yours, since its mail can reset the password. If no instructor can sign in, a new address adds another.
- SMTP is the mail relay's HOST:PORT, and SMTP_LOGIN is user:password@HOST if it needs a login. MAIL_FROM is the sender's address, and SITE_URL is where a mail's links lead.
