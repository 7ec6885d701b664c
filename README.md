# Who Else Got This Number

A chemistry course's homework forum, sorted by the answer that people got, so that each mistake has its own thread.

- **Students** enter a result, and land with the classmates whose result rounds to the same number. There they compare their working and talk it over. The thread also points to wrong answers that are a power of ten away.
- **Teaching assistants** see the most crowded wrong answers first, and pin an explanation of the slip behind each.
- **Instructors** post problems, each with its correct number, the significant digits to compare and a number of tries. They also give out roles, and can demote or disable each other.

NOTES.md has the rules, and the questions that the brief left open.

## Starting it

    ADMIN_EMAIL=you@example.com ADMIN_PASSWORD=a-long-password stet run --watch

Open http://127.0.0.1:8081, sign in with those, and add a problem. To try it as a student, create an account in a private window. The code that would be mailed is printed in the terminal. The server also starts with no settings, but then it has no instructor.

`stet test` runs the tests, and `stet prove` the proofs. They need Node 22.15 or later, some tests need Chromium, and `stet test --scripts` needs Python 3.9 or later.

## What's proved, and what's tested
The proofs are about the server. They take Stet's store and sign-in on trust, and say nothing of a call that panics. The main ones are in src/guarantees.stet and src/rules.stet.

| Proved | Only tested |
|-|-|
| Two saved results for a problem share a thread exactly when they round to the same value. Rounding gives the nearest number, and a tie goes away from zero. | Reading a typed number, and writing one out. Results that arrive at the same moment, or during a crash. |
| A student with a try left can enter any new result on an open problem, and is put in its thread. Nobody gets a result in past their tries or once it's closed, or takes one back. | That entering the same number again leads back to its thread. |
| A student who hasn't entered a number is refused its thread and its replies, and can't write there. Every student is refused the staff's lists of threads. | That no other call gives away what's in such a thread, or the correct number. Those tests compare a student's replies with the secret and without it. |
| No pointer that a thread is sent with has the number that the instructor's answer rounds to. The pointers that are worked out for a thread are exactly the problem's other wrong answers that are a power of ten away. | The headcount beside a pointer, and the link that the page makes of it. |
| The staff's list of wrong answers has the largest headcount first, and nothing that's marked as right. | That the headcounts and verdicts are right, and that the list leaves nothing out. |
| Only an instructor changes a problem, and only staff pin. Nobody writes in another's name, or rewords another's reply or working. | Accounts and roles. That an edit from an out-of-date screen doesn't overwrite someone else's. |

Nothing about the page is proved. Its tests open it as several people at once, read back its figures and lists, and lose requests and restart the server under it. test/large_class.py runs 200 students and 12,000 results through the built server, and checks the wrong answers' headcounts against Python's rounding. Hundreds of pages that follow changes at once haven't been tried.

## Finding your way
- share/ reads, rounds and writes numbers, for both the server and the page.
- src/ is the server. Start with rows.stet, state.stet and access.stet. A thread has no id but its problem and its rounded number, and reading one takes a `Pass` from access.stet.
- site/ is the page, which starts in site/src/app.stet.

The page uses Stet's look, data tables, tabs, menus, dialogs, toasts, avatars, relative times and icons. It leaves two parts that might have fitted. extra/diff_view shows one text as an edit of another, in red and green, but two students' working was written apart, and what matters is the step that they share. So it's shown side by side. extra/code_view is for colored source code, and working is plain text.

## Putting it online
Stet's pages are experimental.

For a hosting service, run `stet release --verify --target x86_64-linux-gnu` and then `stet deploy docker`, which adds a Dockerfile and out/backup. Ship everything in out/, and give it these settings. `stet doc DEPLOY BACKUPS` has the rest.
- HOST=0.0.0.0 serves other machines, and PORT is 8080 by default. HOSTS lists the names that people call it by, separated by commas, such as chem.example.com or a router's nas.lan or nas.fritz.box. The server refuses any other, apart from an address or a local name such as localhost.
- STET_BEHIND_PROXY=https says that a proxy in front of it handles TLS. With no proxy, as on a local network, set it to `none`. Passwords and cookies then travel unencrypted.
- DATA is the folder that it saves in, which has to be on a disk that lasts. After the first start, set DATA_THERE=1, so that it won't start empty if that disk is missing. Back it up with `out/backup --from FOLDER --to NEW_FOLDER`, and never with cp.
- ADMIN_EMAIL and ADMIN_PASSWORD add the first instructor. Use an address that's yours, since its mail can reset the password. If no instructor can sign in, a new address adds another.
- SMTP is the mail relay's HOST:PORT, and SMTP_LOGIN is user:password@HOST if it needs a login. MAIL_FROM is the sender's address, and SITE_URL is where a mail's links lead.
