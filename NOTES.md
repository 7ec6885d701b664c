# Notes

## Open questions
None.

## Rules that always hold
Who may do what:
- A visitor sees nothing of the course, apart from whether joining is open.
- A student sees every problem, enters results, and reads and writes in the threads for the numbers that they've entered, and in no others.
- A teaching assistant sees every thread and each correct number, replies anywhere, pins explanations, and removes what shouldn't be there. Staff don't enter results.
- An instructor does all that an assistant does. Only an instructor adds, changes, closes or deletes a problem, or gives out roles.
- While joining is closed, nobody can create their own account. Only an instructor closes or reopens it.
- Nobody changes the name of another person whom they couldn't disable.

Threads:
- Results that round to the same value share one thread, even when they're entered at once. Results that don't are in different threads.
- A pointer leads only to a thread of the same problem whose number differs from this one's by a power of ten.
- No pointer leads to the correct answer's thread.
- A pointer doesn't open its thread. It shows a number and a headcount, and it takes a try to enter that number and read on.
- The app doesn't show a student the correct number until they've entered it themselves. A person can still type it into a reply or their working, and staff can remove that.
- Of a thread that they haven't entered, a student learns only what a pointer shows, and how many of their own threads' classmates have got it right.
- A thread's headcount is the number of people who entered its number, each counted once.
- Staff see the most crowded wrong answers first.

Results and words:
- Nobody enters a result, or writes, in someone else's name.
- A result can't be taken back or changed, since its author has already read the thread.
- Nobody enters more different results than the problem allows, or a new one once it's closed.
- A student who can't enter a new result gets the same refusal whatever number they guess.
- Once a problem has a result, it can't be deleted, and its significant digits can't change.
- A student can't add a reply while they have 100 in that problem's threads. Deleting one frees its place, and staff have no limit.
- Only its author can reword a reply or a piece of working. Staff can remove either.
- Only staff pin, change or remove an explanation.

## Other rules that a user would notice
- A number can be written as 0.0250, 2.5e-2, 2.5 x 10^-2 or 2.5 × 10⁻². A comma may only separate thousands, so 2,5 and 0,250 are refused. Units aren't typed.
- Only the value is compared, so 2.5 and 2.500 are the same result. A problem compares 1 to 10 digits.
- A tie rounds away from zero, so 2.45 to two digits is 2.5.
- Students are told whether a result is right.
- Entering a number that rounds to one of your own earlier results costs no try, and leads back to that thread. Any working that comes with it is added below what you had, unless it only repeats the last paragraph.
- All of a thread's pointers are shown, though a missing one may hint at the answer.
- The instructor can mend the correct number at any time, and verdicts and pointers follow at once. Pointers stay on a mended problem, so a student who sees one go can work out the new answer. An explanation that's pinned to what is now the right answer is hidden.
- If a problem has results, whether it's open or closed, its form warns about the pointers as soon as the correct number that's typed rounds differently from the saved one. The warning doesn't stop a save.
- A closed problem's threads stay open for discussion, but leave the staff's list of wrong answers.
- Lowering a problem's tries takes away nobody's results.
- Classmates in a thread see each other's names, numbers as typed and working, and how many of them have since got it right. Only staff are told who, though in a small thread it's easy to guess.
- A student stays in a wrong answer's headcount after finding the right one. Staff see those who haven't as "still stuck". A disabled student stays in the headcounts too.
- Joining is open until an instructor closes it, on a new server and with data from before it could be closed. All staff see which it is on the People screen. A change takes effect at once, and lasts through a restart.
- Addresses that differ by a + tag are different accounts, each with its own tries and replies.
- While joining is closed, every attempt to join is refused with "You need an invitation to join.", whatever its address or code, and the sign-in screen says that in place of "Create an account". No code is mailed, even one that was asked for earlier. A code that was already mailed works again if joining is reopened within its hour.
- Invitations, signing in, resetting a password and adding an instructor by ADMIN_EMAIL work whether or not joining is open.
- Assistants can invite, disable and enable students, and all staff see everyone's email address.
- Staff can rename exactly those whom they may disable or enable, even someone who is disabled or only invited. That's students for an assistant, and everyone else for an instructor. Nothing else about the person changes. Inviting someone again, before they've accepted, also gives them the name that's typed.
- If a name has changed since Rename was opened, the save is refused and says so. Saving again then replaces it.
- Anyone can change their own name, even after staff have. To stop someone, staff disable them.
- A name has 1 to 100 characters and isn't blank, whoever sets it. A new one shows at once wherever the old one did, including old replies and working.
- A reply by staff is marked as such, until its author rewords it as a student.
- Among equally crowded wrong answers, the one with more students still stuck comes first.
- Other people's replies and explanations count as new until you've had that thread's discussion open. An explanation that's edited is new again.
