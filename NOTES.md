# Notes

## Open questions
- **Does a thread that was already too large to open need rescuing?** One that's past the limit loses nothing, and is still sent whole. So if it had about 8,000 of the longest replies before there was a limit, it still fails to load. Opening it would take sending replies a page at a time.

## Rules that always hold
Who may do what:
- A visitor sees nothing of the course, apart from whether joining is open.
- A student sees every problem, enters results, and reads and writes in the threads for the numbers that they've entered, and in no others.
- A teaching assistant sees every thread and each correct number, replies anywhere, pins explanations, and removes what shouldn't be there. Staff don't enter results.
- An instructor does all that an assistant does. Only an instructor adds, changes, closes or deletes a problem, or gives out roles.
- While joining is closed, nobody can create their own account. Only an instructor closes or reopens it.
- Nobody changes the name of another person whom they couldn't disable.

Threads:
- Results that round to the same value share one thread, even when they're entered at once. Results that don't are in different threads.
- A pointer leads only to a thread of the same problem whose number differs from this one's by a power of ten.
- A thread is right if its number differs from the correct number, rounded to the problem's digits, by at most the margin's share of that. The ends are included, exactly.
- No pointer leads to any right thread.
- A pointer doesn't open its thread. It shows a number and a headcount, and it takes a try to enter that number and read on.
- The app tells a student only which of their own numbers are right. It doesn't say whether one is the instructor's own, or which others are right. A person can still type the answer into a reply or their working, and staff can remove that.
- A student whose verdict has changed is told, and that tells them nothing about a number that they haven't entered.
- Of a thread that they haven't entered, a student learns only what a pointer shows, and how many of their own threads' classmates have got it right.
- A thread's headcount is the number of people who entered its number, each counted once.
- A student who's in any right thread has got it right, and counts once.
- Staff see the most crowded wrong answers first.

Notes on a wrong sign or a power of ten:
- A note is always true: undoing what it says gives a right number. No right thread has one.
- A note changes no verdict, count or order.
- A student is sent a note only if they've entered the right number that undoing it gives, even on a closed problem. Otherwise they can't tell whether a thread has one.

Results and words:
- Nobody enters a result, or writes, in someone else's name.
- A result can't be taken back or changed, since its author has already read the thread.
- Nobody enters more different results than the problem allows, or a new one once it's closed.
- A student who can't enter a new result gets the same refusal whatever number they guess.
- Once a problem has a result, it can't be deleted, and its significant digits and its unit can't change.
- A result always reads in the unit that it was entered in. One that's sent from a form that showed another unit is refused, and costs no try.
- A student can't add a reply while they have 100 in that problem's threads. Deleting one frees its place, and staff have no limit.
- Students' replies can't make a thread too large to open. No reply or edit takes them past the limit in README.md, or further past it. A thread that was already past it loses nothing.
- Only its author can reword a reply or a piece of working. Staff can remove either.

Explanations:
- Only staff pin, change, remove or list them.
- An explanation shows in every wrong thread in its range, including both ends, and in no right thread. It makes no thread, pointer or headcount.
- No number has two explanations, even when they're saved at once.
- A student learns nothing of an explanation unless it shows in a thread that they've entered, and is never sent its range.
- While a problem has explanations, its significant digits and its unit can't change. Deleting a problem deletes them.

## Other rules that a user would notice
- A number can be written as 0.0250, 2.5e-2, 2.5 x 10^-2 or 2.5 × 10⁻². A comma may only separate thousands, so 2,5 and 0,250 are refused. Units aren't typed.
- Only the value is compared, so 2.5 and 2.500 are the same result. A problem compares 1 to 10 digits.
- A tie rounds away from zero, so 2.45 to two digits is 2.5.
- A margin is a percentage from 0 to 10, with at most two decimals. It starts at 0, which is also what a problem from before margins has. The form shows the lowest and highest right numbers, and everyone sees a margin above 0 beside the problem's digits.
- Students are told whether a result is right. Each right number has its own thread.
- Entering a number that rounds to one of your own earlier results costs no try, and leads back to that thread. Any working that comes with it is added below what you had, unless it only repeats the last paragraph.
- All of a thread's pointers are shown, though a missing one may hint at the answer.
- A wrong thread has a note if changing its number's sign, moving its point, or both, gives a right number, whether or not anyone has entered that. It reads "Wrong sign", "1,000 times too large" or "Wrong sign, and 10⁵ times too small". Large and small ignore the sign, and a factor is written as in a pointer.
- A note stands beside the thread's number, on its screen and in every list of threads apart from the pointers, and the staff's search finds it. It's there with or without an explanation, and on a closed problem. It isn't an explanation: nobody writes or removes it, it's never new, and a thread that has only a note is "Not explained yet".
- The instructor can mend the correct number or change the margin at any time, and everything follows at once. Pointers stay on a mended problem, so a student who sees one go can work out the new answer. An explanation is hidden in a thread for as long as that thread is right.
- If a problem has results, whether it's open or closed, its form warns about the pointers as soon as the correct number that's typed rounds differently from the saved one, or the margin differs. The warning doesn't stop a save.
- A closed problem's threads stay open for discussion, but leave the staff's list of wrong answers.
- Lowering a problem's tries takes away nobody's results.
- Classmates in a thread see each other's names, numbers as typed and working, and how many of them have since got it right. Only staff are told who, though in a small thread it's easy to guess.
- On a wide screen, a student's own working stays in view beside their classmates', and scrolls by itself if it's taller than the window. On a phone, it comes above theirs.
- A student stays in a wrong answer's headcount after finding a right one. Staff see those who haven't as "still stuck". A disabled student stays in the headcounts too.
- Joining is open until an instructor closes it, on a new server and with data from before it could be closed. All staff see which it is on the People screen. A change takes effect at once, and lasts through a restart.
- Addresses that differ by a + tag are different accounts, each with its own tries and replies.
- While joining is closed, every attempt to join is refused with "You need an invitation to join.", whatever its address or code, and the sign-in screen says that in place of "Create an account". No code is mailed, even one that was asked for earlier. A code that was already mailed works again if joining is reopened within its hour.
- Invitations, signing in, resetting a password and adding an instructor by ADMIN_EMAIL work whether or not joining is open.
- Assistants can invite, disable and enable students, and all staff see everyone's email address.
- Staff can rename exactly those whom they may disable or enable, even someone who is disabled or only invited. That's students for an assistant, and everyone else for an instructor. Nothing else about the person changes. Inviting someone again, before they've accepted, also gives them the name that's typed.
- If a name has changed since Rename was opened, the save is refused and says so. Saving again then replaces it.
- Anyone can change their own name, even after staff have. To stop someone, staff disable them.
- A name has 1 to 100 characters and isn't blank, whoever sets it. A new one shows at once wherever the old one did, including old replies and working.
- A reply by staff is marked as such, until its author rewords it as a student. Every reply without that mark counts toward its thread's limit, even if its author has since joined the staff.
- In a full thread, a reply can still be edited if it then takes no more room.
- Among equally crowded wrong answers, the one with more students still stuck comes first.
- The Problem filter has a choice for each problem that's listed, such as "Problem 1 · Week 5". If two open problems in one assignment share a title, the later one's ends in "(2)".
- The staff's search finds the text that a row shows. If all of it is a number, in any form that a result may take, it also finds each listed thread that this would land in, by that problem's digits.
- An explanation's From and To are typed like any number, and rounded to the problem's digits. From a thread, both start as its number. One from before ranges covers just its own number.
- Saving an explanation is refused if From is above To, if both ends are right, or if its range shares a number with another's, even one that no thread shows. That refusal names the other's slip, or the lowest one's if there are several. It's also what the second of two assistants gets, if both start to explain one thread.
- An explanation whose ends have both become right stays in the staff's list, and reaches nobody. It can be removed or given another range, but not just reworded.
- Editing or removing an explanation, from any thread or from the problem's screen, acts on all its threads. An open editor stays with its explanation if the range moves, and shows someone else's change before it saves over it.
- The problem's screen shows staff its explanations, lowest range first, each with how many different students are in its wrong threads. They can be added there before anyone has a result, and on a closed problem.
- Other people's replies and explanations count as new until you've had that thread's discussion open with them in it, so an explanation is new in each thread separately. Any edit, even of just its range, makes it new again and puts the editor's name on it. Saving it as it was doesn't. One from before ranges, until it's edited, also counts as read once you've read a later reply in its thread.
- A thread is under "New in your threads", marked "Now wrong" or "Now right", while its verdict differs from what it was when that student entered it or last opened it. That goes for a changed margin and a closed problem too. A result from before there were marks has none until a later change. Staff get none, even for a result that they entered as a student.
- Opening either part of a thread clears that student's mark. Leaving it open while the verdict changes doesn't, since they may not be looking.
