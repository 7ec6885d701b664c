# Notes

## Rules that always hold
Who may do what:
- A visitor sees nothing of the course, apart from whether joining is open.
- A student sees every problem, enters results, and reads and writes in the threads for the numbers that they've entered, and in no others.
- A teaching assistant sees every thread and each correct number, and replies anywhere. Only staff pin, change, remove or list explanations. Staff don't enter results.
- An instructor does all that an assistant does. Only an instructor adds, changes, closes or deletes a problem, gives out roles, or closes or reopens joining.
- While joining is closed, nobody can create their own account, and no code to join is mailed, even one that was asked for earlier. Only an invitation or ADMIN_EMAIL adds someone.
- Staff can rename exactly those whom they may disable or enable, even someone who is disabled or only invited. That's students for an assistant, and everyone else for an instructor. Everyone can change their own name.
- Nobody enters a result, or writes, in someone else's name. Only its author can reword a reply or a piece of working, though staff can remove either.

Problems and results:
- A problem's significant digits and unit can't change once it has a result, or while it has explanations. So a result always reads in the unit that it was entered in. One that's sent from a form that showed another unit is refused, and costs no try.
- A problem that has a result can't be deleted. Deleting any other deletes its explanations.
- A result can't be taken back or changed, since its author has already read the thread.
- Nobody enters more different results than the problem allows, or a new one once it's closed.

Threads:
- Results that round to the same value share one thread, even when they're entered at once. Results that don't are in different threads.
- A thread is right if its number differs from the correct number, rounded to the problem's digits, by at most the margin's share of that. The ends are included, exactly.
- A student whose verdict has changed is told.
- A thread points to just the wrong threads of its problem whose numbers differ from its own by a power of ten, and so never to a right one.
- A headcount is the number of people who entered the thread's number, each counted once. A student who's in any right thread has got it right, and counts once.
- Staff see the most crowded wrong answers first.
- A note on a wrong sign or a power of ten is always true: undoing what it says gives a right number. No right thread has one, and it changes no verdict, count or order.
- No number has two explanations, even when they're saved at once. An explanation shows in every wrong thread in its range, including both ends, and in no right thread. It makes no thread, pointer or headcount.
- A student can't add a reply while they have 100 in that problem's threads. Deleting one frees its place, and staff have no limit.
- No reply or edit takes students' replies past their thread's limit, which is in README.md, or further past it.

What's kept from a student:
- The app tells a student only which of their own numbers are right, even when a verdict changes. It doesn't say whether one is the instructor's own, or which others are right. A person can still type the answer into a reply or their working.
- Of a thread that they haven't entered, a student learns only a pointer's number and headcount, and how many of their own threads' classmates have got it right. It takes a try to enter that number and read on.
- A student who can't enter a new result gets the same refusal whatever number they guess.
- A student is sent a note only if they've entered the right number that undoing it gives, even on a closed problem. Otherwise they can't tell whether a thread has one.
- A student learns nothing of an explanation unless it shows in a thread that they've entered, and is never sent its range.

## Other rules that a user would notice
Numbers and results:
- A number can be written as 0.0250, 2.5e-2, 2.5 x 10^-2 or 2.5 × 10⁻². A comma may only separate thousands, so 2,5 and 0,250 are refused. Units aren't typed.
- Only the value is compared, so 2.5 and 2.500 are the same result. A problem compares 1 to 10 digits.
- Entering a number that rounds to one of your own earlier results costs no try. Any working that comes with it is added below what you had, unless it only repeats the last paragraph.

Problems:
- A margin is from 0 to 10, with at most two decimals. It starts at 0, and everyone sees one above 0 beside the problem's digits.
- If a problem has results, whether it's open or closed, its form warns about the pointers as soon as the correct number that's typed rounds differently from the saved one, or the margin differs. The warning doesn't stop a save.
- Lowering a problem's tries takes away nobody's results.

In a thread:
- Classmates see each other's names, numbers as typed and working, and how many of them have since got it right. Only staff are told who, though in a small thread it's easy to guess.
- A student stays in a wrong answer's headcount after finding a right one, or being disabled. Staff see those who haven't found one as "still stuck".
- On a wide screen, a student's own working stays in view beside their classmates', and scrolls by itself if it's taller than the window. On a phone, it comes above theirs.
- A reply by staff is marked as such, until its author rewords it as a student. Every reply without that mark counts toward its thread's limit, even if its author has since joined the staff.
- In a full thread, a reply can still be edited if it then takes no more room.
- A note reads "Wrong sign", "1,000 times too large" or "Wrong sign, and 10⁵ times too small", whether or not anyone has entered the right number. Large and small ignore the sign, and a factor is written as in a pointer.
- A note stands beside the thread's number, on its screen and in every list of threads apart from the pointers, with or without an explanation. Nobody writes or removes it, and it's never new.

The staff's lists:
- Among equally crowded wrong answers, the one with more students still stuck comes first.
- The Problem filter has a choice for each problem that's listed, such as "Problem 1 · Week 5". If two open problems in one assignment share a title, the later one's ends in "(2)".
- A search finds the text that a row shows, including its note. If all of it is a number, in any form that a result may take, it also finds each listed thread that this would land in, by that problem's digits.
- The problem's screen lists its explanations, lowest range first, each with how many different students are in its wrong threads. They can be added there even when it's closed.

Explanations:
- From and To are typed like any number, and rounded to the problem's digits. From a thread, both start as its number. An explanation from before ranges covers just its own number.
- A save is refused if From is above To, if both ends are right, or if the range shares a number with another's, even one that no thread shows. That refusal names the other's slip, or the lowest one's if there are several. It's also what the second of two assistants gets, if both start to explain one thread.
- An explanation whose ends have both become right stays in the staff's list, and reaches nobody. It can be removed or given another range, but not just reworded.
- Editing or removing an explanation, from any thread or from the problem's screen, acts on all its threads. An open editor stays with its explanation if the range moves, and shows someone else's change before it saves over it.

What's new:
- Other people's replies and explanations count as new until you've had that thread's discussion open with them in it, so an explanation is new in each thread separately. One from before ranges, until it's edited, also counts as read once you've read a later reply in its thread.
- Any edit of an explanation, even of just its range, makes it new again and puts the editor's name on it. Saving it as it was doesn't.
- "Now wrong" or "Now right" shows while a thread's verdict differs from what it was when that student entered it or last opened it, even on a closed problem. A result from before there were marks has none until a later change. Staff get none, even for a result that they entered as a student.
- Opening either part of a thread clears that mark. Leaving it open while the verdict changes doesn't, since the student may not be looking.

Accounts:
- All staff see on the People screen whether joining is open. A change takes effect at once, and lasts through a restart.
- While it's closed, the sign-in screen says "You need an invitation to join." in place of "Create an account", and every attempt is refused with that, whatever its address or code. A code that was already mailed works again if joining is reopened within its hour.
- Assistants can invite, disable and enable students, and all staff see everyone's email address.
- A name has 1 to 100 characters and isn't blank, whoever sets it. A new one shows at once wherever the old one did, including old replies and working. Inviting someone again, before they've accepted, also gives them the name that's typed.
- If a name has changed since Rename was opened, the save is refused and says so. Saving again then replaces it.
