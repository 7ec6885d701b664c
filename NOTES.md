# Notes

## Open questions
The first four can give a student the right answer, so settle them before the app is used for marked work.
- **Who may join?** Today anyone who can reach the site and confirms an email address is a student. ann+1@ and ann+2@ count as different addresses, so one mailbox gives any number of accounts. Each has its own tries and its own 100 replies, so its owner can guess the answer, read any thread, push a number up the staff's list or flood a thread. Disabling such an account leaves its results in the headcounts. One line in share/joining.stet limits the course to people who are invited, but then staff have to invite each student.
- **May mending an answer give the new one away?** A thread is never removed, so a pointer only goes when its number has become the right answer. A student who saw a pointer to 245 and now doesn't knows the answer for certain, without using a try. Today that's accepted, since the brief forbids keeping the pointer. The alternative is to show students no pointers on a problem whose answer has been mended.
- **Does a missing pointer give too much away?** A student who got 2.45, and sees pointers to 0.245, 245 and 2450, can guess 24.5, and in a large class will usually be right. Today that's accepted, since it looks just like a number that nobody got, and the guess still takes a try. The alternative is to show just one pointer, such as the most crowded.
- **Should staff be able to change a student's name?** A student can call themselves "It is 24.5", or take the instructor's name, and all their threads show that, even once they're disabled. Today only its owner changes a name. The alternative is a Rename on the People screen.
- **Should a student be told that their result is right?** The brief only says that pointers mustn't lead there. Today they're told, since a thread with a pinned slip tells them as much. So that nobody can guess their way to the answer, the instructor gives each problem a number of tries.
- **May a student read a thread that they're pointed to?** The brief has pointers, and also says that students read only the threads for their own numbers. Today the second wins: a pointer shows a number and a headcount, and it takes a try to enter that number and read on. Someone who does that just to read is counted in its headcount.
- **May classmates tell who has got it right?** Today a thread says how many of its students have, so in a thread of two it says whether the other one has. The alternative is to show that count only to staff.
- **Are 100 replies on each problem enough for a student?** The brief sets no limit, but with none, one student could make a thread too large for anyone to open. It's `max_replies` in src/rows.stet.
- **Which way does a 5 round?** Today it rounds away from zero, as most general chemistry books teach, so 2.45 to two digits is 2.5. Some courses round to even.

## Rules that always hold
Who may do what:
- A visitor sees nothing of the course.
- A student sees every problem, enters results, and reads and writes in the threads for the numbers that they've entered, and in no others.
- A teaching assistant sees every thread and each correct number, replies anywhere, pins explanations, and removes what shouldn't be there. Staff don't enter results.
- An instructor does all that an assistant does. Only an instructor adds, changes, closes or deletes a problem, or gives out roles.

Threads:
- Results that round to the same value share one thread, even when they're entered at once. Results that don't are in different threads.
- A pointer leads only to a thread of the same problem whose number differs from this one's by a power of ten.
- No pointer leads to the correct answer's thread.
- The app doesn't show a student the correct number until they've entered it themselves. A person can still type it into a reply or their working, and staff can remove that.
- Of a thread that they haven't entered, a student learns only what a pointer shows, and how many of their own threads' classmates have got it right.
- A thread's headcount is the number of people who entered its number, each counted once.
- Staff see the most crowded wrong answers first.

Results and words:
- Nobody enters a result, or writes, in someone else's name.
- A result can't be taken back or changed, since its author has already read the thread.
- Nobody enters more different results than the problem allows, or a new one once it's closed.
- A student who can't enter a new result gets the same refusal whatever number they guess.
- Once a problem has a result, it can't be deleted, and its significant digits can't change.
- A student can't add a reply while they have 100 in that problem's threads. Deleting one frees its place, and staff have no limit.
- Only its author can reword a reply or a piece of working. Staff can remove either.
- Only staff pin, change or remove an explanation.

## Other rules that a user would notice
- A number can be written as 0.0250, 2.5e-2, 2.5 x 10^-2 or 2.5 × 10⁻². A comma may only separate thousands, so 2,5 and 0,250 are refused. Units aren't typed.
- Only the value is compared, so 2.5 and 2.500 are the same result. A problem compares 1 to 10 digits.
- Entering a number that rounds to one of your own earlier results costs no try, and leads back to that thread. Any working that comes with it is added below what you had, unless it only repeats the last paragraph.
- The instructor can mend the correct number at any time, and verdicts and pointers follow at once, so a student who was watching may see a pointer go. An explanation that's pinned to what is now the right answer is hidden.
- A closed problem's threads stay open for discussion, but leave the staff's list of wrong answers.
- Lowering a problem's tries takes away nobody's results.
- Classmates in a thread see each other's names, numbers as typed and working, and how many of them have since got it right. Only staff are told who, though in a small thread it's easy to guess.
- A student stays in a wrong answer's headcount after finding the right one. Staff see those who haven't as "still stuck".
- Assistants can invite, disable and enable students, and all staff see everyone's email address.
- Anyone can change their own name, and their old replies show the new one. A reply by staff is marked as such, until its author rewords it as a student.
- Among equally crowded wrong answers, the one with more students still stuck comes first.
- Other people's replies and explanations count as new until you've had that thread's discussion open. An explanation that's edited is new again.
