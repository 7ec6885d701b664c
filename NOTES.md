# Notes

## Open questions
- **Should a student be told that their result is right?** The brief only says that pointers mustn't lead there. Today they're told, since a thread with a pinned slip tells them as much. So that nobody can guess their way to the answer, the instructor gives each problem a number of tries.
- **May a student read a thread that they're pointed to?** The brief has pointers, and also says that students read only the threads for their own numbers. Today the second wins: a pointer shows a number and a headcount, and it takes a try to enter that number and read on.
- **Does a missing pointer give too much away?** In a large class, a student who sees pointers to 0.245 and 245 but none to 24.5 may guess why. Today that's accepted, since it looks just like a number that nobody got, and the guess still takes a try.
- **Which way does a 5 round?** Today it rounds away from zero, as most general chemistry books teach, so 2.45 to two digits is 2.5. Some courses round to even.
- **Who may join?** Today anyone who can reach the site and confirms an email address is a student, so someone with two addresses gets twice the tries. share/joining.stet can limit it to people who are invited.

## Rules that always hold
Who may do what:
- A visitor sees nothing of the course.
- A student sees every problem, enters results, and reads and writes in the threads for the numbers that they've entered, and in no others.
- A teaching assistant sees every thread and each correct number, replies anywhere, pins explanations, and removes what shouldn't be there. Staff don't enter results.
- An instructor does all that an assistant does. Only an instructor adds, changes, closes or deletes a problem, or gives out roles.

Threads:
- Results that round to the same value share one thread, even when they're entered at once. Results that don't are in different threads.
- A pointer leads only to a thread of the same problem whose number differs from this one's by a power of ten.
- No pointer leads to the correct answer's thread.
- The app doesn't show a student the correct number until they've entered it themselves. A person can still type it into a thread, and staff can remove that.
- Of a thread that they haven't entered, a student learns only what a pointer shows, and how many of their own threads' classmates have got it right.
- A thread's headcount is the number of people who entered its number, each counted once.
- Staff see the most crowded wrong answers first.

Results and words:
- Nobody enters a result, or writes, in someone else's name.
- A result can't be taken back or changed, since its author has already read the thread.
- Nobody enters more different results than the problem allows, or a new one once it's closed.
- A student who can't enter a new result gets the same refusal whatever number they guess.
- Once a problem has a result, it can't be deleted, and its significant digits can't change.
- A student can't add a reply while they have 100 in that problem's threads. Deleting one frees its place, and staff have no limit.
- Only its author can reword a reply or a piece of working. Staff can remove either.
- Only staff pin, change or remove an explanation.

## Other rules that a user would notice
- A number can be written as 0.0250, 2.5e-2, 2.5 x 10^-2 or 2.5 × 10⁻². A comma may only separate thousands, so 2,5 and 0,250 are refused. Units aren't typed.
- Only the value is compared, so 2.5 and 2.500 are the same result. A problem compares 1 to 10 digits.
- Entering a number that rounds to one of your own earlier results costs no try, and leads back to that thread. Any working that comes with it is added below what you had.
- The instructor can mend the correct number at any time, and verdicts and pointers follow at once, so a student who was watching may see a pointer go. An explanation that's pinned to what is now the right answer is hidden.
- A closed problem's threads stay open for discussion, but leave the staff's list of wrong answers.
- Lowering a problem's tries takes away nobody's results.
- Classmates in a thread see each other's names, numbers as typed and working, and how many of them have since got it right. Only staff are told who, though in a small thread it's easy to guess.
- A student stays in a wrong answer's headcount after finding the right one. Staff see those who haven't as "still stuck".
- Anyone can change their own name, and their old replies show the new one. A reply by staff is marked as such, until its author rewords it as a student.
- Among equally crowded wrong answers, the one with more students still stuck comes first.
- Other people's replies and explanations count as new until you've had that thread's discussion open. An explanation that's edited is new again.
