# Reviews

## 2027-01-09, at 16849ca
**No bug found.**

### What was tried
- **Numbers.** About 60 odd spellings on the built server, and ten in the page: ties, carries, both ends of the range, commas and look-alike signs. Then 6,750 results at the edges of rounding and of the margin, on 150 problems with 1 to 10 digits. Every thread, verdict, note and pointer matched Python's decimals.
- **Strangers, repeats and restarts.** A visitor, a student and an instructor sending odd ids and positions. 200 students entering one number in four spellings, 16 at a time. 60 guesses sent against 3 tries. Double clicks, lost replies, and a kill during a save.
- **Screens that have gone out of date.** Editing a result, a reply, an explanation or a problem while someone else closes, mends, pins or deletes. Nothing was overwritten, and typed text was kept or quoted. Notes fit a screen that's 360 pixels wide.
- **Accounts.** Joining while invited, disabled or expired, inviting a member or a superior, and an ADMIN_EMAIL that's already taken.
- **Size.** With 500 students, 120 problems and 120,000 results sent, the staff's list took 35 ms. While six callers asked for it without a pause, a result was saved within 3 ms. With 1,980 explanations on one problem, their list took 36 ms.

### For the owner to decide
Each of these was seen. None is counted as a bug, since README.md or NOTES.md allows it, or an owner could fairly want it. The answer is 24.466, at 3 digits.
1. **A missing pointer gives the answer away.** A classmate has entered 0.245, 24.5, 245 and 2,450. Ann enters 2.45, and is pointed to 0.245, 245 and 2,450, so the gap is the answer. If the instructor then mends the answer to 245, that pointer vanishes from her open screen.
2. **Students who are stuck never see a note.** Ann's 2.45 has none, even once the problem is closed and she can no longer enter 24.5. The ticket puts a note on the thread without saying for whom. This is the open question in NOTES.md.
3. **While joining is open, one person can have many accounts.** ann+1@ gets its own tries. Disabling it, as README.md advises, leaves it in the figures: Ann's thread still has 2 students and 2 "still stuck", which is what the staff's list is ordered by.
4. **Enough accounts can make a thread unreadable for good.** 82 accounts each put 100 replies of 4,000 emoji in one thread, which is within every limit. Its replies were then refused with status 507, to a student and to the instructor, and still were once those accounts were disabled. The thread's screen needs that list, and is the only place to delete a reply. A class wouldn't do this by accident, but one person could, by item 3.
5. **A thread of two says who has got it right.** Ann reads "You and 1 classmate got this number. 1 has also found the right answer." So she knows whom to ask.
6. **A student can take the name "Instructor",** which is the first instructor's own, or a name that shows as nothing, such as U+3164. Only the Staff badge tells their replies apart.
7. **A closed problem leaves the staff's list, but not their first screen.** Its card says "4 wrong answers to explain" while "Wrong answers" has none. A student's new reply there shows on neither screen.
8. **The staff's search doesn't read numbers as the result form does.** 24500, 24,500, 2.45e4 and 2.45 x 10^4 all miss the thread 2.45 × 10⁴. The Problem filter also treats two assignments' problems as one if they have the same title.
