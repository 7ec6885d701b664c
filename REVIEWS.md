# Reviews

## 2027-01-09, at 16849ca
**No bug found.**

### What was tried
- **Numbers.** About 60 odd spellings on the built server, and ten in the page: ties, carries, both ends of the range, commas and look-alike signs. Then 6,750 results at the edges of rounding and of the margin, on 150 problems with 1 to 10 digits. Every thread, verdict, note and pointer matched Python's decimals.
- **Strangers, repeats and restarts.** A visitor, a student and an instructor sending odd ids and positions. 200 students entering one number in four spellings, 16 at a time. 60 guesses sent against 3 tries. Double clicks, lost replies, and a kill during a save.
- **Screens that have gone out of date.** Editing a result, a reply, an explanation or a problem while someone else closes, mends, pins or deletes. Nothing was overwritten, and typed text was kept or quoted. Notes fit a screen that's 360 pixels wide.
- **Accounts.** Joining while invited, disabled or expired, inviting a member or a superior, and an ADMIN_EMAIL that's already taken.
- **Size.** With 500 students, 120 problems and 120,000 results sent, the staff's list took 35 ms. While six callers asked for it without a pause, a result was saved within 3 ms. With 1,980 explanations on one problem, their list took 36 ms.

### For the owner to decide
Each of these was seen. None is counted as a bug, since README.md or NOTES.md allows it, or an owner could fairly want it. The answer is 24.466, at 3 digits.
1. **A missing pointer gives the answer away.** A classmate has entered 0.245, 24.5, 245 and 2,450. Ann enters 2.45, and is pointed to 0.245, 245 and 2,450, so the gap is the answer. If the instructor then mends the answer to 245, that pointer vanishes from her open screen.
2. **Students who are stuck never see a note.** Ann's 2.45 has none, even once the problem is closed and she can no longer enter 24.5. The ticket puts a note on the thread without saying for whom. This is the open question in NOTES.md.
3. **While joining is open, one person can have many accounts.** ann+1@ gets its own tries. Disabling it, as README.md advises, leaves it in the figures: Ann's thread still has 2 students and 2 "still stuck", which is what the staff's list is ordered by.
4. **Enough accounts can make a thread unreadable for good.** 82 accounts each put 100 replies of 4,000 emoji in one thread, which is within every limit. Its replies were then refused with status 507, to a student and to the instructor, and still were once those accounts were disabled. The thread's screen needs that list, and is the only place to delete a reply. A class wouldn't do this by accident, but one person could, by item 3.
5. **A thread of two says who has got it right.** Ann reads "You and 1 classmate got this number. 1 has also found the right answer." So she knows whom to ask.
6. **A student can take the name "Instructor",** which is the first instructor's own, or a name that shows as nothing, such as U+3164. Only the Staff badge tells their replies apart.
7. **A closed problem leaves the staff's list, but not their first screen.** Its card says "4 wrong answers to explain" while "Wrong answers" has none. A student's new reply there shows on neither screen.
8. **The staff's search doesn't read numbers as the result form does.** 24500, 24,500, 2.45e4 and 2.45 x 10^4 all miss the thread 2.45 × 10⁴. The Problem filter also treats two assignments' problems as one if they have the same title.

## 2027-01-09, a second review, at f02e5ba
**No bug found.** This one looked where the first didn't, all on the built server, and with the page in Chromium.

### What was tried
- **Figures that are only tested.** 5,000 random steps by six people: results, replies, deletions, reading, explanations, mended answers and margins, closing, changes of role, and kills. After each, what's new, the "Solved" marks, the staff's first screen and each explanation's reach matched a Python model.
- **The browser.** Ten windows at once, Back and reloads with half-written forms, and a pointer's link over earlier typing. Margins such as 0,5 in English, German and Arabic, and a title full of punctuation in the Problem filter. After an assistant signed out, or was disabled, the next student to sign in there saw neither the answer nor what had been typed.
- **Mail.** A relay that refused some addresses, put off others, hung, or was down across a kill. The good addresses all got their mail, as did 300 invitations and 200 codes in a row. A reset link outlasts a password that's too short, and works once.
- **Staff and strangers.** Two instructors demoted or disabled each other at once, 300 times, and one was always left. Requests from another site, and a student repeating an instructor's request with its key, were refused.
- **Stored data.** The server won't start on a log that has a flipped bit or is missing, or on a folder that's in use. It starts on one that's cut short, and logs a warning. A problem with 1,300 explanations was deleted.
- **The page at size.** With 400 students and 14,250 wrong answers, the staff's list opened in 0.2 s. A thread with 400 workings and 1,200 replies opened in about a second. After one student had added and deleted 50,000 replies, the server held them off, and a classmate could still enter a result.

### For the owner to decide
Each of these was seen, and none is counted as a bug, for the same reasons as above. The answer is again 24.466 L, at 3 digits.
1. **Changing the unit rewrites what students said.** Ann has entered 24.5 L, and is right. The instructor changes the problem to 24466 mL. Her result now reads "24.5 mL" and "Wrong answer", and staff see "1,000 times too small", a slip that she never made. The form warns only about pointers, and not at all if just the unit changes.
2. **Nobody is told that their verdict has changed.** After that edit, Ann has nothing under "New in your threads". She only finds out if she looks at her result again.
3. **Long working can't be compared.** With 32 lines, in a window 650 pixels high, a student's own card sticks to the top and stops at line 25. The rest, and "Edit your working", only come into view once they've scrolled past all their classmates, which for 14 of them was 10,450 pixels.
4. **An answer can be posted where staff won't notice it, or can't remove it.** A student edits a reply that staff have read, from "hm" to the answer, and it doesn't count as new. Or they spend a try on 16.300000000024466, which everyone in the thread for 16.3 sees as typed. Staff can remove working, but not that.
5. **The staff's list forgets its place.** An assistant filters the wrong answers by problem, opens a thread and goes Back. The filter is gone, so they have to set it again for each thread that they explain.
