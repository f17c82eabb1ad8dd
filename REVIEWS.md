# Reviews

## 2027-01-08, at c465e3a

**Tried,** on the built server:
- 3,200 random listings, uploads, choices of root, withdrawals, deadlines and restarts, with a `keep_attempts` of 1 to 3, against a model of my own. Every list, `needed`, counting attempt and zip agreed.
- Eight callers at once on three accounts, with five kills. A stranger on each submission route, repeated keys, and an upload cut short. A download whose attempt is withdrawn midway breaks off with an error.
- A node_modules of 99,000 files under up to 500 patterns (2.3 s at most), projects of 10,000 files and of 224 MiB, and the service's own zip as a project's file.
- Odd names of members and files, and odd values of `due` and `keep_attempts`.

### One bug

**A member whose name is an email address can't be made a mentor or a teacher.**
- Input: `POST /join` with the name `sara@school.jo`, which gets 200. Then the teacher sends `PUT /members/sara@school.jo/role` with `{"role":"mentor"}`.
- Right answer: 204, and she can then see students' work. README.md has a teacher give a role by name, and rules out no name. She's in the register under that name, and an extension for it gets 204. A member called `sara` gets the role.
- What it did: 404 `not_found`, also with `%40` or the role `teacher`. She stays a student, gets 404 for a student's zip, and can't be renamed or removed.

### For the owner to decide

I saw each of these, worst first. All but the last follow from what README.md or NOTES.md says, so I don't count them as bugs.

1. **A retry during the grace can make on-time work late.** `keep_attempts` is 2. Omar hands in a draft, A, and lists his final work, B, just before the deadline. Just after it he lists the same folder again, as C, with no key, and uploads. B is withdrawn in A's place, so the draft counts and the final work is late. The ticket would have withdrawn A, and the upload would have finished B on time, as it does without `keep_attempts`. With a `keep_attempts` of 1 and no draft, his row is `late`. This is the price of the open question in NOTES.md. Should an attempt that can still finish on time stay too?
2. **One wrong listing can destroy the only real work.** `keep_attempts` is 1. Omar hands in his work, and then lists an untouched starter. It needs no upload, so it counts at once and his work gets 404. That also happens if both are late, where `DELETE` on the work gets 409 `attempt_counts`.
3. **An extension can come too late.** `keep_attempts` is 1. Omar has an on-time draft and late final work, and makes one more listing, which withdraws the final work. His teacher then gives an extension to cover it, and the draft counts.
4. **A student can be locked out by the quota.** Lina has four counting attempts of 224 MiB, at assignments whose deadlines have passed. A fifth gets 403, "withdraw an old submission", and withdrawing each gets 409. `keep_attempts` doesn't help. She needs a teacher to move a deadline.
5. **A question about the root can cost an upload again.** `keep_attempts` is 1. Omar uploads a picture to an unfinished attempt, and then lists the same project beside a spare copy. Once he has chosen the root, the picture is asked for again.
6. **A stray file can get the wrong folder taken.** The kit has three files. `old/` has them untouched, with a `.DS_Store`, and `mine/` has just the changed, required `app.py`. `old/` is taken unasked.
7. **Some accepted paths don't unpack.** `É.js` with `é.js`, `CON`, `GIT~1/config` and `a 1:2.png` are accepted, as README.md says. It didn't mention `why?.txt`, which Windows forbids, or a name of 130 Arabic letters, which is over Linux's 255 bytes. `unzip` fails on that one, with "File name too long".

## 2027-01-08, a second look, at c085207

The code is the same as above, so I didn't try those findings again.

**Tried,** on the built server:
- Kits that list files which the patterns ignore, among other projects on a student's desktop. That found the bug below.
- 120 students at once, downloading a kit of 9,000 files or of 60 MiB, or listing 40,000 files. One student's 800 uploads at once, an upload beside 60 stalled ones, and an upload and a download of 150 s each. All succeeded.
- Data saved by 5b295c9, with a handed-in attempt, an unfinished one and an open question. The first kept its zip and report, and the others could be finished.
- 5 GB of projects with 1 GB of memory, and then a kill: every zip was whole. Withdrawn work's disk space is reused. An upload that can't be written gets 507, and can be sent again. With a data file cut short or a bit flipped, the zip was right, or it broke off, or the server refused to start.
- 4,308 random lists of patterns against git 2.39. Only 11 differed, each with `**\/` or with `**/` straight after a letter, as in `/a**/***`. I don't count those.
- Uploads with odd content types and encodings, odd JSON and roots, a key reused at another assignment or by another member, a mentor's writes, a mentor who's demoted, and withdrawals between pages.

### One bug

**If the kit lists its `.git` or its packages, an unrelated folder is handed in, unasked, in place of the homework.**
- Input: the kit has `README.md`, `test.py` and the required `app.py`, after `git init` and one commit. The teacher lists the whole folder, as README.md's `listing` does, which makes 30 files. Omar lists `quiz/`, with those three files, `app.py` edited, and no `.git`. Beside it is `diary/`, another git repository, with only `diary.txt`.
- Right answer: the root `quiz/`, or at least a question. SPEC.md has the service find the real project, and `diary/` has none of the kit's three files. It only shares ignored paths that nearly every repository has, such as `.git/HEAD` and `.git/hooks/*.sample`. If the kit is listed without `.git`, the same listing gets `quiz/`.
- What it did: took `diary/` and asked for `diary.txt`. Once that was sent, the teacher's zip had just the private diary, and Omar's row was `on_time`. Only the summary, with its root and `missing_required`, shows the mistake. If `quiz/` keeps its `.git`, he's asked to choose between it and `diary/`.
- A second input, which loses work: `node_modules/` is ignored, and two weeks' kits list the same 20 files in it. Week 1's also has `week1.js`. Week 2's has `week2.js` and `index.html`, and a `keep_attempts` of 1. Omar hands in each week's work. Then he improves `week2.js`, and for week 2 lists both `week1/`, with its packages, and `week2/`, without. `week1/` is `handed_in` at once, and his real attempt for week 2 gets 404.

These answers do follow README.md's definition of fit, and its warning that a folder with under half of the best fit can be passed over. I count them as a bug since all of the winner's fit is from files that are never handed in.

### For the owner to decide

I saw each of these too. They follow from what README.md or NOTES.md says.

1. **Moving the starter's files into a subfolder leaves the rest of the work out.** The kit has `style.css` and the required `index.html`. Omar lists `site/server.py`, `site/db.py`, and the kit's two files in `site/static/`, one of them edited. `site/static/` is taken unasked. His reply has nothing removed or missing, and doesn't say that two files were left out. Only the report does.
2. **A student's secrets are asked for.** Omar's own `.gitignore` names `.env`, and the teacher's patterns don't. `.env` is among the `needed` files. NOTES.md gives that rule, but README.md doesn't warn students.
3. **An ignored starter file can be shown as removed.** With the bug's first kit, `quiz/` alone gets `removed: 27`, all in `.git`, though Omar deleted none of the three. That's README.md's rule. But NOTES.md says that an ignored starter file "isn't shown as removed", which only holds if the student lists it.
4. **Requiring a folder keeps nothing in it.** An assignment may require `dist` and ignore `dist/`, if its starter has no such folder. `dist/x.js` is then left out, and `dist` is flagged as missing. The teacher isn't warned, and can't edit the assignment.
5. **A teacher who's appointed by mistake stays one.** Once Lina has been made a teacher, making her a student again gets 403 `outranked`. Names can look alike, too: `omar` and `оmar`, with a Cyrillic о, may both join.
