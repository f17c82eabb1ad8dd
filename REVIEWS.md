# Reviews

## 2027-01-08, at c465e3a

**Tried,** on the built server:
- 3,200 random listings, uploads, choices of root, withdrawals, deadlines and restarts, with a `keep_attempts` of 1 to 3, against a model of my own. Every list, `needed`, counting attempt and zip agreed.
- Eight callers at once on three accounts, with five kills. A stranger on each submission route, repeated keys, and an upload cut short. A download whose attempt is withdrawn midway breaks off with an error.
- A node_modules of 99,000 files under up to 500 patterns (2.3 s at most), projects of 10,000 files and of 224 MiB, and the service's own zip as a project's file.
- Odd names of members and files, and odd values of `due` and `keep_attempts`.

### One bug

**A member whose name is an email address can't be made a mentor or a teacher.**
- Input: `POST /join` with the name `sara@school.jo`, which gets 200. Then the teacher sends `PUT /members/sara@school.jo/role` with `{"role":"mentor"}`.
- Right answer: 204, and she can then see students' work. README.md has a teacher give a role by name, and rules out no name. She's in the register under that name, and an extension for it gets 204. A member called `sara` gets the role.
- What it did: 404 `not_found`, also with `%40` or the role `teacher`. She stays a student, gets 404 for a student's zip, and can't be renamed or removed.

### For the owner to decide

I saw each of these, worst first. All but the last follow from what README.md or NOTES.md says, so I don't count them as bugs.

1. **A retry during the grace can make on-time work late.** `keep_attempts` is 2. Omar hands in a draft, A, and lists his final work, B, just before the deadline. Just after it he lists the same folder again, as C, with no key, and uploads. B is withdrawn in A's place, so the draft counts and the final work is late. The ticket would have withdrawn A, and the upload would have finished B on time, as it does without `keep_attempts`. With a `keep_attempts` of 1 and no draft, his row is `late`. This is the price of the open question in NOTES.md. Should an attempt that can still finish on time stay too?
2. **One wrong listing can destroy the only real work.** `keep_attempts` is 1. Omar hands in his work, and then lists an untouched starter. It needs no upload, so it counts at once and his work gets 404. That also happens if both are late, where `DELETE` on the work gets 409 `attempt_counts`.
3. **An extension can come too late.** `keep_attempts` is 1. Omar has an on-time draft and late final work, and makes one more listing, which withdraws the final work. His teacher then gives an extension to cover it, and the draft counts.
4. **A student can be locked out by the quota.** Lina has four counting attempts of 224 MiB, at assignments whose deadlines have passed. A fifth gets 403, "withdraw an old submission", and withdrawing each gets 409. `keep_attempts` doesn't help. She needs a teacher to move a deadline.
5. **A question about the root can cost an upload again.** `keep_attempts` is 1. Omar uploads a picture to an unfinished attempt, and then lists the same project beside a spare copy. Once he has chosen the root, the picture is asked for again.
6. **A stray file can get the wrong folder taken.** The kit has three files. `old/` has them untouched, with a `.DS_Store`, and `mine/` has just the changed, required `app.py`. `old/` is taken unasked.
7. **Some accepted paths don't unpack.** `É.js` with `é.js`, `CON`, `GIT~1/config` and `a 1:2.png` are accepted, as README.md says. It didn't mention `why?.txt`, which Windows forbids, or a name of 130 Arabic letters, which is over Linux's 255 bytes. `unzip` fails on that one, with "File name too long".
