# Notes

## Open questions
None.

## Rules that must always hold
1. My mentor gets every included file of mine, byte for byte, at its path below the chosen root. None is renamed or dropped to make a zip safe.
2. A required file of mine is never ignored.
3. A starter file that I deleted never comes back.
4. If two folders fit equally well, I'm asked which one is my project.
5. I never pay to send a file that the starter kit has, that's left out, or that I've already sent.
6. My work counts as handed in only once all of it is stored, and then it doesn't change.
7. No other student can see or change my work.
8. If two folders both hold work and both look like the assignment, I'm asked which is my project. README.md's rule for what's on offer says which folders look like it.
9. If only one folder looks like the assignment and my work is in it, I'm not asked, unless the patterns would ignore that folder.
10. An untouched starter is never handed in for me, unasked, while I've listed files outside it.
11. A folder that the patterns would ignore is never taken as my project unless I choose it.
12. No new project or kit has a path that README.md says would unpack wrongly.
13. Work that I handed in on time is never displaced by a late attempt, an unfinished one or an older one.
14. No other student can see my row in the register, or my extension.
15. Changing a deadline never changes a submission's files, report or times.
16. Only my own new listing makes room, and only among my attempts at that assignment.
17. A listing that's refused costs me no attempt.
18. Every handed-in attempt that stays still downloads whole.
19. Starter files that are never handed in never make a folder look like the assignment.
20. Making room never takes the attempt that counted when I sent my listing, nor, during the grace, one that could still finish on time.
21. Whatever name I joined under, a teacher can give me a role.

## Other rules
- An assignment can't be deleted, and only its deadline and extensions can be edited. To correct anything else, the teacher sets another.
- A student may hand in many times, and mentors see every attempt that hasn't been withdrawn.
- During the grace, an unfinished attempt that started in time stays even if a newer one is already on time. The end of the grace withdraws nothing until the next listing.
- If a `keep_attempts` of 1 has left two attempts, finishing the newer doesn't withdraw the older. The next listing does.
- A deadline has passed from the millisecond after `due`. So the attempt that counts can't be withdrawn during the grace.
- A `due` ends in `Z` or an offset such as `+03:00`, and what's finer than a millisecond is dropped. A null `due` or `grace_minutes` gets 400.
- Any member can be given an extension, whatever their role, and even while the assignment has no `due`.
- For a role or an extension, a member's name is matched in any letter case.
- A page of the register ends before its `limit` if its rows are very large, as with hundreds of long paths in `missing_required`. Its `next` leads to the rest.
- An assignment that isn't open yet has a register, and its deadline and extensions can be set.
- A change of a deadline or an extension that's repeated under its `Idempotency-Key` isn't made again, so it can't undo a later one.
- A submission's root is chosen once. To correct it, or if a file has changed since it was listed, the student sends a new listing. Files that they've already sent aren't asked for again, unless every submission that had them was withdrawn.
- An upload that breaks off starts that one file again.
- A starter file that was moved shows as removed and added, and isn't uploaded. Nor is an empty file.
- A submission that has a root keeps its files, summary and report. So one from an earlier version may show ignored starter files as removed.
- `!.git` takes back only that spelling, so `.GIT` stays ignored.
- `Icon[[:cntrl:]]` matches only in that letter case. If a teacher's pattern takes the icon back, as `!*` does, a project that has one is refused.
- No pattern applies to starter.zip, which has all that the teacher listed, even a `.git`.
- An open question keeps the choices that it was saved with, even by an earlier version. Today's rules apply to the root that's then chosen.
- A starter with files deleted, and none added or changed, counts as untouched. Any file outside it gets the student asked, even one that a pattern would ignore, such as .DS_Store.
- A folder that shares only ignored paths with the kit is no candidate. So a package in its node_modules that has one of the kit's other paths, such as index.html, can be on offer.
- In the search for the root, `dist/` makes the folder dist an ignored part of a candidate. As in git, `dist/*` only does that to what's inside it, so dist itself can be on offer.
- Paths are compared with their case, and are stored in Unicode's NFC, so that a Mac's spelling of an Arabic name matches the kit's.
- A path has at most 1,024 bytes and 64 names, joined by `/`. One with a backslash, a NUL, or a name that's empty, `.` or `..` gets the whole listing refused, even if it's outside the project. So does one that's listed twice, or as both a file and a folder, in exactly the same spelling. These checks come before the search for the root, so their `field` is the path as listed.
- Assignments and projects that were accepted before rule 12 keep their paths, and their zips still have them. A new project that includes such a path from its starter is refused until the student renames the file, even if it's required.
- A listing that's repeated under its `Idempotency-Key` is checked again. So one that was accepted before rule 12 can get 400, though its submission is still there to finish.
- A project that's over a limit is refused whole, before any upload.
- An assignment has at most 1,000 required paths, and 500 patterns of 256 bytes each.
- A zip has only files, with no empty folders, links, dates or permissions to run.
- Each submission counts toward the quota for its listing and for all of its files that the kit lacks, even those that it shares with another.
- A student's listings, choices, uploads and withdrawals are handled one at a time, once each has arrived. One that waits 20 s behind their others gets 429, and may be sent again.
