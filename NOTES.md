# Notes

## Open questions
- **Should the student be asked when the only folder on offer is a package?** If they list just `mine/main.js` and `mine/node_modules/p/README.md`, and the kit has a README.md, then only the package has any fit. It has work, so today it's taken with no question, as rule 9 says. The same happens to a package that fits better than an untouched folder around it, if no other candidate has work.
- **Should a path that's only a danger on Windows be refused?** `C:/a.js` and `a:b` are accepted today, and go into the zip as they are, so a careless unzip program on Windows could write outside its folder. Refusing them would turn away a student whose listing begins with `C:/Users/`, or who has a colon in a name.

## Rules that must always hold
1. My mentor gets every included file of mine, byte for byte, at its path below the chosen root.
2. A required file of mine is never ignored.
3. A starter file that I deleted never comes back.
4. If two folders fit equally well, I'm asked which one is my project.
5. I never pay to send a file that the starter kit has, that's left out, or that I've already sent.
6. My work counts as handed in only once all of it is stored, and then it doesn't change.
7. No other student can see or change my work.
8. If two folders both hold work and both look like the assignment, I'm asked which is my project. README.md's rule for what's on offer says which folders look like it.
9. If only one folder looks like the assignment and my work is in it, I'm not asked.
10. An untouched starter is never handed in for me, unasked, while I've listed files outside it.

## Other rules
- An assignment can't be edited or deleted. To correct one, the teacher sets another.
- A student may hand in many times, and mentors see every attempt. There are no deadlines, but the time at which the last file arrived is recorded.
- A submission's root is chosen once. To correct it, or if a file has changed since it was listed, the student sends a new listing. Files that they've already sent aren't asked for again, unless every submission that had them was withdrawn.
- An upload that breaks off starts that one file again.
- A starter file that was moved shows as removed and added, and isn't uploaded. Nor is an empty file.
- A starter file that a pattern ignores is left out of the project, and isn't shown as removed.
- Only the teacher's patterns apply. A student's own .gitignore is an ordinary file.
- A starter with files deleted, and none added or changed, counts as untouched. Any file outside it gets the student asked, even one that a pattern would ignore, such as .DS_Store.
- In the search for the root, `dist/` makes the folder dist an ignored part of a candidate. As in git, `dist/*` only does that to what's inside it, so dist itself can be on offer.
- Paths are compared with their case, and are stored in Unicode's NFC, so that a Mac's spelling of an Arabic name matches the kit's.
- A path has at most 1,024 bytes and 64 names, joined by `/`. One with a backslash, a NUL, or a name that's empty, `.` or `..` gets the whole listing refused, even if it's outside the project.
- A project that's over a limit is refused whole, before any upload.
- An assignment has at most 1,000 required paths, and 500 patterns of 256 bytes each.
- A zip has only files, with no empty folders, links, dates or permissions to run.
- Each submission counts toward the quota for its listing and for all of its files that the kit lacks, even those that it shares with another.
- A teacher can't change another teacher's role, or their own.
- A student's listings, choices, uploads and withdrawals are handled one at a time, once each has arrived. One that waits 20 s behind their others gets 429, and may be sent again.
