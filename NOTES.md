# Notes

## Rules that must always hold
1. My mentor gets every included file of mine, byte for byte, at its path below the chosen root, for as long as that attempt stays. None is renamed or dropped to make a zip safe.
2. A required file of mine is never ignored.
3. A starter file that I deleted never comes back.
4. I never pay to send a file that the starter kit has, that's left out, or that I've already sent.
5. My work counts as handed in only once all of it is stored, and then it doesn't change. Nor does changing a deadline change any submission's files, report or times.
6. No other student can see or change my work, or see my row in the register or my extension.
7. I'm asked which folder is my project if two fit equally well, or if two hold work and look like the assignment. README.md's rule for what's on offer says which look like it. Starter files that are never handed in never make a folder look like it.
8. If only one folder looks like the assignment and my work is in it, I'm not asked, unless the patterns would ignore that folder.
9. Unless I choose it, my project is never a folder that the patterns would ignore, nor an untouched starter while I've listed files outside it.
10. No new project or kit has a path that breaks one of README.md's four rules on unpacking.
11. Work that I handed in on time is never displaced by a late attempt, an unfinished one or an older one. Making room never takes the attempt that counted when I sent my listing, nor, during the grace, one that could still finish on time.
12. Only my own new listing makes room, only if it's accepted, and only among my attempts at that assignment.
13. Whatever name I joined under, a teacher can give me a role.

## Other rules

### Members and assignments
- For a role or an extension, a member's name is matched in any letter case.
- An assignment can't be deleted, and only its deadline and extensions can be edited. To correct anything else, the teacher sets another.
- An assignment that isn't open yet has a register, and its deadline and extensions can be set.

### Paths and patterns
- Paths are compared with their case, and are stored in Unicode's NFC, so that a Mac's spelling of an Arabic name matches the kit's.
- A path has at most 1,024 bytes and 64 names, joined by `/`. One with a backslash, a NUL, or a name that's empty, `.` or `..` gets the whole listing refused, even if it's outside the project. So does one that's listed twice, or as both a file and a folder, in exactly the same spelling. These checks come before the search for the root, so their `field` is the path as listed.
- `!.git` takes back only that spelling, so `.GIT` stays ignored.
- `Icon[[:cntrl:]]` matches only in that letter case. If a teacher's pattern takes the icon back, as `!*` does, a project that has one is refused.
- No pattern applies to starter.zip, which has all that the teacher listed, even a `.git`.

### The root
- A starter with files deleted, and none added or changed, counts as untouched. Any file outside it gets the student asked, even one that a pattern would ignore, such as .DS_Store.
- A folder that shares only ignored paths with the kit is no candidate. So a package in its node_modules that has one of the kit's other paths, such as index.html, can be on offer.
- `dist/` buries the folder dist. As in git, `dist/*` only buries what's inside it, so dist itself can be on offer.
- A submission's root is chosen once. To correct it, or if a file has changed since it was listed, the student sends a new listing.

### Uploads and downloads
- A project that's over a limit is refused whole, before any upload.
- A file that the student has already sent isn't asked for again, unless every submission that had it was withdrawn.
- A starter file that was moved shows as removed and added, and isn't uploaded. Nor is an empty file.
- An upload that breaks off starts that one file again.
- Each submission counts toward the quota for its listing and for all of its files that the kit lacks, even those that it shares with another.
- A student's listings, choices, uploads and withdrawals are handled one at a time, once each has arrived. One that waits 20 s behind their others gets 429, and may be sent again.
- A zip has only files, with no empty folders, links, dates or permissions to run.

### Deadlines, attempts and the register
- A `due` ends in `Z` or an offset such as `+03:00`, and what's finer than a millisecond is dropped. A null `due` or `grace_minutes` gets 400.
- A deadline has passed from the millisecond after `due`. So the attempt that counts can't be withdrawn during the grace.
- Any member can be given an extension, whatever their role, and even while the assignment has no `due`.
- A change of a deadline or an extension that's repeated under its `Idempotency-Key` isn't made again, so it can't undo a later one.
- If more than `keep_attempts` have had to stay, neither finishing one nor the end of the grace withdraws any. The next listing does.
- A page of the register ends before its `limit` if its rows are very large, as with hundreds of long paths in `missing_required`. Its `next` leads to the rest.

### Data from earlier versions
- A saved submission isn't worked out again. So an old one may show ignored starter files as removed, and an old question may have other choices than today's search would give. Today's rules apply to the root that's then chosen.
- Early versions accepted paths that would unpack wrongly, and the zips of those kits and projects still have them. A new project that includes such a path from its starter is refused until the student renames the file, even if it's required.
- A listing that's repeated under its `Idempotency-Key` is checked again. So one that an early version accepted with such a path gets 400, though its submission is still there to finish.
