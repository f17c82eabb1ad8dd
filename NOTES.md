# Notes

## Open questions
- **Does a project that lacks a required file count as handed in?** The spec only says that required files are never ignored. Today it's accepted, and both the student and the mentors are told what's missing.
- **May mentors see the names of files outside the project?** They're "left out", so today the report lists them, with their sizes. Their contents are never asked for. A student who lists their whole desktop shows its file names.
- **Who may join?** Today anyone who can reach the service can sign up as a student, and sees every assignment.

## Rules that must always hold
1. My mentor gets every included file of mine, byte for byte, at its path below the chosen root.
2. A required file of mine is never ignored.
3. A starter file that I deleted never comes back.
4. If two folders fit equally well, I'm asked which one is my project.
5. I never pay to send a file that the starter kit has, that's left out, or that I've already sent.
6. My work counts as handed in only once all of it is stored, and then it doesn't change.
7. No other student can see or change my work.
