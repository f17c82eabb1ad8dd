# Homework Folder Drop Box

This HTTP service lets students hand in projects over costly phone connections. A student lists a messy folder, and the service finds the project in it and asks only for the files that differ from the teacher's starter kit. Mentors download the project as a zip, and see what was added, changed, removed or left out, and why. A register shows which attempt counts for each student, and whether it was on time.

**Students: your mentors and teachers see the name and size of every file that you list,** even outside your project, since that's how they spot a wrong folder. The contents of files outside it are never asked for. If you list your whole desktop, they see all its file names, so leave out what's private.

**Your own .gitignore isn't applied.** So a `.env` or another secret in your project is asked for like any other file, unless your teacher's patterns ignore it. Leave it out of your listing.

## Run it

    stet build
    TEACHER_NAME=rania TEACHER_PASSWORD='a long password' tmp/main

Those two settings create the first teacher. The service listens on 127.0.0.1:8080 (`HOST`, `PORT`) and keeps its data in data/ (`DATA`). Behind a proxy, put its names in `HOSTS`.

While it runs, paste this into bash in an empty folder. It needs curl, jq and unzip, and ends by listing a zip of README.md and app.js.

```bash
api() { curl -sS -H "Authorization: Bearer $1" "127.0.0.1:8080$2" "${@:3}"; }
token() { curl -sS "127.0.0.1:8080/$1" -d "name=$2&password=a+long+password" | jq -r .token; }

listing() {  # FOLDER
  find "$1" -type f -printf '%P\n' | while IFS= read -r path; do
    jq -n --arg path "$path" --argjson size "$(wc -c < "$1/$path")" \
      --arg sha256 "$(sha256sum < "$1/$path" | cut -c-64)" '$ARGS.named'
  done | jq -s .
}

send_needed() {  # TOKEN ADDRESS FOLDER
  api "$1" "$2" | jq -r '(.project.root // "") as $root | .needed[] | "\(.sha256) \($root)\(.path)"' |
    while read -r sha256 path; do api "$1" "$2/files/$sha256" -T "$3/$path"; echo; done
}

# The teacher sets an assignment.
mkdir kit; echo 'Build a quiz.' > kit/README.md; echo TODO > kit/app.js; echo old > kit/old.js
teacher=$(token login rania)
quiz=/assignments/$(listing kit |
  jq '{title: "Quiz", starter: ., required: ["app.js"], ignore: ["*.log"]}' |
  api "$teacher" /assignments --json @- | jq -r .id)
send_needed "$teacher" "$quiz" kit

# A student hands in their whole desktop. Only app.js is uploaded.
mkdir -p desktop/school; cp -r kit desktop/school/quiz; echo cat > desktop/photo.jpg
(cd desktop/school/quiz; echo 'ask()' > app.js; echo oops > debug.log; rm old.js)
student=$(token join omar)
work=/submissions/$(listing desktop | jq '{files: .}' |
  api "$student" "$quiz/submissions" --json @- | jq -r .id)
send_needed "$student" "$work" desktop

# A mentor or a teacher looks at it.
api "$teacher" "$work/report" | jq .
api "$teacher" "$work/project.zip" -o project.zip; unzip -l project.zip
```

## Routes

Send the token from `/join` or `/login` as `Authorization: Bearer`. A listing is a list of `{path, size, sha256}`. Listings and files may be sent with `Content-Encoding: gzip`, and JSON replies are gzipped on request. An error is `{error, message}`, with `field` if one field or path is at fault.

| Route | Who | What it does |
|-|-|-|
| `POST /join`, `/login` | anyone | Takes `{name, password}`. `POST /logout` ends the session |
| `PUT /members/:name/role` | teacher | Takes `{role}`: `student`, `mentor` or `teacher` |
| `POST /assignments` | teacher | Takes `{title, starter, required, ignore}`, and optionally `due`, `grace_minutes` and `keep_attempts`. Replies with the `needed` files |
| `PUT /assignments/:id/deadline` | teacher | Takes `{due, grace_minutes}`, and replaces both. `DELETE` removes them, and keeps the extensions |
| `PUT /assignments/:id/extensions/:name` | teacher | Takes `{due}` for one member. `DELETE` removes it |
| `PUT /assignments/:id/files/:sha256` | teacher | Takes a needed file. The last one opens the assignment |
| `GET /assignments`, `/assignments/:id`, `/assignments/:id/starter.zip` | any member | Lists them, shows one, or sends its kit |
| `POST /assignments/:id/submissions` | any member | Takes `{files}`, and `root` to skip the search. Replies with a `status`: `choose_root` with `choices` and `why`, `uploading` with the `needed` files, or `handed_in` |
| `PUT /submissions/:id/root` | its student | Takes `{root}`, which is any folder in the listing, or `""` for the top |
| `PUT /submissions/:id/files/:sha256` | its student | Takes a needed file. The last one hands the project in |
| `DELETE /submissions/:id` | its student | Withdraws it, unless it's the attempt that counts and their deadline has passed |
| `GET /submissions/:id` | its student, mentors | Shows the status again, as after a lost connection |
| `GET /submissions/:id/report`, `/submissions/:id/project.zip` | its student, mentors | Says what became of each file, or sends the project |
| `GET /assignments/:id/submissions` | any member | Lists everyone's for a mentor, and a student's own |
| `GET /assignments/:id/register` | any member | Replies `{students, next}`, with every row for a mentor, and a student's own |
| `GET /healthz` | anyone | Replies `ok` while the service is ready, and otherwise 503 |

The three lists take a `?limit=` from 1 to 200, and `?from=`, which is the last page's `next`.

It's safe to repeat an upload, a choice of root, or a change of a deadline or an extension. For a day, it's also safe to repeat a listing with the same `Idempotency-Key` and the same bytes. The reply shows how things stand by then, or is 404 if the submission has been withdrawn.

## Rules and limits

NOTES.md has the rules that must always hold, and some finer points.

### Members

Anyone who can reach the service may join as a student, and see every assignment. Teachers may do all that mentors may. Nobody can remove a member or change a teacher's role, so check who has a name before giving it a role. An email address isn't confirmed, and names can look alike, as do `omar` and `оmar` with a Cyrillic о.

### Finding the root

A folder's *fit*, shown as `matching_files`, is how many of the kit's starter and required paths are below it, whatever those files hold. An ignored starter path adds nothing unless it's required. A folder with any fit is a *candidate*. It has *work* if it would hand in an added or changed file, and is *buried* if it lies in an ignored part of another candidate, as a package in node_modules does.

These candidates are on offer, unless a candidate with work that fits at least as well buries them:
- Those with the best fit.
- Every unburied one with work and at least half of the best fit.
- However poorly they fit, the best of those with work, and the best of the unburied ones with work.

The student is asked in these cases, and `why` is the first that applies. Otherwise the one folder on offer is the root.
- `no_match`: no folder is on offer.
- `several_match`: two or more are.
- `ignored_folder`: the patterns would ignore the one on offer, read from any folder above it, including the top of the listing.
- `no_work`: the one on offer has no work, and the listing has a file outside it.

The `choices` are the folders on offer, but the student may choose any folder in the listing.

The search can be wrong, so students should check the root in the reply, and if need be list again with `root`:
- A folder with under half of the best fit can be passed over. One stray file, such as a package-lock.json or a .DS_Store, makes an untouched starter count as work, so teachers should ignore such files.
- If a student moves the starter's files into a subfolder, that can be taken as the root. Only the report names the files that are then left out.

### Ignored and required files

The `ignore` patterns are the lines of a .gitignore at the root, so the last match wins and `!` takes a file back. Two built-in ones come first, and aren't shown: `.git` in any letter case, and `Icon[[:cntrl:]]`, which is a Mac's folder icon. To get the history, write `!.git`. Patterns with `**\/`, or with `**/` straight after a letter, match differently than in git.

`required` has exact paths, which no pattern ignores. A project that lacks one is accepted, and flagged in `missing_required`. Requiring a folder keeps nothing in it: if `dist` is required and `dist/` is ignored, `dist/x.js` is left out and `dist` is flagged. Such an assignment is only refused if its starter has that folder, so teachers should require each file.

An ignored starter file that isn't required is left out if the student lists it, and is never shown or counted as removed.

### Paths that would unpack wrongly

A project is refused, before any upload, if an included path, as it stands below the root:
- begins with a letter from A to Z, in either case, and a colon;
- has a name that ends in a dot or a space;
- has a character below U+0020, or U+007F; or
- clashes with another: ignoring the case of A to Z, they're equal, or one is a folder above the other.

The reply is 400 `bad_path`, with that path as `field`. Its message says what to rename, and names both paths of a clash. A refused listing saves nothing, and a refused choice of root leaves the question open. An assignment is refused in the same way, with its starter paths checked as one set and its required paths as another. So a starter can't list a Mac's folder icon.

Some paths are accepted, and may still unpack wrongly:
- names that differ only in the case of another letter, such as `É.js` and `é.js`;
- names that Windows forbids, such as `CON`, `nul.txt`, `shot 10:30.png` and `why?.txt`;
- a name of over 255 bytes, which Linux refuses; and
- other names for `.git`, such as `GIT~1` on Windows, or one with a zero-width joiner on an older Mac disk.

### Deadlines

`due` is an RFC 3339 time with an offset, such as `2027-03-01T23:00:00+03:00`, and may be in the past. `grace_minutes` is a whole number from 0 to 10,080, or 60 if it's left out. A member's deadline is the later of the assignment's and their extension, and nobody has one while the assignment has no `due`. An assignment is shown and listed with `grace_minutes`, and with the caller's own deadline as `due`, in UTC.

Handed-in work is on time if there's no deadline, or if its `started_at` is no later than the deadline and its `handed_in_at` is no later than that plus the grace, to the millisecond. An attempt only starts once its whole listing has been saved, so that nobody can hold a request open past the deadline. A listing that's still arriving then is late. Late work is accepted, and every `status` of `handed_in` comes with `late`. Today's deadline always decides, so changing it rejudges earlier work.

### The attempt that counts, and the register

A member may hand in many times. The attempt that counts is their newest on-time one, or failing that, their newest late one. Newest means listed last, whichever finished last. Once their deadline has passed, withdrawing it gets 409 `attempt_counts`. A teacher can free it by moving the deadline, or giving an extension, to a time that's yet to come. Withdrawing an attempt breaks off any download of it with an error.

The register has a row for each student, and for any mentor or teacher with a submission there, sorted by name in code point order. A row has these fields, if they have a value:
- `student`, their `due`, and `attempts`, which counts their submissions there;
- `state`: `on_time` or `late` by the attempt that counts, else `unfinished` if they have a submission, else `nothing`;
- for the attempt that counts, its id as `submission`, its `handed_in_at`, its `project` summary, and `has_newer`, which says whether they have a newer submission there, in any status.

### Keeping only the last few attempts

`keep_attempts` is a whole number from 1 to 100. It can't be edited, and an assignment is shown and listed with it if it was set. When a new listing takes a member past that many submissions there, in any status, those that they listed first are withdrawn to make room. These always stay, even if that leaves too many until a later listing:
- The new attempt.
- The attempt that counted just before the listing, even if the new one counts at once in its place.
- During the grace, every unfinished attempt that started by the member's deadline, even one at `choose_root`. That's when the new listing's `started_at` is after the deadline, and no later than that plus the grace.

Room is made in the step that saves the listing, and before the quota is checked. A listing that's refused, or repeated under its key, withdraws nothing. A project whose root is settled at once reuses the withdrawn attempts' files, but one that's left at `choose_root` has to send them again.

Making room can cost real work:
- Outside the grace, an unfinished attempt goes like any other, even if it could have finished on time.
- If a student lists an untouched starter by mistake, and that counts, their next listing can withdraw the real work. They should withdraw the mistake first, but can't once their deadline has passed.
- Room is made by the deadline as it stands then, so an extension doesn't bring back late work that has gone.

### Sizes and quotas

A listing has at most 100,000 files in 32 MiB of JSON. A project or a kit has at most 10,000 files and 256 MiB, with 32 MiB in one file, not counting what's left out. Those are sizes before any gzip. An assignment has a title of 1 to 200 characters, and at most 1,000 required paths and 500 patterns of 256 bytes each. Reading one of the largest listings takes about 500 MB of memory, and if several don't fit at once, some get 500 or 503.

Each account has at most 500 submissions and 1 GiB, so someone who joins twice has two quotas. Attempts that have to stay take up quota too. If those that count fill it after their deadlines, new work gets 403, even with `keep_attempts`, until a teacher frees one and the student withdraws it.

Submissions that share thousands of files meet a limit of the store first. After about 190 with the same 10,000 files, the next gets 413 until one is withdrawn. Withdrawing a large one that shares its files with some 400 smaller ones can get 413 too, until some of those have gone. A listing that makes room has that one limit for its own files and the withdrawn attempts' together.

## What's proved, and what's only tested

`stet prove` checks the proofs. They're about calls that finish without a panic, and trust the store to keep its rows and to give a later listing a higher id.

**Paths** (src/listing.stet, src/unpacking.stet). It's proved that:
- A path may be listed just when it's within the limits and has no backslash, no NUL, and no name that's empty, `.` or `..`.
- An accepted listing has the files and checksums that were sent, with no path twice, and none that's both a file and a folder.
- No route saves a new project or kit that breaks one of the four rules on unpacking, and their check refuses no paths that keep them.

It's only tested that a good listing is accepted, and what a refusal says.

**The root** (src/roots.stet, src/deciding.stet). For an accepted listing without a `root`, it's proved that:
- Each folder on offer has the fit and the work that the listing gives it, and the first two kinds of candidate above are all offered.
- A root is only taken unasked if none of the four reasons to ask applies, and it hands in a file at one of the kit's paths.
- The student is only asked about a single folder for `ignored_folder` or `no_work`. They aren't asked at all if one folder has work, wouldn't be ignored, fits better than every other, and fits over twice as well as every other unburied one with work.

Offering the best of the poor fits is only tested, as are saving the decision, replying with it and its `why`, and carrying out the student's choice.

**The project and the report** (src/plan.stet, src/report.stet, src/kit.stet). Given a listing and a root, it's proved that:
- The project is exactly the listed files below the root that are required or aren't ignored, each with its checksum at its path. So a deleted starter file is never in it.
- Every other listed file is reported as left out, and rightly as either outside the root or ignored.
- Files are rightly reported as added, changed, unchanged, removed or missing.

It's also proved that a checked kit has just the teacher's required paths, and their patterns in order. What the patterns match is only tested, here and in the search for the root. So are the words of each reason, the pattern that it names, and the `project` summary.

**Handing in** (src/debts.stet, src/vault.stet, src/views.stet). Starting from an empty store, and whichever routes and sweeps have run, it's proved that:
- A submission with a root is handed in just when the kit or its student has supplied all of its files, and an assignment opens only once its kit has arrived.
- A student is asked for just the project's files that aren't empty, in the kit or already stored for them.
- An upload's bytes are stored whole, and stay the same while any submission or kit uses them.
- A zip is only begun for work that's handed in. It's given the project's paths, each with what's stored for its checksum.
- No route edits a kit, a submission's list of files, or a submission that's handed in, though one can be withdrawn.

Nothing checks rows that an earlier version saved. It's only tested that a valid listing, upload or withdrawal is carried out. So are the files that a teacher is asked for, a repeat's reply, reading the bytes back and writing the zip.

**Deadlines and the register** (src/deadline.stet, src/standing.stet, src/register.stet, src/state.stet). It's proved that:
- A member's row has their deadline. If they've handed anything in, it names the attempt that counts, with its `handed_in_at`, and calls it on time or late as its saved times say.
- Once their deadline has passed, that attempt can't be withdrawn, and this check blocks no other withdrawal.
- No change to a deadline or an extension also changes a submission's times, files or report.

It's only tested that the right deadlines and times are saved. So are `due` and `late` in other replies, who has a row, the order, the pages and the rest of each row.

**Making room** (src/room.stet, src/state.stet, src/main.stet). It's proved that:
- Room is only made for a listing that the same request saves, at its assignment. Only that and `DELETE /submissions/:id` call the function that withdraws an attempt.
- Making room leaves the new attempt as it is, and every submission of another member or at another assignment. Without `keep_attempts`, it changes nothing.
- No change that saves a listing withdraws or edits the attempt that counted just before it, or one that can still finish on time during its member's grace. The attempt that counts afterward is the new one or the one that counted before, so it stays too.
- The oldest of the rest are picked to go. No more are picked than it takes to leave `keep_attempts`, and fewer only if no other may go.

It's only tested that a listing then withdraws just those, reuses their files and has the quota checked afterward, that a refusal or a repeat withdraws nothing, and that `keep_attempts` is saved, shown and never edited.

**Privacy** (src/access.stet). Given that sign-in and roles are right, it's proved that a submission, its listing, its report or an extension is only read for its student, a mentor or a teacher. It's only tested that a classmate can't reach the stored bytes, or learn anything from a reply.

**Checked at run time.** An upload must have the checksum and size that were listed, only a teacher changes an assignment or an extension, and only its student changes a submission. The proofs also lean on checks that a new id is unused, a kit has no path twice, a saved listing is sorted, a submission's assignment is open, and only its assignment waits for a starter file.

**The tests** run with `stet test --scripts`, and also cover roles, quotas and the other limits. Those in src/scenes/ have a file for each subject, and try crashes, disk faults, simultaneous requests and a classmate on each route. Plain models check the search for the root, the patterns, clashing paths, uploads and the register. The scripts in test/ compare the patterns with git's, and try the largest inputs and a crowded server. slow/most_attempts.py makes room among the largest attempts. Run that one by hand in an empty folder, with `PROGRAM` and `PORT` set.
