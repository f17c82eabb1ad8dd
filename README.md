# Homework Folder Drop Box

An HTTP service that finds the real project in a student's messy folder, and asks only for the files that differ from the teacher's starter kit. Mentors download the reconstructed project as a zip, and see what was added, changed, removed or left out, and why. A register shows which attempt counts for each student, and whether it was on time.

**Students: your mentors and teachers see the name and size of every file that you list,** even outside your project, since that's how they spot a wrong folder. The contents of files outside it are never asked for. If you list your whole desktop, they see all its file names, so leave out what's private.

**Your own .gitignore isn't applied.** So a `.env` or another secret in your project is asked for like any other file, unless your teacher's patterns ignore it. Leave it out of your listing.

## Run it

    stet build
    TEACHER_NAME=rania TEACHER_PASSWORD='a long password' tmp/main

It listens on 127.0.0.1:8080 (`HOST`, `PORT`) and keeps its data in data/ (`DATA`). The two settings above create the first teacher. Anyone who can reach the service may join as a student, and see every assignment. Behind a proxy, put the service's names in `HOSTS`.

## Try it

This needs bash, curl, jq and unzip. Run it in an empty folder.

```bash
api() { curl -sS -H "Authorization: Bearer $1" "127.0.0.1:8080$2" "${@:3}"; }
token() { curl -sS "127.0.0.1:8080/$1" -d "name=$2&password=a+long+password" | jq -r .token; }

listing() {  # FOLDER
  find "$1" -type f -printf '%P\n' | while IFS= read -r path; do
    jq -n --arg path "$path" --argjson size "$(wc -c < "$1/$path")" \
      --arg sha256 "$(sha256sum < "$1/$path" | cut -c-64)" '$ARGS.named'
  done | jq -s .
}

send_needed() {  # TOKEN ADDRESS FOLDER
  api "$1" "$2" | jq -r '(.project.root // "") as $root | .needed[] | "\(.sha256) \($root)\(.path)"' |
    while read -r sha256 path; do api "$1" "$2/files/$sha256" -T "$3/$path"; echo; done
}

# The teacher sets an assignment.
mkdir kit; echo 'Build a quiz.' > kit/README.md; echo TODO > kit/app.js; echo old > kit/old.js
teacher=$(token login rania)
quiz=/assignments/$(listing kit |
  jq '{title: "Quiz", starter: ., required: ["app.js"], ignore: ["*.log"]}' |
  api "$teacher" /assignments --json @- | jq -r .id)
send_needed "$teacher" "$quiz" kit

# A student hands in their whole desktop. Only app.js is uploaded.
mkdir -p desktop/school; cp -r kit desktop/school/quiz; echo cat > desktop/photo.jpg
(cd desktop/school/quiz; echo 'ask()' > app.js; echo oops > debug.log; rm old.js)
student=$(token join omar)
work=/submissions/$(listing desktop | jq '{files: .}' |
  api "$student" "$quiz/submissions" --json @- | jq -r .id)
send_needed "$student" "$work" desktop

# A mentor or a teacher looks at it.
api "$teacher" "$work/report" | jq .
api "$teacher" "$work/project.zip" -o project.zip; unzip -l project.zip
```

## Routes

Send the token from `/join` or `/login` as `Authorization: Bearer`. A listing is a list of `{path, size, sha256}`. Listings and files may be sent with `Content-Encoding: gzip`, and JSON replies are gzipped on request. An error is `{error, message}`, with `field` if one field or path is at fault.

| Route | Who | What it does |
|-|-|-|
| `POST /join`, `/login` | anyone | Takes `{name, password}`. `POST /logout` ends the session |
| `PUT /members/:name/role` | teacher | Takes `{role}`: `student`, `mentor` or `teacher` |
| `POST /assignments` | teacher | Takes `{title, starter, required, ignore}`, and optionally `due`, `grace_minutes` and `keep_attempts`. Replies with the `needed` files |
| `PUT /assignments/:id/deadline` | teacher | Takes `{due, grace_minutes}`, and replaces both. `DELETE` removes them, and keeps the extensions |
| `PUT /assignments/:id/extensions/:name` | teacher | Takes `{due}` for one member. `DELETE` removes it |
| `PUT /assignments/:id/files/:sha256` | teacher | Takes a needed file. The last one opens the assignment |
| `GET /assignments`, `/assignments/:id`, `/assignments/:id/starter.zip` | any member | Lists them, shows one, or sends its kit |
| `POST /assignments/:id/submissions` | any member | Takes `{files}`, and `root` to skip the search. Replies with a `status`: `choose_root` with `choices` and `why`, `uploading` with the `needed` files, or `handed_in` |
| `PUT /submissions/:id/root` | its student | Takes `{root}`, which is any folder in the listing, or `""` for the top |
| `PUT /submissions/:id/files/:sha256` | its student | Takes a needed file. The last one hands the project in |
| `DELETE /submissions/:id` | its student | Withdraws it, unless it's the attempt that counts and their deadline has passed |
| `GET /submissions/:id` | its student, mentors | Shows the status again, as after a lost connection |
| `GET /submissions/:id/report`, `/submissions/:id/project.zip` | its student, mentors | Says what became of each file, or sends the project |
| `GET /assignments/:id/submissions` | any member | Lists everyone's for a mentor, and a student's own |
| `GET /assignments/:id/register` | any member | Replies `{students, next}`, with every row for a mentor, and a student's own |

Teachers may do all that mentors may. The three lists take `?limit=` and `?from=`, which is the last page's `next`. An upload, a choice of root, or a change of a deadline or an extension is safe to repeat. So, for a day, is a POST of a listing with the same `Idempotency-Key` and the same bytes. A repeat's reply shows how things stand by then, or is 404 if the submission has been withdrawn.

**Deadlines.** `due` is an RFC 3339 time with an offset, such as `2027-03-01T23:00:00+03:00`, and may be in the past. `grace_minutes` is a whole number from 0 to 10,080, or 60 if it's left out. A member's deadline is the later of the assignment's and their extension, and nobody has one while the assignment has no `due`. An assignment is shown and listed with `grace_minutes`, and with the caller's own deadline as `due`, in UTC.

Handed-in work is on time if its `started_at` is no later than the member's deadline, and its `handed_in_at` is no later than that plus the grace, to the millisecond. With no deadline, it's on time. Late work is still accepted, and wherever a `status` is `handed_in`, `late` is true or false. Today's deadline always decides, so changing it rejudges earlier work.

**The attempt that counts** is the member's newest on-time submission, or failing that, their newest late one. Newest means listed last, whichever finished last. Once their deadline has passed, withdrawing it gets 409 `attempt_counts`, and it still takes up their quota. An extension to a time that's yet to come frees it: they can then withdraw it.

**Keeping only the last few attempts.** `keep_attempts` is a whole number from 1 to 100. It can't be edited, and an assignment is shown and listed with it if it was set. When a new listing takes a member past that many submissions there, in any status, those that they listed first are withdrawn to make room. That's one step, as though they had been withdrawn just after the new listing was saved. So a project whose root is settled at once reuses their files, and the quota is checked once they've gone. A listing that's refused, or repeated under its key, withdraws nothing.

These always stay, and the next oldest goes instead:
- The new attempt.
- The attempt that counted just before the listing, even if the new one needs no upload and counts in its place.
- During the grace, every unfinished attempt that started by the member's deadline, even one at `choose_root`. That's when the new listing's `started_at` is after their deadline, and no later than that plus the grace. At other times, or with no deadline, unfinished attempts go like any other.

If no other may go, the member has more than `keep_attempts` until a later listing makes room. Those that stay take up quota.

**The register** has a row for each student, and for any mentor or teacher with a submission there, sorted by name in code point order. A field with no value is left out. A row has:
- `student`, their `due`, and `attempts`, which counts their submissions there;
- `state`: `on_time` or `late` by the attempt that counts, else `unfinished` if they have a submission, else `nothing`;
- for the attempt that counts, its id as `submission`, its `handed_in_at`, its `project` summary, and `has_newer`, which says whether they have a newer submission there, in any status.

**The root.** A folder's *fit* is how many of the kit's starter and required paths are below it, whatever those files hold. A starter path adds nothing if the patterns ignore it, the built-in ones included, unless it's required. A choice shows its fit as `matching_files`. A folder with any fit is a *candidate*. It has *work* if it would hand in an added or changed file. These candidates are on offer:
- Those with the best fit.
- Every one that has work and at least half of the best fit, unless it lies in an ignored part of another candidate, as a package in node_modules does.
- However poorly they fit, the best of those with work, and the best of those with work that lie in no such part.

A folder that a candidate with work ignores is never on offer, unless it fits better than that one.

The student is asked in these cases, and the reply's `why` is the first that applies:
- `no_match`: no folder is on offer.
- `several_match`: two or more are.
- `ignored_folder`: the patterns would ignore the one on offer, read from any folder above it, the top of the listing included. It may well be someone else's package.
- `no_work`: the one on offer has no work, and the listing has a file outside it.

The `choices` are the folders on offer, but the student may choose any folder in the listing. If they aren't asked, the one on offer is the root.

So a folder with under half of the best fit can still be passed over. The reply shows which root was taken, and if it's wrong, the student sends the listing again and names the right one with `root`.

**Ignore patterns** are the lines of a .gitignore at the root, so the last match wins and `!` takes a file back. Every assignment acts as though its patterns began with `.git`, in any letter case, and then `Icon[[:cntrl:]]`, which is a Mac's hidden folder icon, though its `ignore` shows only the teacher's. To get the history, write `!.git`. `required` has exact paths, which no pattern ignores. A project that lacks one is accepted, and flagged to its student and the mentors in `missing_required`. A starter file that's ignored and isn't required is left out if the student lists it, and is never shown or counted as removed.

**Paths that would unpack wrongly.** A project is refused, before any upload, if an included path, as it stands below the root:
- begins with a letter from A to Z, in either case, and a colon;
- has a name that ends in a dot or a space;
- has a character below U+0020, or U+007F; or
- clashes with another: ignoring the case of A to Z, they're equal, or one is a folder above the other.

The reply is 400 `bad_path`, with that path as `field`, and a message that says what to rename. For a clash, it names both paths. A refused listing saves nothing, and a refused choice of root leaves the question open. Files that are left out don't count. An assignment is refused in the same way, with its starter paths checked as one set and its required paths as another.

**Limits.** A listing has at most 100,000 files in 32 MiB of JSON. A project or a kit has at most 10,000 files and 256 MiB, with 32 MiB in one file, not counting what's left out. Those are sizes before any gzip. A student has at most 500 submissions and 1 GiB. Submissions that share thousands of files meet a limit of the store first: after about 190 with the same 10,000 files, the next gets 413 until one is withdrawn. Withdrawing a large one that shares its files with some 400 smaller ones can get 413 too, until some of those have gone. A listing that makes room has that one limit for its own files and the withdrawn attempts' together. Reading one of the largest listings takes about 500 MB of memory, and if several students' don't fit at once, some get 500 or 503.

Some paths are accepted, and may still unpack wrongly: names that differ only in the case of a letter outside A to Z, such as `É.js` and `é.js`; Windows devices, such as `CON` and `nul.txt`; a colon that isn't a drive's, as in `shot 10:30.png`, or another character that Windows forbids, such as `?`; a name of over 255 bytes, which Linux refuses; and other names for `.git`, such as `GIT~1` on Windows, or `.git` with a zero-width joiner in it on an older Mac disk.

A starter that lists a Mac's folder icon is refused until the teacher leaves it out.

An attempt starts when its whole listing has arrived and been saved, since otherwise a student could hold a request open and finish the work after the deadline. So a listing that's still arriving at the deadline is late.

Once a newer attempt counts, a later listing may withdraw the one that counted before. So if a student lists an untouched starter by mistake, and that counts, their next listing can cost them the real work. They should withdraw the mistake first, which makes the work count again, but can't once their deadline has passed.

Room is made by the deadline as it stands then. An extension doesn't bring back late work that has already been withdrawn.

A listing that's left at `choose_root` makes room before it can reuse any files. Those that only a withdrawn attempt had must then be sent again.

Attempts that count can fill a student's quota, and can't be withdrawn once their deadlines have passed. New work then gets 403, even with `keep_attempts`, until a teacher moves one of those deadlines or gives an extension, and the student withdraws that attempt.

A download breaks off with an error if its attempt is withdrawn midway.

Nobody can remove a member, and quotas are per account, so someone who joins twice has two.

A teacher who's appointed by mistake stays one, since nobody can change a teacher's role. So check who has a name before giving it a role. An email address isn't confirmed, and names can look alike: `omar` and `оmar`, with a Cyrillic о, may both join.

One stray file that no pattern ignores, such as a package-lock.json, makes a starter count as work. No listing can tell it from homework, so teachers should ignore such files. Otherwise an untouched copy with a .DS_Store can be taken unasked, if the real work has under half of its fit.

If a student moves the starter's files into a subfolder, that can be taken as the root, and the rest of their work left out. Their reply shows the root, but only the report names the files outside it.

Requiring a folder keeps nothing in it. If `dist` is required and `dist/` is ignored, `dist/x.js` is left out and `dist` is flagged as missing. Unless the starter has that folder, the teacher isn't warned, so they should require each file.

A few oddly spelled patterns match differently than in git: those with `**\/`, or with `**/` straight after a letter.

## What's proved, and what's only tested

The proofs are about calls that finish without a panic, and they trust the store to keep its rows.

**Paths** (src/listing.stet, src/unpacking.stet). It's proved that:
- A path may be listed just when it's within the limits and has no backslash, no NUL, and no name that's empty, `.` or `..`.
- An accepted listing has the files that were sent, with their checksums. It has no path twice, and none that's both a file and a folder.
- No route saves a new project or kit that breaks one of the four rules on unpacking above, and their check refuses no paths that keep them. A path can keep those rules and still unpack wrongly, as in the examples above.

That a good listing is accepted is only tested, as are the paths and the words in a refusal.

**The root** (src/roots.stet, and `decide` in src/handing_in.stet). For any kit and any accepted listing without a `root`, it's proved that:
- Each folder on offer has the fit and the work that the listing gives it.
- Every candidate with the best fit is offered, unless a candidate with work that fits as well ignores it. So is every one with work and at least half of the best fit that's in no ignored part of another.
- A root is only taken unasked if it's the one folder on offer, the patterns wouldn't ignore it from any folder above it, and either it has a file that isn't the kit's at that path, or no listed file is outside it.
- A project that's taken unasked hands in a file at one of the kit's starter or required paths. So a folder is never taken just for files that are left out.
- The student isn't asked if one folder has work, wouldn't be ignored from any folder above it, fits better than every other, and fits over twice as well as every other with work that's in no ignored part. They're asked about a single folder only if it would be ignored, or if it has no work and a listed file is outside it.

Offering the best of the poor fits is only tested, as are saving the decision, replying with it and its `why`, and carrying out the student's choice.

**The project and the report** (src/plan.stet, src/report.stet). Given a listing and a root, it's proved that:
- The project is exactly the listed files below the root that are required or that the patterns don't ignore, each with its checksum at its path. So a deleted starter file is never in it, nor an ignored file that isn't required.
- Every other listed file is reported as left out, and rightly as either outside the root or ignored.
- A file is reported as unchanged if the kit has the same one at its path, changed if it has another there, and otherwise added. A required file is reported as missing just when it isn't listed below the root. A starter file is reported as removed just when it isn't listed there, and is either required or not ignored.

It's also proved that a checked kit has just the teacher's required paths, and their patterns in order. What the patterns match, the two built-in ones included, is only tested, here and in the search for the root. So are the words of each reason, the pattern that it names, and the `project` summary in a reply.

**Handing in** (src/debts.stet, src/vault.stet, src/views.stet). It's proved, whichever routes and sweeps have run, that:
- A submission with a root is handed in just when the kit or its student has supplied every one of its files, and an assignment opens only once its kit has all arrived.
- A student is asked for just the project's files that aren't empty, aren't in the kit, and aren't already stored for them.
- An upload's bytes are stored whole, and stay the same for as long as any submission or kit uses them.
- A project's zip is only begun for work that's handed in. It's given the project's paths, each with what's stored for its checksum.
- No route edits a starter kit, a submission's list of files, or a submission that's been handed in. A submission can still be withdrawn, by its student or to make room.

The proofs that tie counts to stored files start from an empty store, and nothing checks rows that an earlier version saved. It's only tested that a valid listing, upload or withdrawal is accepted and carried out. So are the files that a teacher is asked for, a repeat's reply, reading the bytes back and writing the zip.

**Deadlines and the register** (src/deadline.stet, src/standing.stet, src/register.stet, and the rules in src/state.stet). These proofs trust the store to give a later listing a higher id. It's proved that:
- A member's row has their deadline, which is the later of the assignment's and their extension, or none if the assignment has none.
- If they've handed anything in there, their row names the attempt that counts, with its `handed_in_at`, and calls it on time or late as its saved times say. So work that's been handed in on time is never displaced by a late attempt, an unfinished one or an older one.
- Once a member's deadline has passed, the attempt that counts can't be withdrawn. That check blocks no other withdrawal.
- No change to a deadline or an extension also changes a submission, its list of files or what its report is made from.

It's only tested that the right times are saved: a teacher's deadlines and extensions, and an attempt's `started_at` and `handed_in_at`. So are `due` and `late` in the other replies, who has a row, the order and the pages, and the rest of a row: `attempts`, `project`, `has_newer`, and `unfinished` or `nothing`.

**Making room** (src/room.stet, `make_room` in src/handing_in.stet, and the rules in src/state.stet). These proofs trust the store's ids too. It's proved that:
- Room is only made for a listing that the same request saves, at that listing's assignment. The function that withdraws an attempt is only called for that, and by `DELETE /submissions/:id`.
- Making room leaves the new attempt as it is, and every submission of another member or at another assignment. Without `keep_attempts`, it changes nothing.
- No change that saves a listing withdraws or edits the attempt that counted just before it. The attempt that counts once it's saved stays too.
- During a member's grace, no change that saves a listing withdraws or edits an unfinished attempt of theirs that started by their deadline.
- The attempts that are picked to go are the oldest, apart from the new one, the one that counted before it, and those that can still finish in the grace. No more are picked than it takes to leave `keep_attempts`, and fewer only if no other may go.

That protects no other attempt. Before the deadline, one that's still uploading can go, even if it could have finished on time. And once a newer attempt counts, the next listing can withdraw the one that counted before.

What's proved of handing in covers these withdrawals too, so the attempts that stay keep their stored files. It's only tested that a listing then withdraws just the attempts that were picked, reuses their files, and has the quota checked afterward. It's also only tested that a refusal or a repeat withdraws nothing, and that `keep_attempts` is saved, shown and never edited.

**Privacy** (src/access.stet). It's proved that a submission, its listing and its report, or an extension, are only read for their student or for a mentor or teacher, given that sign-in and roles are right. That a classmate can't reach the stored bytes, or learn anything from a reply, is only tested.

**Checked at run time:** an upload has the checksum and size that were listed, only a teacher changes an assignment or an extension, and only its student changes a submission. The proofs also lean on checks that a new id is unused, that a kit being saved has no path twice, that a saved listing is sorted, that a submission's assignment is open, and that only its assignment waits for a starter file.

**The tests** also cover giving roles by name, the quotas and the other limits. They compare the search for the root, the patterns, clashing paths, and drawn sequences of uploads, withdrawals, deadlines and listings that make room with plain models. They try crashes, power losses, disk faults, simultaneous requests, and a classmate on each route. On the built server, test/like_git.py compares the patterns with git's own answers, test/largest.py hands in the largest listing and project, test/large_class.py reads a register of 201 large projects, test/body_limits.py tries the largest bodies with and without gzip, and test/crowding.py checks that one student's listings don't hold up their classmates'. slow/most_attempts.py makes room among the largest and the most attempts. The gate doesn't run it, so give it `PROGRAM` and `PORT` in an empty folder.
