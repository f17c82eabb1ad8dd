# Homework Folder Drop Box

An HTTP service that finds the real project in a student's messy folder, and asks only for the files that differ from the teacher's starter kit. Mentors download the reconstructed project as a zip, and see what was added, changed, removed or left out, and why.

**Students: your mentors and teachers see the name and size of every file that you list,** even outside your project, since that's how they spot a wrong folder. The contents of files outside it are never asked for. If you list your whole desktop, they see all its file names, so leave out what's private.

## Run it

    stet build
    TEACHER_NAME=rania TEACHER_PASSWORD='a long password' tmp/main

It listens on 127.0.0.1:8080 (`HOST`, `PORT`) and keeps its data in data/ (`DATA`). The two settings above create the first teacher. Anyone who can reach the service may join as a student, and see every assignment. Behind a proxy, put the service's names in `HOSTS`.

## Try it

This needs bash, curl, jq and unzip. Run it in an empty folder.

```bash
api() { curl -sS -H "Authorization: Bearer $1" "127.0.0.1:8080$2" "${@:3}"; }
token() { curl -sS "127.0.0.1:8080/$1" -d "name=$2&password=a+long+password" | jq -r .token; }

listing() {  # FOLDER
  find "$1" -type f -printf '%P\n' | while IFS= read -r path; do
    jq -n --arg path "$path" --argjson size "$(wc -c < "$1/$path")" \
      --arg sha256 "$(sha256sum < "$1/$path" | cut -c-64)" '$ARGS.named'
  done | jq -s .
}

send_needed() {  # TOKEN ADDRESS FOLDER
  api "$1" "$2" | jq -r '(.project.root // "") as $root | .needed[] | "\(.sha256) \($root)\(.path)"' |
    while read -r sha256 path; do api "$1" "$2/files/$sha256" -T "$3/$path"; echo; done
}

# The teacher sets an assignment.
mkdir kit; echo 'Build a quiz.' > kit/README.md; echo TODO > kit/app.js; echo old > kit/old.js
teacher=$(token login rania)
quiz=/assignments/$(listing kit |
  jq '{title: "Quiz", starter: ., required: ["app.js"], ignore: ["*.log"]}' |
  api "$teacher" /assignments --json @- | jq -r .id)
send_needed "$teacher" "$quiz" kit

# A student hands in their whole desktop. Only app.js is uploaded.
mkdir -p desktop/school; cp -r kit desktop/school/quiz; echo cat > desktop/photo.jpg
(cd desktop/school/quiz; echo 'ask()' > app.js; echo oops > debug.log; rm old.js)
student=$(token join omar)
work=/submissions/$(listing desktop | jq '{files: .}' |
  api "$student" "$quiz/submissions" --json @- | jq -r .id)
send_needed "$student" "$work" desktop

# A mentor or a teacher looks at it.
api "$teacher" "$work/report" | jq .
api "$teacher" "$work/project.zip" -o project.zip; unzip -l project.zip
```

## Routes

Send the token from `/join` or `/login` as `Authorization: Bearer`. A listing is a list of `{path, size, sha256}`. Listings and files may be sent with `Content-Encoding: gzip`, and JSON replies are gzipped on request. An error is `{error, message}`, with `field` if one field or path is at fault.

| Route | Who | What it does |
|-|-|-|
| `POST /join`, `/login` | anyone | Takes `{name, password}`. `POST /logout` ends the session |
| `PUT /members/:name/role` | teacher | Takes `{role}`: `student`, `mentor` or `teacher` |
| `POST /assignments` | teacher | Takes `{title, starter, required, ignore}`, and replies with the `needed` files |
| `PUT /assignments/:id/files/:sha256` | teacher | Takes a needed file. The last one opens the assignment |
| `GET /assignments`, `/assignments/:id`, `/assignments/:id/starter.zip` | any member | Lists them, shows one, or sends its kit |
| `POST /assignments/:id/submissions` | any member | Takes `{files}`, and `root` to skip the search. Replies with a `status`: `choose_root` with `choices`, `uploading` with the `needed` files, or `handed_in` |
| `PUT /submissions/:id/root` | its student | Takes `{root}`, which is any folder in the listing, or `""` for the top |
| `PUT /submissions/:id/files/:sha256` | its student | Takes a needed file. The last one hands the project in |
| `DELETE /submissions/:id` | its student | Withdraws it |
| `GET /submissions/:id` | its student, mentors | Shows the status again, as after a lost connection |
| `GET /submissions/:id/report`, `/submissions/:id/project.zip` | its student, mentors | Says what became of each file, or sends the project |
| `GET /assignments/:id/submissions` | any member | Lists everyone's for a mentor, and a student's own |

Teachers may do all that mentors may. The two lists take `?limit=` and `?from=`, which is the last page's `next`. An upload or a choice of root is safe to repeat, and so is a POST of a listing with an `Idempotency-Key`.

**The root.** A folder's *fit* is how many of the kit's starter and required paths are below it, whatever those files hold, and one with any is a *candidate*. It has *work* if it would hand in an added or changed file. These candidates are on offer:
- Those with the best fit.
- Every one that has work and at least half of the best fit, unless it lies in an ignored part of another candidate, as a package in node_modules does.
- However poorly they fit, the best of those with work, and the best of those with work that lie in no such part.

A folder that a candidate with work ignores is never on offer, unless it fits better than that one.

The student is asked if there's more than one folder on offer, or none. They're also asked if the one folder on offer has no work and the listing has any file outside it. That folder is then the only choice shown, but they may choose any folder in the listing. Otherwise the one on offer is the root.

So a folder with under half of the best fit can still be passed over. The reply shows which root was taken, and if it's wrong, the student sends the listing again and names the right one with `root`.

**Ignore patterns** are the lines of a .gitignore at the root, so the last match wins and `!` takes a file back. `required` has exact paths, which no pattern ignores. A project that lacks one is accepted, and flagged to its student and the mentors in `missing_required`.

**Limits.** A listing has at most 100,000 files in 32 MiB of JSON. A project or a kit has at most 10,000 files and 256 MiB, with 32 MiB in one file, not counting what's left out. A student has at most 500 submissions and 1 GiB.

## What's proved, and what's only tested

Proved:
- Given a listing and a root, the planned project has only listed files, each with its listed checksum at its path below the root. So a deleted starter file is never in it.
- It has every listed file below the root that's required, and every other one that the patterns don't ignore. The included and left-out files add up to the number listed.
- The files chosen for upload and the starter kit together cover the project. None of them is in the kit, and no two have the same contents.
- Among the candidate roots, every one that fits best is offered, and so is every one with work and at least half of the best fit that's not in an ignored part of another. An untouched one is never offered alone while another has work in it. Finding the candidates, counting their fit, telling which lie in an ignored part, and never overlooking a candidate's work are only tested.
- When a listing without a `root` is accepted, its root is the only folder on offer, and either the planned project has an added or changed file, or no listed file is outside it. A student is asked about a single folder only if no work was found in it and a listed file is outside it. Saving that decision and replying with it are only tested.
- No route edits a starter kit, a submission's list of files, or a submission that's been handed in. Its student can still withdraw it.
- A submission's rows are only opened for its student or for a mentor or teacher, given that sign-in is right. The stored bytes aren't covered by that, and are only tested.

Checked at run time, on every upload or change: the bytes have the checksum and size that were listed, only a teacher changes an assignment, and only its student changes a submission.

Only tested: the checks on paths, what the patterns mean, storing the bytes and writing the zip, handing in only once every file has arrived, not asking again for what a student has sent, the report, and the quotas. The tests include generated folders, crashes, power losses, disk faults, simultaneous requests, and a classmate trying each route. test/largest.py runs the largest listing and project through the built server.
