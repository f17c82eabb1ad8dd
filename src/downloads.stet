// The routes that send a reconstructed project, or a starter kit, as a zip.
import error
import server/http { Request, SignedIn, Stream }
import server/verbs { Verbs }
import ./access { opened }
import ./state { database, State }
import ./vault { Blob }
import ./zip

pub fn add_routes(edit router: http.Router<Text>) {
  router.stream("GET /submissions/:id/project.zip", send_project)
  router.stream("GET /assignments/:id/starter.zip", send_starter)
}

data StoredFile { path: Text, blob: Blob }

fn send_project(caller: SignedIn<Text>, edit out: Stream, request: Request, id: Str) {
  files =
    database.read(request, state => project_files(state, access.viewer_for(state, caller, id), id))
  send_zip(request, edit out, "project-{id}.zip", files)
}

fn project_files(state: State, viewer: access.Viewer, id: Str) -> List<StoredFile> {
  // The zip is given the project's files and no others, each with what's stored for its checksum.
  claim if succeeds {
    opened(state.submissions.row(id)) is some(attempt)
      and attempt.stage is :handed_in(_)
      and opened(state.projects.row(id)) is some(project)
      and result.size == project.files.size
      and every at, file in project.files {
        result[at].path == file.path
          and if file.content.size == 0 {
            result[at].blob.size == 0
          } else {
            state.vault.blob_at((attempt.assignment, file.content)) == some(result[at].blob)
              or state.vault.blob_at((viewer.student(), file.content)) == some(result[at].blob)
          }
      }
  }

  submission = viewer.open(state.submissions.get(id))
  if submission.stage is not :handed_in(_) {
    fail error.conflict("the project hasn't all been uploaded", code: "not_handed_in")
  }

  viewer.open(state.projects.get(id)).files.map(file => {
    blob = state.vault.blob(submission.assignment, file.content)
      else state.vault.blob(viewer.student(), file.content)
      else panic("the kit or the student has each file of a project that's handed in")
    StoredFile { path: file.path, blob }
  })
}

fn send_starter(_: SignedIn<Text>, edit out: Stream, request: Request, id: Str) {
  files = database.read(request, state => state.open_kit(id).files.map(file => {
    blob =
      state.vault.blob(id, file.content()) else panic("an open assignment has all of its files")
    StoredFile { path: file.path, blob }
  }))

  send_zip(request, edit out, "starter-{id}.zip", files)
}

// Each chunk is a read of its own, so a slow client holds nothing open in the store.
fn send_zip(request: Request, edit out: Stream, name: Str, files: [StoredFile]) {
  entries =
    files.map(file => zip.Entry { path: file.path, size: file.blob.size, crc32: file.blob.crc32 })
  out.send_with(http.download(name, []), to => {
    to.set_length(zip.archive_size(entries))
    for index, file in files {
      to.add(entries[index].header())
      for at in 0..file.blob.chunk_count() {
        to.add(error.found(database.read(request, state => state.vault.chunk(file.blob, at))))
      }
    }

    to.add(zip.directory(entries))
  })
}
