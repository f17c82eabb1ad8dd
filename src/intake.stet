// How listings and files come in, from teachers and students alike, and how large they may be.
import error
import json { Json }
import server/compression
import server/http { Later, Request, Response }
import ./listing { BadPath, Content, File }
import ./vault { Upload }

pub type Listing = List<File> where it.size <= 100_000, "must have at most 100,000 files"

// These count only what's stored, so a listing may name larger files that are left out.
const max_file_bytes = 32 << 20
const max_project_bytes = 256 << 20
const max_project_files = 10_000

const max_listing_bytes = 32 << 20

// The limits are on what a body unpacks to. Gzip adds a little to what it can't shorten.
fn with_room_for_gzip(size: Int) -> Int { size + size / 100 }

pub const for_listings = http.Options {
  max_body: with_room_for_gzip(max_listing_bytes),
  cpu: 10s,
  memory: 768 << 20,
}

pub const for_files = http.Options { max_body: with_room_for_gzip(max_file_bytes), cpu: 10s }

// A file that has yet to be uploaded.
pub data Needed is Json { path: Text, size: Size, sha256: Text }

// An error's reason may be logged, so the paths are kept out of it.
pub fn refusal(bad: BadPath) -> error.Error {
  refused = error.with_field(error.bad_request("{bad.fault.message}", code: "bad_path"), bad.path)
  other = bad.other else return refused
  error.with_sentence(refused, `so rename either it or {other}`, [("other", other)])
}

// Replies as `http.coded_errors` does, but adds the second path of a clash to the message.
pub fn error_reply(request: Request, failure: error.Error) -> Response {
  if failure.code == "bad_path" and failure.sentence() is some((advice, [(_, other)])) {
    body = json.object()
      .put("error", failure.code)
      .put("message", "{failure.public_message()}, " + advice.replace(`{other}`, other))
      .put("field", error.field_of(failure))
    return http.json(400, body.finish())
  }

  http.coded_errors(request, failure)
}

// A project that's too large is refused whole, since leaving a file out would spoil it.
pub fn check_size(files: [(Str, Content)]) {
  if files.size > max_project_files {
    fail error.new(413, "a project has at most {max_project_files} files", code: "too_many_files")
  }

  for (path, content) in files {
    if content.size > max_file_bytes {
      too_large = error.new(413, "is over {max_file_bytes} bytes", code: "file_too_large")
      fail error.with_field(too_large, path)
    }
  }

  if files.sum(((_, content)) => content.size) > max_project_bytes {
    fail error.new(
      413,
      "a project has at most {max_project_bytes} bytes",
      code: "project_too_large",
    )
  }
}

// The library only checks this of a body that's gzipped.
fn check_unpacked(body: http.Body, max_bytes: Int) {
  if body.bytes.size > max_bytes {
    fail error.new(413, "the request is too large", code: "too_large")
  }
}

// A listing or a file may be sent with `content-encoding: gzip`.
pub fn read_listing<T: http.Input + Owned + Copy>(raw: Later<http.Body>, body: Later<T>) -> T {
  compression.with_decompressed_body(raw, max_listing_bytes, given => {
    check_unpacked(given, max_listing_bytes)
  })

  compression.with_decompressed_body(body, max_listing_bytes, given => given)
}

// Returns the body, if it's the file with this checksum.
pub fn read_upload(request: Request, body: Later<http.Body>, sha256: Str) -> Upload {
  upload = compression.with_decompressed_body(body, max_file_bytes, given => {
    check_unpacked(given, max_file_bytes)
    request.compute(() => Upload(given.bytes))
  })

  if upload.content.sha256 != sha256 {
    fail error.new(422, "the body doesn't have this checksum", code: "wrong_checksum")
  }

  upload
}

pub fn not_needed() -> error.Error {
  error.conflict("no file with this checksum and size was asked for", code: "not_needed")
}
