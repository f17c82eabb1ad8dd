// Small folders for the tests, written as (path, text) pairs.
import ./listing { Content, File }

pub fn file(path: Str, text: Str = "text") -> File {
  Content { sha256, size } = Content.of(text)
  File { path, size, sha256 }
}
