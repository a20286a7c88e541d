// Opens each input just once. The readers get the open file and never its path, so all that they
// read comes from one version, whatever is renamed over it meanwhile.
import cli
import io

// `name` is as the analyst wrote it.
pub data Source { name: Text, file: io.File }

pub fn Source.text(self) -> Text {
  @file.read_all().into_text() else fail @file.error(:not_utf8)
}

// Remembers each regular file as it was when it was opened.
pub type Opener { opened: List<(Path, io.Stat)> = [] }

pub fn Opener.new() -> Opener { Opener {} }

// One file can be given for two options, such as the sites and the policies. This fails if it was
// replaced between them.
pub fn Opener.open(edit self, given: cli.File) -> Source {
  path = given.path()
  file = io.open(path)
  stat = file.stat()
  for (earlier_path, earlier_stat) in @opened {
    is_given_again = earlier_path.display() == path.display()
      or (io.stat(earlier_path) is some(now) and now.is_same_file(stat))
    if is_given_again and stat != earlier_stat { fail file.error(:changed) }
  }

  if stat.kind == :file { @opened.push((path, stat)) }
  Source { name: given.text(), file }
}
