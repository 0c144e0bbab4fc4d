import system { FakeDisk }

with Fs, Disk, FileInfo, FileControl = FakeDisk.new()

fn nightly() -> JobFolder {
  place = JobFolder("jobs", "nightly")
  place.create()
  place
}

// What a job may put in place of its progress file.
type Substitute =
  | read_only_file
  | unreadable_file
  | folder
  | sealed_folder
  | pipe
  | hard_link
  | link
  | broken_link
  | looping_link

const precious: Text = "the job's own data"

fn Substitute.put_at(self, file: Path) {
  io.save("data", precious)
  io.remove(file)
  match self {
    :read_only_file | :unreadable_file => {
      io.save(file, "page 1\n")
      file_details.chmod(file, if self is :read_only_file { 0o400 } else { 0 })
    }
    :folder | :sealed_folder => {
      io.make_folders("{file}/pages/1")
      if self is :sealed_folder { file_details.chmod("{file}/pages", 0o500) }
    }
    :pipe => file_details.make_pipe(file, 0o600)
    :hard_link => file_details.make_hard_link("data", file)
    :link => file_details.make_symlink("../../data", file)
    :broken_link => file_details.make_symlink("no/such/file", file)
    :looping_link => file_details.make_symlink("progress", file)
  }
}

test "a run gets a new, empty file, whatever the last ones left there" {
  place = nightly()
  substitute = each(Substitute.all)
  for _ in 0..2 {
    substitute.put_at(path(place))
    expect reset(place) == "/here/jobs/nightly/progress"
    expect io.read(path(place)).is_empty()
    io.open_to_write(path(place)).add("page 2")
    expect io.read_text("data") == precious
  }

  expect io.list_names(place.path()).size == if substitute is :sealed_folder { 3 } else { 1 }
}
