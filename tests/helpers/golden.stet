// The stored files in test/golden. tests/stored_files.tests says what each has to show.

const files = embed "../../test/golden/"

pub const golden_count = files.size

pub fn golden_file(name: Text) -> List<u8> {
  (_, file) = files.first_where(((found, _)) => found == "{name}.smat") else panic("no {name}")
  file
}
