import ./kind { Header }

fn as_header(level: Text) -> Kind { :header(Header { level }) }

fn fits_two(levels: Str) -> Bool {
  is_kept(2, levels.words().map(word => "{word}"), as_header, "file", "batch")
}

test "each envelope's units are counted afresh, and no other group is counted" {
  expect fits_two("")
  expect fits_two("run file batch box box box batch file batch batch")
  expect not fits_two("file batch file batch box batch batch")
}
